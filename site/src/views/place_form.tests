import test_tabs { BrowserTab, css, role }
import ../helpers { choose_table, column, open_still_page, paint_at, press, raffle_point, row }

with test_tabs

fn fill(tab: BrowserTab, name: Str, tries: Str, successes: Str) {
  tab.type("Name", name)
  tab.type(css("#tries"), tries)
  tab.type(css("#successes"), successes)
  tab.press("enter")
}

fn set_prizes(tab: BrowserTab, name: Str, prizes: Str) {
  tab.click("Edit {name}")
  tab.type(css("#successes"), prizes)
  press(tab, "Save")
}

test "one more prize lights Little Wickle up, and forgets the years played without it" {
  tab = open_still_page()
  tab.click("Replay")
  set_prizes(tab, "Little Wickle", "4")
  expect tab.is_visible("The real year")
  expect row(tab, 1) == "Little Wickle | 1 | 10 | 4 | 40% | 0 to 3 | Above the range"
  expect paint_at(tab, raffle_point(tab, 4.0, 10.0)) == :gold
}

test "a place below the range is rose, and goes dark when the range widens to hold it" {
  tab = open_still_page()
  tab.click("Funnel")

  // Moving ten prizes keeps the overall rate, and so the plot's scale.
  set_prizes(tab, "Larkrise", "14")
  set_prizes(tab, "Great Aldbury", "426")
  expect paint_at(tab, raffle_point(tab, 14.0, 280.0)) == :rose
  expect tab.texts(css("tbody tr:has(.below) > :first-child")) == ["Larkrise"]
  expect tab.texts(css("tbody tr:has(.above) > :first-child")) == ["Market Harrow"]

  press(tab, "99.8%")
  expect paint_at(tab, raffle_point(tab, 14.0, 280.0, top: 4.876)) == :white
  expect tab.count(css("tbody .below")) == 0
}

test "places are added one after another, and are still there after a reload" {
  tab = open_still_page()
  choose_table(tab, "Your own table")
  tab.click("Add a place")
  fill(tab, "Ely", "3", "1")
  fill(tab, "Rye", "6", "2")
  expect tab.is_visible("Added Rye.") and tab.is_focused("Name")
  tab.press("enter")
  tab.type("Name", "Usk")
  tab.click("Close")
  tab.click("Discard")
  expect not tab.is_visible("Name")
  tab.reload()
  expect column(tab, 1) == ["Ely", "Rye"] and column(tab, 2) == ["=1", "=1"]
}

test "a mistake is explained, and changes nothing" {
  tab = open_still_page()
  tab.click("Edit Dimple")
  fill(tab, "Dimple", "40", "41")
  expect tab.texts(role(:alert)) == ["“Prizes won” can't be more than “Tickets bought”."]
  fill(tab, "Frogmarsh", "40", "4")
  expect tab.texts(role(:alert)) == ["There's already a place called Frogmarsh."]
  tab.press("escape")
  tab.click("Discard")
  expect row(tab, 17) == "Dimple | =17 | 40 | 2 | 5% | 1 to 8 | Within luck"
  tab.click("Add a place")
  expect tab.value("Name") == "" and tab.count(role(:alert)) == 0
}

test "a removal and a reset can each be undone, even from another table" {
  tab = open_still_page()
  tab.click("Little Wickle")
  tab.click("Change these numbers")
  tab.click("Remove")
  expect column(tab, 2)[..3] == ["=1", "=1", "3"] and tab.count(css(".facts")) == 0
  tab.click("Reset")
  expect column(tab, 2).size == 20
  choose_table(tab, "School passes")
  tab.click("Undo")
  expect column(tab, 1).first() == "Tuppence End"
  tab.click("Undo")
  expect column(tab, 1).first() == "Little Wickle" and tab.is_disabled("Undo")
}

test "two tabs that edit at the same time keep each other's changes" {
  (one, other) = (open_still_page(), open_still_page())
  one.click("Edit Dimple")
  set_prizes(other, "Nether Mumble", "14")
  fill(one, "Great Dimple", "40", "39")
  for tab in [one, other] {
    expect column(tab, 1)[..2] == ["Nether Mumble", "Great Dimple"]
  }

  expect other.is_disabled("Undo")
}

test "saved numbers that break the rules aren't used, and the page says so" {
  tab = open_still_page()
  set_prizes(tab, "Little Wickle", "9")
  text = tab.stored(:local, "villages.tables") else panic("nothing was saved")
  expect tab.count(css("main [role=alert]")) == 0
  tab.store(:local, "villages.tables", text.replace(`"successes":9,`, `"successes":11,`))
  tab.reload()
  expect row(tab, 1) == "Little Wickle | 1 | 10 | 3 | 30% | 0 to 3 | Within luck"
  expect tab.texts(css("main [role=alert]"))
    == ["The tables that were saved in this browser can't be read, so the page has started afresh."]
}
