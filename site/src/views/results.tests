import test_tabs { BrowserTab, css }
import ../helpers {
  choose_table, column, link_to, open_own_table, open_still_page, press, rewrite, row, table_shown,
}
import ../samples { rare_table }
import ../shelf { Source }

with test_tabs

test "the table lists the real results by rank, with equal fractions sharing one" {
  tab = open_still_page()
  expect column(tab, 2).join(" ") == "1 =2 =2 4 5 6 7 8 9 10 11 12 13 14 15 16 =17 =17 19 20"
  expect row(tab, 3) == "Owl Bottom | =2 | 35 | 7 | 20% | 0 to 7 | Within luck"
  tab.click("Replay")
  expect row(tab, 5) == "Market Harrow | 5 | 900 | 126 | 14% | 73 to 108 | Above the range"
  tab.click("Dimple")
  expect tab.texts(css(".facts h3")) == ["Dimple"]
}

test "another table brings its own headings, ranges and years" {
  tab = open_still_page()
  tab.click("Replay")
  tab.type("Find a place", "mumble")
  expect column(tab, 1) == ["Upper Mumble", "Nether Mumble"]
  choose_table(tab, "Hospital recoveries")
  expect tab.is_visible("The real year") and tab.is_visible("Full recoveries")
  expect row(tab, 14) == "Canal Street | 14 | 640 | 541 | 84.5% | 565 to 594 | Below the range"
}

// These were worked out separately, from binomial coefficients, at a rate of 152 in 3,000,005.
test "rare successes get the ranges of the table's exact rate" {
  tab = open_still_page(address: link_to(rare_table))
  expect tab.has_text(css(".story"), "against 0.00507% overall")
  expect column(tab, 1) == ["Cedar", "Ash", "Birch", "Dale", "Hamlet"]
  expect column(tab, 6) == ["29 to 53", "4 to 17", "12 to 30", "64 to 99", "0"]
  expect column(tab, 7)
    == ["Above the range", "Within luck", "Within luck", "Below the range", "Within luck"]
}

test "on a phone, each place's rate and verdict show without scrolling sideways" {
  long_name = "Saint Mary and All the Angels upon the Marsh"
  headings = "Place,Tickets bought at the door or by post,Prizes won in the grand draw"
  tab = open_still_page(address: link_to("{headings}\n{long_name},1000000,9\nRye,2000000,1"))
  width = each(320, 390)
  tab.resize(width, 740)
  expect not tab.overflows_horizontally(css("html"))
  for (number, rate, verdict) in [
    (1, "0.0009%", "Above the range"), (2, "0.00005%", "Below the range"),
  ] {
    for (cell, text) in [(5, rate), (7, verdict)] {
      target = css("tbody tr:nth-child({number}) > :nth-child({cell})")
      box = tab.bounding_box(target)
      expect tab.has_text(target, text) and box.width > 40.0
      expect 0.0 <= box.x and box.x + box.width <= F64(width)
    }
  }
}

test "an empty table invites some numbers, at every step" {
  tab = open_still_page()
  choose_table(tab, "Your own table")
  for step in ["Funnel", "Replay", "Trophies", "Ranking"] {
    press(tab, step)
    expect tab.is_visible("Bring your own numbers.") and column(tab, 2).is_empty()
  }
}

fn wards(count: Int) -> Text { List.filled_by(count, i => "Ward {i},100,{i}").join("\n") }

test "the buttons for paging stay while there's a second page" {
  tab = open_still_page(address: link_to(wards(26)))
  tab.type("Rows per page", "10")
  tab.click("Edit Ward 25")
  tab.click("Remove")
  expect column(tab, 1).size == 10 and tab.is_visible("Next page")
}

test "paging reaches every place, whatever the page's size and however the table shrinks" {
  set_time_limit(120s)
  tab = open_still_page(address: link_to(wards(30)))
  tab.type("Rows per page", each("10", "25"))
  for count in [26, 25, 11, 10] {
    tab.visit(link_to(wards(count)))
    while can_press(tab, "Previous page") { tab.click("Previous page") }
    var names = column(tab, 1)
    while can_press(tab, "Next page") {
      tab.click("Next page")
      names += column(tab, 1)
    }

    expect names == List.filled_by(count, i => "Ward {i}").reversed()
  }
}

fn can_press(tab: BrowserTab, label: Str) -> Bool {
  tab.is_visible(label) and not tab.is_disabled(label)
}

test "one Undo too many doesn't lose a table for good" {
  tab = open_own_table("Ely,9,3")
  tab.click("Undo")
  expect table_shown(tab) == "" and can_press(tab, "Redo")
  tab.click("Redo")
  tab.reload()
  expect table_shown(tab) == "Ely,9,3"
}

test "every kind of change can be undone and then redone, in view of the table that it changes" {
  set_time_limit(120s)
  tab = open_own_table("Ely,9,3")
  rewrite(tab, "Ely,9,3\nRye,8,1")
  tab.visit(link_to("Usk,7,2"))
  choose_table(tab, "Your own table")
  for button in ["Edit Ely", "Remove", "Reset", "Empty it"] { tab.click(button) }
  changes = [
    ("", "Ely,9,3"),
    ("Ely,9,3", "Ely,9,3\nRye,8,1"),
    ("", "Usk,7,2"),
    ("Ely,9,3\nRye,8,1", "Rye,8,1"),
    ("Rye,8,1", ""),
  ]

  choose_table(tab, "School passes")
  for (earlier, _) in reverse changes {
    tab.click("Undo")
    expect table_shown(tab) == earlier
  }

  expect not can_press(tab, "Undo")
  choose_table(tab, "School passes")
  for (_, later) in changes {
    expect can_press(tab, "Redo")
    tab.click("Redo")
    expect table_shown(tab) == later
  }

  expect not can_press(tab, "Redo")
}

test "Reset asks before it empties your own table" {
  tab = open_own_table("Ely,9,3")
  tab.click("Reset")
  expect table_shown(tab) == "Ely,9,3" and tab.is_visible("Empty your own table?")
  tab.click("Keep my table")
  expect table_shown(tab) == "Ely,9,3"
  tab.reload()
  expect table_shown(tab) == "Ely,9,3"

  tab.click("Reset")
  tab.click("Empty it")
  expect table_shown(tab) == ""
  tab.click("Undo")
  expect table_shown(tab) == "Ely,9,3"
}

test "Reset acts at once on any other table" {
  tab = open_still_page(address: link_to("Ely,9,3"))
  for source in Source.all.filter(it => it != :own) {
    choose_table(tab, source.title)
    original = table_shown(tab)
    rewrite(tab, "Rye,8,1")
    tab.click("Reset")
    expect tab.count(css("dialog")) == 0 and table_shown(tab) == original
  }
}
