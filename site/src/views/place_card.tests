import test_tabs { BrowserTab, css }
import ../helpers { let_it_paint, open_still_page, paint_at, press, raffle_point }

with test_tabs

fn point_at(tab: BrowserTab, at: (F64, F64)) {
  tab.point_at(css("canvas"), at.0, at.1)
  let_it_paint()
}

fn facts(tab: BrowserTab) -> List<Text> { tab.texts(css(".facts :is(h3, .verdict, dd, p)")) }

test "pointing at a dot gives its facts, and draws its odds" {
  tab = open_still_page()
  press(tab, "Funnel")
  point_at(tab, raffle_point(tab, 3.0, 10.0))
  expect facts(tab) == [
    "Little Wickle",
    "Within luck",
    "3 out of 10 (30%)",
    "1st",
    "0 to 3",
    "Luck alone does at least this well about once in 14 years.",
  ]

  // Two prizes are half as likely as one, so their bar is half of the full 72 pixels.
  (x, y) = raffle_point(tab, 2.0, 10.0)
  expect tab.color_at(css("canvas"), x + 34.0, y).a > 180
  expect tab.color_at(css("canvas"), x + 42.0, y).a < 120
  expect paint_at(tab, raffle_point(tab, 3.0, 10.0)) == :white

  point_at(tab, raffle_point(tab, 0.0, 14.0))
  expect facts(tab).last() == "Luck alone does at least this badly in 22.9% of years."
  tab.hover(css("h1"))
  expect facts(tab).is_empty()
}

test "a clicked place stays, until a click on empty sky" {
  tab = open_still_page()
  press(tab, "Funnel")
  point_at(tab, raffle_point(tab, 126.0, 900.0))
  tab.pointer_down()
  tab.pointer_up()
  tab.click("99.8%")
  expect facts(tab) == [
    "Market Harrow",
    "Above the range",
    "126 out of 900 (14%)",
    "5th",
    "63 to 119",
    "Luck alone does at least this well less than once in 10,000 years.",
  ]

  point_at(tab, (700.0, 80.0))
  tab.pointer_down()
  tab.pointer_up()
  expect facts(tab).is_empty()
}

test "the arrow keys walk through the ranking, and round its ends" {
  tab = open_still_page()
  tab.press_in(css("canvas"), "down")
  tab.press("down")
  expect facts(tab)[..4] == ["Tuppence End", "Within luck", "4 out of 20 (20%)", "Equal 2nd"]
  tab.press("up")
  tab.press("up")
  expect facts(tab).first() == "Nether Mumble"
  tab.press("escape")
  expect facts(tab).is_empty()
}

test "Right, Enter and Space pick the next place, and Left the one before" {
  tab = open_still_page()
  for (key, name) in [
    ("right", "Little Wickle"), ("enter", "Tuppence End"), ("space", "Owl Bottom"),
    ("left", "Tuppence End"),
  ] {
    tab.press_in(css("canvas"), key)
    expect facts(tab).first() == name
  }
}
