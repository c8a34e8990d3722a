import test_tabs { BrowserTab, css, role, wait }
import ../helpers {
  choose_table, choose_year, headline, link_to, open_own_table, open_still_page, press,
}
import ../samples { steady_years, three_years }

with test_tabs

fn steps(tab: BrowserTab) -> Int { tab.count(role(:tab)) }

fn card(tab: BrowserTab) -> List<Text> { tab.texts(css(".record :is(h3, dt, dd)")) }

// These are the top place's share of the runs, and then any place's.
fn shares(tab: BrowserTab) -> List<F64> {
  words = tab.texts(css(".story p"))[1].words().list()
  words.filter(word => word.has('%')).filter_map(word => word.cut('%').0.to_float())
}

test "the three-year table's runs are played while the page answers, and luck explains Ely" {
  set_time_limit(120s)
  tab = open_own_table(three_years)
  for step in ["Trophies", "See who keeps winning"] { press(tab, step) }
  expect headline(tab) == "Does Ely win too often?" and shares(tab).is_empty()
  for step in ["Funnel", "Track record"] { press(tab, step) }
  wait(1s)
  expect headline(tab) == "Luck explains Ely's firsts."
  expect tab.is_visible("Ely was above its range in 1 of the 3 years.")
  expect tab.is_visible("Ely came first in 2 of the 3 real years.")
  expect tab.has_text(css(".story"), "of 1,000 imaginary runs")
  [by_top, by_any] = shares(tab) else panic("two shares")
  expect 37.0 <= by_top <= 51.0 and 76.0 <= by_any <= 87.0

  // Neither the year that's chosen nor the level changes the runs, but a count does.
  choose_year(tab, "2025")
  press(tab, "99.8%")
  expect shares(tab) == [by_top, by_any]
  tab.click("Edit Ely")
  tab.type(css("#successes"), "1")
  tab.click("Save")
  expect headline(tab) == "Does Rye win too often?"
  tab.click("Back to the ranking")
  expect headline(tab) == "Rye comes first. Suspicious?"
}

test "luck explains the five raffles, and a name that isn't in them isn't found" {
  set_time_limit(120s)
  tab = open_still_page()
  choose_table(tab, "Five years of the raffle")
  tab.click("Track record")
  wait(1s)
  expect headline(tab) == "Luck explains Little Wickle's record."
  expect tab.has_text(css(".story"), "no sign of cheating")
  tab.type("Find a place's record", "Zed")
  expect tab.is_visible("No place has that name.")
}

test "a steady winner is rare after three years, and hard to explain after six" {
  set_time_limit(120s)
  (years, words, top_under, any_from, any_under) = each(
    (3, "That's rare for A, but not for somebody.", 4.5, 6.5, 14.0),
    (6, "Luck struggles to explain A's record.", 0.6, 0.0, 1.2),
  )
  tab = open_still_page(address: link_to(steady_years(years)))
  tab.click("Track record")
  wait(1s)
  [by_top, by_any] = shares(tab) else panic("two shares")
  expect headline(tab) == words and by_top < top_under and any_from <= by_any < any_under
}

test "a place that wins far above its range isn't cleared just because its firsts are common" {
  set_time_limit(120s)
  year = "Wickle,YEAR,10,9\nDimple,YEAR,40,4\nHarrow,YEAR,900,88\n"
  years = year.replace("YEAR", "2024") + year.replace("YEAR", "2025")
  tab = open_still_page(address: link_to("Place,Year,Tickets,Won\n{years}"))
  tab.click("Track record")
  wait(1s)
  expect not tab.has_text(css(".story"), "no sign of cheating")
  expect headline(tab) == "Luck explains Wickle's firsts."
  expect tab.is_visible("Wickle was above its range in 2 of the 2 years.")
}

test "the years above the range follow the level, and so does the assurance" {
  set_time_limit(120s)
  year = "Wickle,YEAR,10,4\nDimple,YEAR,40,4\nHarrow,YEAR,900,88\n"
  years = year.replace("YEAR", "2024") + year.replace("YEAR", "2025")
  tab = open_still_page(address: link_to("Place,Year,Tickets,Won\n{years}"))
  tab.click("Track record")
  wait(1s)
  expect headline(tab) == "Luck explains Wickle's firsts."
  press(tab, "99.8%")
  expect headline(tab) == "Luck explains Wickle's record."
  expect tab.has_text(css(".story"), "no sign of cheating")
    and not tab.has_text(css(".story"), "above its range")
}

test "the fifth step takes two years, and the page leaves it for a table with fewer" {
  set_time_limit(120s)
  tab = open_still_page(address: link_to(steady_years(1)))
  expect steps(tab) == 4
  tab.click("Trophies")
  expect tab.is_visible("Back to the ranking")
  tab.visit(link_to(steady_years(2)))
  expect steps(tab) == 5
  tab.click("Track record")
  for title in ["Your own table", "The county raffle"] { choose_table(tab, title) }
  expect steps(tab) == 4 and headline(tab) == "Little Wickle comes first. Suspicious?"
}

test "each place's record can be read, in order, whichever year is chosen" {
  set_time_limit(120s)
  tab = open_own_table(three_years)
  choose_year(tab, "2025")
  tab.click("Track record")
  var cards = List<Text>()
  for _ in 0..3 {
    tab.press_in(css("canvas"), "down")
    cards.push(card(tab).join(" | "))
  }

  expect cards == [
    "Ely | 2023 | First, 3 out of 10 Within luck | 2024 | Last, 0 out of 10 Within luck | 2025 | First, 9 out of 20 Above the range",
    "Hay | 2023 | Last, 1 out of 90 Below the range | 2024 | First, 30 out of 100 Within luck | 2025 | Absent",
    "Rye | 2023 | 20 out of 200 Within luck | 2024 | First, 60 out of 200 Within luck | 2025 | Last, 20 out of 200 Within luck",
  ]

  tab.type("Find a place's record", "hay")
  tab.press("enter")
  press(tab, "99.8%")
  expect card(tab)[..3] == ["Hay", "2023", "Last, 1 out of 90 Within luck"]
}
