import test_tabs { css }
import ../helpers { headline, link_to, open_own_table, open_still_page, row }

with test_tabs

test "the story names the suspect, and then the place that really stands out" {
  tab = open_still_page()
  expect headline(tab) == "Little Wickle comes first. Suspicious?"
  expect tab.is_visible(
    "The top rate is 30%, against 10% overall. Nether Mumble comes last, with 0%."
  )
  tab.click("Melt the table")
  expect headline(tab) == "Little Wickle may just be lucky."
  expect tab.has_text(css(".story"), "Only Market Harrow, ranked 5th, lies outside.")
  expect tab.has_text(css(".story"), "1 place in 20 out there")
  tab.click("99.8%")
  expect tab.has_text(css(".story"), "1 place in 500 out there")
}

test "of four winners that tie, one is named and the others are counted" {
  tab = open_own_table("Ash,2,1\nEly,4,2\nHay,6,3\nRye,8,4\nWye,80,10")
  expect headline(tab) == "Ash and 3 others come equal first. Suspicious?"
  tab.click("Funnel")
  expect headline(tab) == "Ash and 3 others may just be lucky."
}

test "a winner that's rare only for itself stays above its range, under the milder headline" {
  wards = List.filled_by(99, i => "Ward {i},100,60").join("\n")
  tab = open_still_page(address: link_to("Ely,100,78\n{wards}"))
  tab.click("Funnel")
  expect headline(tab) == "Luck struggles to explain Ely."
  tab.click("99.8%")
  expect headline(tab) == "That's rare for Ely, but not for somebody."
  expect row(tab, 1).starts_with("Ely") and row(tab, 1).ends_with("Above the range")
}
