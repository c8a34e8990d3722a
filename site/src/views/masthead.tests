import test_tabs { css }
import ../helpers {
  choose_table, choose_year, chosen_year, column, link_to, open_own_table, open_still_page, press,
  rewrite, row, table_shown, years_offered,
}
import ../samples { three_years }

with test_tabs

test "each year is ranked and judged by its own tries and its own rate" {
  set_time_limit(120s)
  tab = open_own_table(three_years)
  expect years_offered(tab) == ["All years", "2023", "2024", "2025"]
  expect chosen_year(tab) == "All years"

  choose_year(tab, "2023")
  expect tab.has_text(css(".story"), "against 8% overall")
  expect row(tab, 3) == "Hay | 3 | 90 | 1 | 1.1% | 3 to 13 | Below the range"

  choose_year(tab, "2024")
  expect column(tab, 1) == ["Rye", "Hay", "Ely"] and column(tab, 2) == ["=1", "=1", "3"]
  expect column(tab, 7).all(verdict => verdict == "Within luck")

  choose_year(tab, "2025")
  expect column(tab, 1) == ["Ely", "Rye"] and tab.texts(css(".results h2")) == ["The numbers 2025"]
  expect row(tab, 1) == "Ely | 1 | 20 | 9 | 45% | 0 to 6 | Above the range"
  for step in ["Replay", "Ely"] { tab.click(step) }
  for _ in 0..5 {
    tab.click("One year")
    expect tab.texts(css(".this-year .key"))[0].ends_with(" out of 20")
  }
}

// README.md gives this as a limit.
test "All years can flag a place just for having missed a bad year" {
  both = "Ely,2019,200,120\nRye,2019,200,120\nEly,2020,200,180\nRye,2020,200,180"
  tab = open_own_table("Place,Year,Pupils,Passed\n{both}\nHay,2020,200,180")
  expect row(tab, 1) == "Hay | 1 | 200 | 180 | 90% | 144 to 167 | Above the range"
  choose_year(tab, "2020")
  expect column(tab, 2) == ["=1", "=1", "=1"]
  expect column(tab, 7).all(verdict => verdict == "Within luck")
}

test "choosing starts the imaginary years afresh, even with the same counts, and isn't undone" {
  tab = open_own_table("Town,Year,Shots,Goals\nEly,A,9,3\nEly,B,9,3")
  choose_year(tab, "A")
  press(tab, "Replay")
  expect tab.is_visible("Imaginary year 1")
  choose_year(tab, "B")
  expect tab.is_visible("The real year")
  tab.click("Undo")
  expect table_shown(tab) == "" and tab.is_disabled("Undo")
}

test "a table opens on All years, however it's opened" {
  set_time_limit(120s)
  tab = open_still_page(address: link_to(three_years))
  for way in ["menu", "link", "text", "reload"] {
    choose_year(tab, "2024")
    expect chosen_year(tab) == "2024"
    match way {
      "menu" => for title in ["School passes", "Shared with you"] { choose_table(tab, title) }
      "link" => tab.visit(link_to("{three_years}\nWye,2024,5,1"))
      "text" => rewrite(tab, three_years)
      else => tab.reload()
    }

    expect chosen_year(tab) == "All years"
  }
}

test "a year may even be called All years" {
  tab = open_own_table("Town,Year,Shots,Goals\nEly,All years,9,3\nEly,2024,5,1")
  tab.click("Year shown")
  tab.click(css(".years [role=option]:last-child"))
  expect table_shown(tab) == "Ely,9,3"
}
