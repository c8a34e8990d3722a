import test_tabs { BrowserTab, css }
import ../helpers { open_still_page, row, table_shown }

with test_tabs

const hospitals = "Rank,Hospital,Rate,30-day deaths,Operations\n1,Ely,30%,3,10\n2,Rye,10%,20,200"
const headings_box = "The first line is the headings"
const percentages_box = "The successes are percentages"

fn open_form(table: Str) -> BrowserTab {
  tab = open_still_page()
  tab.click("Use your numbers")
  tab.paste("The table as text", table)
  tab
}

fn pick(tab: BrowserTab, role: Role, choice: Str) { tab.type(css("#column-{role.name}"), choice) }

// These are the columns for Place, Tries and Successes, counting from 0, or -1 for none.
fn picked(tab: BrowserTab) -> Text {
  [Role.place, :tries, :successes].map(role => tab.value(css("#column-{role.name}"))).join(" ")
}

fn message(tab: BrowserTab) -> Text { tab.texts(css("dialog .alert")).join("|") }

test "a wide table can't be used until its columns are chosen, and the rest are named" {
  tab = open_form(hospitals)
  expect picked(tab) == "-1 -1 -1" and not tab.is_checked(headings_box)
  tab.click(headings_box)
  pick(tab, :place, "2: Hospital")
  pick(tab, :tries, "4: 30-day deaths")
  expect message(tab) == "Choose the columns for Place, Tries and Successes."
  expect tab.is_disabled("Use this table")

  pick(tab, :successes, "5: Operations")
  expect message(tab) == "Line 2: “Operations” can't be more than “30-day deaths”."
  pick(tab, :tries, "5: Operations")
  expect message(tab) == "Each choice needs a column of its own."
  expect tab.is_disabled("Use this table")

  pick(tab, :successes, "4: 30-day deaths")
  expect message(tab) == "2 places. Operations: 210. 30-day deaths: 23. Rank and Rate are ignored."
  tab.click("Use this table")
  expect table_shown(tab) == "Ely,10,3\nRye,200,20"
}

test "headings that look like counts are accepted once they're said to be headings" {
  tab = open_form("Hospital,Operations,30-day deaths\nEly,10,3")
  expect picked(tab) == "0 1 2" and tab.is_disabled("Use this table")
  tab.click(headings_box)
  expect message(tab) == "1 place. Operations: 10. 30-day deaths: 3."
  tab.click("Use this table")
  expect row(tab, 1) == "Ely | 1 | 10 | 3 | 30% | 0 to 6 | Within luck"
}

test "the guesses are shown, and choices outlast typing but not a table of another width" {
  tab = open_form("Town,Prizes,Tickets\nEly,3,9")
  expect picked(tab) == "0 2 1" and tab.is_checked(headings_box)
  pick(tab, :tries, "2: Prizes")
  pick(tab, :successes, "3: Tickets")
  for typed in ["Rye,1", "Rye,1,8"] {
    tab.type("The table as text", "Town,Prizes,Tickets\nEly,3,9\n{typed}")
  }

  expect picked(tab) == "0 1 2"
  expect message(tab) == "Line 2: “Tickets” can't be more than “Prizes”."
  tab.type("The table as text", hospitals)
  expect picked(tab) == "-1 -1 -1"
}

test "every column that's ignored is named, by its number if it has no heading" {
  first = Row { number: 1, cells: ["Town", "Shots", "Goals", "Rank", "", "Rate", "Notes"] }
  columns = layout.in_order([:place, :tries, :successes])
  expect about_ignored([first], Layout { columns, has_headings: true })
    == "Rank, Column 5, Rate and Notes are ignored."
  expect about_ignored([first], Layout { columns, has_headings: false })
    == "Column 4, Column 5, Column 6 and Column 7 are ignored."
}

test "plain numbers are counts until they're said to be percentages, and then the form says so" {
  tab = open_form("Place,Pupils,Pass rate\nEly,120,75\nRye,200,60")
  expect not tab.is_checked(percentages_box)
  expect message(tab) == "2 places. Pupils: 320. Pass rate: 135."
  tab.click(percentages_box)
  expect message(tab)
    == "2 places. Pupils: 320. Pass rate: 210. The successes are worked out from percentages."
  tab.click("Use this table")
  expect table_shown(tab) == "Ely,120,90\nRye,200,120"
}
