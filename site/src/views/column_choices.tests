import test_tabs { BrowserTab, css }
import ../helpers { choose_year, message, open_form, percentages_box, row, table_shown }
import ../samples { hospitals, schools }

with test_tabs

const headings_box = "The first line is the headings"

fn pick(tab: BrowserTab, role: Role, choice: Str) { tab.type(css("#column-{role.name}"), choice) }

// These are the columns for Place, Tries and Successes, counting from 0, or -1 for none.
fn picked(tab: BrowserTab) -> Text {
  [Role.place, :tries, :successes].map(role => tab.value(css("#column-{role.name}"))).join(" ")
}

test "a wide table can't be used until its columns are chosen, and the rest are named" {
  tab = open_form(hospitals)
  expect picked(tab) == "-1 -1 -1" and not tab.is_checked(headings_box)
  tab.click(headings_box)
  pick(tab, :place, "2: Hospital")
  pick(tab, :tries, "4: 30-day deaths")
  expect message(tab) == "Choose the columns for Place, Tries and Successes."
  expect tab.is_disabled("Use this table")

  pick(tab, :successes, "5: Operations")
  expect message(tab) == "Line 2: “Operations” can't be more than “30-day deaths”."
  pick(tab, :tries, "5: Operations")
  expect message(tab) == "Each choice needs a column of its own."
  expect tab.is_disabled("Use this table")

  pick(tab, :successes, "4: 30-day deaths")
  expect message(tab) == "2 places. Operations: 210. 30-day deaths: 23. Rank and Rate are ignored."
  tab.click("Use this table")
  expect table_shown(tab) == "Ely,10,3\nRye,200,20"
}

test "headings that look like counts are accepted once they're said to be headings" {
  tab = open_form("Hospital,Operations,30-day deaths\nEly,10,3")
  expect picked(tab) == "0 1 2" and tab.is_disabled("Use this table")
  tab.click(headings_box)
  expect message(tab) == "1 place. Operations: 10. 30-day deaths: 3."
  tab.click("Use this table")
  expect row(tab, 1) == "Ely | 1 | 10 | 3 | 30% | 0 to 6 | Within luck"
}

test "the guesses are shown, and choices outlast typing but not a table of another width" {
  tab = open_form("Town,Prizes,Tickets\nEly,3,9")
  expect picked(tab) == "0 2 1" and tab.is_checked(headings_box)
  pick(tab, :tries, "2: Prizes")
  pick(tab, :successes, "3: Tickets")
  for typed in ["Rye,1", "Rye,1,8"] {
    tab.type("The table as text", "Town,Prizes,Tickets\nEly,3,9\n{typed}")
  }

  expect picked(tab) == "0 1 2"
  expect message(tab) == "Line 2: “Tickets” can't be more than “Prizes”."
  tab.type("The table as text", hospitals)
  expect picked(tab) == "-1 -1 -1"
}

test "every column that's ignored is named, by its number if it has no heading" {
  first = Row { number: 1, cells: ["Town", "Shots", "Goals", "Rank", "", "Rate", "Notes"] }
  columns = layout.in_order([:place, :tries, :successes])
  expect about_ignored([first], Layout { columns, has_headings: true })
    == "Rank, Column 5, Rate and Notes are ignored."
  expect about_ignored([first], Layout { columns, has_headings: false })
    == "Column 4, Column 5, Column 6 and Column 7 are ignored."
}

test "plain numbers are counts until they're said to be percentages, and then the form says so" {
  tab = open_form("Place,Pupils,Pass rate\nEly,120,75\nRye,200,60")
  expect not tab.is_checked(percentages_box)
  expect message(tab) == "2 places. Pupils: 320. Pass rate: 135."
  tab.click(percentages_box)
  expect message(tab)
    == "2 places. Pupils: 320. Pass rate (count): 210. The successes are worked out from percentages."
  tab.click("Use this table")
  expect table_shown(tab) == "Ely,120,90\nRye,200,120"
}

const worked_out = "The successes are worked out from percentages."
const school_line = "The “School” line is read as the headings, and not as a place."

test "a table of pass rates ticks the box by itself, and is ranked by its counts" {
  tab = open_form(schools)
  expect tab.is_checked(percentages_box)
  expect message(tab) == "3 places. Pupils: 302. Passed (count): 185. {worked_out} {school_line}"
  tab.click(percentages_box)
  expect message(tab) == "Line 2: “Passed” must be a whole number."
  tab.click(percentages_box)
  tab.click("Use this table")
  expect row(tab, 1) == "Ely | 1 | 12 | 9 | 75% | 4 to 10 | Within luck"
  expect row(tab, 2) == "Rye | 2 | 200 | 123 | 61.5% | 109 to 136 | Within luck"
  expect row(tab, 3) == "Hay | 3 | 90 | 53 | 58.9% | 46 to 64 | Within luck"
}

test "a heading with a % ticks the box, and once that's unticked it stays so" {
  table = "School,Pupils,Passed (%)\nEly,120,75\nRye,200,60"
  tab = open_form(table)
  expect tab.is_checked(percentages_box)
  expect message(tab) == "2 places. Pupils: 320. Passed (count): 210. {worked_out} {school_line}"
  tab.click(percentages_box)
  expect message(tab) == "2 places. Pupils: 320. Passed: 135. {school_line}"
  tab.type("The table as text", "{table}\nHay,90,50")
  expect not tab.is_checked(percentages_box)
  expect message(tab) == "3 places. Pupils: 410. Passed: 185. {school_line}"
}

test "a total with a rounded percentage is left out, and the form says so" {
  tab = open_form("{schools}\nTotal,302,61%")
  expect message(tab)
    == "3 places. Pupils: 302. Passed (count): 185. {worked_out} {school_line} "
      + "The “Total” line is left out, since it's the total of the places above it."
}

test "the form says both that it has read percentages and that it has swapped the columns" {
  tab = open_form("Ely,75%,12\nRye,61.5%,200")
  expect picked(tab) == "0 2 1" and tab.is_checked(percentages_box)
  expect message(tab)
    == "2 places. Tries: 212. Successes (count): 132. {worked_out} "
      + "The columns are read the other way round, with the successes first and the tries second."
  tab.click("Use this table")
  expect table_shown(tab) == "Ely,12,9\nRye,200,123"
}

test "the guess about percentages follows the column that's chosen, until it's overruled" {
  tab = open_form(hospitals)
  tab.click(headings_box)
  pick(tab, :place, "2: Hospital")
  pick(tab, :tries, "5: Operations")
  pick(tab, :successes, "3: Rate")
  expect tab.is_checked(percentages_box)
  expect message(tab)
    == "2 places. Operations: 210. Rate (count): 23. {worked_out} Rank and 30-day deaths are ignored."
  pick(tab, :successes, "4: 30-day deaths")
  expect not tab.is_checked(percentages_box)
  expect message(tab) == "2 places. Operations: 210. 30-day deaths: 23. Rank and Rate are ignored."

  tab.click(percentages_box)
  pick(tab, :successes, "1: Rank")
  expect tab.is_checked(percentages_box)
}

test "each year's percentage is rounded by itself, and All years adds up the counts" {
  tab = open_form(
    "Village,Year,Tickets,Won\nEly,2024,10,25%\nRye,2024,200,10%\nEly,2025,10,25%\nRye,2025,200,10%"
  )
  tab.click("Use this table")
  expect table_shown(tab) == "Ely,20,6\nRye,400,40"
  for year in ["2024", "2025"] {
    choose_year(tab, year)
    expect table_shown(tab) == "Ely,10,3\nRye,200,20"
  }
}
