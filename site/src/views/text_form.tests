import test_tabs { BrowserTab, css, role }
import ../helpers {
  choose_table, column, message, open_empty_form, open_form, open_own_table, open_still_page,
  percentages_box, row, table_shown,
}
import ../rules/league { max_places }
import ../rules/text_helpers { reading_of }
import ../samples { three_years }

with test_tabs

test "a pasted table becomes your own, and leaves the example as it was" {
  tab = open_empty_form()
  expect tab.is_disabled("Use this table")
  tab.paste("The table as text", "Club\tShots\tGoals\nRovers\t10\t9\nUnited\t100\t46")
  expect tab.is_visible(
    "2 places. Shots: 110. Goals: 55. The “Club” line is read as the headings, and not as a place."
  )
  tab.click("Use this table")
  expect row(tab, 1) == "Rovers | 1 | 10 | 9 | 90% | 2 to 8 | Above the range"
  expect row(tab, 2) == "United | 2 | 100 | 46 | 46% | 40 to 60 | Within luck"
  choose_table(tab, "The county raffle")
  expect column(tab, 1).size == 20
}

test "a table whose cells are split by bars is read too" {
  tab = open_form("Place|Shots|Goals\nEly|10|3\nRye|200|20")
  expect message(tab) == "2 places. Shots: 210. Goals: 23."
  tab.click("Use this table")
  expect row(tab, 1) == "Ely | 1 | 10 | 3 | 30% | 0 to 3 | Within luck"
  expect row(tab, 2) == "Rye | 2 | 200 | 20 | 10% | 14 to 31 | Within luck"
}

test "a bad line is pointed out, and Cancel keeps the table" {
  tab = open_still_page()
  tab.click("Edit as text")
  expect tab.value("The table as text").lines()[6] == "Dimple,40,2"
  tab.type("The table as text", "Ely,9,3\nRye,4.0,2")
  expect tab.texts(role(:alert)) == ["Line 2: “Tries” must be a whole number."]
  expect tab.is_disabled("Use this table")
  tab.click("Cancel")
  expect column(tab, 1).size == 20 and tab.is_disabled("Undo")
}

test "a slip in the county raffle's first place is blamed on its own line" {
  tab = open_still_page()
  tab.click("Edit as text")
  slipped = tab.value("The table as text").replace("Little Wickle,10,3", "Little Wickle,10,30")
  tab.press_in("The table as text", "control+a")
  tab.paste("The table as text", slipped)
  expect tab.texts(role(:alert)) == ["Line 2: “Prizes won” can't be more than “Tickets bought”."]
}

test "a first line that may be a place is refused, until it's marked as the headings" {
  tab = open_empty_form()
  tab.type("The table as text", "Ely,2026 tickets,2026 prizes\nRye,8,1")
  expect tab.has_text(role(:alert), "begin it with “Place”") and tab.is_disabled("Use this table")
  tab.type("The table as text", "Place,2026 tickets,2026 prizes\nRye,8,1")
  expect tab.is_visible("1 place. 2026 tickets: 8. 2026 prizes: 1.")
}

test "a dropped file fills the form, unless it isn't text" {
  tab = open_empty_form()
  tab.add_file("photo.png", "image/png", [137, 80, 255, 254])
  tab.add_file("wards.csv", "text/csv", "North,40,3\nSouth,9,2".bytes)
  tab.drop_files(css("textarea"), ["photo.png"])
  expect tab.has_text(role(:alert), "That file can't be read.")
  tab.drop_files(css("textarea"), ["wards.csv"])
  tab.click("Use this table")
  expect column(tab, 1) == ["South", "North"]
}

test "a file that's too large is refused, until something is typed" {
  set_time_limit(120s)
  tab = open_empty_form()
  tab.add_file("film.csv", "text/csv", "x".repeat(20_000_001).bytes)
  tab.drop_files(css("textarea"), ["film.csv"])
  expect message(tab) == "That file is too large to be a table of places."
  tab.type("The table as text", "Ely,10,3")
  expect message(tab) == "1 place. Tries: 10. Successes: 3."
}

test "a file takes the place of what was typed, once that's agreed to" {
  tab = open_empty_form()
  tab.add_file("wards.csv", "text/csv", "North,40,3".bytes)
  tab.type("The table as text", "Ely")
  tab.drop_files(css("textarea"), ["wards.csv"])
  tab.click("Discard")
  expect tab.value("The table as text") == "North,40,3"
}

test "Escape doesn't throw away a table that's being typed" {
  tab = open_empty_form()
  tab.type("The table as text", "Ely,9,3")
  tab.press("escape")
  expect tab.count(css("textarea")) == 1 and tab.value(css("textarea")) == "Ely,9,3"
}

test "a slip that makes the columns change places is pointed out" {
  tab = open_form("Place,Tickets,Prizes\nEly,10,10\nRye,5,50")
  expect message(tab)
    == "2 places. Prizes: 60. Tickets: 15. The columns are read the other way round, with the successes first and the tries second."
}

test "a slip in a saved table is refused, even if every line would make sense the other way round" {
  tab = open_own_table("Place,Tickets,Prizes\nEly,10,10\nRye,50,45")
  tab.click("Edit as text")
  tab.type("The table as text", "Place,Tickets,Prizes\nEly,10,10\nRye,50,54")
  expect message(tab) == "Line 3: “Prizes” can't be more than “Tickets”."
}

test "a line that's taken for the headings is pointed out, even if it's the only one" {
  tab = open_form("Ely,ten,three")
  expect tab.has_text(css("dialog"), "The “Ely” line is read as the headings")
  expect tab.is_disabled("Use this table")
}

test "a spreadsheet's total is left out, and the form says so" {
  villages = "Place,Tickets,Prizes\nEly,10,3\nRye,200,20\nHay,90,2"
  tab = open_form("{villages}\nTotal,300,25")
  expect message(tab)
    == "3 places. Tickets: 300. Prizes: 25. The “Total” line is left out, since it's the total of the places above it."
  tab.click("Use this table")
  expect column(tab, 1) == ["Ely", "Rye", "Hay"] and column(tab, 2) == ["1", "2", "3"]

  tab.click("Edit as text")
  tab.type("The table as text", "{villages}\nTotal,300,26")
  expect message(tab) == "4 places. Tickets: 600. Prizes: 51."
}

test "headings with an empty corner are called the first line" {
  tab = open_form(",Tickets,Prizes\nEly,10,3\nRye,200,20\nHay,90,2\nTotal,300,25")
  expect message(tab)
    == "3 places. Tickets: 300. Prizes: 25. The first line is read as the headings, and not as a place. "
      + "The “Total” line is left out, since it's the total of the places above it."
}

test "whatever the corner and the separator, the form names the headings in a way that can be read" {
  (corner, called) = each(
    ("", "first"),
    ("  ", "first"),
    ("\"\"", "first"),
    ("\" \"", "first"),
    ("\u{a0}", "first"),
    ("\u{feff}", "first"),
    ("#", "“#”"),
    (" Town ", "“Town”"),
  )
  text = "{corner},Tickets,Prizes\n{each("", "Ely,10,3\n")}".replace(",", each(",", ";", "\t"))
  expect guesses_in(reading_of(text))
    == ["The {called} line is read as the headings, and not as a place."]
}

test "a table of years is accepted with nothing to choose, and the form names each total left out" {
  tab = open_form("{three_years}\nTotal,2023,300,24\nTotal,2025,220,29")
  expect message(tab)
    == "3 places in 3 years. Tickets: 830. Prizes: 143. The “Village” line is read as the headings, and not as a place. "
      + "The “Total” line is left out of 2023 and 2025, since it's the year's total."
  tab.click("Use this table")
  expect row(tab, 1) == "Ely | 1 | 40 | 12 | 30% | 3 to 12 | Within luck"
  expect row(tab, 2) == "Rye | 2 | 600 | 100 | 16.7% | 86 to 122 | Within luck"
  expect row(tab, 3) == "Hay | 3 | 190 | 31 | 16.3% | 23 to 43 | Within luck"
}

test "totals with different names get a sentence each" {
  first = "Ely,2024,10,3\nRye,2024,200,20\nTotal,2024,210,23"
  second = "Ely,2025,10,1\nRye,2025,200,30\nGrand total,2025,210,31"
  tab = open_form("Place,Year,Tickets,Won\n{first}\n{second}")
  expect message(tab)
    == "2 places in 2 years. Tickets: 420. Won: 54. "
      + "The “Total” line is left out of 2024, since it's the year's total. "
      + "The “Grand total” line is left out of 2025, since it's the year's total."
}

test "a place's own total is refused until it's deleted, so that All years doesn't count it twice" {
  ely = "Place,Year,Tickets,Won\nEly,2024,20,4\nEly,2025,20,4"
  rye = "Rye,2024,500,50\nRye,2025,500,50"
  advice = "isn't a year, and its counts would be added twice. Delete this line."
  tab = open_form("{ely}\nEly,Total,40,8\n{rye}\nRye,TOTAL,1000,100")
  expect message(tab) == "Line 4: “Total” {advice}"
  tab.type("The table as text", "{ely}\n{rye}\nRye,TOTAL,1000,100")
  expect message(tab) == "Line 6: “TOTAL” {advice}"
  tab.type("The table as text", "{ely}\n{rye}\nTotal,2024,520,54")
  tab.click("Use this table")
  expect table_shown(tab) == "Ely,40,8\nRye,1,000,100" and row(tab, 1).ends_with("Within luck")
}

// The counts that come of this, 90 and 48, could both be read as percentages again.
const pass_rates = "Place,Pupils,Passed (%)\nEly,120,75\nRye,80,60"
const pass_counts = "Place,Pupils,Passed (count)\nEly,120,90\nRye,80,48\n"

fn reopen_pass_rates() -> BrowserTab {
  tab = open_own_table(pass_rates)
  tab.click("Edit as text")
  tab
}

test "counts that came from percentages stay counts when they're edited as text" {
  tab = reopen_pass_rates()
  expect tab.value("The table as text") == pass_counts and not tab.is_checked(percentages_box)
  tab.paste("The table as text", "Hay,90,50\n")
  expect not tab.is_checked(percentages_box)
  tab.type("The table as text", pass_counts.replace("Place", "School") + "Hay,90,50")
  tab.click("Use this table")
  expect table_shown(tab) == "Ely,120,90\nHay,90,50\nRye,80,48"
}

test "a saved table keeps its counts when it gains a Year column, and is cut and pasted back" {
  tab = reopen_pass_rates()
  with_years = tab.value("The table as text")
    .replace("Place,", "Place,Year,")
    .replace("Ely,", "Ely,2024,")
    .replace("Rye,", "Rye,2024,")
  tab.type("The table as text", with_years)
  expect not tab.is_checked(percentages_box)
  tab.type("The table as text", "")
  tab.paste("The table as text", with_years)
  expect not tab.is_checked(percentages_box) and message(tab).contains(": 138.")
  tab.click("Use this table")
  expect row(tab, 1) == "Ely | 1 | 120 | 90 | 75% | 73 to 93 | Within luck"
  expect row(tab, 2) == "Rye | 2 | 80 | 48 | 60% | 47 to 63 | Within luck"
}

test "new percentages that are typed under the saved table's old heading tick the box" {
  tab = reopen_pass_rates()
  tab.type("The table as text", "Place,Pupils,Passed (%)\nHay,200,50\nWye,150,80")
  expect tab.is_checked(percentages_box)
  expect message(tab).contains("Passed (count): 220.")
  tab.click(percentages_box)
  expect message(tab).contains("Passed: 130.")
}

test "counts that came from percentages are labelled as counts" {
  tab = open_form(pass_rates.replace("Place", "School"))
  expect message(tab).contains("Passed (count): 138.")
  tab.click("Use this table")
  expect tab.has_text(css("thead"), "Passed (count)")
  tab.click("Add a place")
  expect tab.texts(css("dialog label")).has("Passed (count)")
  tab.press("escape")
  tab.click("Edit as text")
  expect tab.value("The table as text").starts_with("Place,Pupils,Passed (count)\n")
}

test "one percentage among saved counts is refused, and doesn't tick the box" {
  tab = reopen_pass_rates()
  tab.type("The table as text", "{pass_counts}Hay,90,50%")
  expect not tab.is_checked(percentages_box) and tab.is_disabled("Use this table")
  expect tab.texts(role(:alert)) == [
    "Line 4: “Passed (count)” has a % here, but a count on another line. "
      + "Ticking “{percentages_box}” reads every line as a percentage.",
  ]
  tab.type("The table as text", "{pass_counts}Hay,90,50")
  expect message(tab).contains("Passed (count): 188.")
}

type Arrival = pasted | typed | opened

test "a % in the heading ticks the box, however the table arrives, and only while it's there" {
  tab = reopen_pass_rates()
  match each(Arrival.all) {
    :pasted => {
      tab.press_in("The table as text", "control+a")
      tab.paste("The table as text", pass_rates)
    }
    :typed => tab.type("The table as text", pass_rates.replace("Place", "School"))
    :opened => {
      tab.add_file("rates.csv", "text/csv", pass_rates.bytes)
      tab.drop_files(css("textarea"), ["rates.csv"])
    }
  }

  expect tab.is_checked(percentages_box) and message(tab).contains("Passed (count): 138.")
  tab.type("The table as text", pass_counts)
  expect not tab.is_checked(percentages_box)
}

test "a % that's added to the page's own text ticks the box, if it's in the heading or every cell" {
  tab = open_own_table("Place,Pupils,Passed\nEly,120,75\nRye,80,60")
  tab.click("Edit as text")
  text = tab.value("The table as text")
  tab.type(
    "The table as text",
    each(text.replace("Passed", "Passed (%)"), text.replace("75", "75%").replace("60", "60%")),
  )
  expect tab.is_checked(percentages_box)
}

// These products are past 2^53, where a browser's own numbers lose digits. The last is one
// hundred-millionth of a success under a half.
test "the browser works out the largest counts exactly" {
  (line, count) = each(
    ("2000000000,0.000001%", "20"),
    ("2000000000,99.999999%", "1,999,999,980"),
    ("1950000001,99.999999%", "1,949,999,981"),
  )
  tab = open_form("Ely,{line}")
  expect message(tab).contains("Successes (count): {count}.")
}

test "the largest table of percentages opens from a file, with a total for each year" {
  set_time_limit(120s)
  schools = List.filled_by(max_places, i => "School {i},YEAR,100000000,61.234567 %\n").join("")
  years = List.filled_by(
    max_years,
    i => "{schools}Total,YEAR,100000000000,61%\n".replace("YEAR", "{2000 + i}"),
  )
  tab = open_empty_form()
  tab.add_file("schools.csv", "text/csv", "Place,Year,Pupils,Passed\n{years.join("")}".bytes)
  tab.drop_files(css("textarea"), ["schools.csv"])
  expect message(tab).contains(
    "1,000 places in 20 years. Pupils: 2,000,000,000,000. Passed (count): 1,224,691,340,000."
  )
}
