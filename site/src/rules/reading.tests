import ./guess { Choices }
import ./league { max_places }
import ./score { Score }
import ./sheet { split_rows }
import ./table_text { reading_from }
import ./text_helpers {
  chosen, complaint, not_a_percentage, read_with, reading_of, school_counts, ticked, unticked,
}
import ../samples { schools, three_years }

// Places and years

expect complaint("Ely,9,3\nEly,8,1") == "Line 2: There's already a place called Ely."

test "the year may be in any column, or be left out" {
  var choices = chosen(3, 1, 2, has_headings: false)
  expect read_with(choices, "2024/25,9,3,Ely") == "Place,Tries,Successes\nEly,9,3\n"
  if edit choices.columns is some(columns) { columns[:year] = 0 }
  expect read_with(choices, "2024/25,9,3,Ely") == "Place,Year,Tries,Successes\nEly,2024/25,9,3\n"
}

test "a tenth line that breaks a rule about years is refused" {
  (line, problem) = each(
    ("Ely,2024,5,1", "There's already a place called Ely in 2024."),
    ("Wye,,5,1", "The year is blank."),
    ("Total,,830,143", "The year is blank."),
    ("Wye,2024,1,200,30", "This has 5 parts, but the first line has 4."),
    (
      "Rye,2026,1999999401,0",
      "Rye can have at most 2,000,000,000 tries in all its years together.",
    ),
  )
  expect complaint("{three_years}\n{line}").starts_with("Line 10: {problem}")
}

expect complaint("{three_years}\nRye,2026,1999999400,0") == ""

test "the 21st year, and the 1,001st different place, are refused at their first lines" {
  years = List.filled_by(21, i => "Ely,{2030 - i},9,3\nRye,{2030 - i},8,1\n")
  expect complaint("Town,Year,Shots,Goals\n{years[..20].join("")}") == ""
  expect complaint("Town,Year,Shots,Goals\n{years.join("")}")
    == "Line 42: A table can have at most 20 years."

  wards = List.filled_by(max_places, i => "Ward {i},{i % 3},9,3\n").join("")
  expect complaint("Town,Year,Shots,Goals\n{wards}Ward 0,1,9,3\nEly,1,9,3")
    == "Line 1003: A table can have at most 1,000 places."
}

// Percentages

expect read_with(each(ticked, Choices {}), schools) == school_counts
expect read_with(unticked, schools) == "Line 2: “Passed” must be a whole number."

test "a cell that isn't a percentage is refused with its line, even if it's a total's" {
  cell = each("100.1%", "-5%", "n/a", "%", "\"61,5%\"", "1.1234567%", "185%", "")
  expect read_with(each(ticked, Choices {}), "{schools}\n{each("Wye,10", "Total,302")},{cell}")
    == "Line 5: “Passed” {not_a_percentage}"
}

expect read_with(each(ticked, Choices {}), "{schools}\nWye,0,50%")
  == "Line 5: “Pupils” must be at least 1, or there's no rate."

type Tenths = Int where 0 <= it <= 1000

test "percentages give the table that typing their counts would" (rows: List<(Score, Tenths)>) {
  var percentages = "Place,Year,Pupils,Passed\n", counts = "Place,Year,Pupils,Passed (count)\n"
  for i, (score, tenths) in rows {
    thousandths = score.tries * tenths
    count = thousandths / 1000 + Int(thousandths % 1000 >= 500)
    percentages += "School {i},{i % 2},{score.tries},{tenths / 10}.{tenths % 10}\n"
    counts += "School {i},{i % 2},{score.tries},{count}\n"
  }

  expect reading_from(split_rows(percentages), ticked).ledger == reading_of(counts).ledger
}

test "the counts that come from percentages are headed as counts" {
  (written, shown) = each(
    ("Pass rate", "Pass rate (count)"),
    ("%", "Successes (count)"),
    ("(%)", "Successes (count)"),
    ("Passed (count)", "Passed (count)"),
  )
  choices = Choices { has_headings: true, has_percentages: true }
  expect read_with(choices, "Place,Pupils,{written}\nEly,120,75")
    == "Place,Pupils,{shown}\nEly,120,90\n"
}
