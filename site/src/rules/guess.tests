import ./layout { BadColumns }
import ./league { Place }
import ./score { Score }
import ./sheet { split_rows }
import ./table_text { read_table, reading_from, write_table }
import ./text_helpers {
  SmallCount, chosen, complaint, not_a_percentage, other_way_round, read_with, reading_of, ticked,
  unticked,
}
import ../samples { hospitals, schools, three_years }

// The headings

test "headings may have a number in them" {
  (name, tries, successes) = each(
    ("Club", "Shots 2026", "Goals 2026"),
    ("Club", "Shots", "Goals (2026)"),
    ("Place", "1st serves", "1st serves in"),
  )
  ledger = read_table("{name},{tries},{successes}\nRye,8,1")
  expect write_table(ledger) == "Place,{tries},{successes}\nRye,8,1\n"
}

test "a slip in the first line isn't taken for a heading" {
  expect complaint(each("Ely,9,three", "Ely,9.5,3.5")).starts_with("Line 1:")
}

test "a first place whose counts have letters in them is refused, and not lost" {
  counts = each(
    "1e3,1e2",
    "1e3,1E3",
    "10 tickets,3 prizes",
    "10 tickets,10 prizes",
    "~10k,none",
    "lots,3 prizes",
    "１０枚,なし",
    "about 10,about 3",
    "n/a,n/a",
  )
  expect complaint("Ely,{counts}\nRye,8,1")
    == "Line 1: “Tries” must be a whole number. If this line is the headings, begin it with “Place”."
}

test "only the first line can be the headings" {
  expect complaint("Ely,9,3\nPlace,Shots,Goals") == "Line 2: “Tries” must be a whole number."
}

expect reading_of("\nEly,ten,three\nRye,8,1").guessed_heading == "Ely"
expect reading_of(each("", "Ely,10,3", "Place,Shots,Goals\nRye,8,1")).guessed_heading is none

// The columns

test "a wide table is read by the columns that are chosen, and not until then" {
  expect reading_of(each(hospitals, "Ely,1,200,30")) fails BadColumns.unchosen
  expect read_with(chosen(1, 4, 4), hospitals) fails BadColumns.repeated
  expect read_with(chosen(1, 4, 3), hospitals)
    == "Place,Operations,30-day deaths\nEly,10,3\nRye,200,20\n"
  expect read_with(chosen(1, 3, 4), hospitals)
    == "Line 2: “Operations” can't be more than “30-day deaths”."
  expect read_with(chosen(1, 4, 3, has_headings: none), hospitals)
    == "Line 1: “Tries” must be a whole number. If this line is the headings, tick the box that says so."
}

test "no guess about three columns overrules a choice" {
  expect read_with(chosen(0, 1, 2, has_headings: none), "Ely,3,9")
    == "Line 1: “Successes” can't be more than “Tries”."
  expect read_with(Choices { has_headings: false }, "Place,Shots,Goals\nEly,9,3")
    .starts_with("Line 1:")
  expect read_with(Choices { has_headings: true }, "Hospital,Operations,30-day deaths\nEly,10,3")
    == "Place,Operations,30-day deaths\nEly,10,3\n"
  expect read_with(chosen(2, 1, 0, has_headings: none), "3,9,Ely")
    == "Place,Tries,Successes\nEly,9,3\n"
}

test "four columns with the second headed Year need no choices, and each line keeps to its year" {
  text = three_years.replace("Year", each("Year", " YEAR")).replace(",", each(",", "\t", ";"))
  expect write_table(reading_of(text).ledger).lines() == [
    "Place,Year,Tickets,Prizes", "Ely,2023,10,3", "Rye,2023,200,20", "Hay,2023,90,1",
    "Ely,2024,10,0", "Rye,2024,200,60", "Hay,2024,100,30", "Ely,2025,20,9", "Rye,2025,200,20",
  ]
}

test "no other table with years is guessed at, and its counts are never swapped" {
  text = each("Ely,2024,9,3", "Year,Town,Shots,Goals", "Town,Year,Shots,Goals,Rate")
  expect reading_of(text) fails BadColumns.unchosen
  expect complaint("Town,Year,Goals,Shots\nEly,2024/25,3,9").starts_with("Line 2:")
}

test "percentages may come before the tries" {
  text = each(
    "Place,Passed,Pupils\nEly,75%,12\nRye,61.5%,200",
    "Place,Passed (%),Pupils\nEly,75,12\nRye,61.5,200",
  )
  expect read_with(each(ticked, Choices {}), text).ends_with("\nEly,12,9\nRye,200,123\n")
  expect read_with(Choices {}, "{text}\nHay,101%,90")
    .ends_with("{not_a_percentage} {other_way_round}")
}

test "a slip among percentages is refused, though the columns would make sense if swapped" {
  text = "Place,Pupils,Passed (%)\nEly,12,75\nRye,90,101"
  expect read_with(each(ticked, Choices {}), text) == "Line 3: “Passed (%)” {not_a_percentage}"
  expect read_with(unticked, text) == "Place,Passed,Pupils\nEly,75,12\nRye,101,90\n"
}

test "a last column that alone has a % isn't taken for the tries, though fewer lines would be bad" {
  text = "Place,Pupils,Passed (%)\nEly,12,750\nRye,20,800\nHay,200,50"
  expect read_with(each(ticked, Choices {}), text) == "Line 2: “Passed (%)” {not_a_percentage}"
}

expect complaint("Ely,120,75\nRye,200%,60") == "Line 2: “Tries” must be a whole number."

// The box for percentages

fn is_guessed_ticked(text: Str) -> Bool { layout_of(split_rows(text), Choices {}).has_percentages }

test is_guessed_ticked {
  "School,Pupils,Passed (%)\nEly,120,75" => true
  "School,Pupils,% passed\nEly,120,75"   => true
  "School,Pupils,Passed\nEly,120,75.0\nRye,200,60 %" => true
  "School,Pupils,Passed\nEly,120,75\nRye,200,60 %" => false
  "School,Pupils,Passed\nEly,9000,1 200\nRye,200,60%" => false
  "School,Pupils,Passed (%)\nEly,120,75\nRye,200,60%" => true
  "Ely,120,75%"                          => true
  "School,Pupils,Pass rate\nEly,120,75"  => false
  "Top 10%,Pupils in top 10%,Passed\nEly 5%,120,75" => false
  "Ely,120,%75"                          => false
  "School,Pupils,Passed (%),Notes\nEly,120,75%,none" => false
  ""                                     => false
}

test "a count that's too large for a percentage is refused if the box is ticked, and else unticks it" {
  text = "{schools}\n{each("Wye,10", "Total,302")},185"
  expect read_with(ticked, text) == "Line 5: “Passed” {not_a_percentage}"
  expect complaint(text).starts_with("Line 2: “Passed” has a % here")
}

test "a box that's unticked by a guess is the same as one that's unticked by hand" {
  cells = ["12", "150", "75%"]
  first = each(
    "",
    "Place,Shots,Goals",
    "Place,Shots (%),Goals",
    "Place,Shots,Goals (%)",
    "Place,Shots (%),Goals (%)",
  )
  rows = split_rows("{first}\nEly,{each(cells)},{each(cells)}\nRye,{each(cells)},{each(cells)}")
  guessed = layout_of(rows, Choices {})
  expect guessed.has_percentages or guessed == layout_of(rows, unticked)
}

// Editing a saved table

data TypedCell { number: SmallCount, has_percent: Bool }
type TypedLines = List<(TypedCell, TypedCell)> where it.size <= 4

fn TypedCell.text(self) -> Text { "{@number}{if @has_percent { "%" } else { "" }}" }

test "whatever is typed around a saved line, it keeps its counts or the text is refused" (
  counts: (SmallCount, SmallCount),
  above: TypedLines,
  below: TypedLines,
) {
  saved = Place { name: "Ely", score: Score(min(counts.0, counts.1), max(counts.0, counts.1)) }
  typed = (above + below).map(((tries, successes)) => "{tries.text()},{successes.text()}")
  var lines = List.filled_by(typed.size, i => "Ward {i},{typed[i]}")
  lines.insert(above.size, "Ely,{saved.score.tries},{saved.score.successes}")
  reading = reading_of("Place,Pupils,Passed (count)\n{lines.join("\n")}") catch _ { return }
  expect reading.ledger.all_years().places.has(saved)
}

test "a saved table's columns may still change places along with their headings" {
  editing = Choices { saved_headings: Headings { tries: "Tickets", successes: "Prizes" } }
  expect read_with(editing, "Place,Prizes,Tickets\nEly,3,9") == "Place,Tickets,Prizes\nEly,9,3\n"
}

test "changing one cell of any small saved table changes no other count" {
  world = ["1,0", "1,1", "4,2", "4,4"]
  saved = read_table("Ely,{each(world)}\n{each("", "Rye,{each(world)}")}")
  var rows = split_rows(write_table(saved))
  column = each(1, 2)
  rows[1].cells[column] = each("0", "1", "3", "9", "9%")
  reading = reading_from(rows, Choices { saved_headings: saved.headings() }) catch _ { return }
  (before, after) = (saved.all_years().places, reading.ledger.all_years().places)
  expect after[1..] == before[1..]
  if column == 1 {
    expect after[0].score.successes == before[0].score.successes
  } else {
    expect after[0].score.tries == before[0].score.tries
  }
}
