import ./entry { tidied }
import ./heading { Headings }
import ./league { League, Name, Place }
import ./score { Score }
import ./text_helpers { complaint, read_with, reading_of }

// Reading text

test "the usual ways of writing a table all read the same" {
  text = each(
    "Ely,1200,30\nRye,8,0",
    "\nEly, \"1,200\", 30\n  \nRye, 8, 0,\n,,\n",
    "Ely\t1,200\t30\r\nRye\t8\t0\r\n",
    "\u{feff}Town;Tries;Successes\nEly;1 200;30\nRye;8;0",
    "Town,Successes,Tries\nEly,30,1200\nRye,0,8",
  )
  expect write_table(read_table(text)) == "Place,Tries,Successes\nEly,1200,30\nRye,8,0\n"
}

test "each line becomes a place, unless it's refused or the reader is told" {
  cells = ["8", "3", "1e3", "9 tickets", "n/a", "ten", "", "\"", "4\""]
  (name, separator) = (each("Ely", "\"Ely"), each(",", "\t"))
  first = [name, each(cells), each(cells)].join(separator)
  text = "{first}\n{[each("Rye", "Rye\""), "8", "1"].join(separator)}"
  reading = reading_of(text) catch _ { return }
  expect reading.ledger.all_years().places.size
    == if reading.guessed_heading is none { 2 } else { 1 }
}

test "a spreadsheet's cell may have a line break in it" {
  expect write_table(read_table("Town\t\"Tickets\nbought\"\tPrizes\n\"Ely,\nCambs\"\t9\t3"))
    == "Place,Tickets bought,Prizes\n\"Ely, Cambs\",9,3\n"
}

test "two stray quotes don't swallow the places between them" {
  text = each("Wem,5,1\n\"Ely,9,3\nUsk,7,2\nRye\",8,1", "Wem\t5\t1\r\n\"\t9\t3\r\n\"\t8\t1")
  expect complaint(text) == "Line 2: This can't be read, since a quote isn't closed."
}

expect complaint("Ely,9") == "Line 1: This needs a name and two numbers, but has 2 parts."

expect complaint("Rye,8,1\nEly,1,200,30")
  .ends_with("Put quotes round anything that has a comma in it.")

expect complaint("Ely,9,3\n\"Rye,8,1") == "Line 2: This can't be read, since a quote isn't closed."

// Writing a table, and reading it back

fn awkward_text(picks: [u8]) -> Text {
  pieces = ["a", "é", "7", " ", ",", ";", "|", "\"", "=", "\\"]
  tidied(picks.map(pick => pieces[pick % 10]).join(""))
}

test "a league reads back as it was written" (
  titles: (List<u8>, List<u8>)?,
  rows: List<(List<u8>, Score)>,
) {
  // Headings only come from a table that was read, so each has a letter.
  headings = titles.map(((tried, won)) => {
    Headings { tries: awkward_text(tried) + "s", successes: awkward_text(won) + "s" }
  })

  var league = League(headings else Headings { tries: "Shots, 2026", successes: "Goals" })
  for (picks, score) in rows {
    name = Name.of(awkward_text(picks)) else continue
    if not league.places.any(it => it.name == name) { league.add(Place { name, score }) }
  }

  ledger = Ledger(league)
  expect read_table(write_table(ledger)) == ledger
  expect reading_of(write_table(ledger)).ledger == ledger
}

test "a table with years reads back as it was written" (rows: List<(List<u8>, List<u8>, Score)>) {
  var ledger = Ledger(League(Headings { tries: "30-day; shots", successes: "Year" }))
  for (name_picks, year_picks, score) in rows {
    name = Name.of(awkward_text(name_picks.first_items(2))) else continue
    year = Year.of(awkward_text(year_picks.first_items(2))) else continue
    _ = ledger.save(year, none, Place { name, score }) catch _ { continue }
  }

  expect read_table(write_table(ledger)) == ledger
  expect reading_of(write_table(ledger)).ledger == ledger
}

test "semicolons in the headings aren't taken for the separator" {
  ledger = read_table("Town\tDraws; raffles; bingo; lotto\tPrizes\nEly; Cambs\t8\t1")
  expect read_table(write_table(ledger)) == ledger
}

test "headings that are blank or numbers aren't read back as a place" {
  (first, written) =
    each(("Town,2024,17", "Place,Tries 2024,Successes 17"), ("Town,,#", "Place,Tries,Successes #"))
  text = read_with(Choices { has_headings: true }, "{first}\nEly,9,3")
  expect text == "{written}\nEly,9,3\n" and write_table(read_table(text)) == text
}

fn awkward_heading(picks: [u8]) -> Text {
  pieces = ["%", "(", ")", " ", "[", "]", "Passed", "7", "(%)", "(count)"]
  picks.map(pick => pieces[pick % 10]).join("")
}

test "whatever its headings, a table is written back as counts, with no % to say otherwise" (
  tried: List<u8>,
  won: List<u8>,
  has_percentages: Bool,
) {
  text = "Place,{awkward_heading(tried)},{awkward_heading(won)}\nEly,120,75\nRye,80,60"
  ledger = reading_from(split_rows(text), Choices { has_headings: true, has_percentages }).ledger
  written = write_table(ledger)
  expect not written.has('%')
  expect reading_of(written).ledger == ledger and read_table(written) == ledger

  if has_percentages {
    expect ledger.headings().successes.ends_with("(count)")
    expect ledger.headings().successes.split_text("(count)").list().size == 2
  }
}
