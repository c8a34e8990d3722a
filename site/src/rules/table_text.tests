import ./entry { tidied }
import ./layout { BadColumns }
import ./league { Headings, League, Name, Place, max_places }
import ./score { Score, max_tries }
import ../helpers { reading_of, schools, three_years }

fn complaint(text: Str) -> Text {
  _ = reading_of(text) catch BadLine(bad_line) { return bad_line.message() }
  ""
}

test "the usual ways of writing a table all read the same" {
  text = each(
    "Ely,1200,30\nRye,8,0",
    "\nEly, \"1,200\", 30\n  \nRye, 8, 0,\n,,\n",
    "Ely\t1,200\t30\r\nRye\t8\t0\r\n",
    "\u{feff}Town;Tries;Successes\nEly;1 200;30\nRye;8;0",
    "Town,Successes,Tries\nEly,30,1200\nRye,0,8",
  )
  expect write_table(read_table(text)) == "Place,Tries,Successes\nEly,1200,30\nRye,8,0\n"
}

expect complaint("Ely,9,3\n\nRye,8,9") == "Line 3: “Successes” can't be more than “Tries”."

expect complaint("Ely,3,9\nRye,x,9")
  == "Line 2: “Successes” must be a whole number. {other_way_round}"

expect complaint("Ely,9,3\nEly,8,1") == "Line 2: There's already a place called Ely."
expect complaint("Ely,9") == "Line 1: This needs a name and two numbers, but has 2 parts."

expect complaint("Rye,8,1\nEly,1,200,30")
  .ends_with("Put quotes round anything that has a comma in it.")

expect complaint("Ely,9,3\n\"Rye,8,1") == "Line 2: This can't be read, since a quote isn't closed."

test "a slip in the first line isn't taken for a heading" {
  expect complaint(each("Ely,9,three", "Ely,9.5,3.5")).starts_with("Line 1:")
}

test "a first place whose counts have letters in them is refused, and not lost" {
  counts = each(
    "1e3,1e2",
    "1e3,1E3",
    "10 tickets,3 prizes",
    "10 tickets,10 prizes",
    "~10k,none",
    "lots,3 prizes",
    "１０枚,なし",
    "about 10,about 3",
    "n/a,n/a",
  )
  expect complaint("Ely,{counts}\nRye,8,1")
    == "Line 1: “Tries” must be a whole number. If this line is the headings, begin it with “Place”."
}

test "headings may have a number in them" {
  (name, tries, successes) = each(
    ("Club", "Shots 2026", "Goals 2026"),
    ("Club", "Shots", "Goals (2026)"),
    ("Place", "1st serves", "1st serves in"),
  )
  ledger = read_table("{name},{tries},{successes}\nRye,8,1")
  expect write_table(ledger) == "Place,{tries},{successes}\nRye,8,1\n"
}

test "only the first line can be the headings" {
  expect complaint("Ely,9,3\nPlace,Shots,Goals") == "Line 2: “Tries” must be a whole number."
}

expect reading_of("\nEly,ten,three\nRye,8,1").guessed_heading == "Ely"
expect reading_of(each("", "Ely,10,3", "Place,Shots,Goals\nRye,8,1")).guessed_heading is none

test "two stray quotes don't swallow the places between them" {
  text = each("Wem,5,1\n\"Ely,9,3\nUsk,7,2\nRye\",8,1", "Wem\t5\t1\r\n\"\t9\t3\r\n\"\t8\t1")
  expect complaint(text) == "Line 2: This can't be read, since a quote isn't closed."
}

test "a spreadsheet's cell may have a line break in it" {
  expect write_table(read_table("Town\t\"Tickets\nbought\"\tPrizes\n\"Ely,\nCambs\"\t9\t3"))
    == "Place,Tickets bought,Prizes\n\"Ely, Cambs\",9,3\n"
}

test "each line becomes a place, unless it's refused or the reader is told" {
  cells = ["8", "3", "1e3", "9 tickets", "n/a", "ten", "", "\"", "4\""]
  (name, separator) = (each("Ely", "\"Ely"), each(",", "\t"))
  first = [name, each(cells), each(cells)].join(separator)
  text = "{first}\n{[each("Rye", "Rye\""), "8", "1"].join(separator)}"
  reading = reading_of(text) catch _ { return }
  expect reading.ledger.all_years().places.size
    == if reading.guessed_heading is none { 2 } else { 1 }
}

test "semicolons in the headings aren't taken for the separator" {
  ledger = read_table("Town\tDraws; raffles; bingo; lotto\tPrizes\nEly; Cambs\t8\t1")
  expect read_table(write_table(ledger)) == ledger
}

fn awkward_text(picks: [u8]) -> Text {
  pieces = ["a", "é", "7", " ", ",", ";", "|", "\"", "=", "\\"]
  tidied(picks.map(pick => pieces[pick % 10]).join(""))
}

test "a league reads back as it was written" (
  titles: (List<u8>, List<u8>)?,
  rows: List<(List<u8>, Score)>,
) {
  // Headings only come from a table that was read, so each has a letter.
  headings = titles.map(((tried, won)) => {
    Headings { tries: awkward_text(tried) + "s", successes: awkward_text(won) + "s" }
  })

  var league = League(headings else Headings { tries: "Shots, 2026", successes: "Goals" })
  for (picks, score) in rows {
    name = Name.of(awkward_text(picks)) else continue
    if not league.places.any(it => it.name == name) { league.add(Place { name, score }) }
  }

  ledger = Ledger(league)
  expect read_table(write_table(ledger)) == ledger
  expect reading_of(write_table(ledger)).ledger == ledger
}

fn names_in(ledger: Ledger) -> List<Text> { ledger.all_years().places.map(it => it.name) }

type SomeScores = List<Score> where 1 <= it.size <= 6

test "the last line is left out just when it's named as a total, and both its counts are the sums" (
  scores: SomeScores,
  has_headings: Bool,
  is_swapped: Bool,
) {
  (name, is_named_so) = each(
    ("Total", true),
    ("tOTALS", true),
    (" GRAND  Total ", true),
    ("Grand totals", false),
    ("Subtotal", false),
    ("Total Ely", false),
  )
  (tries_off, successes_off) = each((0, 0), (1, 0), (0, 1), (0, -1))
  tries = scores.sum(it => Int(it.tries)) + tries_off
  successes = scores.sum(it => Int(it.successes)) + successes_off

  // A line that isn't the last is a place, whatever it's called.
  names = List.filled_by(scores.size, i => if i == 1 { "TOTAL" } else { "Ward {i}" })
  rows = List.filled_by(
    scores.size,
    i => (names[i], Int(scores[i].tries), Int(scores[i].successes)),
  ) + [(Text(name), tries, successes)]
  lines = rows.map(((place, tried, won)) => {
    counts: List<Text> = [tried.with_commas(), won.with_commas()]
    "{place}\t{(if is_swapped { counts.reversed() } else { counts }).join("\t")}\n"
  })

  text = (if has_headings { "Town\tShots\tGoals\n" } else { "" }) + lines.join("")
  is_total = is_named_so and tries_off == 0 and successes_off == 0
  reading = reading_of(text) catch BadLine(bad_line) {
    expect not is_total and not (0 <= successes <= tries <= max_tries)
    expect bad_line.line == rows.size + Int(has_headings)
    return
  }

  expect names_in(reading.ledger) == if is_total { names } else { names + [tidied(name)] }
  expect reading.guessed_totals.size == Int(is_total)
}

test "a total counts toward neither the limit on places nor the one on tries" {
  giants = "A,2000000000,5\nB,2000000000,7\nGRAND TOTAL,4000000000,12"
  expect names_in(reading_of(giants).ledger) == ["A", "B"]
  wards = List.filled_by(max_places, i => "Ward {i},2000000000,1999999999\n").join("")
  expect reading_of("{wards}Total,2000000000000,1999999999000").ledger.all_years().places.size
    == max_places
}

test "a total that isn't the last line is a place, and so may share the last line's name" {
  expect names_in(reading_of("Ely,9,3\nTotal,9,3\nRye,8,1").ledger) == ["Ely", "Total", "Rye"]
  expect names_in(reading_of("Ely,9,3\nTotal,9,3\nTotal,18,6\n,,\n").ledger) == ["Ely", "Total"]
  expect names_in(reading_of("Total,9,3").ledger) == ["Total"]
}

const hospitals = "Rank,Hospital,Rate,30-day deaths,Operations\n1,Ely,30%,3,10\n2,Rye,10%,20,200"

fn chosen(place: Size, tries: Size, successes: Size, has_headings: Bool? = true) -> Choices {
  Choices {
    columns: Map.of_pairs([(Role.place, place), (Role.tries, tries), (Role.successes, successes)]),
    has_headings,
  }
}

// This gives the table as the page would write it, or else what's wrong with it.
fn read_with(choices: Choices, text: Str) -> Text {
  write_table(reading_from(split_rows(text), choices).ledger) catch BadLine(it) { it.message() }
}

test "a wide table is read by the columns that are chosen, and not until then" {
  expect reading_of(each(hospitals, "Ely,1,200,30")) fails BadColumns.unchosen
  expect read_with(chosen(1, 4, 4), hospitals) fails BadColumns.repeated
  expect read_with(chosen(1, 4, 3), hospitals)
    == "Place,Operations,30-day deaths\nEly,10,3\nRye,200,20\n"
  expect read_with(chosen(1, 3, 4), hospitals)
    == "Line 2: “Operations” can't be more than “30-day deaths”."
  expect read_with(chosen(1, 4, 3, has_headings: none), hospitals)
    == "Line 1: “Tries” must be a whole number. If this line is the headings, tick the box that says so."
}

test "no guess about three columns overrules a choice" {
  expect read_with(chosen(0, 1, 2, has_headings: none), "Ely,3,9")
    == "Line 1: “Successes” can't be more than “Tries”."
  expect read_with(Choices { has_headings: false }, "Place,Shots,Goals\nEly,9,3")
    .starts_with("Line 1:")
  expect read_with(Choices { has_headings: true }, "Hospital,Operations,30-day deaths\nEly,10,3")
    == "Place,Operations,30-day deaths\nEly,10,3\n"
  expect read_with(chosen(2, 1, 0, has_headings: none), "3,9,Ely")
    == "Place,Tries,Successes\nEly,9,3\n"
}

test "headings that are blank or numbers aren't read back as a place" {
  (first, written) =
    each(("Town,2024,17", "Place,Tries 2024,Successes 17"), ("Town,,#", "Place,Tries,Successes #"))
  text = read_with(Choices { has_headings: true }, "{first}\nEly,9,3")
  expect text == "{written}\nEly,9,3\n" and write_table(read_table(text)) == text
}

test "four columns with the second headed Year need no choices, and each line keeps to its year" {
  text = three_years.replace("Year", each("Year", " YEAR")).replace(",", each(",", "\t", ";"))
  expect write_table(reading_of(text).ledger).lines() == [
    "Place,Year,Tickets,Prizes", "Ely,2023,10,3", "Rye,2023,200,20", "Hay,2023,90,1",
    "Ely,2024,10,0", "Rye,2024,200,60", "Hay,2024,100,30", "Ely,2025,20,9", "Rye,2025,200,20",
  ]
}

test "no other table with years is guessed at, and its counts are never swapped" {
  text = each("Ely,2024,9,3", "Year,Town,Shots,Goals", "Town,Year,Shots,Goals,Rate")
  expect reading_of(text) fails BadColumns.unchosen
  expect complaint("Town,Year,Goals,Shots\nEly,2024/25,3,9").starts_with("Line 2:")
}

test "the year may be in any column, or be left out" {
  var choices = chosen(3, 1, 2, has_headings: false)
  expect read_with(choices, "2024/25,9,3,Ely") == "Place,Tries,Successes\nEly,9,3\n"
  if edit choices.columns is some(columns) { columns[:year] = 0 }
  expect read_with(choices, "2024/25,9,3,Ely") == "Place,Year,Tries,Successes\nEly,2024/25,9,3\n"
}

test "a tenth line that breaks a rule about years is refused" {
  (line, problem) = each(
    ("Ely,2024,5,1", "There's already a place called Ely in 2024."),
    ("Wye,,5,1", "The year is blank."),
    ("Total,,830,143", "The year is blank."),
    ("Wye,2024,1,200,30", "This has 5 parts, but the first line has 4."),
    (
      "Rye,2026,1999999401,0",
      "Rye can have at most 2,000,000,000 tries in all its years together.",
    ),
  )
  expect complaint("{three_years}\n{line}").starts_with("Line 10: {problem}")
}

expect complaint("{three_years}\nRye,2026,1999999400,0") == ""

test "the 21st year, and the 1,001st different place, are refused at their first lines" {
  years = List.filled_by(21, i => "Ely,{2030 - i},9,3\nRye,{2030 - i},8,1\n")
  expect complaint("Town,Year,Shots,Goals\n{years[..20].join("")}") == ""
  expect complaint("Town,Year,Shots,Goals\n{years.join("")}")
    == "Line 42: A table can have at most 20 years."

  wards = List.filled_by(max_places, i => "Ward {i},{i % 3},9,3\n").join("")
  expect complaint("Town,Year,Shots,Goals\n{wards}Ward 0,1,9,3\nEly,1,9,3")
    == "Line 1003: A table can have at most 1,000 places."
}

test "a year's last line is left out just when it's that year's total" {
  (lines, names, totals) = each(
    ("Total,2023,300,24", 3, 1),
    ("Total,2023,300,24\nTotal,2025,220,29\nGrand total,2024,310,90", 3, 3),
    ("Total,2023,300,25", 4, 0),
    ("Total,2024,300,24", 4, 0),
    ("Total,2023,830,143", 4, 0),
    ("Total,2023,300,24\nWye,2023,5,1", 5, 0),
    ("Total,2023,300,24\nWye,2024,5,1", 4, 1),
  )
  reading = reading_of("{three_years}\n{lines}")
  expect (names_in(reading.ledger).size, reading.guessed_totals.size) == (names, totals)
  expect names_in(read_table("{three_years}\n{lines}")).has("Total")
}

test "a line whose year is a total is refused, whatever its name and counts, except in a link" {
  year = each("Total", "tOTALS", " GRAND  Total ")
  text = "{three_years}\n{each("Ely,{year},40,12", "Ely,{year},1,1", "Total,{year},830,143")}"
  expect complaint(text).starts_with("Line 10: “{tidied(year)}” isn't a year")
  expect read_table(text).years().has(tidied(year))
}

expect complaint("{three_years}\nEly,{each("Subtotal", "Total 2024", "All")},40,12") == ""

test "a table with years reads back as it was written" (rows: List<(List<u8>, List<u8>, Score)>) {
  var ledger = Ledger(League(Headings { tries: "30-day; shots", successes: "Year" }))
  for (name_picks, year_picks, score) in rows {
    name = Name.of(awkward_text(name_picks.first_items(2))) else continue
    year = Year.of(awkward_text(year_picks.first_items(2))) else continue
    _ = ledger.save(year, none, Place { name, score }) catch _ { continue }
  }

  expect read_table(write_table(ledger)) == ledger
  expect reading_of(write_table(ledger)).ledger == ledger
}

const ticked = Choices { has_percentages: true }
const unticked = Choices { has_percentages: false }
const school_counts = "Place,Pupils,Passed (count)\nEly,12,9\nRye,200,123\nHay,90,53\n"
const not_a_percentage = "must be a percentage from 0 to 100, with up to 6 decimals after a point."

expect read_with(each(ticked, Choices {}), schools) == school_counts
expect read_with(unticked, schools) == "Line 2: “Passed” must be a whole number."

test "a cell that isn't a percentage is refused with its line, even if it's a total's" {
  cell = each("100.1%", "-5%", "n/a", "%", "\"61,5%\"", "1.1234567%", "185%", "")
  expect read_with(each(ticked, Choices {}), "{schools}\n{each("Wye,10", "Total,302")},{cell}")
    == "Line 5: “Passed” {not_a_percentage}"
}

test "a count that's too large for a percentage is refused if the box is ticked, and else unticks it" {
  text = "{schools}\n{each("Wye,10", "Total,302")},185"
  expect read_with(ticked, text) == "Line 5: “Passed” {not_a_percentage}"
  expect complaint(text).starts_with("Line 2: “Passed” has a % here")
}

expect read_with(each(ticked, Choices {}), "{schools}\nWye,0,50%")
  == "Line 5: “Pupils” must be at least 1, or there's no rate."

test "among percentages, a total needs its name, its place at the end, and the sum of the tries" {
  (lines, places) = each(
    ("Total,302,61%", ""),
    ("Grand total,302,0", ""),
    ("Total,303,61%", "Total,303,185\n"),
    ("England,302,61%", "England,302,184\n"),
    ("Total,302,61%\nWye,10,50", "Total,302,184\nWye,10,5\n"),
  )
  reading = reading_from(split_rows("{schools}\n{lines}"), ticked)
  expect write_table(reading.ledger) == school_counts + places
  expect reading.guessed_totals.size == Int(places.is_empty())
}

type Tenths = Int where 0 <= it <= 1000

test "percentages give the table that typing their counts would" (rows: List<(Score, Tenths)>) {
  var percentages = "Place,Year,Pupils,Passed\n", counts = "Place,Year,Pupils,Passed (count)\n"
  for i, (score, tenths) in rows {
    thousandths = score.tries * tenths
    count = thousandths / 1000 + Int(thousandths % 1000 >= 500)
    percentages += "School {i},{i % 2},{score.tries},{tenths / 10}.{tenths % 10}\n"
    counts += "School {i},{i % 2},{score.tries},{count}\n"
  }

  expect reading_from(split_rows(percentages), ticked).ledger == reading_of(counts).ledger
}

fn is_guessed_ticked(text: Str) -> Bool { layout_of(split_rows(text), Choices {}).has_percentages }

test is_guessed_ticked {
  "School,Pupils,Passed (%)\nEly,120,75" => true
  "School,Pupils,% passed\nEly,120,75"   => true
  "School,Pupils,Passed\nEly,120,75.0\nRye,200,60 %" => true
  "School,Pupils,Passed\nEly,120,75\nRye,200,60 %" => false
  "School,Pupils,Passed\nEly,9000,1 200\nRye,200,60%" => false
  "School,Pupils,Passed (%)\nEly,120,75\nRye,200,60%" => true
  "Ely,120,75%"                          => true
  "School,Pupils,Pass rate\nEly,120,75"  => false
  "Top 10%,Pupils in top 10%,Passed\nEly 5%,120,75" => false
  "Ely,120,%75"                          => false
  "School,Pupils,Passed (%),Notes\nEly,120,75%,none" => false
  ""                                     => false
}

test "the first % among whole numbers is refused, until the box is ticked" {
  // The second and third have a line above it that's bad as counts, and would be good if swapped.
  (first, second) = each(("120,75", "80,60"), ("12,75", "20,80"), ("90,58.9", "20,80"))
  text = "School,Pupils,Passed\nEly,{first}\nRye,{second}\nHay,90,50%\nWye,10,5%"
  expect read_with(each(Choices {}, unticked), text)
    == "Line 4: “Passed” has a % here, but a count on another line. "
      + "Ticking “The successes are percentages” reads every line as a percentage."
  expect read_with(ticked, text).ends_with("\nHay,90,45\nWye,10,1\n")
}

test "headings that aren't recognized aren't taken for a stray percentage" {
  expect complaint("School,Pupils,{each("%", "2024 passes %")}\nEly,120,75")
    .starts_with("Line 1: “Tries” must be a whole number.")
}

test "percentages may come before the tries" {
  text = each(
    "Place,Passed,Pupils\nEly,75%,12\nRye,61.5%,200",
    "Place,Passed (%),Pupils\nEly,75,12\nRye,61.5,200",
  )
  expect read_with(each(ticked, Choices {}), text).ends_with("\nEly,12,9\nRye,200,123\n")
  expect read_with(Choices {}, "{text}\nHay,101%,90")
    .ends_with("{not_a_percentage} {other_way_round}")
}

test "a slip among percentages is refused, though the columns would make sense if swapped" {
  text = "Place,Pupils,Passed (%)\nEly,12,75\nRye,90,101"
  expect read_with(each(ticked, Choices {}), text) == "Line 3: “Passed (%)” {not_a_percentage}"
  expect read_with(unticked, text) == "Place,Passed,Pupils\nEly,75,12\nRye,101,90\n"
}

const other_way_round =
  "The columns are read the other way round, with the successes first and the tries second."

expect read_with(ticked, "School,Pupils,Pass rate\nEly,12,750\nRye,200,60\nHay,300,70")
  == "Line 2: “Pass rate” {not_a_percentage}"

expect complaint("Village,Prizes,Tickets\nEly,30,10\nRye,20,200\nHay,8,90")
  == "Line 2: “Prizes” can't be more than “Tickets”. {other_way_round}"

expect complaint("Ely,10,30\nRye,200,20") == "Line 1: “Successes” can't be more than “Tries”."

// A bad name is bad in either order, so it doesn't hide which one the counts are in.
expect complaint("Ely,3,9\nEly,1,8")
  == "Line 2: There's already a place called Ely. {other_way_round}"

test "a last column that alone has a % isn't taken for the tries, though fewer lines would be bad" {
  text = "Place,Pupils,Passed (%)\nEly,12,750\nRye,20,800\nHay,200,50"
  expect read_with(each(ticked, Choices {}), text) == "Line 2: “Passed (%)” {not_a_percentage}"
}

expect complaint("Ely,120,75\nRye,200%,60") == "Line 2: “Tries” must be a whole number."

test "a box that's unticked by a guess is the same as one that's unticked by hand" {
  cells = ["12", "150", "75%"]
  first = each(
    "",
    "Place,Shots,Goals",
    "Place,Shots (%),Goals",
    "Place,Shots,Goals (%)",
    "Place,Shots (%),Goals (%)",
  )
  rows = split_rows("{first}\nEly,{each(cells)},{each(cells)}\nRye,{each(cells)},{each(cells)}")
  guessed = layout_of(rows, Choices {})
  expect guessed.has_percentages or guessed == layout_of(rows, unticked)
}

test "the counts that come from percentages are headed as counts" {
  (written, shown) = each(
    ("Pass rate", "Pass rate (count)"),
    ("%", "Successes (count)"),
    ("(%)", "Successes (count)"),
    ("Passed (count)", "Passed (count)"),
  )
  choices = Choices { has_headings: true, has_percentages: true }
  expect read_with(choices, "Place,Pupils,{written}\nEly,120,75")
    == "Place,Pupils,{shown}\nEly,120,90\n"
}

fn awkward_heading(picks: [u8]) -> Text {
  pieces = ["%", "(", ")", " ", "[", "]", "Passed", "7", "(%)", "(count)"]
  picks.map(pick => pieces[pick % 10]).join("")
}

test "whatever its headings, a table is written back as counts, with no % to say otherwise" (
  tried: List<u8>,
  won: List<u8>,
  has_percentages: Bool,
) {
  text = "Place,{awkward_heading(tried)},{awkward_heading(won)}\nEly,120,75\nRye,80,60"
  ledger = reading_from(split_rows(text), Choices { has_headings: true, has_percentages }).ledger
  written = write_table(ledger)
  expect not written.has('%')
  expect reading_of(written).ledger == ledger and read_table(written) == ledger

  if has_percentages {
    expect ledger.headings().successes.ends_with("(count)")
    expect ledger.headings().successes.split_text("(count)").list().size == 2
  }
}

// Counts of up to 100 are the ones that could pass for percentages.
type SmallCount = Int where 1 <= it <= 100
data TypedCell { number: SmallCount, has_percent: Bool }
type TypedLines = List<(TypedCell, TypedCell)> where it.size <= 4

fn TypedCell.text(self) -> Text { "{@number}{if @has_percent { "%" } else { "" }}" }

test "whatever is typed around a saved line, it keeps its counts or the text is refused" (
  counts: (SmallCount, SmallCount),
  above: TypedLines,
  below: TypedLines,
) {
  saved = Place { name: "Ely", score: Score(min(counts.0, counts.1), max(counts.0, counts.1)) }
  typed = (above + below).map(((tries, successes)) => "{tries.text()},{successes.text()}")
  var lines = List.filled_by(typed.size, i => "Ward {i},{typed[i]}")
  lines.insert(above.size, "Ely,{saved.score.tries},{saved.score.successes}")
  reading = reading_of("Place,Pupils,Passed (count)\n{lines.join("\n")}") catch _ { return }
  expect reading.ledger.all_years().places.has(saved)
}

// Each of these lines makes sense in just one order, and together they outnumber a slip.
type GoodLines = List<(u8, SmallCount)> where 2 <= it.size <= 6

test "one slip is blamed on its own line wherever it is, and a swap is owned up to" (
  good: GoodLines,
  position: u8,
  is_swapped: Bool,
) {
  var counts = good.map(((won, lost)) => ("{Int(won) + lost}", "{won}"))
  at = Int(position) % (good.size + 1)
  counts.insert(at, each(("10", "30"), ("0", "5"), ("0", "0"), ("10", "2.5"), ("", "3")))
  lines = List.filled_by(counts.size, i => {
    (tries, successes) = counts[i]
    if is_swapped { "Ward {i},{successes},{tries}" } else { "Ward {i},{tries},{successes}" }
  })

  message = complaint("Place,Left,Right\n{lines.join("\n")}")
  expect message.starts_with("Line {at + 2}:")
  expect message.ends_with(other_way_round) == is_swapped
}

test "a saved table's columns may still change places along with their headings" {
  editing = Choices { saved_headings: Headings { tries: "Tickets", successes: "Prizes" } }
  expect read_with(editing, "Place,Prizes,Tickets\nEly,3,9") == "Place,Tickets,Prizes\nEly,9,3\n"
}

test "changing one cell of any small saved table changes no other count" {
  world = ["1,0", "1,1", "4,2", "4,4"]
  saved = read_table("Ely,{each(world)}\n{each("", "Rye,{each(world)}")}")
  var rows = split_rows(write_table(saved))
  column = each(1, 2)
  rows[1].cells[column] = each("0", "1", "3", "9", "9%")
  reading = reading_from(rows, Choices { saved_headings: saved.headings() }) catch _ { return }
  (before, after) = (saved.all_years().places, reading.ledger.all_years().places)
  expect after[1..] == before[1..]
  if column == 1 {
    expect after[0].score.successes == before[0].score.successes
  } else {
    expect after[0].score.tries == before[0].score.tries
  }
}
