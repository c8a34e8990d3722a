import ./entry { tidied }
import ./league { max_places }
import ./score { Score, max_tries }
import ./sheet { BadLine, split_rows }
import ./table_text { read_table, reading_from, write_table }
import ./text_helpers { complaint, names_in, reading_of, school_counts, ticked }
import ../samples { schools, three_years }

// A total's line

type SomeScores = List<Score> where 1 <= it.size <= 6

test "the last line is left out just when it's named as a total, and both its counts are the sums" (
  scores: SomeScores,
  has_headings: Bool,
  is_swapped: Bool,
) {
  (name, is_named_so) = each(
    ("Total", true),
    ("tOTALS", true),
    (" GRAND  Total ", true),
    ("Grand totals", false),
    ("Subtotal", false),
    ("Total Ely", false),
  )
  (tries_off, successes_off) = each((0, 0), (1, 0), (0, 1), (0, -1))
  tries = scores.sum(it => Int(it.tries)) + tries_off
  successes = scores.sum(it => Int(it.successes)) + successes_off

  // A line that isn't the last is a place, whatever it's called.
  names = List.filled_by(scores.size, i => if i == 1 { "TOTAL" } else { "Ward {i}" })
  rows = List.filled_by(
    scores.size,
    i => (names[i], Int(scores[i].tries), Int(scores[i].successes)),
  ) + [(Text(name), tries, successes)]
  lines = rows.map(((place, tried, won)) => {
    counts: List<Text> = [tried.with_commas(), won.with_commas()]
    "{place}\t{(if is_swapped { counts.reversed() } else { counts }).join("\t")}\n"
  })

  text = (if has_headings { "Town\tShots\tGoals\n" } else { "" }) + lines.join("")
  is_total = is_named_so and tries_off == 0 and successes_off == 0
  reading = reading_of(text) catch BadLine(bad_line) {
    expect not is_total and not (0 <= successes <= tries <= max_tries)
    expect bad_line.line == rows.size + Int(has_headings)
    return
  }

  expect names_in(reading.ledger) == if is_total { names } else { names + [tidied(name)] }
  expect reading.guessed_totals.size == Int(is_total)
}

test "a total that isn't the last line is a place, and so may share the last line's name" {
  expect names_in(reading_of("Ely,9,3\nTotal,9,3\nRye,8,1").ledger) == ["Ely", "Total", "Rye"]
  expect names_in(reading_of("Ely,9,3\nTotal,9,3\nTotal,18,6\n,,\n").ledger) == ["Ely", "Total"]
  expect names_in(reading_of("Total,9,3").ledger) == ["Total"]
}

test "a total counts toward neither the limit on places nor the one on tries" {
  giants = "A,2000000000,5\nB,2000000000,7\nGRAND TOTAL,4000000000,12"
  expect names_in(reading_of(giants).ledger) == ["A", "B"]
  wards = List.filled_by(max_places, i => "Ward {i},2000000000,1999999999\n").join("")
  expect reading_of("{wards}Total,2000000000000,1999999999000").ledger.all_years().places.size
    == max_places
}

test "a year's last line is left out just when it's that year's total" {
  (lines, names, totals) = each(
    ("Total,2023,300,24", 3, 1),
    ("Total,2023,300,24\nTotal,2025,220,29\nGrand total,2024,310,90", 3, 3),
    ("Total,2023,300,25", 4, 0),
    ("Total,2024,300,24", 4, 0),
    ("Total,2023,830,143", 4, 0),
    ("Total,2023,300,24\nWye,2023,5,1", 5, 0),
    ("Total,2023,300,24\nWye,2024,5,1", 4, 1),
  )
  reading = reading_of("{three_years}\n{lines}")
  expect (names_in(reading.ledger).size, reading.guessed_totals.size) == (names, totals)
  expect names_in(read_table("{three_years}\n{lines}")).has("Total")
}

test "among percentages, a total needs its name, its place at the end, and the sum of the tries" {
  (lines, places) = each(
    ("Total,302,61%", ""),
    ("Grand total,302,0", ""),
    ("Total,303,61%", "Total,303,185\n"),
    ("England,302,61%", "England,302,184\n"),
    ("Total,302,61%\nWye,10,50", "Total,302,184\nWye,10,5\n"),
  )
  reading = reading_from(split_rows("{schools}\n{lines}"), ticked)
  expect write_table(reading.ledger) == school_counts + places
  expect reading.guessed_totals.size == Int(places.is_empty())
}

// A total as a year

test "a line whose year is a total is refused, whatever its name and counts, except in a link" {
  year = each("Total", "tOTALS", " GRAND  Total ")
  text = "{three_years}\n{each("Ely,{year},40,12", "Ely,{year},1,1", "Total,{year},830,143")}"
  expect complaint(text).starts_with("Line 10: “{tidied(year)}” isn't a year")
  expect read_table(text).years().has(tidied(year))
}

expect complaint("{three_years}\nEly,{each("Subtotal", "Total 2024", "All")},40,12") == ""
