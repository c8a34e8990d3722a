// A whole table as text, such as a CSV file or cells that were copied from a spreadsheet. Text is
// split into rows by sheet.stet, laid out by guess.stet and read by reading.stet. If a line is bad,
// blame.stet says which to mend.
import csv
import ./blame { line_to_blame }
import ./guess { Choices, layout_of, swapped_order, usual_order }
import ./layout { Role, in_order }
import ./ledger { Ledger, Year }
import ./reading { Reading, read_rows }
import ./sheet { BadLine, Row, place_heading, split_rows, width_of }

pub fn write_table(ledger: Ledger) -> Text {
  (headings, years) = (ledger.headings(), ledger.years())
  var writer = csv.Writer.for_programs(',', line_ending: :lf)
  year_heading: Text? = if years.is_empty() { none } else { Role.year.label }
  writer.write_row(cells_for(place_heading, year_heading, headings.tries, headings.successes))
  write_places(edit writer, ledger, none)
  for year in years { write_places(edit writer, ledger, year) }
  writer.take_text()
}

fn write_places(edit writer: csv.Writer, ledger: Ledger, year: Year?) {
  for place in ledger.league_of(year).places {
    writer.write_row(cells_for(place.name, year, "{place.score.tries}", "{place.score.successes}"))
  }
}

fn cells_for(name: Str, year: Text?, tries: Str, successes: Str) -> List<Text> {
  if year is some(label) { [name, label, tries, successes] } else { [name, tries, successes] }
}

const as_counts = Choices { has_percentages: false }

// This is for a table that the page wrote. It has counts, whatever its headings say, and even a
// line that looks like a total is a place, or a year.
pub fn read_table(text: Str) -> Ledger {
  claim if succeeds {
    any split_rows(whole) returned rows {
      whole == text and Reading { ledger: result }.is_true_to(rows, layout_of(rows, as_counts))
    }
  }

  rows = split_rows(text)
  read_rows(rows, layout_of(rows, as_counts), :page).ledger
}

// This is for a table that someone typed or pasted, in which each year may end with its total.
pub fn reading_from(rows: [Row], choices: Choices) -> Reading {
  spec layout = layout_of(rows, choices)
  claim if succeeds { result.is_true_to(rows, layout) }

  // No total becomes a year, for All years to count again.
  claim if succeeds { result.has_no_year_of_totals() }

  // The guesses that could lose a place, or swap its counts, are owned up to.
  spec is_a_line_left_out =
    choices.has_headings is none and layout.has_headings and rows[0].cells[0] != place_heading
  claim if succeeds {
    result.guessed_heading == if is_a_line_left_out { some(rows[0].cells[0]) } else { none }
  }

  claim if succeeds and choices.columns is none and width_of(rows) == 3 {
    layout.columns == in_order(if result.is_swapped { swapped_order } else { usual_order })
  }

  found = layout_of(rows, choices)
  var reading = read_rows(rows, found, :person) catch BadLine(first_bad) {
    fail line_to_blame(first_bad, rows, choices, found)
  }

  if choices.has_headings is none and found.has_headings and rows[0].cells[0] != place_heading {
    reading.guessed_heading = rows[0].cells[0]
  }

  reading.is_swapped = found.is_swapped
  reading
}
