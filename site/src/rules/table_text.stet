// A whole table as text, such as a CSV file or cells that were copied from a spreadsheet.
import csv
import ./entry { Mistake, mistake_for, number_in, read_place, spells, tidied }
import ./layout {
  Choices, Columns, Layout, Line, Role, has_letters, in_order, lines_of, looks_like_headings,
}
import ./league { Headings, League, Place }
import ./ledger { Ledger }
import ./sheet { BadLine, Row, place_heading, split_rows, width_of }

pub fn write_table(ledger: Ledger) -> Text {
  league = ledger.league_of(none)
  var writer = csv.Writer.for_programs(',', line_ending: :lf)
  writer.write_row([place_heading, league.headings.tries, league.headings.successes])
  for place in league.places {
    writer.write_row([place.name, "{place.score.tries}", "{place.score.successes}"])
  }

  writer.take_text()
}

// A table, and the guesses that were made in reading it, for its author to check. No rule can tell
// `Ely, ten, three` from `Club, Shots, Goals`, a slip from columns that are the other way round, or
// a spreadsheet's total from a place of that name.
pub data Reading {
  ledger: Ledger,
  guessed_heading: Text? = none,
  is_swapped: Bool = false,
  guessed_total: Text? = none,
}

// This is for a table that the page wrote, in which even a line that looks like a total is a place.
pub fn read_table(text: Str) -> Ledger {
  claim if succeeds {
    any split_rows(whole) returned rows {
      whole == text and Reading { ledger: result }.is_true_to(rows, layout_of(rows, Choices {}))
    }
  }

  rows = split_rows(text)
  read_rows(rows, layout_of(rows, Choices {}), false).ledger
}

// This is for a table that someone typed or pasted, which may end with its total.
pub fn reading_from(rows: [Row], choices: Choices) -> Reading {
  spec layout = layout_of(rows, choices)
  claim if succeeds { result.is_true_to(rows, layout) }

  // The guesses that could lose a place, or swap its counts, are owned up to.
  spec is_a_line_left_out =
    choices.has_headings is none and layout.has_headings and rows[0].cells[0] != place_heading
  claim if succeeds {
    result.guessed_heading == if is_a_line_left_out { some(rows[0].cells[0]) } else { none }
  }

  claim if succeeds and choices.columns is none and width_of(rows) == 3 {
    layout.columns == in_order(if result.is_swapped { swapped_order } else { usual_order })
  }

  found = layout_of(rows, choices)
  var reading = read_rows(rows, found, true) catch BadLine(bad_line) {
    fail with_advice(bad_line, rows, choices, found)
  }

  if choices.has_headings is none and found.has_headings and rows[0].cells[0] != place_heading {
    reading.guessed_heading = rows[0].cells[0]
  }

  reading.is_swapped = choices.columns is none and found.columns == in_order(swapped_order)
  reading
}

pub fn layout_of(rows: [Row], choices: Choices) -> Layout {
  // No guess overrules a choice.
  claim if choices.columns is some(chosen) { identical(result.columns, chosen) }
  claim if choices.has_headings is some(chosen) { result.has_headings == chosen }

  has_headings =
    choices.has_headings else (rows.first() is some(first) and looks_like_headings(first))
  Layout { columns: choices.columns else guessed_columns(rows, has_headings), has_headings }
}

const usual_order: List<Role> = [:place, :tries, :successes]
const swapped_order: List<Role> = [:place, :successes, :tries]

// The tries come before the successes, unless the whole table only makes sense the other way round.
fn guessed_columns(rows: [Row], has_headings: Bool) -> Columns {
  if width_of(rows) != 3 { return Map() }
  (usual, swapped) = (in_order(usual_order), in_order(swapped_order))
  line = first_bad_line(rows, Layout { columns: usual, has_headings }) else return usual
  other = first_bad_line(rows, Layout { columns: swapped, has_headings }) else return swapped

  // The order that got further is the one that was meant.
  if other > line { swapped } else { usual }
}

fn first_bad_line(rows: [Row], layout: Layout) -> Int? {
  _ = read_rows(rows, layout, true) catch problem {
    match problem {
      BadLine(bad_line) => return bad_line.line
      else => panic("three columns have a role each")
    }
  }

  none
}

fn with_advice(bad_line: BadLine, rows: [Row], choices: Choices, layout: Layout) -> BadLine {
  has_words = [Role.tries, :successes].all(role => has_letters(rows[0].cells[layout.columns[role]]))
  if bad_line.line != rows[0].number or not has_words { return bad_line }
  is_guessed = choices.has_headings is none and width_of(rows) == 3
  remedy = if is_guessed { "begin it with “{place_heading}”" } else { "tick the box that says so" }
  message = "{bad_line.mistake.message} If this line is the headings, {remedy}."
  BadLine { ..bad_line, mistake: Mistake { message } }
}

fn read_rows(rows: [Row], layout: Layout, may_have_totals: Bool) -> Reading {
  claim if succeeds { result.is_true_to(rows, layout) }
  claim if succeeds and not may_have_totals { result.guessed_total is none }

  lines = lines_of(rows, layout.columns)
  if layout.has_headings and lines.first() is some(first) {
    return read_lines(lines[1..], headings_in(first), may_have_totals)
  }

  read_lines(lines, Headings {}, may_have_totals)
}

// Each heading gets a word, so that the page can tell it from a count when it reads its own text.
fn headings_in(line: Line) -> Headings {
  Headings { tries: worded(line.tries, :tries), successes: worded(line.successes, :successes) }
}

fn worded(heading: Str, role: Role) -> Text {
  if has_letters(heading) { heading } else { "{role.label} {heading}".trim() }
}

fn read_lines(lines: [Line], headings: Headings, may_have_totals: Bool) -> Reading {
  var league = League(headings), guessed_total: Text? = none
  for i, line in lines {
    if may_have_totals and i == lines.size - 1 and is_total_of(line, league) {
      guessed_total = line.name
      continue
    }

    place = read_place(line.name, line.tries, line.successes, headings) catch mistake {
      fail BadLine { line: line.number, mistake }
    }

    league.add(place) catch refusal {
      fail BadLine { line: line.number, mistake: mistake_for(refusal, place.name) }
    }
  }

  Reading { ledger: Ledger(league), guessed_total }
}

fn is_a_total_name(name: Str) -> Bool { name.lower_ascii() is "total" | "totals" | "grand total" }

fn is_total_of(line: Line, league: League) -> Bool {
  is_a_total_name(line.name)
    and number_in(line.tries) == league.places.sum(it => Int(it.score.tries))
    and number_in(line.successes) == league.places.sum(it => Int(it.score.successes))
}

// The table is just what was written, apart from its headings and any total that's owned up to.
spec fn Reading.is_true_to(self, rows: [Row], layout: Layout) -> Bool {
  all = lines_of(rows, layout.columns) catch _ { return false }
  lines = if layout.has_headings and all.size > 0 { all[1..] } else { all[..] }
  accounts_for(lines, @ledger.league_of(none).places, @guessed_total)
}

// No place is lost: each line becomes one, in order, unless it's the last and is their total.
spec fn accounts_for(lines: [Line], places: [Place], total: Text?) -> Bool {
  lines.size == places.size + (if total is none { 0 } else { 1 })
    and (every i, place in places { gives(lines[i], place) })
    and if total is some(name) {
      name == lines[places.size].name
        and is_a_total_name(name)
        and spells(lines[places.size].tries, places.sum(it => Int(it.score.tries)))
        and spells(lines[places.size].successes, places.sum(it => Int(it.score.successes)))
    }
}

spec fn gives(line: Line, place: Place) -> Bool {
  place.name == tidied(line.name)
    and spells(line.tries, place.score.tries)
    and spells(line.successes, place.score.successes)
}
