// A whole table as text, such as a CSV file or cells that were copied from a spreadsheet.
import csv
import ./blame { line_to_blame }
import ./entry { Mistake, has_letters, mistake_for, number_in, read_place, spells, tidied }
import ./guess { Choices, layout_of, swapped_order, usual_order }
import ./heading { marked_as_count }
import ./layout { Layout, Line, Role, in_order, lines_of }
import ./league { Headings, League, Place, Refusal, WrittenHeadings }
import ./ledger { Ledger, Year, max_years }
import ./percentage { is_share, percentage_in }
import ./pool { Pool }
import ./sheet { BadLine, Row, place_heading, split_rows, width_of }

pub fn write_table(ledger: Ledger) -> Text {
  (headings, years) = (ledger.headings(), ledger.years())
  var writer = csv.Writer.for_programs(',', line_ending: :lf)
  year_heading: Text? = if years.is_empty() { none } else { Role.year.label }
  writer.write_row(cells_for(place_heading, year_heading, headings.tries, headings.successes))
  write_places(edit writer, ledger, none)
  for year in years { write_places(edit writer, ledger, year) }
  writer.take_text()
}

fn write_places(edit writer: csv.Writer, ledger: Ledger, year: Year?) {
  for place in ledger.league_of(year).places {
    writer.write_row(cells_for(place.name, year, "{place.score.tries}", "{place.score.successes}"))
  }
}

fn cells_for(name: Str, year: Text?, tries: Str, successes: Str) -> List<Text> {
  if year is some(label) { [name, label, tries, successes] } else { [name, tries, successes] }
}

// A table, and the guesses that were made in reading it, for its author to check. No rule can tell
// `Ely, ten, three` from `Club, Shots, Goals`, a slip from columns that are the other way round, or
// a spreadsheet's total from a place of that name.
pub data Reading {
  ledger: Ledger,
  guessed_heading: Text? = none,
  is_swapped: Bool = false,
  has_percentages: Bool = false,
  guessed_totals: Map<Year?, Text> = Map(),
}

const as_counts = Choices { has_percentages: false }

// This is for a table that the page wrote. It has counts, whatever its headings say, and even a
// line that looks like a total is a place, or a year.
pub fn read_table(text: Str) -> Ledger {
  claim if succeeds {
    any split_rows(whole) returned rows {
      whole == text and Reading { ledger: result }.is_true_to(rows, layout_of(rows, as_counts))
    }
  }

  rows = split_rows(text)
  read_rows(rows, layout_of(rows, as_counts), false).ledger
}

// This is for a table that someone typed or pasted, in which each year may end with its total.
pub fn reading_from(rows: [Row], choices: Choices) -> Reading {
  spec layout = layout_of(rows, choices)
  claim if succeeds { result.is_true_to(rows, layout) }

  // No total becomes a year, for All years to count again.
  claim if succeeds { result.has_no_year_of_totals() }

  // The guesses that could lose a place, or swap its counts, are owned up to.
  spec is_a_line_left_out =
    choices.has_headings is none and layout.has_headings and rows[0].cells[0] != place_heading
  claim if succeeds {
    result.guessed_heading == if is_a_line_left_out { some(rows[0].cells[0]) } else { none }
  }

  claim if succeeds and choices.columns is none and width_of(rows) == 3 {
    layout.columns == in_order(if result.is_swapped { swapped_order } else { usual_order })
  }

  found = layout_of(rows, choices)
  var reading = read_rows(rows, found, true) catch BadLine(first_bad) {
    fail line_to_blame(first_bad, rows, choices, found)
  }

  if choices.has_headings is none and found.has_headings and rows[0].cells[0] != place_heading {
    reading.guessed_heading = rows[0].cells[0]
  }

  reading.is_swapped = found.is_swapped
  reading
}

fn read_rows(rows: [Row], layout: Layout, may_have_totals: Bool) -> Reading {
  claim if succeeds { result.is_true_to(rows, layout) }
  claim if succeeds and not may_have_totals { result.guessed_totals.is_empty() }
  claim if succeeds and may_have_totals { result.has_no_year_of_totals() }

  lines = lines_of(rows, layout.columns)
  if layout.has_headings and lines.first() is some(first) {
    return read_lines(lines[1..], headings_in(first), layout.has_percentages, may_have_totals)
  }

  read_lines(lines, WrittenHeadings {}, layout.has_percentages, may_have_totals)
}

// Each heading gets a word, so that the page can tell it from a count when it reads its own text.
fn headings_in(line: Line) -> WrittenHeadings {
  WrittenHeadings {
    tries: worded(line.tries, :tries),
    successes: worded(line.successes, :successes),
  }
}

pub fn worded(heading: Str, role: Role) -> Text {
  if has_letters(heading) { heading } else { "{role.label} {heading}".trim() }
}

fn headings_over_counts(written: WrittenHeadings, has_percentages: Bool) -> Headings {
  plain = Headings.from(written)
  if has_percentages {
    Headings { ..plain, successes: marked_as_count(plain.successes) }
  } else {
    plain
  }
}

fn read_lines(
  lines: [Line],
  written: WrittenHeadings,
  has_percentages: Bool,
  may_have_totals: Bool,
) -> Reading {
  claim if succeeds {
    result.has_every_line(lines) and result.has_percentages == has_percentages
  }

  claim if succeeds and not may_have_totals { result.guessed_totals.is_empty() }
  claim if succeeds and may_have_totals { result.has_no_year_of_totals() }
  claim if succeeds { result.guessed_heading is none }

  headings = headings_over_counts(written, has_percentages)
  var leagues = Map<Year?, League>(), totals = Map<Year?, Text>()

  // The ledger has these limits too, but only a running count can tell which line broke one.
  var pool = Pool()
  for i, line in lines {
    invariant may_have_totals or totals.is_empty()
    invariant not may_have_totals
      or every label: Year { not (is_a_total_name(label) and leagues.has(label)) }
    invariant every done in lines[..i] { done.year != "" }
    invariant every later in lines[i..] {
      every ended, _ in totals { later.year != ended }
    }

    invariant every when: Year? {
      accounts_for(
        lines_in(when, lines[..i]),
        places_in(when, leagues),
        totals.get(when),
        has_percentages,
      )
    }

    year = year_of(line, may_have_totals)
    is_total = may_have_totals
      and is_a_total_name(line.name)
      and adds_up(line, leagues.get(year) else League(headings), has_percentages)
      and lines[i + 1..].all(later => later.year != line.year)
    if is_total {
      totals[year] = line.name
      continue
    }

    place = read_place(
      line.name,
      line.tries,
      line.successes,
      written,
      is_percentage: has_percentages,
    ) catch mistake {
      fail BadLine { line: line.number, mistake }
    }

    {
      if leagues.size == max_years and not leagues.has(year) { fail Refusal.too_many_years }
      leagues.get_or_insert(year, League(headings)).add(place)
      pool.add(place)
    } catch refusal {
      fail BadLine { line: line.number, mistake: mistake_for(refusal, place.name, year: line.year) }
    }
  }

  Reading { ledger: ledger_of(headings, leagues), has_percentages, guessed_totals: totals }
}

fn year_of(line: Line, may_have_totals: Bool) -> Year? {
  label = try line.year
  if may_have_totals and is_a_total_name(label) {
    message = "“{label}” isn't a year, and its counts would be added twice. Delete this line."
    fail BadLine { line: line.number, mistake: Mistake { message } }
  }

  Year.of(label)
    else fail BadLine { line: line.number, mistake: Mistake { message: "The year is blank." } }
}

fn ledger_of(headings: Headings, leagues: Map<Year?, League>) -> Ledger {
  claim every year: Year? { result.league_of(year).places == places_in(year, leagues) }

  var ledger = Ledger(League(headings))
  for year, league in leagues {
    invariant every other: Year? {
      ledger.league_of(other).places
        == if _rest.has(other) { [] } else { places_in(other, leagues) }
    }

    ledger.put(year, league) catch _ { panic("each line was checked against the limits") }
  }

  ledger
}

fn is_a_total_name(name: Str) -> Bool { name.lower_ascii() is "total" | "totals" | "grand total" }

// A total's percentage has been rounded, so any will do.
fn adds_up(line: Line, league: League, has_percentages: Bool) -> Bool {
  number_in(line.tries) == league.places.sum(it => Int(it.score.tries))
    and if has_percentages {
      percentage_in(line.successes) is not none
    } else {
      number_in(line.successes) == league.places.sum(it => Int(it.score.successes))
    }
}

// The table is just what was written, apart from its headings and any totals that are owned up to.
spec fn Reading.is_true_to(self, rows: [Row], layout: Layout) -> Bool {
  lines = lines_of(rows, layout.columns) catch _ { return false }
  @has_percentages == layout.has_percentages
    and @has_every_line(if layout.has_headings and lines.size > 0 { lines[1..] } else { lines[..] })
}

spec fn Reading.has_every_line(self, lines: [Line]) -> Bool {
  (every line in lines { line.year != "" }) and every year: Year? {
    accounts_for(
      lines_in(year, lines),
      @ledger.league_of(year).places,
      @guessed_totals.get(year),
      @has_percentages,
    )
  }
}

spec fn Reading.has_no_year_of_totals(self) -> Bool {
  every year: Year {
    not is_a_total_name(year) or @ledger.league_of(year).places.is_empty()
  }
}

spec fn lines_in(year: Year?, lines: [Line]) -> [Line] { lines.filter(line => line.year == year) }

spec fn places_in(year: Year?, leagues: Map<Year?, League>) -> [Place] {
  if leagues.get(year) is some(league) { league.places } else { [] }
}

// No place is lost: each of a year's lines becomes one, in order, unless it's the last and is their
// total.
spec fn accounts_for(lines: [Line], places: [Place], total: Text?, has_percentages: Bool) -> Bool {
  lines.size == places.size + (if total is none { 0 } else { 1 })
    and (every i, place in places { gives(lines[i], place, has_percentages) })
    and if total is some(name) {
      name == lines[places.size].name
        and is_a_total_name(name)
        and spells(lines[places.size].tries, places.sum(it => Int(it.score.tries)))
        and if has_percentages {
          percentage_in(lines[places.size].successes) is not none
        } else {
          spells(lines[places.size].successes, places.sum(it => Int(it.score.successes)))
        }
    }
}

spec fn gives(line: Line, place: Place, has_percentages: Bool) -> Bool {
  place.name == tidied(line.name)
    and spells(line.tries, place.score.tries)
    and if has_percentages {
      is_share(line.successes, place.score.tries, place.score.successes)
    } else {
      spells(line.successes, place.score.successes)
    }
}
