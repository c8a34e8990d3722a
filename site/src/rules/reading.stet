// Reads a table's rows into places, once its layout is known.
import ./entry { Field, mistake_for, read_place, read_year, spells, tidied }
import ./heading { Headings, worded }
import ./layout { Layout, Line, lines_of }
import ./league { League, Place }
import ./ledger { Ledger, Year, max_years }
import ./percentage { is_nearest_count, percentage_in }
import ./pool { Pool }
import ./refusal { Refusal }
import ./sheet { BadLine, Row }
import ./total { adds_up, is_a_total_name, total_as_year }

// In a person's table, a year's total is left out, and a year that's called Total is refused. The
// page writes only places and years, whatever they're called.
pub type Author = person | page

// A table, and the guesses that were made in reading it, for its author to check. No rule can tell
// `Ely, ten, three` from `Club, Shots, Goals`, a slip from columns that are the other way round, or
// a spreadsheet's total from a place of that name.
pub data Reading {
  ledger: Ledger,
  guessed_heading: Text? = none,
  is_swapped: Bool = false,
  has_percentages: Bool = false,
  guessed_totals: Map<Year?, Text> = Map(),
}

pub fn read_rows(rows: [Row], layout: Layout, author: Author) -> Reading {
  claim if succeeds { result.is_true_to(rows, layout) }
  claim if succeeds and author == :page { result.guessed_totals.is_empty() }
  claim if succeeds and author == :person { result.has_no_year_of_totals() }

  lines = lines_of(rows, layout.columns)
  if layout.has_headings and lines.first() is some(first) {
    return read_lines(lines[1..], first, layout.has_percentages, author)
  }

  read_lines(lines, none, layout.has_percentages, author)
}

fn read_lines(
  lines: [Line],
  heading_line: Line?,
  has_percentages: Bool,
  author: Author,
) -> Reading {
  claim if succeeds {
    result.has_every_line(lines) and result.has_percentages == has_percentages
  }

  claim if succeeds and author == :page { result.guessed_totals.is_empty() }
  claim if succeeds and author == :person { result.has_no_year_of_totals() }
  claim if succeeds { result.guessed_heading is none }

  (over_tries, over_successes) = (heading_line?.tries else "", heading_line?.successes else "")
  headings = Headings.from(over_tries, over_successes, has_percentages)
  quoted_tries = worded(over_tries, :tries)
  quoted_successes = worded(over_successes, :successes)
  var leagues = Map<Year?, League>(), totals = Map<Year?, Text>()

  // The ledger has these limits too, but only a running count can tell which line broke one.
  var pool = Pool()
  for i, line in lines {
    invariant author == :person or totals.is_empty()
    invariant author == :page
      or every label: Year { not (is_a_total_name(label) and leagues.has(label)) }
    invariant every done in lines[..i] { done.year != "" }
    invariant every later in lines[i..] {
      every ended, _ in totals { later.year != ended }
    }

    invariant every when: Year? {
      accounts_for(
        lines_in(when, lines[..i]),
        places_in(when, leagues),
        totals.get(when),
        has_percentages,
      )
    }

    year = year_of(line, author) catch mistake { fail BadLine { line: line.number, mistake } }
    prove lines_in(year, lines[..i + 1]) == lines_in(year, lines[..i]) + [line]
    prove accounts_for(lines_in(year, lines[..i]), places_in(year, leagues), none, has_percentages)

    is_total = author == :person
      and is_a_total_name(line.name)
      and adds_up(line, leagues.get(year) else League(headings), has_percentages)
      and lines[i + 1..].all(later => later.year != line.year)
    if is_total {
      prove accounts_for(
        lines_in(year, lines[..i + 1]),
        places_in(year, leagues),
        some(line.name),
        has_percentages,
      )
      totals[year] = line.name
      continue
    }

    place = read_place(
      line.name,
      Field(quoted_tries, line.tries),
      Field(quoted_successes, line.successes),
      is_percentage: has_percentages,
    ) catch mistake {
      fail BadLine { line: line.number, mistake }
    }

    prove gives(line, place, has_percentages)

    {
      if leagues.size == max_years and not leagues.has(year) { fail Refusal.too_many_years }
      leagues.get_or_insert(year, League(headings)).add(place)
      pool.add(place)
    } catch refusal {
      fail BadLine { line: line.number, mistake: mistake_for(refusal, place.name, year: line.year) }
    }
  }

  Reading { ledger: ledger_of(headings, leagues), has_percentages, guessed_totals: totals }
}

fn year_of(line: Line, author: Author) -> Year? {
  label = try line.year
  if author == :person and is_a_total_name(label) { fail total_as_year(label) }
  read_year(label)
}

fn ledger_of(headings: Headings, leagues: Map<Year?, League>) -> Ledger {
  claim every year: Year? { result.league_of(year).places == places_in(year, leagues) }

  var ledger = Ledger(League(headings))
  for year, league in leagues {
    invariant every other: Year? {
      ledger.league_of(other).places
        == if _rest.has(other) { [] } else { places_in(other, leagues) }
    }

    ledger.put(year, league) catch _ { panic("each line was checked against the limits") }
  }

  ledger
}

// The table is just what was written, apart from its headings and any totals that are owned up to.
pub spec fn Reading.is_true_to(self, rows: [Row], layout: Layout) -> Bool {
  lines = lines_of(rows, layout.columns) catch _ { return false }
  @has_percentages == layout.has_percentages
    and @has_every_line(if layout.has_headings and lines.size > 0 { lines[1..] } else { lines[..] })
}

spec fn Reading.has_every_line(self, lines: [Line]) -> Bool {
  (every line in lines { line.year != "" }) and every year: Year? {
    accounts_for(
      lines_in(year, lines),
      @ledger.league_of(year).places,
      @guessed_totals.get(year),
      @has_percentages,
    )
  }
}

pub spec fn Reading.has_no_year_of_totals(self) -> Bool {
  every year: Year {
    not is_a_total_name(year) or @ledger.league_of(year).places.is_empty()
  }
}

spec fn lines_in(year: Year?, lines: [Line]) -> [Line] { lines.filter(line => line.year == year) }

spec fn places_in(year: Year?, leagues: Map<Year?, League>) -> [Place] {
  if leagues.get(year) is some(league) { league.places } else { [] }
}

// No place is lost: each of a year's lines becomes one, in order, unless it's the last and is their
// total.
spec fn accounts_for(lines: [Line], places: [Place], total: Text?, has_percentages: Bool) -> Bool {
  lines.size == places.size + (if total is none { 0 } else { 1 })
    and (every i, place in places { gives(lines[i], place, has_percentages) })
    and if total is some(name) {
      name == lines[places.size].name
        and is_a_total_name(name)
        and spells(lines[places.size].tries, places.sum(it => Int(it.score.tries)))
        and if has_percentages {
          percentage_in(lines[places.size].successes) is not none
        } else {
          spells(lines[places.size].successes, places.sum(it => Int(it.score.successes)))
        }
    }
}

spec fn gives(line: Line, place: Place, has_percentages: Bool) -> Bool {
  place.name == tidied(line.name)
    and spells(line.tries, place.score.tries)
    and if has_percentages {
      is_nearest_count(line.successes, place.score.tries, place.score.successes)
    } else {
      spells(line.successes, place.score.successes)
    }
}
