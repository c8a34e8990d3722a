// A whole league as text, such as a CSV file or cells that were copied from a spreadsheet.
import csv
import unicode
import ./entry { Mistake, mistake_for, number_in, read_place, spells, tidied }
import ./league { Headings, League, Place }
import ./ledger { Ledger }

// A first line that begins with this word is the headings, however much they look like counts.
const place_heading = "Place"

data Line { number: Int, name: Text, tries: Text, successes: Text }

pub fn write_table(ledger: Ledger) -> Text {
  league = ledger.league_of(none)
  var writer = csv.Writer.for_programs(',', line_ending: :lf)
  writer.write_row([place_heading, league.headings.tries, league.headings.successes])
  for place in league.places {
    writer.write_row([place.name, "{place.score.tries}", "{place.score.successes}"])
  }

  writer.take_text()
}

// A league, and the guesses that were made in reading it, for its author to check. No rule can tell
// `Ely, ten, three` from `Club, Shots, Goals`, a slip from columns that are the other way round, or
// a spreadsheet's total from a place of that name.
pub data Reading {
  ledger: Ledger,
  guessed_heading: Text?,
  is_swapped: Bool,
  guessed_total: Text? = none,
}

// This is for a table that the page wrote, in which even a line that looks like a total is a place.
pub fn read_table(text: Str) -> Ledger {
  claim if succeeds {
    any split_lines(whole) returned lines {
      whole == text
        and (has_every_place(result.league_of(none), lines, false)
          or has_every_place(result.league_of(none), lines, true))
    }
  }

  reading_from(split_lines(text)).ledger
}

// This is for a table that someone typed or pasted, which may end with its total.
pub fn reading_of(text: Str) -> Reading {
  claim if succeeds {
    any split_lines(whole) returned lines { whole == text and result.is_true_to(lines) }
  }

  lines = split_lines(text)
  if lines.last() is some(last) and is_a_total_name(last.name) {
    above = reading_from(lines[..lines.size - 1])
    if (if above.is_swapped { last.swapped() } else { last }).adds_up(
      above.ledger.league_of(none)
    ) {
      return Reading { ..above, guessed_total: last.name }
    }
  }

  reading_from(lines)
}

fn is_a_total_name(name: Str) -> Bool { name.lower_ascii() is "total" | "totals" | "grand total" }

fn Line.adds_up(self, league: League) -> Bool {
  number_in(@tries) == league.places.sum(it => Int(it.score.tries))
    and number_in(@successes) == league.places.sum(it => Int(it.score.successes))
}

// The tries come before the successes, unless the whole table only makes sense the other way round.
fn reading_from(lines: [Line]) -> Reading {
  claim if succeeds { result.guessed_total is none and result.accounts_for(lines) }

  guessed_heading = guessed_heading_in(lines)
  league = league_from(lines) catch mistake {
    swapped = league_from(lines.map(line => line.swapped())) catch other {
      // The order that got further is the one that was meant.
      fail if other.line > mistake.line { other } else { mistake }
    }

    return Reading { ledger: Ledger(swapped), guessed_heading, is_swapped: true }
  }

  Reading { ledger: Ledger(league), guessed_heading, is_swapped: false }
}

// The league is just what was written, apart from the guesses that are owned up to.
spec fn Reading.is_true_to(self, lines: [Line]) -> Bool {
  name = @guessed_total else return @accounts_for(lines)
  last = lines.last() else return false
  tries = @ledger.league_of(none).places.sum(it => Int(it.score.tries))
  successes = @ledger.league_of(none).places.sum(it => Int(it.score.successes))
  @accounts_for(lines[..lines.size - 1])
    and name == last.name
    and is_a_total_name(name)
    and spells(last.tries, if @is_swapped { successes } else { tries })
    and spells(last.successes, if @is_swapped { tries } else { successes })
}

spec fn Reading.accounts_for(self, lines: [Line]) -> Bool {
  is_a_line_left_out =
    @ledger.league_of(none).places.size < lines.size and lines[0].name != place_heading
  has_every_place(@ledger.league_of(none), lines, @is_swapped)
    and if is_a_line_left_out {
      @guessed_heading == lines[0].name
    } else {
      @guessed_heading is none
    }
}

// No place is lost: each line but the headings becomes one, in order.
spec fn has_every_place(league: League, lines: [Line], is_swapped: Bool) -> Bool {
  skipped = if lines.size > 0 and lines[0].is_headings() { 1 } else { 0 }
  league.places.size == lines.size - skipped
    and every i, place in league.places { lines[i + skipped].gives(place, is_swapped) }
}

spec fn Line.gives(self, place: Place, is_swapped: Bool) -> Bool {
  place.name == tidied(@name)
    and spells(@tries, if is_swapped { place.score.successes } else { place.score.tries })
    and spells(@successes, if is_swapped { place.score.tries } else { place.score.successes })
}

fn Line.swapped(self) -> Line { Line { ..self, tries: @successes, successes: @tries } }

pub data BadLine { line: Int, mistake: Mistake }

pub fn BadLine.message(self) -> Text { "Line {@line}: {@mistake.message}" }

fn guessed_heading_in(lines: [Line]) -> Text? {
  first = try lines.first()
  if first.is_headings() and first.name != place_heading { first.name } else { none }
}

fn league_from(lines: [Line]) -> League {
  claim if succeeds { has_every_place(result, lines, false) }

  var league = League(Headings {})
  for i, line in lines {
    if i == 0 and line.is_headings() {
      league = League(Headings { tries: line.tries, successes: line.successes })
      continue
    }

    place = read_place(line.name, line.tries, line.successes, league.headings) catch mistake {
      advice = if i == 0 and line.has_words() { heading_advice } else { "" }
      fail BadLine { line: line.number, mistake: Mistake { message: mistake.message + advice } }
    }

    league.add(place) catch refusal {
      fail BadLine { line: line.number, mistake: mistake_for(refusal, place.name) }
    }
  }

  league
}

const heading_advice = " If this line is the headings, begin it with “{place_heading}”."

fn Line.is_headings(self) -> Bool {
  @has_words() and (@name == place_heading or not @may_be_counts())
}

fn Line.has_words(self) -> Bool { has_letters(@tries) and has_letters(@successes) }

// This catches `10 tickets, 3 prizes`, `about 10, about 3` and `n/a, n/a`, but not
// `Shots 2026, Goals 2026`.
fn Line.may_be_counts(self) -> Bool {
  (tried, won) = (digits_in(@tries), digits_in(@successes))
  has_two_numbers = not tried.is_empty() and not won.is_empty() and tried != won
  leads_with_digit(@tries)
    or leads_with_digit(@successes)
    or has_two_numbers
    or @tries == @successes
}

fn leads_with_digit(cell: Str) -> Bool {
  (lead, _) = unicode.split_prefix_where(cell, it => not unicode.is_letter(it))
  not digits_in(lead).is_empty()
}

fn digits_in(cell: Str) -> Text {
  unicode.split_where(cell, it => not unicode.is_digit(it)).join("")
}

fn has_letters(cell: Str) -> Bool { cell.chars.any(letter => unicode.is_letter(letter)) }

fn split_lines(text: Str) -> List<Line> {
  // The guess can be misled by semicolons or bars in the cells. So it gives way to the commas that
  // `write_table` uses, and if it doesn't work, to a spreadsheet's tabs.
  if text.starts_with("{place_heading},") and try_split_at(',', text) is some(lines) {
    return lines
  }

  split_at(csv.guess_separator(text), text) catch bad_line {
    try_split_at('\t', text) else fail bad_line
  }
}

fn try_split_at(separator: csv.Separator, text: Str) -> List<Line>? {
  split_at(separator, text) catch _ { return none }
}

fn split_at(separator: csv.Separator, text: Str) -> List<Line> {
  leniency = csv.Leniency { quotes: :allow_stray, trim_around_quotes: true }
  repaired = csv.repair(text, separator, leniency: leniency)
  var reader = csv.reader(repaired, separator), lines = List<Line>()
  while has_next(edit reader) {
    if reader.row.any(cell => has_swallowed_a_line(cell, separator)) {
      fail unreadable(reader.line, :unclosed_quote)
    }

    var cells = reader.row.map(cell => tidied(cell))
    while cells.last() == "" { _ = cells.pop() }
    if cells.is_empty() { continue }
    [name, tries, successes] = cells
      else fail BadLine { line: reader.line, mistake: miscounted(cells.size) }
    lines.push(Line { number: reader.line, name, tries, successes })
  }

  lines
}

// Two stray quotes, such as ditto marks, make one cell of all that's between them.
fn has_swallowed_a_line(cell: Str, separator: csv.Separator) -> Bool {
  (cell.has('\n') or cell.has('\r')) and cell.bytes.count(it => it == separator) >= 2
}

fn has_next(edit reader: csv.Reader) -> Bool {
  reader.next() catch error { fail unreadable(error.line, error.kind) }
}

fn unreadable(line: Int, why: csv.ErrorKind) -> BadLine {
  BadLine { line, mistake: Mistake { message: "This can't be read, since {why.message()}." } }
}

fn miscounted(cells: Int) -> Mistake {
  advice = if cells > 3 { " Put quotes round anything that has a comma in it." } else { "" }
  Mistake {
    message: "This needs a name and two numbers, but has {cells.with_noun("part")}.{advice}",
  }
}
