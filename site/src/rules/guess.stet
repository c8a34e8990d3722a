// Guesses whatever someone hasn't said about their table's layout.
import unicode
import ./column { Column }
import ./entry { Field, has_letters, number_in, read_score }
import ./heading { Headings }
import ./layout { Columns, Layout, Line, Role, in_order, lines_of }
import ./sheet { Row, below_headings, place_heading, width_of }

// What someone has said about their table. Whatever is none is left to be guessed.
// `saved_headings` are those of the table that they are editing, if it has any places.
pub data Choices {
  columns: Columns? = none,
  has_headings: Bool? = none,
  has_percentages: Bool? = none,
  saved_headings: Headings? = none,
}

pub const usual_order: List<Role> = [:place, :tries, :successes]
pub const swapped_order: List<Role> = [:place, :successes, :tries]

pub fn layout_of(rows: [Row], choices: Choices) -> Layout {
  // No guess overrules a choice.
  claim if choices.columns is some(chosen) { identical(result.columns, chosen) }
  claim if choices.has_headings is some(chosen) { result.has_headings == chosen }
  claim if choices.has_percentages is some(chosen) { result.has_percentages == chosen }

  // Nothing but a choice has a column that's headed with a % read as counts.
  claim if choices.has_percentages is none and result.columns.get(:successes) is some(column) {
    result.has_percentages or not is_headed_with_percent(rows, column, result.has_headings)
  }

  // A count is never taken for a percentage, unless a choice or its heading says that it's one.
  claim if choices.has_percentages is none and result.columns.get(:successes) is some(column) {
    not result.has_percentages
      or is_headed_with_percent(rows, column, result.has_headings)
      or every i, row in rows {
        (result.has_headings and i == 0) or number_in(row.cells[column]) is none
      }
  }

  has_headings =
    choices.has_headings else (rows.first() is some(first) and looks_like_headings(first))
  if choices.columns is none and width_of(rows) == 3 {
    return layout_of_three(rows, choices, has_headings)
  }

  has_years = rows.first() is some(first) and heads_a_year_table(first)
  columns = choices.columns else (if has_years { in_order(Role.all) } else { Map() })
  layout_with(columns, rows, choices, has_headings)
}

spec fn is_headed_with_percent(rows: [Row], column: Size, has_headings: Bool) -> Bool {
  has_headings and rows.size > 0 and rows[0].cells[column].has('%')
}

fn layout_with(columns: Columns, rows: [Row], choices: Choices, has_headings: Bool) -> Layout {
  has_percentages = choices.has_percentages
    else (columns.get(:successes) is some(at)
      and Column(rows, at, has_headings).seems_all_percentages())
  Layout { columns, has_headings, has_percentages }
}

fn heads_a_year_table(first: Row) -> Bool {
  first.cells.size == 4 and first.cells[1].equals_no_case_ascii(Role.year.label)
}

fn looks_like_headings(first: Row) -> Bool {
  [name, tries, successes] = first.cells else return heads_a_year_table(first)
  has_letters(tries)
    and has_letters(successes)
    and (name == place_heading or not may_be_counts(tries, successes))
}

// This catches `10 tickets, 3 prizes`, `about 10, about 3` and `n/a, n/a`, but not
// `Shots 2026, Goals 2026`.
fn may_be_counts(tries: Str, successes: Str) -> Bool {
  (tried, won) = (digits_in(tries), digits_in(successes))
  has_two_numbers = not tried.is_empty() and not won.is_empty() and tried != won
  leads_with_digit(tries) or leads_with_digit(successes) or has_two_numbers or tries == successes
}

fn leads_with_digit(cell: Str) -> Bool {
  (lead, _) = unicode.split_prefix_where(cell, it => not unicode.is_letter(it))
  not digits_in(lead).is_empty()
}

fn digits_in(cell: Str) -> Text {
  unicode.split_where(cell, it => not unicode.is_digit(it)).join("")
}

// The tries come before the successes, unless the other way round has fewer lines of bad counts.
fn layout_of_three(rows: [Row], choices: Choices, has_headings: Bool) -> Layout {
  usual = layout_with(in_order(usual_order), rows, choices, has_headings)
  is_swapped = not has_percentages_last(rows, usual) and match fit_of_swap(usual, rows, choices) {
    :no_better => false
    :better => true
    // A swap that nothing refuses would let one slip in a saved table change the count beside it.
    :flawless => not keeps_a_saved_heading(rows[0], choices)
  }

  if is_swapped { swapped(usual, rows, choices) } else { usual }
}

fn swapped(usual: Layout, rows: [Row], choices: Choices) -> Layout {
  Layout {
    ..layout_with(in_order(swapped_order), rows, choices, usual.has_headings),
    is_swapped: true,
  }
}

// One slip in a column that's marked as the percentages mustn't turn them all into tries.
fn has_percentages_last(rows: [Row], usual: Layout) -> Bool {
  (middle, last) = (Column(rows, 1, usual.has_headings), Column(rows, 2, usual.has_headings))
  last.has_percent_anywhere()
    and not middle.has_percent_anywhere()
    and (usual.has_percentages or last.percent_among_counts() is not none)
}

fn keeps_a_saved_heading(first: Row, choices: Choices) -> Bool {
  saved = choices.saved_headings else return false
  first.cells[1] == saved.tries or first.cells[2] == saved.successes
}

// How well the swapped order reads, beside the usual one.
type Fit = no_better | better | flawless

fn fit_of_swap(usual: Layout, rows: [Row], choices: Choices) -> Fit {
  against_usual = lines_against(usual, rows, choices)
  if against_usual == 0 { return :no_better }
  against_swap = lines_against(swapped(usual, rows, choices), rows, choices)
  if against_swap == 0 { return :flawless }
  if against_swap < against_usual { :better } else { :no_better }
}

// A guess that it has percentages isn't held against an order, so unticking the box by hand never
// moves columns that are already read as counts.
fn lines_against(layout: Layout, rows: [Row], choices: Choices) -> Int {
  lines = lines_of(below_headings(rows, layout.has_headings), layout.columns) catch _ {
    panic("three columns have a role each")
  }

  bad = lines.count(line => has_bad_counts(line, layout.has_percentages))
  is_guessed = layout.has_percentages and choices.has_percentages is none
  if is_guessed { min(bad, lines.count(line => has_bad_counts(line, false))) } else { bad }
}

fn has_bad_counts(line: Line, is_percentage: Bool) -> Bool {
  _ = read_score(Field("", line.tries), Field("", line.successes), is_percentage) catch _ {
    return true
  }

  false
}
