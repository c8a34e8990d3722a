// One column of a table, and what its % signs suggest.
import ./entry { number_in }
import ./sheet { Row, below_headings }

pub type Column { rows: [Row], at: Size, has_heading: Bool }

pub fn Column.new(rows: [Row], at: Size, has_heading: Bool) -> Column {
  Column { rows, at, has_heading }
}

pub fn Column.has_percent_anywhere(self) -> Bool {
  @has_percent_in_heading() or @first_with_percent() is not none
}

// A whole number beside a % may be a count that the page wrote, so only the heading can speak for
// it.
pub fn Column.seems_all_percentages(self) -> Bool {
  @has_percent_in_heading() or (@first_with_percent() is not none and not @has_whole_number())
}

// The first row with a %, if some other row has a whole number.
pub fn Column.percent_among_counts(self) -> Row? {
  if @has_whole_number() { @first_with_percent() } else { none }
}

fn Column.has_percent_in_heading(self) -> Bool {
  @has_heading and @rows.first() is some(first) and first.cells[@at].has('%')
}

fn Column.first_with_percent(self) -> Row? {
  below_headings(@rows, @has_heading).first_where(row => row.cells[@at].ends_with("%"))
}

fn Column.has_whole_number(self) -> Bool {
  below_headings(@rows, @has_heading).any(row => number_in(row.cells[@at]) is not none)
}
