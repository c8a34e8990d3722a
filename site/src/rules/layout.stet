// What a table's columns mean, whether its first line is the headings, and whether its successes
// are percentages.
import unicode
import ./entry { number_in }
import ./league { Headings }
import ./sheet { Row, place_heading }

pub table Role | label: Str {
  place        | "Place"
  year         | "Year"
  tries        | "Tries"
  successes    | "Successes"
}

// The column that has each role, counting from 0.
pub type Columns = Map<Role, Size>

pub data Layout { columns: Columns, has_headings: Bool, has_percentages: Bool = false }

// What someone has said about their table. Whatever is none is left to be guessed.
// `saved_headings` are those of the table that they are editing, if it has any places.
pub data Choices {
  columns: Columns? = none,
  has_headings: Bool? = none,
  has_percentages: Bool? = none,
  saved_headings: Headings? = none,
}

pub const percentages_label = "The successes are percentages"

pub type BadColumns = unchosen | repeated

pub table BadColumns.message(self) -> Str {
  :unchosen => "Choose the columns for Place, Tries and Successes."
  :repeated => "Each choice needs a column of its own."
}

pub fn in_order(roles: [Role]) -> Columns {
  Map.of_pairs(List.filled_by(roles.size, i => (roles[i], i)))
}

// A row's cells, by their roles.
pub data Line { number: Int, name: Text, year: Text?, tries: Text, successes: Text }

pub spec fn Line.is_from(self, row: Row, columns: Columns) -> Bool {
  @number == row.number
    and is_in_column(@name, row, columns.get(:place))
    and if @year is some(year) {
      is_in_column(year, row, columns.get(:year))
    } else {
      not columns.has(:year)
    }
    and is_in_column(@tries, row, columns.get(:tries))
    and is_in_column(@successes, row, columns.get(:successes))
}

spec fn is_in_column(cell: Text, row: Row, column: Size?) -> Bool {
  column is some(at) and row.cells.get(at) == cell
}

pub fn lines_of(rows: [Row], columns: Columns) -> List<Line> {
  claim if succeeds {
    result.size == rows.size and every i, line in result { line.is_from(rows[i], columns) }
  }

  if rows.is_empty() { return [] }
  (some(place), some(tries), some(successes)) = (
    columns.get(:place),
    columns.get(:tries),
    columns.get(:successes),
  ) else fail BadColumns.unchosen
  if Set.of(columns.values()).size < columns.size { fail BadColumns.repeated }
  rows.map(row => Line {
    number: row.number,
    name: row.cells[place],
    year: columns.get(:year).map(year => row.cells[year]),
    tries: row.cells[tries],
    successes: row.cells[successes],
  })
}

pub fn heads_a_year_table(first: Row) -> Bool {
  first.cells.size == 4 and first.cells[1].equals_no_case_ascii(Role.year.label)
}

pub fn looks_like_headings(first: Row) -> Bool {
  [name, tries, successes] = first.cells else return heads_a_year_table(first)
  has_letters(tries)
    and has_letters(successes)
    and (name == place_heading or not may_be_counts(tries, successes))
}

// A whole number beside a % may be a count that the page wrote, so only the heading can speak for
// it.
pub fn looks_like_percentages(rows: [Row], column: Size, has_headings: Bool) -> Bool {
  has_percent_heading(rows, column, has_headings)
    or (first_with_percent(rows, column, has_headings) is not none
      and not has_whole_number(rows, column, has_headings))
}

pub fn is_marked_with_percent(rows: [Row], column: Size, has_headings: Bool) -> Bool {
  has_percent_heading(rows, column, has_headings)
    or first_with_percent(rows, column, has_headings) is not none
}

// The first row with a % among successes that are read as counts, if any of them is one.
pub fn stray_percentage(rows: [Row], layout: Layout) -> Row? {
  column = try layout.columns.get(:successes)
  if layout.has_percentages or not has_whole_number(rows, column, layout.has_headings) {
    return none
  }

  first_with_percent(rows, column, layout.has_headings)
}

fn has_percent_heading(rows: [Row], column: Size, has_headings: Bool) -> Bool {
  has_headings and rows.first() is some(first) and first.cells[column].has('%')
}

fn first_with_percent(rows: [Row], column: Size, has_headings: Bool) -> Row? {
  below_headings(rows, has_headings).first_where(row => row.cells[column].ends_with("%"))
}

fn has_whole_number(rows: [Row], column: Size, has_headings: Bool) -> Bool {
  below_headings(rows, has_headings).any(row => number_in(row.cells[column]) is not none)
}

pub fn below_headings(rows: [Row], has_headings: Bool) -> [Row] {
  if has_headings and not rows.is_empty() { rows[1..] } else { rows }
}

// This catches `10 tickets, 3 prizes`, `about 10, about 3` and `n/a, n/a`, but not
// `Shots 2026, Goals 2026`.
fn may_be_counts(tries: Str, successes: Str) -> Bool {
  (tried, won) = (digits_in(tries), digits_in(successes))
  has_two_numbers = not tried.is_empty() and not won.is_empty() and tried != won
  leads_with_digit(tries) or leads_with_digit(successes) or has_two_numbers or tries == successes
}

fn leads_with_digit(cell: Str) -> Bool {
  (lead, _) = unicode.split_prefix_where(cell, it => not unicode.is_letter(it))
  not digits_in(lead).is_empty()
}

fn digits_in(cell: Str) -> Text {
  unicode.split_where(cell, it => not unicode.is_digit(it)).join("")
}

pub fn has_letters(cell: Str) -> Bool { cell.chars.any(letter => unicode.is_letter(letter)) }
