// What a table's columns mean, whether its first line is the headings, and whether its successes
// are percentages.
import ./sheet { Row }

pub table Role | label: Str {
  place        | "Place"
  year         | "Year"
  tries        | "Tries"
  successes    | "Successes"
}

// The column that has each role, counting from 0.
pub type Columns = Map<Role, Size>

// `is_swapped` says that it was a guess that put the successes before the tries.
pub data Layout {
  columns: Columns,
  has_headings: Bool,
  has_percentages: Bool = false,
  is_swapped: Bool = false,
}

pub const percentages_label = "The successes are percentages"

pub type BadColumns = unchosen | repeated

pub table BadColumns.message(self) -> Str {
  :unchosen => "Choose the columns for Place, Tries and Successes."
  :repeated => "Each choice needs a column of its own."
}

pub fn in_order(roles: [Role]) -> Columns {
  Map.of_pairs(List.filled_by(roles.size, i => (roles[i], i)))
}

// A row's cells, by their roles.
pub data Line { number: Int, name: Text, year: Text?, tries: Text, successes: Text }

pub spec fn Line.is_from(self, row: Row, columns: Columns) -> Bool {
  @number == row.number
    and is_in_column(@name, row, columns.get(:place))
    and if @year is some(year) {
      is_in_column(year, row, columns.get(:year))
    } else {
      not columns.has(:year)
    }
    and is_in_column(@tries, row, columns.get(:tries))
    and is_in_column(@successes, row, columns.get(:successes))
}

spec fn is_in_column(cell: Text, row: Row, column: Size?) -> Bool {
  column is some(at) and row.cells.get(at) == cell
}

pub fn lines_of(rows: [Row], columns: Columns) -> List<Line> {
  claim if succeeds {
    result.size == rows.size and every i, line in result { line.is_from(rows[i], columns) }
  }

  if rows.is_empty() { return [] }
  (some(place), some(tries), some(successes)) = (
    columns.get(:place),
    columns.get(:tries),
    columns.get(:successes),
  ) else fail BadColumns.unchosen
  if Set.of(columns.values()).size < columns.size { fail BadColumns.repeated }
  rows.map(row => Line {
    number: row.number,
    name: row.cells[place],
    year: columns.get(:year).map(year => row.cells[year]),
    tries: row.cells[tries],
    successes: row.cells[successes],
  })
}
