// Splits text into rows and cells, before anything is known about what they mean.
import csv
import ./entry { Mistake, tidied }

// A first line that begins with this word is the headings, however much they look like counts.
pub const place_heading = "Place"

// `number` is the row's line in the text.
pub data Row { number: Int, cells: List<Text> }

pub data BadLine { line: Int, mistake: Mistake }

pub fn BadLine.message(self) -> Text { "Line {@line}: {@mistake.message}" }

pub fn BadLine.followed_by(self, sentence: Str) -> BadLine {
  BadLine { line: @line, mistake: Mistake { message: "{@mistake.message} {sentence}" } }
}

// Every row has this many cells, which is at least three.
pub fn width_of(rows: [Row]) -> Size { rows.first()?.cells.size else 0 }

pub fn below_headings(rows: [Row], has_headings: Bool) -> [Row] {
  if has_headings and not rows.is_empty() { rows[1..] } else { rows }
}

pub fn split_rows(text: Str) -> List<Row> {
  // The guess can be misled by commas, semicolons or bars in the cells. So it gives way to the
  // commas that `write_table` uses, and unless it finds just three columns, to a spreadsheet's
  // tabs.
  if text.starts_with("{place_heading},") and try_split_at(',', text) is some(rows) { return rows }
  guessed = split_at(csv.guess_separator(text), text) catch bad_line {
    return try_split_at('\t', text) else fail bad_line
  }

  if width_of(guessed) == 3 { guessed } else { try_split_at('\t', text) else guessed }
}

fn try_split_at(separator: csv.Separator, text: Str) -> List<Row>? {
  split_at(separator, text) catch _ { return none }
}

fn split_at(separator: csv.Separator, text: Str) -> List<Row> {
  leniency = csv.Leniency { quotes: :allow_stray, trim_around_quotes: true }
  repaired = csv.repair(text, separator, leniency: leniency)
  var reader = csv.reader(repaired, separator), rows = List<Row>()
  while has_next(edit reader) {
    if reader.row.any(cell => has_swallowed_a_line(cell, separator)) {
      fail unreadable(reader.line, :unclosed_quote)
    }

    row = Row { number: reader.line, cells: reader.row.map(cell => tidied(cell)) }
    if row.filled() > 0 { rows.push(row) }
  }

  squared(rows)
}

// The cells up to the last one that isn't blank.
fn Row.filled(self) -> Int {
  (@cells.find_last_where(cell => not cell.is_empty()) else -1) + 1
}

// Blanks at the end of a row only count in a column that some row fills.
fn squared(rows: [Row]) -> List<Row> {
  widest = max(rows.map(row => row.filled()).max() else return [], 3)
  width = if rows.all(row => row.cells.size >= widest) { widest } else { max(rows[0].filled(), 3) }
  rows.map(row => {
    parts = if row.cells.size < width { row.cells.size } else { max(row.filled(), width) }
    if parts != width {
      fail BadLine { line: row.number, mistake: miscounted(parts, width) }
    }

    Row { ..row, cells: row.cells[..width] }
  })
}

// Two stray quotes, such as ditto marks, make one cell of all that's between them.
fn has_swallowed_a_line(cell: Str, separator: csv.Separator) -> Bool {
  (cell.has('\n') or cell.has('\r')) and cell.bytes.count(it => it == separator) >= 2
}

fn has_next(edit reader: csv.Reader) -> Bool {
  reader.next() catch error { fail unreadable(error.line, error.kind) }
}

fn unreadable(line: Int, why: csv.ErrorKind) -> BadLine {
  BadLine { line, mistake: Mistake { message: "This can't be read, since {why.message()}." } }
}

fn miscounted(parts: Int, width: Int) -> Mistake {
  problem = if width == 3 {
    "This needs a name and two numbers, but has {parts.with_noun("part")}."
  } else {
    "This has {parts.with_noun("part")}, but the first line has {width}."
  }

  advice = if max(parts, width) > 3 {
    " Put quotes round anything that has a comma in it."
  } else {
    ""
  }

  Mistake { message: problem + advice }
}
