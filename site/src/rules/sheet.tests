fn cells_in(text: Str) -> List<Text> { split_rows(text).map(row => row.cells.join("|")) }

fn complaint(text: Str) -> Text {
  _ = split_rows(text) catch bad_line { return bad_line.message() }
  ""
}

test "a table may have any number of columns, from three up" {
  text = "1,Ely,30%,3,10\n2,Rye,10%,20,200".replace(",", each(",", ";", "\t"))
  expect cells_in(text) == ["1|Ely|30%|3|10", "2|Rye|10%|20|200"]
}

test "a last column may have blanks in it, but one that's all blank isn't a column" {
  expect cells_in("Ely,9,3,\nRye,8,1,late,,") == ["Ely|9|3|", "Rye|8|1|late"]
  expect cells_in("Ely,9,3,,\nRye,8,1") == ["Ely|9|3", "Rye|8|1"]
}

test "a line with too many parts or too few is refused" {
  advice = "Put quotes round anything that has a comma in it."
  expect complaint("Ely,2023,9,3\n\nWye,2024,1,200,30")
    == "Line 3: This has 5 parts, but the first line has 4. {advice}"
  expect complaint("Ely,1,200,30\nRye,8,1")
    == "Line 2: This has 3 parts, but the first line has 4. {advice}"
  expect complaint("Ely,9,3,\nWem,8,1\nRye,1,200,30")
    == "Line 3: This needs a name and two numbers, but has 4 parts. {advice}"
}

test "commas in a spreadsheet's cells aren't taken for more columns" {
  expect cells_in("Ely, Cambs, East, UK\t9\t3\nRye, Sussex, South, UK\t8\t1")
    == ["Ely, Cambs, East, UK|9|3", "Rye, Sussex, South, UK|8|1"]
  expect cells_in("Ely\t2024\t1,200\t1,000") == ["Ely|2024|1,200|1,000"]
}

test "rows that are accepted all have the same width" (shape: List<List<Bool>>) {
  text = shape
    .map(row => row.map(is_filled => Text(if is_filled { "x" } else { "" })).join(","))
    .join("\n")
  rows = split_rows(text) catch _ { return }
  expect rows.all(row => row.cells.size == width_of(rows) and row.cells.size >= 3)
  expect rows.map(row => row.cells.count(cell => cell == "x"))
    == shape.map(row => row.count(it => it)).filter(filled => filled > 0)
}
