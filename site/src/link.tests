import ./examples

test "a link reads back whole, or not at all" {
  fragment = pack(examples.exams())
  expect unpack(fragment) == examples.exams()
  for size in 0..fragment.size { expect unpack(fragment[..size]) is none }
}

// This holds "Place,2026 shots,2026 goals" and "Rye,8,1". People keep links, so don't remake it.
test "a link from the page's first version still opens" {
  league =
    unpack("table-36-UGxhY2UsMjAyNiBzaG90cywyMDI2IGdvYWxzClJ5ZSw4LDEK") else panic("not read")
  expect league.headings.tries == "2026 shots" and league.places.map(it => it.name) == ["Rye"]
}
