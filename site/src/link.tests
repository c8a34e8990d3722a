import ./examples

test "a link reads back whole, or not at all" {
  fragment = pack(examples.exams())
  expect unpack(fragment) == examples.exams()
  for size in 0..fragment.size { expect unpack(fragment[..size]) is none }
}
