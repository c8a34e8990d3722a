fn count_for(cell: Str, tries: Tries) -> Int? { nearest_count(tries, try percentage_in(cell)) }

test count_for {
  "25%", 10                   => 3
  "24.9%", 10                 => 2
  "29%", 50                   => 15
  "2.3%", 1500                => 35
  "33.3%", 3                  => 1
  "0%", 7                     => 0
  "100%", 7                   => 7
  "0.000001%", 2_000_000_000  => 20
  "99.999999%", 2_000_000_000 => 1_999_999_980
  "100.000000", 2_000_000_000 => 2_000_000_000
  "50", 1_999_999_999         => 1_000_000_000
  "99.999999", 1_950_000_001  => 1_949_999_981
  ".5", 1000                  => 5
  "5.", 1000                  => 50
  "007.50", 1000              => 75
}

test "anything but a plain number from 0 to 100, with up to six decimals, is refused" {
  cell = each(
    "",
    "%",
    ".",
    ".%",
    "n/a",
    "100.1%",
    "100.000001",
    "101",
    "-5%",
    "-0",
    "+5",
    "61,5%",
    "1.1234567%",
    "1.0000000",
    "1e1",
    "1.e1",
    "1.2.3",
    "5%%",
    "%5",
    "5 0",
    "5. 5",
    "1_0",
    "99999999999999999999999",
  )
  expect percentage_in(cell) is none
}

test "any percentage reads as itself, with or without its sign" (percentage: Percentage) {
  in_full = "{percentage / 1_000_000}.{(percentage % 1_000_000).zero_pad(6)}"
  var short = copy in_full
  while short.has('.') and (short.ends_with("0") or short.ends_with(".")) {
    short.truncate(short.size - 1)
  }

  sign = each("", "%", " %", "\u{a0}%", "\u{202f}%")
  expect percentage_in(in_full + sign) == percentage and percentage_in(short + sign) == percentage
}
