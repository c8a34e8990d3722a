fn place_from(name: Str, tries: Str, successes: Str) -> Place {
  read_place(name, Field("Tries", tries), Field("Successes", successes))
}

fn complaint(name: Str, tries: Str, successes: Str) -> Text {
  _ = place_from(name, tries, successes) catch mistake { return mistake.message }

  ""
}

test "spaces are tidied, and thousands may be marked" {
  tries = each("1200", " 1,200 ", "1 200", "1\u{a0}200")
  expect place_from(" Long \n Barrow ", tries, "0")
    == Place { name: "Long Barrow", score: Score(0, 1200) }
}

// The claims read a count's digits just as the code does, so only this would see a slip there.
test "any count reads as itself, however its thousands are marked" (score: Score) {
  mark = each("", ",", " ", "\u{202f}")
  tries = score.tries.with_commas().replace(",", mark)
  successes = score.successes.with_commas().replace(",", mark)
  expect place_from("Ely", tries, successes).score == score
}

test "a count has to be a whole number" {
  count = each(
    "",
    "-3",
    "2.5",
    "1.200",
    "1,5",
    "0,125",
    "1234,567",
    "12%",
    "1e3",
    "ten",
    ",",
    ",500",
    "5,",
  )
  expect complaint("Ely", "9000", count) == "“Successes” must be a whole number."
}

expect complaint(" ", "5", "1") == "The place needs a name."
expect complaint("Ely", "0", "0") == "“Tries” must be at least 1, or there's no rate."
expect complaint("Ely", "5", "6") == "“Successes” can't be more than “Tries”."
expect complaint("Ely", "2,000,000,000", "2000000000") == ""
expect complaint("Ely", "2000000001", "1") == "“Tries” can be at most 2,000,000,000."
expect complaint("Ely", "9".repeat(30), "1") == "“Tries” can be at most 2,000,000,000."
