test without_percent_signs {
  "Passed (%)"            => "Passed"
  "% passed"              => "passed"
  "Top 10% [ % ] in 2024" => "Top 10 in 2024"
  "Passed ([%]%)"         => "Passed"
  "Passed (% of all)"     => "Passed (of all)"
  "Reçus (en\u{a0}%)"     => "Reçus (en)"
  "合格（%）"             => "合格"
  "Passed () %"           => "Passed ()"
  "Passed (2024) (%)"     => "Passed (2024)"
}

test marked_as_count {
  "Pass rate"              => "Pass rate (count)"
  "Passed (count)"         => "Passed (count)"
  "Passed (Count) in 2024" => "Passed in 2024 (count)"
}

test "a heading gets a word, loses its %, and is marked if it was over percentages" {
  expect Headings.from("2024", "Passed (%)", true)
    == Headings { tries: "Tries 2024", successes: "Passed (count)" }
  expect Headings.from("", "Passed (%)", false) == Headings { tries: "Tries", successes: "Passed" }
}
