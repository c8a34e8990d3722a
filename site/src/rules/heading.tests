test without_percent_signs {
  "Passed (%)"            => "Passed"
  "% passed"              => "passed"
  "Top 10% [ % ] in 2024" => "Top 10 in 2024"
  "Passed ([%]%)"         => "Passed"
  "Passed (% of all)"     => "Passed (of all)"
  "Reçus (en\u{a0}%)"     => "Reçus (en)"
  "合格（%）"             => "合格"
  "Passed () %"           => "Passed ()"
  "Passed (2024) (%)"     => "Passed (2024)"
}

test marked_as_count {
  "Pass rate"              => "Pass rate (count)"
  "Passed (count)"         => "Passed (count)"
  "Passed (Count) in 2024" => "Passed in 2024 (count)"
}
