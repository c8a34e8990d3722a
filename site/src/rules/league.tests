test "a league refuses a name that it has, and a place too many" {
  var league = League(Headings {})
  for i in 0..max_places { league.add(Place { name: "Ward {i}", score: Score(1, 2) }) }
  expect league.add(Place { name: "Ward 7", score: Score(0, 9) }) fails Refusal.name_taken
  expect league.add(Place { name: "One more", score: Score(0, 9) }) fails Refusal.full
}
