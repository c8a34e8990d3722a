import ./heading { Headings }
import ./league { Place }

test "the same rate is luck in a small place, and isn't in a large one" {
  var league = League(Headings {})
  league.add(Place { name: "Hamlet", score: Score(2, 10) })
  league.add(Place { name: "City", score: Score(958, 9790) })
  league.add(Place { name: "Town", score: Score(40, 200) })
  found = standings_of(league, :usual).map(it => (it.rank, it.verdict()))
  expect found == [(1, :within), (3, :within), (1, :above)]
}

test "only equal fractions are tied, and each verdict names its own side" {
  var league = League(Headings {})
  league.add(Place { name: "Ely", score: Score(90, 100) })
  league.add(Place { name: "Rye", score: Score(90, 400) })
  league.add(Place { name: "Usk", score: Score(180, 200) })
  found = standings_of(league, :usual).map(it => (it.is_tied, it.verdict()))
  expect found == [(true, :above), (false, :below), (true, :above)]
}
