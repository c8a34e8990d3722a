import random
import ./rules/runs { Runs }
import ./rules/standings { standings_of }
import ./rules/track_record { TrackRecord }

fn outliers(league: League) -> List<Text> {
  standings_of(league, :usual).filter(it => it.verdict() != :within).map(it => it.name)
}

expect outliers(raffle()) == ["Market Harrow"]
expect outliers(operations()) == ["Canal Street", "Queen Maud's"]
expect outliers(exams()).is_empty()

test "in each example, the two smallest places come first and last" {
  league = each(raffle(), operations(), exams())
  by_size = standings_of(league, :usual).sorted_by(it => it.score.tries)
  expect (by_size[0].rank, by_size[1].rank) == (1, by_size.size)
}

// The true chance is 15.3%, so no reader's thousand runs will come near 5%.
test "Little Wickle wins three of five raffles, ending with today's, and luck explains it" {
  ledger = raffle_years()
  expect ledger.years().size == 5 and ledger.league_of(ledger.years().last()) == raffle()

  var runs = Runs(TrackRecord(ledger)), rng = random.new(1)
  for _ in 0..1000 { runs.play(edit rng) }
  expect (runs.record.careers[0].name, runs.record.careers[0].firsts) == ("Little Wickle", 3)
  expect 110 < runs.by_top < 200 and runs.finding() == :explained
}
