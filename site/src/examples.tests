import ./rules/standings { standings_of }

fn outliers(league: League) -> List<Text> {
  standings_of(league, :usual).filter(it => it.verdict() != :within).map(it => it.name)
}

expect outliers(raffle()) == ["Market Harrow"]
expect outliers(operations()) == ["Canal Street", "Queen Maud's"]
expect outliers(exams()).is_empty()

test "in each example, the two smallest places come first and last" {
  league = each(raffle(), operations(), exams())
  by_size = standings_of(league, :usual).sorted_by(it => it.score.tries)
  expect (by_size[0].rank, by_size[1].rank) == (1, by_size.size)
}
