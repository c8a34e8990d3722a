import ./ranking

test "first and last are the two ends of the ranking" (counts: List<(u8, u8)>) {
  // Small counts make for many ties.
  scores = counts.map(((won, lost)) => Score(won % 4, max(won % 4 + lost % 4, 1)))
  ranks = ranking.ranks(scores)
  expect finishes(scores)
    == ranks.map(rank => Finish { is_first: rank == 1, is_last: ranks.max() == rank })
}
