import ./table_text { read_table }
import ../samples { history_after, rare_table }

test "a long history counts every year, but keeps only the latest" {
  history = history_after(100, [Score(1, 4), Score(30, 90)])
  expect history.years == 100 and history.recent.size == 40
}

test "places that tie all get the trophy" {
  shared = Trophies { firsts: 7, lasts: 7 }
  expect history_after(7, [Score(0, 4), Score(0, 90)]).trophies == [shared, shared]
}

test "a place with one try comes first when that succeeds, and otherwise last" {
  [small, large] =
    history_after(4000, [Score(1, 1), Score(199, 999)]).trophies else panic("two places")
  expect 720 < small.firsts < 880 and small.firsts + small.lasts == 4000
  expect large == Trophies { firsts: small.lasts, lasts: small.firsts }
}

test "over a thousand years, each place of the rare table averages what the table's rate gives it" {
  var history = History(read_table(rare_table).all_years().scores()), rng = random.new(3)
  var totals = List.filled(5, 0)
  for _ in 0..1000 {
    history.play_year(edit rng)
    for i, score in history.latest() { totals[i] += score.successes }
  }

  // At 152 in 3,000,005, these should be about 0, 10,133, 20,267, 40,533 and 81,067.
  bounds = [(0, 4), (9700, 10_600), (19_600, 20_900), (39_700, 41_400), (79_000, 83_000)]
  for i, (least, most) in bounds { expect least <= totals[i] <= most }
}
