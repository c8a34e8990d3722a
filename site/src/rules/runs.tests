import ./table_text { read_table }
import ../samples { steady_years, three_years }

fn played(text: Str, count: Int) -> Runs {
  var runs = Runs(TrackRecord(read_table(text))), rng = random.new(7)
  for _ in 0..count { runs.play(edit rng) }
  runs
}

// Each bound is about four standard deviations from the true chance.
test "the shares of the runs are near the true chances, and give the right finding" {
  set_time_limit(120s)
  (table, by_top, by_any, finding) = each(
    // These are 43.8% and 81.4%, then 2.5% and 10.1%, and then 0.06% and 0.26%.
    (Text(three_years), (8480, 9040), (16_060, 16_500), Finding.explained),
    (steady_years(3), (410, 590), (1850, 2190), Finding.rare_for_this_place),
    (steady_years(6), (1, 26), (23, 81), Finding.unexplained),
  )
  runs = played(table, 20_000)
  expect runs.count == 20_000 and runs.finding() == finding
  expect by_top.0 <= runs.by_top <= by_top.1 and by_any.0 <= runs.by_any <= by_any.1
}

// At the rate of both years together, which is a half, neither would be foregone.
test "each year is replayed at its own rate, and a tie counts for all who share it" {
  runs = played("Place,Year,A,B\nEly,1,9,0\nRye,1,6,0\nEly,2,7,7\nUsk,2,8,8", 50)
  expect runs.record.careers[0].firsts == 2 and (runs.by_top, runs.by_any) == (50, 50)
}

test "a place can't win a year that it missed" {
  // Ely is alone in two years, and nobody else has more than one.
  runs = played("Place,Year,A,B\nEly,1,9,3\nEly,2,9,3\nRye,3,9,3\nUsk,3,9,2", 50)
  expect (runs.by_top, runs.by_any) == (50, 50)
  var rng = random.new(1)
  expect draw_run(runs.record.seasons, edit rng).map(year => year.map(it => it.name).join(" "))
    == ["Ely", "Ely", "Rye Usk"]
}

test "exactly 5% is enough" {
  (by_top, by_any, finding) = each(
    (50, 50, Finding.explained),
    (49, 50, Finding.rare_for_this_place),
    (49, 49, Finding.unexplained),
  )
  expect finding_for(by_top, by_any, 1000) == finding
}
