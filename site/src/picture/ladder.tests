import ../examples
import ../rules/table_text { read_table }
import ../rules/standings { standings_of }

fn raffle_ladder(height: F64) -> Ladder {
  Ladder(standings_of(examples.raffle(), :usual), Area { right: 996.0, bottom: height })
}

test "a bar's length follows its rate, and its line follows its rank" {
  tips = raffle_ladder(460.0).rungs[..3].map(rung => (rung.tip.x.round(), rung.tip.y))
  expect tips == [(796.0, 54.0), (196.0, 434.0), (596.0, 74.0)]
}

test "a table that's too long keeps both of its ends" {
  expect List.filled_by(8, position => line_for(position, 8, 5)) == [0, 1, 2, 2, 2, 2, 3, 4]
  expect raffle_ladder(460.0).rungs.count(rung => rung.is_folded) == 0
  expect raffle_ladder(160.0).rungs.count(rung => rung.is_folded) == 16
}

test "long figures get more room, at the expense of the bars" {
  standings = standings_of(read_table("Ely,12000000,1234").all_years(), :usual)
  ladder = Ladder(standings, Area { right: 996.0, bottom: 460.0 })
  expect ladder.bars.right < raffle_ladder(460.0).bars.right - 50.0
}
