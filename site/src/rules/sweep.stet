// How much of the silverware the smallest places sweep up.
import ./history { History }

// This has how many places are small, and their share of each total, from 0 to 1.
pub data Sweep { places: Int, tries: F64, firsts: F64, lasts: F64 }

// Takes the smallest third of the places, along with any others of the same size. Returns none if
// that's all of them, or if no year has been played.
pub fn sweep_of(history: History) -> Sweep? {
  sizes = history.real.map(score => Int(score.tries))
  if sizes.is_empty() or history.years == 0 { return none }
  size_limit = sizes.sorted()[sizes.size.ceil_div(3) - 1]
  small = List.filled_by(sizes.size, i => i).filter(i => sizes[i] <= size_limit)
  if small.size == sizes.size { return none }

  Sweep {
    places: small.size,
    tries: share_at(small, sizes),
    firsts: share_at(small, history.trophies.map(won => won.firsts)),
    lasts: share_at(small, history.trophies.map(won => won.lasts)),
  }
}

fn share_at(positions: [Int], amounts: [Int]) -> F64 {
  F64(positions.sum(i => amounts[i])) / F64(amounts.sum())
}
