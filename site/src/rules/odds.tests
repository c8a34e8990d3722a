// This deals out one try at a time, as a Galton board does.
fn slow_chances(tries: Int, chance: F64) -> List<F64> {
  var chances: List<F64> = [1.0]
  for _ in 0..tries {
    var next = List.filled(chances.size + 1, 0.0)
    for count, so_far in chances {
      next[count] += so_far * (1.0 - chance)
      next[count + 1] += so_far * chance
    }

    chances = next
  }

  chances
}

test "the odds match a Galton board's" (size: u8, in_255: u8) {
  (tries, chance) = (Int(size) + 1, F64(in_255) / 255.0)
  odds = Odds(tries, Chance(in_255, 255))
  var below = 0.0
  for count, exactly in slow_chances(tries, chance) {
    expect (odds.share(odds.at_least(count)) - (1.0 - below)).abs() < 1e-8
    below += exactly
    expect (odds.share(odds.at_most(count)) - below).abs() < 1e-8
  }
}

test "a result's surprise is its tail on a Galton board, however faint" (size: u8, in_255: u8) {
  (tries, chance) = (Int(size) % 100 + 1, Chance(Int(in_255) % 254 + 1, 255))
  chances = slow_chances(tries, chance.rate())
  for count in 0..=tries {
    tail = if count * 255 >= chance.successes * tries {
      chances[count..]
    } else {
      chances[..=count]
    }

    expect (surprise_of(Score(count, tries), chance) + tail.sum().ln()).abs() < 1e-6
  }
}

// This is three standard deviations out, where a bell curve has 1 in 741.
test "the largest place's surprise is right too" {
  surprise = surprise_of(Score(1_000_067_082, 2_000_000_000), Chance(1, 2))
  expect 740.0 < surprise.exp() < 742.0
}
