// The funnel is the chance range at every size, from a little under a league's smallest place to a
// little over its largest.
import ./chance { ChanceRange, Level }
import ./odds { Odds }
import ./score { Chance, Score, Successes, Tries, max_tries, overall_rate }

const steps = 140

// The funnel reaches from this much of the smallest size to this much of the largest. So does the
// plot's axis, which the glow has to fill.
pub const low_size_margin = 0.8
pub const high_size_margin = 1.4

pub type Thousandths = Int where 0 <= it <= max_tries * 1000

// A cut through the funnel at one size. Its ends are in thousandths of a success.
pub data Section { tries: Tries, low: Thousandths, high: Thousandths }

// The section is at the range's size, and holds just the same results.
pub spec fn Section.outlines(self, range: ChanceRange) -> Bool {
  @tries == range.tries and every count: Successes {
    (@low <= count * 1000 <= @high) == (range.low <= count <= range.high)
  }
}

pub data Funnel { chance: Chance, sections: List<Section> }

// There's a section at each place's own size, so no dot is drawn against a guessed edge.
pub fn Funnel.new(scores: [Score], level: Level) -> Funnel {
  claim result.chance == overall_rate(scores)
  claim every score in scores {
    any section in result.sections { section.tries == score.tries }
  }

  claim every section in result.sections {
    section.outlines(ChanceRange(Odds(section.tries, overall_rate(scores)), level))
  }

  // The edge never doubles back.
  claim every i in 1..result.sections.size {
    result.sections[i - 1].tries < result.sections[i].tries
  }

  chance = overall_rate(scores)
  Funnel { chance, sections: sizes_for(scores).map(tries => Section(Odds(tries, chance), level)) }
}

fn sizes_for(scores: [Score]) -> List<Tries> {
  claim every score in scores { result.has(score.tries) }
  claim every i in 1..result.size { result[i - 1] < result[i] }

  own_sizes = scores.map(score => score.tries)
  smallest =
    (F64(own_sizes.min() else return []) * low_size_margin).floor().clamp(1.0, F64(max_tries))
  largest = (F64(own_sizes.max() else return []) * high_size_margin).ceil()

  var sizes = Set.of(own_sizes)
  for step in 0..=steps {
    invariant every score in scores { sizes.has(score.tries) }

    size = smallest * (largest / smallest).pow(F64(step) / F64(steps))
    sizes.add(size.round().to_int_clamped(1, max_tries))
  }

  sizes.keys().sorted()
}

// The range's ends are whole numbers, so joining them would draw a saw. Each end therefore reaches
// toward the next whole number, by as much as that number is close to being let in.
pub fn Section.new(odds: Odds, level: Level) -> Section {
  // The smoothing never moves a possible result into the funnel, or out of it.
  claim result.outlines(ChanceRange(odds, level))

  range = ChanceRange(odds, level)
  below = reach(odds.at_most(range.low), odds.exactly(range.low), odds, level)
  above = reach(odds.at_least(range.high), odds.exactly(range.high), odds, level)
  Section {
    tries: odds.tries,
    low: max(range.low * 1000 - below, odds.fewest * 1000),
    high: min(range.high * 1000 + above, odds.most() * 1000),
  }
}

fn reach(tail: Int, last_weight: Int, odds: Odds, level: Level) -> Int {
  spare = F64(tail) - F64(odds.total()) / F64(level.rarity)
  (spare / F64(last_weight) * 1000.0).to_int_clamped(0, 999)
}

pub fn Section.low_rate(self) -> F64 { F64(@low) / 1000.0 / F64(@tries) }

pub fn Section.high_rate(self) -> F64 { F64(@high) / 1000.0 / F64(@tries) }
