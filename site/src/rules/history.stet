// The imaginary years that have been played for one set of real scores.
import random { Rng }
import ./finish { finishes }
import ./replay { replay }
import ./score { Score, overall_rate }

const years_remembered = 40

// Places that tie for first or last each get the trophy.
pub data Trophies { firsts: Int = 0, lasts: Int = 0 }

pub type History {
  pub readonly real: List<Score>,
  pub readonly years: Int,
  pub readonly recent: List<List<Score>>,
  pub readonly trophies: List<Trophies>,
  // The page forgets all but the recent years. The proofs remember every one, at no cost.
  played: ProofOnly<List<List<Score>>> = proof_only([]),
}
  // However many years are played, each place keeps its real number of tries.
  claim every year in @recent { has_same_tries(year, @real) }
  claim every year in @played { has_same_tries(year, @real) }
  // The years that are shown are the last of those that were counted.
  claim @years == @played.size and @recent == @played[max(@years - years_remembered, 0)..]
  claim @trophies.size == @real.size
  claim every won in @trophies { 0 <= won.firsts <= @years and 0 <= won.lasts <= @years }
  // Each place has a trophy for every year in which it came first or last, and for no other.
  claim every i, won in @trophies { won.firsts == @played.count(year => came_first(i, year)) }
  claim every i, won in @trophies { won.lasts == @played.count(year => came_last(i, year)) }
  // Somebody always comes first, and somebody last.
  claim if @years > 0 and @real.size > 0 {
    @trophies.any(won => won.firsts > 0) and @trophies.any(won => won.lasts > 0)
  }

spec fn has_same_tries(year: [Score], real: [Score]) -> Bool {
  year.size == real.size and every i in 0..real.size { year[i].tries == real[i].tries }
}

spec fn came_first(place: Int, year: [Score]) -> Bool {
  0 <= place < year.size and every other in year { not other.beats(year[place]) }
}

spec fn came_last(place: Int, year: [Score]) -> Bool {
  0 <= place < year.size and every other in year { not year[place].beats(other) }
}

pub fn History.new(real: [Score]) -> History {
  claim result.real == real and result.years == 0

  History { real, years: 0, recent: [], trophies: List.filled(real.size, Trophies {}) }
}

// Until a year has been played, this is the real one.
pub fn History.latest(self) -> List<Score> {
  claim has_same_tries(result, @real)
  claim result == (@played.last() else @real)

  @recent.last() else @real
}

pub fn History.play_year(edit self, edit rng: Rng) {
  claim @real == old @real and @years == old @years + 1

  // One year is drawn, at the real rate, and that's the one that's counted.
  claim before replay(scores, chance, _) {
    scores == old @real and identical(chance, overall_rate(scores).rate())
  }

  claim replay.replay.calls.size == 1
  claim any replay returned drawn { @played == old @played + [drawn] }

  // Each year starts from the real one, so the chance doesn't wander.
  year = replay(@real, overall_rate(@real).rate(), edit rng)
  @trophies = awarded(@trophies, year)
  @years += 1
  @played = proof_only(@played + [year])
  if @recent.size >= years_remembered { _ = @recent.remove(0) }
  @recent.push(year)
}

fn awarded(trophies: [Trophies], year: [Score]) -> List<Trophies> {
  ends = finishes(year)
  List.filled_by(trophies.size, i => Trophies {
    firsts: trophies[i].firsts + Int(ends[i].is_first),
    lasts: trophies[i].lasts + Int(ends[i].is_last),
  })
}
