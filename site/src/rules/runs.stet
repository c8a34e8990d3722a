// Imaginary runs of a table's real years, and how often they match its top place's record.
import random { Rng }
import ./league { Place }
import ./replay { replay }
import ./score { overall_rate }
import ./season { Season, winners_of }
import ./track_record { Career, TrackRecord, firsts_of }

// A run has each real year's places, with imaginary successes.
type Run = List<List<Place>>

pub type Runs {
  pub readonly record: TrackRecord,
  pub readonly count: Int,
  // These count the runs in which the top place, or any place, got as many firsts as the top place
  // really has.
  pub readonly by_top: Int,
  pub readonly by_any: Int,
  played: ProofOnly<List<Run>> = proof_only([]),
}
  claim @count == @played.size and every run in @played { is_run_of(run, @record.seasons) }
  claim @by_top == @played.count(run => top_matches(run, @record.careers))
  claim @by_any == @played.count(run => any_matches(run, @record.careers))
  // A record is never rarer for somebody than for the top place itself.
  claim 0 <= @by_top <= @by_any <= @count

spec fn is_run_of(run: [List<Place>], seasons: [Season]) -> Bool {
  run.size == seasons.size
    and every i, season in seasons { is_replay_of(run[i], season.league.places) }
}

spec fn is_replay_of(year: [Place], real: [Place]) -> Bool {
  year.size == real.size and every i, place in real {
    year[i].name == place.name and year[i].score.tries == place.score.tries
  }
}

spec fn top_matches(run: [List<Place>], careers: [Career]) -> Bool {
  careers.size > 0 and firsts_of(careers[0].name, run) >= careers[0].firsts
}

spec fn any_matches(run: [List<Place>], careers: [Career]) -> Bool {
  any career in careers { firsts_of(career.name, run) >= careers[0].firsts }
}

pub fn Runs.new(record: TrackRecord) -> Runs {
  claim identical(result.record, record) and result.count == 0

  Runs { record, count: 0, by_top: 0, by_any: 0 }
}

pub fn Runs.play(edit self, edit rng: Rng) {
  claim identical(@record, old @record) and @count == old @count + 1

  // One run is drawn, and that's the one that's counted.
  claim draw_run.calls.size == 1
  claim any draw_run returned drawn { @played == old @played + [drawn] }

  run = draw_run(@record.seasons, edit rng)
  (is_by_top, is_by_any) = matches_in(run, @record.careers)
  @count += 1
  @by_top += Int(is_by_top)
  @by_any += Int(is_by_any)
  @played = proof_only(@played + [run])
}

fn draw_run(seasons: [Season], edit rng: Rng) -> Run {
  claim is_run_of(result, seasons)

  // Each real year is replayed once, and that's what the run has for it.
  claim draw_year.calls.size == seasons.size
  claim every i, year in result {
    any draw_year(season, _) returned drawn { identical(season, seasons[i]) and drawn == year }
  }

  var run = List<List<Place>>()
  for season in seasons { run.push(draw_year(season, edit rng)) }
  run
}

fn draw_year(season: Season, edit rng: Rng) -> List<Place> {
  claim is_replay_of(result, season.league.places)

  // The year is drawn once, at its own overall rate, and each score goes to its own place.
  claim before replay(scores, chance, _) {
    scores == season.league.scores() and identical(chance, overall_rate(scores).rate())
  }

  claim replay.replay.calls.size == 1
  claim any replay returned drawn {
    every i, place in result { place.score == drawn[i] }
  }

  drawn = replay(season.league.scores(), season.chance.rate(), edit rng)
  List.filled_by(drawn.size, i => Place { name: season.league.places[i].name, score: drawn[i] })
}

fn matches_in(run: [List<Place>], careers: [Career]) -> (Bool, Bool) {
  claim result == (top_matches(run, careers), any_matches(run, careers))

  top = careers.first() else return (false, false)
  winners = run.map(year => winners_of(year))
  is_match = careers.map(career => winners.count(names => names.has(career.name)) >= top.firsts)
  (is_match[0], is_match.has(true))
}

pub type Finding = explained | rare_for_this_place | unexplained

pub fn Runs.finding(self) -> Finding {
  claim (result == :explained) == (@by_top * 100 >= @count * 5)
  claim (result == :unexplained) == (@by_any * 100 < @count * 5)

  finding_for(@by_top, @by_any, @count)
}

fn finding_for(by_top: Int, by_any: Int, runs: Int) -> Finding {
  if by_top * 20 >= runs { return :explained }
  if by_any * 20 >= runs { :rare_for_this_place } else { :unexplained }
}
