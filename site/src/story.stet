// What the page says beside each picture. It's worked out from the table that's open, so that it's
// true of anyone's own numbers too.
import ./rules/chance { Level }
import ./rules/finish { Finish, finishes }
import ./rules/history { History }
import ./rules/odds { Odds }
import ./rules/runs { Finding, Runs }
import ./rules/score { Chance, Score, overall_rate }
import ./rules/standings { Standing }
import ./rules/sweep { are_all_one_size, sweep_of }
import ./wording { how_often, listed, ordinal, percent }

pub data Passage { headline: Text, paragraphs: List<Text> }

pub const no_places = Passage {
  headline: "Bring your own numbers.",
  paragraphs: [
    "Any table of tries and successes will do: tickets and prizes, shots and goals, or visits and sales.",
  ],
}

pub fn of_ranking(standings: [Standing]) -> Passage {
  winners = places_that(standings, it => it.is_first)
  losers = places_that(standings, it => it.is_last)
  (best, worst) = (percent(winners[0].score.rate()), percent(losers[0].score.rate()))
  if standings.size == 1 {
    return Passage {
      headline: "{winners[0].name} needs some rivals.",
      paragraphs: ["It has a rate of {best}. Add more places to compare it with."],
    }
  }

  if winners.size == standings.size {
    return Passage {
      headline: "It's a dead heat.",
      paragraphs: ["Every place has a rate of {best}."],
    }
  }

  overall = percent(overall_rate(standings.map(it => it.score)).rate())
  Passage {
    headline: "{coming(winners)} first. Suspicious?",
    paragraphs: [
      "The top rate is {best}, against {overall} overall. {coming(losers)} last, with {worst}.",
      "Before anyone calls for an inquiry, see what the ranking ignores: how big each place is.",
    ],
  }
}

pub fn of_funnel(standings: [Standing], level: Level) -> Passage {
  winners = places_that(standings, it => it.is_first)
  lucky = winners.filter(it => it.verdict() == :within)
  explicable = winners.filter(it => not it.is_rare_for_anybody)

  // Winners that tie get the mildest headline that any of them earns.
  headline = if winners.size == standings.size {
    "There's nothing to explain."
  } else if not lucky.is_empty() {
    "{names(lucky)} may just be lucky."
  } else if not explicable.is_empty() {
    rare_for(names(explicable))
  } else {
    "Luck struggles to explain {names(winners)}."
  }

  Passage { headline, paragraphs: [about_glow(standings, level), about_outliers(standings, level)] }
}

fn rare_for(who: Str) -> Text { "That's rare for {who}, but not for somebody." }

fn about_glow(standings: [Standing], level: Level) -> Text {
  if is_certain(overall_rate(standings.map(it => it.score)).rate()) {
    return "Every try came out the same way, so luck has no room, and the glow is only a line."
  }

  "Luck alone keeps a place in the glow at least {level.label} of the time. The fewer the tries, the wider it gets."
}

fn is_certain(chance: F64) -> Bool { chance == 0.0 or chance == 1.0 }

fn about_outliers(standings: [Standing], level: Level) -> Text {
  outside = standings.filter(it => it.verdict() != :within).sorted_by(it => it.rank)
  finding = match outside[..] {
    [] => return "No place lies outside it. Luck could have written this whole table."
    [only] => "Only {only.name}, ranked {ordinal(only.rank)}, lies outside."
    else => "{outside.size} places lie outside: {names(outside)}."
  }

  "{finding} That's worth a look, but it isn't proof: luck puts up to 1 place in {level.rarity / 2} out there."
}

pub fn of_replay(scores: [Score]) -> Passage {
  chance = overall_rate(scores).rate()
  outlook = replay_outlook(is_certain(chance), are_all_one_size(scores))
  Passage {
    headline: "Same places, fresh luck.",
    paragraphs: [
      "Each keeps its number of tries, and every try has the same {percent(chance)} chance. {outlook}",
    ],
  }
}

table replay_outlook(is_foregone: Bool, is_one_size: Bool) -> Str {
  true  | _     => "So every year comes out the same."
  false | true  => "Watch how far luck alone can move a place."
  false | false => "Watch who flickers, and who barely moves."
}

pub fn of_trophies(history: History, is_counting: Bool) -> Passage {
  spec is_one_size = are_all_one_size(history.real)
  claim (result.headline == nobody_is_small) == (is_one_size and not is_counting)
  claim result.paragraphs.has(needs_a_mix) == is_one_size

  if are_all_one_size(history.real) {
    headline = if is_counting { counting } else { nobody_is_small }
    return Passage { headline, paragraphs: [needs_a_mix] }
  }

  sweep = sweep_of(history) else return Passage { headline: counting, paragraphs: [] }
  who = if sweep.places == 1 {
    "The smallest place has"
  } else {
    "The {sweep.places} smallest places have"
  }

  tally = "{who} {percent(sweep.tries.rate())} of the tries. In {history.years.with_noun("year")} of pure luck, "
    + "that earned {percent(sweep.firsts.rate())} of the first places, and {percent(sweep.lasts.rate())} of the last."
  lions_share = max(0.5, F64(sweep.places) / F64(history.real.size))
  headline = if is_counting {
    counting
  } else {
    trophy_headline(sweep.firsts.rate() > lions_share, sweep.lasts.rate() > lions_share)
  }

  Passage {
    headline,
    paragraphs: [
      tally,
      "Nobody cheated in these imaginary years. So when you next meet a league table, ask how big the winner is.",
    ],
  }
}

const counting = "Counting up the firsts and the lasts…"
const nobody_is_small = "Nobody here is the small one."

const needs_a_mix =
  "Luck favors small places with both ends of the table, but it takes a mix of sizes to see that."

table trophy_headline(wins_most: Bool, loses_most: Bool) -> Str {
  true  | true  => "Small places win the most. They lose the most, too."
  true  | false => "Small places win the most."
  false | true  => "Small places lose the most."
  false | false => "Small places don't sweep the board here."
}

// The runs count only firsts, so they can't clear a top place that has `years_above` its range.
pub fn of_record(runs: Runs, years_above: Int, is_playing: Bool) -> Passage {
  top = runs.record.careers[0]
  real = "{top.name} came first in {top.firsts} of the {runs.record.seasons.size} real years."
  above: List<Text> = if years_above == 0 {
    []
  } else {
    ["{top.name} was above its range in {years_above} of the {runs.record.seasons.size} years."]
  }

  if is_playing {
    return Passage {
      headline: "Does {top.name} win too often?",
      paragraphs: [
        real,
        "Replaying those years by luck alone: {runs.count.with_noun("run")} so far…",
      ] + above,
    }
  }

  by_top = percent(F64(runs.by_top) / F64(runs.count))
  by_any = percent(F64(runs.by_any) / F64(runs.count))
  tally = "It got at least as many firsts in {by_top} of {runs.count.with_noun("imaginary run")} of those years. "
    + "Some place did in {by_any}."
  Passage {
    headline: record_headline(runs.finding(), top.name, years_above > 0),
    paragraphs: [real, tally] + above + [record_moral(runs.finding(), years_above > 0)],
  }
}

fn record_headline(finding: Finding, name: Str, was_above: Bool) -> Text {
  match finding {
    :explained if was_above => "Luck explains {name}'s firsts."
    :explained => "Luck explains {name}'s record."
    :rare_for_this_place => rare_for(name)
    :unexplained => "Luck struggles to explain {name}'s record."
  }
}

table record_moral(finding: Finding, was_above: Bool) -> Str {
  :explained           | true  => "Counting firsts doesn't explain that. It's worth a look, but it isn't proof."
  :explained           | false => "A record like this is no sign of cheating, when luck gives it so often."
  :rare_for_this_place | _     => "This place was only picked out after it had won, and any other would have raised the same eyebrows."
  :unexplained         | _     => "That's worth a look, but it isn't proof, and it doesn't say why."
}

pub fn of_finishers(standings: [Standing], year: [Score], is_wanted: fn(Finish) -> Bool) -> Text {
  found = positions_that(year, is_wanted)
  "{listed(found.map(i => standings[i].name))}, with {percent(year[found[0]].rate())}"
}

pub fn of_odds(score: Score, chance: Chance) -> Text {
  odds = Odds(score.tries, chance)
  if score.rate() >= chance.rate() {
    "Luck alone does at least this well {how_often(odds.share(odds.at_least(score.successes)))}."
  } else {
    "Luck alone does at least this badly {how_often(odds.share(odds.at_most(score.successes)))}."
  }
}

fn positions_that(scores: [Score], is_wanted: fn(Finish) -> Bool) -> List<Int> {
  ends = finishes(scores)
  List.filled_by(scores.size, i => i).filter(i => is_wanted(ends[i]))
}

fn places_that(standings: [Standing], is_wanted: fn(Finish) -> Bool) -> List<Standing> {
  positions_that(standings.map(it => it.score), is_wanted).map(i => standings[i])
}

fn names(standings: [Standing]) -> Text { listed(standings.map(it => it.name)) }

fn coming(standings: [Standing]) -> Text {
  names(standings) + (if standings.size == 1 { " comes" } else { " come equal" })
}
