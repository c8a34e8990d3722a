// How numbers and lists are written out.
import ./rules/chance { ChanceRange }
import ./rules/score { Score }

pub const all_years = "All years"

// A rate that's close to 0% or 100% gets more decimals, so that it never reads as one of those.
pub fn percent(rate: F64) -> Text {
  gap = min(rate, 1.0 - rate) * 100.0
  places = if gap <= 0.0 or gap >= 1.0 { 1 } else { 2 - gap.log10().floor().to_int_clamped(-12, 0) }
  "{(rate * 100.0).round_to(places).without_exponent()}%"
}

pub fn out_of(score: Score) -> Text {
  "{score.successes.with_commas()} out of {score.tries.with_commas()}"
}

pub fn from_to(range: ChanceRange) -> Text {
  if range.low == range.high { return range.low.with_commas() }
  "{range.low.with_commas()} to {range.high.with_commas()}"
}

pub fn how_often(chance: F64) -> Text {
  if chance >= 0.1 { return "in {percent(chance)} of years" }
  if chance < 0.0001 { return "less than once in 10,000 years" }
  "about once in {(1.0 / chance).round().to_int_clamped().with_commas()} years"
}

// As on a results board, an equals sign marks a shared rank.
pub fn rank_label(rank: Int, is_tied: Bool) -> Text {
  if is_tied { "={rank}" } else { "{rank}" }
}

pub fn ordinal(number: Int) -> Text { "{number}{ordinal_ending(number / 10 % 10, number % 10)}" }

table ordinal_ending(tens: Int, units: Int) -> Str {
  1 | _ => "th"
  _ | 1 => "st"
  _ | 2 => "nd"
  _ | 3 => "rd"
  _ | _ => "th"
}

pub fn listed(names: [Text]) -> Text {
  if names.size > 3 { "{names[0]} and {names.size - 1} others" } else { listed_in_full(names) }
}

pub fn listed_in_full(names: [Text]) -> Text {
  match names {
    [] => "none"
    [only] => only
    else => "{names[..names.size - 1].join(", ")} and {names[names.size - 1]}"
  }
}

pub fn year_label(years_played: Int) -> Text {
  if years_played == 0 { "The real year" } else { "Imaginary year {years_played.with_commas()}" }
}
