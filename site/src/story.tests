import random
import ./rules/league { Name, Place }
import ./rules/replay { replay }
import ./rules/standings { standings_of }
import ./rules/table_text { read_table }
import ./rules/track_record { TrackRecord }
import ./samples { history_after, league_from }

// The places are called A, B, C and D.
fn lettered(scores: [Score]) -> List<Standing> {
  standings_of(league_from(scores, names: ["A", "B", "C", "D"]), :usual)
}

test "places that tie are named together" {
  passage = of_ranking(lettered([Score(1, 2), Score(0, 8), Score(5, 10), Score(0, 4)]))
  expect passage.headline == "A and C come equal first. Suspicious?"
  expect passage.paragraphs[0]
    == "The top rate is 50%, against 25% overall. B and D come equal last, with 0%."
}

test "nobody is accused when there's no contest" {
  level = lettered([Score(1, 3), Score(2, 6)])
  expect of_ranking(level).headline == "It's a dead heat."
  expect of_funnel(level, :usual).headline == "There's nothing to explain."
  expect of_ranking(lettered([Score(1, 3)])).headline == "A needs some rivals."
}

test "a winner that's outside the funnel isn't called lucky" {
  passage = of_funnel(lettered([Score(10, 100), Score(90, 100), Score(50, 100)]), :usual)
  expect passage.headline == "Luck struggles to explain B."
  expect passage.paragraphs[1].starts_with("2 places lie outside: B and A.")
}

fn funnel_headline(winners: [(Name, Score)], others: [Score], level: Level) -> Text {
  league = league_from(winners.map(it => it.1) + others, names: winners.map(it => it.0))
  of_funnel(standings_of(league, level), level).headline
}

test "a winner among a hundred places has to be rare for all of them together" {
  (level, successes, headline) = each(
    (Level.usual, 70, "Ely may just be lucky."),
    (Level.usual, 71, "That's rare for Ely, but not for somebody."),
    (Level.usual, 77, "That's rare for Ely, but not for somebody."),
    (Level.usual, 78, "Luck struggles to explain Ely."),
    (Level.strict, 75, "Ely may just be lucky."),
    (Level.strict, 76, "That's rare for Ely, but not for somebody."),
    (Level.strict, 80, "That's rare for Ely, but not for somebody."),
    (Level.strict, 81, "Luck struggles to explain Ely."),
  )
  others = List.filled(99, Score(60, 100))
  expect funnel_headline([("Ely", Score(successes, 100))], others, level) == headline
}

test "winners that tie get the mildest headline that any of them earns" {
  all: List<(Name, Score)> = [
    ("Ash", Score(3, 4)), ("Ely", Score(45, 60)), ("Hay", Score(60, 80)), ("Rye", Score(300, 400)),
    ("Wye", Score(600, 800)),
  ]
  (from, headline) = each(
    (0, "Ash may just be lucky."),
    (1, "That's rare for Ely and Hay, but not for somebody."),
    (3, "Luck struggles to explain Rye and Wye."),
  )
  expect funnel_headline(all[from..], List.filled(95, Score(600, 1000)), :usual) == headline
}

// Once in 40 would be 10 of these 400 tables.
test "pure luck seldom earns Funnel's strongest headline, however many places there are" {
  set_time_limit(120s)
  places = each(2, 10, 100)
  var rng = random.new(places), strongest = 0
  for _ in 0..400 {
    sizes = List.filled_by(places, _ => Score(0, 50 + rng.below(251)))
    headline = funnel_headline([], replay(sizes, 0.6, edit rng), :usual)
    strongest += Int(headline.starts_with("Luck struggles"))
  }

  expect strongest <= 10
}

test "a table with no outliers says so" {
  passage = of_funnel(lettered([Score(4, 10), Score(6, 10)]), :usual)
  expect passage.paragraphs[1].starts_with("No place lies outside it.")
}

fn trophies_after(years: Int, real: [Score]) -> Passage {
  of_trophies(history_after(years, real), years < 1000)
}

const one_tiny_place = [Score(3, 10), Score(100, 1000), Score(95, 1000), Score(104, 1000)]

test "one tiny place among equals is the small one" {
  passage = trophies_after(1000, one_tiny_place)
  expect passage.paragraphs[0].starts_with(
    "The smallest place has 0.332% of the tries. In 1,000 years"
  )
  expect trophies_after(0, one_tiny_place).paragraphs.is_empty()
}

test "only the imaginary years are cleared of cheating" {
  passage = trophies_after(1000, [Score(9, 10), Score(91, 990)])
  expect passage.paragraphs[1].starts_with("Nobody cheated in these imaginary years. So when")
}

test "nobody is small when all the sizes are equal" {
  passage = trophies_after(1000, one_tiny_place[each(1, 3)..])
  expect passage.headline == "Nobody here is the small one."
  expect passage.paragraphs[0].ends_with("it takes a mix of sizes to see that.")
}

test "the headline says which trophies the small places took" {
  (small, large, headline) = each(
    // One try usually succeeds at 80%, and usually fails at 20%.
    (Score(1, 1), Score(800, 1000), "Small places win the most."),
    (Score(1, 1), Score(200, 1000), "Small places lose the most."),
    // This takes over a third of each, but under a half.
    (Score(125, 250), Score(500, 1000), "Small places don't sweep the board here."),
  )
  expect trophies_after(1000, [large, small, large]).headline == headline
}

test "small places don't win the most just by being the most" {
  // The large place is first whenever all four tries fail, which is in two years out of five.
  real = List.filled(4, Score(0, 1)) + [Score(200, 1000)]
  expect trophies_after(1000, real).headline == "Small places lose the most."
}

test "trophies that all go to one giant aren't said to be spread around" {
  passage = trophies_after(1000, List.filled_by(5, i => Score(0, i + 1)) + [Score(100, 1_000_000)])
  expect passage.paragraphs[0].ends_with("0% of the first places, and 40% of the last.")
  expect passage.headline == "Small places don't sweep the board here."
}

test "no funnel or flicker is promised when luck has no room" {
  scores = [Score(0, 10), Score(0, 100)]
  expect of_funnel(lettered(scores), :usual).paragraphs[0].ends_with("the glow is only a line.")
  expect of_replay(scores).paragraphs[0].ends_with("0% chance. So every year comes out the same.")
}

// This counts every way that a place's tries could go, in whole numbers, and calls none of the
// rules.
fn plain_ways(score: Score, scores: [Score]) -> List<Int> {
  won = scores.sum(it => Int(it.successes))
  lost = scores.sum(it => it.tries - it.successes)
  var ways: List<Int> = [1]
  for _ in 0..score.tries {
    ways = List.filled_by(
      ways.size + 1,
      n => (ways.get(n) else 0) * lost + (ways.get(n - 1) else 0) * won,
    )
  }

  ways
}

fn is_plainly_rare_for_anybody(score: Score, scores: [Score]) -> Bool {
  ways = plain_ways(score, scores)
  40 * scores.size * ways[score.successes..].sum() < ways.sum()
}

fn is_plainly_outside(score: Score, scores: [Score]) -> Bool {
  ways = plain_ways(score, scores)
  40 * min(ways[..score.successes + 1].sum(), ways[score.successes..].sum()) < ways.sum()
}

fn letters_where(scores: [Score], is_wanted: fn(Score) -> Bool) -> List<Text> {
  List
    .filled_by(scores.size, i => i)
    .filter(i => is_wanted(scores[i]))
    .map(i => "{"ABC"[i..i + 1]}")
}

test "the story is true of every table of three places from a small world" {
  world = [
    Score(0, 1), Score(1, 1), Score(0, 4), Score(2, 4), Score(4, 4), Score(0, 8), Score(1, 8),
    Score(4, 8), Score(8, 8),
  ]
  scores = [each(world), each(world), each(world)]
  winners = letters_where(scores, score => scores.all(it => it.rate() <= score.rate()))
  losers = letters_where(scores, score => scores.all(it => it.rate() >= score.rate()))
  outside = letters_where(scores, score => is_plainly_outside(score, scores))
  lucky = winners.filter(name => not outside.has(name))
  striking = letters_where(scores, score => is_plainly_rare_for_anybody(score, scores))
  rare = winners.filter(name => outside.has(name) and not striking.has(name))

  (ranking, funnel) = (of_ranking(lettered(scores)), of_funnel(lettered(scores), :usual))
  if winners.size == 3 {
    expect ranking.headline == "It's a dead heat."
    expect funnel.headline == "There's nothing to explain." and outside.is_empty()
  } else {
    expect ranking.headline.starts_with("{listed(winners)} come")
    expect ranking.paragraphs[0].contains("overall. {listed(losers)} come")
    expect funnel.headline
      == if lucky.is_empty() and rare.is_empty() {
        "Luck struggles to explain {listed(winners)}."
      } else if lucky.is_empty() {
        "That's rare for {listed(rare)}, but not for somebody."
      } else {
        "{listed(lucky)} may just be lucky."
      }
  }

  for name in ["A", "B", "C"] {
    expect funnel.paragraphs[1].contains(name) == outside.has(name)
  }

  expect funnel.paragraphs[1].starts_with(
    ["No place", "Only", "2 places", "3 places"][outside.size]
  )

  has_luck = scores.any(it => it.successes > 0) and scores.any(it => it.successes < it.tries)
  has_mix = scores.any(it => it.tries != scores[0].tries)
  expect funnel.paragraphs[0].contains("the wider it gets") == has_luck
  expect of_replay(scores).paragraphs[0].contains("who flickers") == (has_luck and has_mix)
}

test "Track record never clears a top place that was above its range, and says how often it was" {
  // 4 of 10 is above the range at 95%, but not at 99.8%. Wickle may miss the last year.
  prizes = [each(2, 4, 9), each(0, 4, 9), each(-1, 2, 9)]
  var text = "Place,Year,Tickets,Won\n"
  for year, won in prizes {
    if won >= 0 { text += "Wickle,{year},10,{won}\n" }
    text += "Dimple,{year},40,4\nHarrow,{year},900,88\n"
  }

  (ledger, level) = (read_table(text), each(Level.all))
  var runs = Runs(TrackRecord(ledger)), rng = random.new(3)
  for _ in 0..200 { runs.play(edit rng) }
  top = runs.record.careers[0].name
  above = ledger.years().count(year => {
    standings_of(ledger.league_of(year), level).any(it => it.name == top and it.verdict() == :above)
  })

  passage = of_record(runs, runs.record.top_years_above(level), false)
  words = passage.paragraphs.join(" ")
  is_explained = runs.finding() == :explained
  expect words.contains("no sign of cheating") == (is_explained and above == 0)
  expect words.contains("{top} was above its range in {above} of the 3 years.") == (above > 0)
  expect passage.headline.ends_with("firsts.") == (is_explained and above > 0)
}
