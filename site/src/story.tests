import random
import ./rules/league { Headings, League, Place }
import ./rules/standings { standings_of }

// The places are called A, B, C and so on.
fn lettered(scores: [Score]) -> List<Standing> {
  var league = League(Headings {})
  for i, score in scores { league.add(Place { name: "ABCDEFGH"[i..i + 1], score }) }
  standings_of(league, :usual)
}

test "places that tie are named together" {
  passage = of_ranking(lettered([Score(1, 2), Score(0, 8), Score(5, 10), Score(0, 4)]))
  expect passage.headline == "A and C come equal first. Suspicious?"
  expect passage.paragraphs[0]
    == "The top rate is 50%, against 25% overall. B and D come equal last, with 0%."
}

test "nobody is accused when there's no contest" {
  level = lettered([Score(1, 3), Score(2, 6)])
  expect of_ranking(level).headline == "It's a dead heat."
  expect of_funnel(level, :usual).headline == "There's nothing to explain."
  expect of_ranking(lettered([Score(1, 3)])).headline == "A needs some rivals."
}

test "a winner that's outside the funnel isn't called lucky" {
  passage = of_funnel(lettered([Score(10, 100), Score(90, 100), Score(50, 100)]), :usual)
  expect passage.headline == "Luck struggles to explain B."
  expect passage.paragraphs[1].starts_with("2 places lie outside: B and A.")
}

test "a table with no outliers says so" {
  passage = of_funnel(lettered([Score(4, 10), Score(6, 10)]), :usual)
  expect passage.paragraphs[1].starts_with("No place lies outside it.")
}

fn trophies_after(years: Int, real: [Score]) -> Passage {
  var history = History(real), rng = random.new(5)
  for _ in 0..years { history.play_year(edit rng) }
  of_trophies(history, years < 1000)
}

const one_tiny_place = [Score(3, 10), Score(100, 1000), Score(95, 1000), Score(104, 1000)]

test "one tiny place among equals is the small one" {
  passage = trophies_after(1000, one_tiny_place)
  expect passage.paragraphs[0].starts_with(
    "The smallest place has 0.332% of the tries. In 1,000 years"
  )
  expect trophies_after(0, one_tiny_place).paragraphs.is_empty()
}

test "nobody is small when all the sizes are equal" {
  passage = trophies_after(1000, one_tiny_place[each(1, 3)..])
  expect passage.headline == "Nobody here is the small one."
  expect passage.paragraphs[0].ends_with("it takes a mix of sizes to see that.")
}
