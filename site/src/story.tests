import ./rules/league { Headings, League, Place }
import ./rules/standings { standings_of }

// The places are called A, B, C and so on.
fn lettered(scores: [Score]) -> List<Standing> {
  var league = League(Headings {})
  for i, score in scores { league.add(Place { name: "ABCDEFGH"[i..i + 1], score }) }
  standings_of(league, :usual)
}

test "places that tie are named together" {
  passage = of_ranking(lettered([Score(1, 2), Score(0, 8), Score(5, 10), Score(0, 4)]))
  expect passage.headline == "A and C come equal first. Suspicious?"
  expect passage.paragraphs[0]
    == "The top rate is 50%, against 25% overall. B and D come equal last, with 0%."
}

test "nobody is accused when there's no contest" {
  level = lettered([Score(1, 3), Score(2, 6)])
  expect of_ranking(level).headline == "It's a dead heat."
  expect of_funnel(level, :usual).headline == "There's nothing to explain."
  expect of_ranking(lettered([Score(1, 3)])).headline == "A needs some rivals."
}

test "a winner that's outside the funnel isn't called lucky" {
  passage = of_funnel(lettered([Score(10, 100), Score(90, 100), Score(50, 100)]), :usual)
  expect passage.headline == "Luck struggles to explain B."
  expect passage.paragraphs[1].starts_with("2 places lie outside: B and A.")
}

test "a table with no outliers says so" {
  passage = of_funnel(lettered([Score(4, 10), Score(6, 10)]), :usual)
  expect passage.paragraphs[1].starts_with("No place lies outside it.")
}
