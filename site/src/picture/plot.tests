import ../examples
import ../rules/chance { ChanceRange, Level }
import ../rules/funnel { Funnel }
import ../rules/odds { Odds }
import ../rules/table_text { read_table }
import ../samples { league_from, rare_table }

fn plot_of(scores: [Score], level: Level = :usual, scene: Scene = :funnel) -> Plot {
  Plot(Survey(league_from(scores), level), scene, Area { right: 800.0, bottom: 600.0 })
}

test "the axes are marked at round numbers" {
  plot = plot_of([Score(3, 10), Score(397, 3990)])
  expect plot.rate_ticks().map(it => it.label) == ["0%", "10%", "20%", "30%", "40%"]
  expect plot.size_ticks().map(it => it.label) == ["10", "100", "1,000", "30", "300", "3,000"]
  dot = plot.point(Score(3, 10))
  expect dot.x == plot.size_ticks()[0].at and dot.y.is_near(plot.rate_ticks()[3].at, 1e-9)
}

test "rare events get an axis of their own size" {
  plot = plot_of([Score(2, 10_000), Score(98, 1_990_000)])
  expect plot.rate_ticks().map(it => it.label)[..3] == ["0%", "0.01%", "0.02%"]
  expect plot.size_ticks().map(it => it.label)[..3] == ["10k", "100k", "1m"]
}

fn Span.is_near(self, low: F64, high: F64) -> Bool {
  @low.is_near(low, 1e-12) and @high.is_near(high, 1e-12)
}

test "Funnel fits its axis to rare successes or rare failures, and Replay holds the whole glow" {
  scores = read_table(rare_table).all_years().scores()
  expect plot_of(scores).rates.is_near(0.0, 0.00009 * 1.06)
  expect plot_of(scores, scene: :replay).rates.is_near(0.0, 0.975 / 4.0 * 1.06)

  mirrored = scores.map(it => Score(it.tries - it.successes, it.tries))
  expect plot_of(mirrored).rates.is_near(1.0 - 0.00009 * 1.06, 1.0)
}

test "the axis is fitted just when the dots and the largest place's range span under a third of it" {
  // The glow at one try runs from 0 to 100%. With 100 tries, the range is 40 to 60.
  expect plot_of([Score(1, 2), Score(50, 100)]).rates.is_near(0.388, 0.612)
  expect plot_of([Score(1, 2), Score(17, 50), Score(33, 50), Score(50, 100)]).rates
    .is_near(0.3208, 0.6792)
  expect plot_of([Score(1, 2), Score(33, 100), Score(67, 100)]).rates.is_near(0.0, 1.0)
}

test "the axis isn't fitted to results that span nothing" {
  scores = each([Score(0, 5), Score(0, 900)], [Score(5, 5), Score(900, 900)])
  expect plot_of(scores).rates == Span { low: 0.0, high: 1.0 }
}

test "the examples have the same axes in Funnel as in Replay" {
  scores = each(examples.raffle(), examples.operations(), examples.exams()).scores()
  level = each(Level.all)
  expect plot_of(scores, level: level) == plot_of(scores, level: level, scene: :replay)
}

test "a dot is drawn inside the funnel just when it's in its chance range" (
  counts: List<(u8, u8)>,
  level: Level,
) {
  scores = counts.map(((won, lost)) => Score(won, max(Int(won) + lost, 1)))
  plot = plot_of(scores, level: level, scene: each(Scene.funnel, Scene.replay))
  funnel = Funnel(scores, level)
  for score in scores {
    section = funnel.sections.first_where(it => it.tries == score.tries) else panic("no section")
    is_drawn_inside =
      plot.glow_y(section.high_rate()) <= plot.point(score).y <= plot.glow_y(section.low_rate())
    verdict = ChanceRange(Odds(score.tries, funnel.chance), level).verdict(score)
    expect is_drawn_inside == (verdict == :within)
    expect plot.rates.has(score.rate()) and plot.area.left < plot.x(score.tries) < plot.area.right
  }
}
