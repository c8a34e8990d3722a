import ../rules/chance { ChanceRange, Level }
import ../rules/odds { Odds }

fn plot_of(scores: [Score], level: Level = :usual) -> Plot {
  Plot(scores, Funnel(scores, level), Area { right: 800.0, bottom: 600.0 })
}

test "the axes are marked at round numbers" {
  plot = plot_of([Score(3, 10), Score(397, 3990)])
  expect plot.rate_ticks().map(it => it.label) == ["0%", "10%", "20%", "30%", "40%"]
  expect plot.size_ticks().map(it => it.label) == ["10", "100", "1,000", "30", "300", "3,000"]
  dot = plot.point(Score(3, 10))
  expect dot.x == plot.size_ticks()[0].at and dot.y.is_near(plot.rate_ticks()[3].at, 1e-9)
}

test "rare events get an axis of their own size" {
  plot = plot_of([Score(2, 10_000), Score(98, 1_990_000)])
  expect plot.rate_ticks().map(it => it.label)[..3] == ["0%", "0.01%", "0.02%"]
  expect plot.size_ticks().map(it => it.label)[..3] == ["10k", "100k", "1m"]
}

test "a dot is drawn inside the funnel just when it's in its chance range" (
  counts: List<(u8, u8)>,
  level: Level,
) {
  scores = counts.map(((won, lost)) => Score(won, max(Int(won) + lost, 1)))
  (plot, funnel) = (plot_of(scores, level: level), Funnel(scores, level))
  for score in scores {
    section = funnel.sections.first_where(it => it.tries == score.tries) else panic("no section")
    is_drawn_inside =
      plot.y(section.high_rate()) <= plot.point(score).y <= plot.y(section.low_rate())
    verdict = ChanceRange(Odds(score.tries, funnel.chance), level).verdict(score)
    expect is_drawn_inside == (verdict == :within)
    expect plot.rates.has(score.rate()) and plot.area.left < plot.x(score.tries) < plot.area.right
  }
}
