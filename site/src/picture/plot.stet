// The axes of the plot of rate against size. Sizes are on a log scale, which gives the small places
// as much room as the large ones.
import ./geometry { Area, Point, mix }
import ../rules/funnel { high_size_margin, low_size_margin }
import ../rules/score { Score }
import ../rules/survey { Survey }
import ../scene { Scene }

// A canvas loses its precision far from home, so the glow is traced no further than this many plots
// past the edge.
const furthest_out = 1000.0

pub data Span { low: F64, high: F64 }

fn Span.length(self) -> F64 { @high - @low }

fn Span.share(self, value: F64) -> F64 { (value - @low) / @length() }

pub fn Span.has(self, value: F64) -> Bool { @low <= value <= @high }

pub data Tick { at: F64, label: Text }

pub data Plot { area: Area, log_sizes: Span, rates: Span }

pub fn Plot.new(survey: Survey, scene: Scene, canvas: Area) -> Plot {
  // However the axis is fitted, no real dot is off it.
  claim every standing in survey.standings { result.rates.has(standing.score.rate()) }

  sizes = survey.standings.map(it => F64(it.score.tries))
  log_sizes = Span {
    low: ((sizes.min() else 1.0) * low_size_margin).log10(),
    high: ((sizes.max() else 1.0) * high_size_margin).log10(),
  }

  area = Area { top: 56.0, right: canvas.right - 18.0, bottom: canvas.bottom - 64.0 }
  var plot = Plot { area, log_sizes, rates: rates_to_show(survey, scene) }

  longest_label = plot.rate_ticks().map(tick => tick.label.size).max() else 0
  plot.area.left = 26.0 + 8.0 * F64(longest_label)
  plot
}

// The axis holds the whole glow, which imaginary years roam over. But a tiny place's glow can dwarf
// the real results, and then Funnel fits the axis to those.
fn rates_to_show(survey: Survey, scene: Scene) -> Span {
  claim every standing in survey.standings { result.has(standing.score.rate()) }

  edges = survey.funnel.sections.flat_map(section => [section.low_rate(), section.high_rate()])
  whole = axis_around(span_of_dots_and(survey, edges))

  largest = survey.standings.max_by(it => it.score.tries)?.range else return whole
  ends = [largest.low, largest.high].map(count => F64(count) / F64(largest.tries))
  real = span_of_dots_and(survey, ends)
  is_dwarfed = 0.0 < real.length() < whole.length() / 3.0
  if scene == :funnel and is_dwarfed { axis_around(real) } else { whole }
}

fn span_of_dots_and(survey: Survey, others: [F64]) -> Span {
  proved require others.all(it => it.is_finite())
  claim result.low.is_finite() and result.high.is_finite()
  claim every standing in survey.standings { result.has(standing.score.rate()) }

  rates = survey.standings.map(it => it.score.rate()) + others
  Span { low: rates.min() else 0.0, high: rates.max() else 0.0 }
}

fn axis_around(rates: Span) -> Span {
  claim every rate: F64 {
    if rates.low.is_finite() and rates.high.is_finite() and rates.has(rate) and 0.0 <= rate <= 1.0 {
      result.has(rate)
    }
  }

  if rates.low == rates.high { return Span { low: 0.0, high: 1.0 } }
  margin = rates.length() * 0.06
  Span { low: max(rates.low - margin, 0.0), high: min(rates.high + margin, 1.0) }
}

pub fn Plot.x(self, tries: Int) -> F64 {
  mix(@area.left, @area.right, @log_sizes.share(F64(tries).log10()))
}

// A rate that's off the scale stays at its edge. Only a freak imaginary year has one.
pub fn Plot.y(self, rate: F64) -> F64 {
  mix(@area.bottom, @area.top, @rates.share(rate).clamp(0.0, 1.0))
}

// Unlike a dot, the glow runs on past the plot's edge.
pub fn Plot.glow_y(self, rate: F64) -> F64 {
  mix(@area.bottom, @area.top, @rates.share(rate).clamp(-furthest_out, furthest_out))
}

pub fn Plot.point(self, score: Score) -> Point { Point(@x(score.tries), @y(score.rate())) }

pub fn Plot.rate_ticks(self) -> List<Tick> {
  step = round_step(@rates.length() / 7.0)
  first = (@rates.low / step - 1e-6).ceil().to_int_clamped()
  last = (@rates.high / step + 1e-6).floor().to_int_clamped()
  List.filled_by(last - first + 1, i => {
    rate = F64(first + i) * step
    Tick { at: @y(rate), label: "{(rate * 100.0).round_to(10).without_exponent()}%" }
  })
}

// The least of 1, 2, 5, 10, 20 and so on, or of their tenths, that's at least `rough`.
fn round_step(rough: F64) -> F64 {
  unit = F64(10.0).pow(rough.log10().floor())
  unit * ([1.0, 2.0, 5.0].first_where(times => times * unit >= rough) else 10.0)
}

// Rounder sizes get the first choice of room.
pub fn Plot.size_ticks(self) -> List<Tick> {
  var ticks = List<Tick>()
  for digit in [1, 3, 5, 2, 7, 4, 6, 8, 9] {
    if digit > 3 and @log_sizes.high - @log_sizes.low > 2.0 { break }
    for power in 0..=9 {
      size = digit * Int(10).pow(power)
      at = @x(size)
      if @area.left <= at <= @area.right - 8.0 and ticks.all(tick => (tick.at - at).abs() > 52.0) {
        ticks.push(Tick { at, label: short_count(size) })
      }
    }
  }

  ticks
}

fn short_count(count: Int) -> Text {
  if count >= 1_000_000_000 { return "{count / 1_000_000_000}bn" }
  if count >= 1_000_000 { return "{count / 1_000_000}m" }
  if count >= 10_000 { return "{count / 1000}k" }
  count.with_commas()
}
