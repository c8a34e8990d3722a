// Paints the plot's axes and its funnel.
import browser
import ./chart { Chart }
import ./geometry { Area, Point, mix }
import ./ink { Ink, Pen, disc, fitted, font, line, write }
import ../rules/score { Score }
import ../wording

// The glow is this many faint copies of the funnel, each slimmer than the last.
const glow_layers = 9

const most_specks = 2000

pub fn paint_axes(pen: Pen, chart: Chart) {
  area = chart.plot.area
  pen.font = font(12)
  for tick in chart.plot.rate_ticks() {
    line(pen, Point(area.left, tick.at), Point(area.right, tick.at), Ink.mist.at(0.12))
    write(pen, tick.label, Point(area.left - 10.0, tick.at), :mist, align: :right)
  }

  for tick in chart.plot.size_ticks() {
    line(pen, Point(tick.at, area.top), Point(tick.at, area.bottom), Ink.mist.at(0.07))
    write(pen, tick.label, Point(tick.at, area.bottom + 20.0), :mist, align: :center)
  }

  pen.font = font(12, weight: 600)
  write(pen, fitted(pen, chart.rate_title(), chart.canvas.right - 150.0), Point(18.0, 24.0), :mist)
  sizes = "← smaller     {fitted(pen, chart.headings.tries, area.width() - 170.0)}     larger →"
  write(
    pen,
    sizes,
    Point(mix(area.left, area.right, 0.5), area.bottom + 44.0),
    :mist,
    align: :center,
  )
}

// The funnel opens out from its middle line, as `opening` goes from 0 to 1.
pub fn paint_funnel(pen: Pen, chart: Chart, opening: F64) {
  shown = glow_window(chart)
  pen.save()
  pen.begin_path()
  pen.rect(shown.left, shown.top, shown.width(), shown.height())
  pen.clip()

  for layer in 1..=glow_layers {
    trace_funnel(pen, chart, opening * F64(layer) / F64(glow_layers))
    pen.fill_style = Ink.luck.at(if layer == glow_layers { 0.1 } else { 0.028 })
    pen.fill()
  }

  pen.shadow_color = Ink.luck.at(1.0)
  pen.shadow_blur = 14
  pen.stroke_style = Ink.luck.at(0.95)
  pen.line_width = 1.5
  pen.line_join = :round
  pen.stroke()
  pen.restore()
}

// The glow is cut where it runs off the plot. On a side where it doesn't, its bright edge may lie
// along the plot's own, and is shown whole.
fn glow_window(chart: Chart) -> Area {
  (area, rates, sections) = (chart.plot.area, chart.plot.rates, chart.survey.funnel.sections)
  Area {
    left: area.left + 1.0,
    top: if sections.any(it => it.high_rate() > rates.high) { area.top } else { 0.0 },
    right: area.right - 1.0,
    bottom: if sections.any(it => it.low_rate() < rates.low) {
      area.bottom
    } else {
      chart.canvas.bottom
    },
  }
}

// `spread` is 1 for the funnel itself, and less for a copy that's squeezed toward its middle.
fn trace_funnel(pen: Pen, chart: Chart, spread: F64) {
  plot = chart.plot
  middle = plot.y(chart.survey.funnel.chance.rate())
  pen.begin_path()
  for section in reverse chart.survey.funnel.sections {
    pen.line_to(plot.x(section.tries), mix(middle, plot.glow_y(section.high_rate()), spread))
  }

  for section in chart.survey.funnel.sections {
    pen.line_to(plot.x(section.tries), mix(middle, plot.glow_y(section.low_rate()), spread))
  }
}

pub fn paint_overall_rate(pen: Pen, chart: Chart) {
  (area, y) = (chart.plot.area, chart.plot.y(chart.survey.funnel.chance.rate()))
  pen.set_line_dash([2.0, 6.0])
  line(pen, Point(area.left, y), Point(area.right, y), Ink.luck.at(0.9))
  pen.set_line_dash(List<F64>())
  pen.font = font(12)
  label = overall_label_area(chart)
  text = "{wording.percent(chart.survey.funnel.chance.rate())} overall"
  write(pen, text, Point(label.left, mix(label.top, label.bottom, 0.5)), :luck)
}

pub fn overall_label_area(chart: Chart) -> Area {
  Area.around(
    Point(chart.plot.area.left + 58.0, chart.plot.y(chart.survey.funnel.chance.rate()) - 12.0),
    50.0,
    8.0,
  )
}

// Each recent year leaves a speck, and together they fill the funnel in.
pub fn paint_past_years(pen: Pen, chart: Chart, years: [List<Score>]) {
  shown = min(years.size, most_specks / max(chart.survey.standings.size, 1))
  for year in years[years.size - shown..] {
    for score in year.filter(it => chart.plot.rates.has(it.rate())) {
      disc(pen, chart.plot.point(score), 2.4, Ink.chalk.at(0.14))
    }
  }
}
