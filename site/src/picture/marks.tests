import ./geometry { Area }
import ./labels { labels_for }
import ../rules/chance { Level }
import ../rules/judged_record { JudgedRecord }
import ../rules/league { League }
import ../rules/score { max_tries }
import ../rules/survey { Survey }
import ../rules/table_text { read_table }
import ../samples { league_from }

fn chart_of(league: League, level: Level, plotted: Scene) -> Chart {
  canvas = Area { right: 800.0, bottom: 600.0 }
  Chart(league.headings, Survey(league, level), JudgedRecord.empty(), plotted, canvas)
}

test "a freak year stays at the plot's edge, and is marked as going past it" {
  league = read_table("Ely,10,1\nRye,990,99").all_years()
  chart = chart_of(league, :usual, :replay)
  marks = in_funnel(chart, [Score(9, 10), Score(99, 990)])
  expect marks.map(it => (it.verdict, it.is_off_scale)) == [(:above, true), (:within, false)]
  expect marks[0].at.y == chart.plot.area.top
}

test "the least likely outliers are named, and get the first choice of room, wherever they're typed" {
  // Every ward is far past the faintest odds. Lower is further from the overall rate than any of
  // them, but is so small that it's the likeliest of the outliers.
  wards = List.filled_by(12, i => "Ward {i},10000,{2000 + 10 * i}")
  lines = ["Upper,10,9", "Lower,10,5"] + wards + ["City,10000000,1000000", "Hamlet,3,0"]
  league = read_table(each(lines, lines.reversed()).join("\n")).all_years()
  chart = chart_of(league, :usual, :funnel)
  marks = marks_for(chart, :funnel, History(league.scores()))
  expected: List<Text> = ["Upper", "Hamlet"] + List.filled_by(8, i => "Ward {11 - i}")
  expect labels_for(marks, _ => false).map(it => it.mark.name) == expected
  expect labels_for(marks, _ => true).map(it => it.mark.name)[..10] == expected
}

// The proofs stop at whole numbers, so this follows the closest calls through to their pixels.
test "at any size, a result at the edge of its range is drawn on the right side of the glow" (
  ely: Score,
  rye: Score,
  level: Level,
) {
  set_time_limit(120s)
  chart = chart_of(league_from([ely, rye]), level, :replay)
  range = chart.survey.standings[0].range
  section =
    chart.survey.funnel.sections.first_where(it => it.tries == ely.tries) else panic("no section")
  (top, bottom) = (chart.plot.glow_y(section.high_rate()), chart.plot.glow_y(section.low_rate()))

  for count in [range.low - 1, range.low, range.high, range.high + 1] {
    if not (0 <= count <= ely.tries) { continue }
    mark = in_funnel(chart, [Score(count, ely.tries), rye])[0]
    expect (mark.at.y < top) == (mark.verdict == :above)
    expect (mark.at.y > bottom) == (mark.verdict == :below)
  }
}

type Places = List<(u8, u8)> where 1 <= it.size <= 5

// Sizes are spread over every order of magnitude, and either successes or failures are few.
fn lopsided_league(places: Places, are_failures_few: Bool) -> League {
  scores = places.map(((magnitude, few)) => {
    tries = min(Int(3).pow(magnitude % 21), max_tries)
    count = Int(few) % (tries + 1)
    Score(if are_failures_few { tries - count } else { count }, tries)
  })

  league_from(scores)
}

test "in Funnel, the real dots are at their true rates, and have room unless they span nothing" (
  places: Places,
  are_failures_few: Bool,
  level: Level,
) {
  set_time_limit(120s)
  league = lopsided_league(places, are_failures_few)
  chart = chart_of(league, level, :funnel)
  (area, axis) = (chart.plot.area, chart.plot.rates)
  rates = league.scores().map(it => it.rate())
  for i, mark in marks_for(chart, :funnel, History(league.scores())) {
    up = (rates[i] - axis.low) / (axis.high - axis.low)
    expect 0.0 <= up <= 1.0 and not mark.is_off_scale
    expect mark.at.y.is_near(area.bottom - up * area.height(), 1e-6)
  }

  range = chart.survey.standings.map(it => it.range).max_by(it => it.tries) else panic("no places")
  shown = (rates + [range.low, range.high].map(it => F64(it) / F64(range.tries))).sorted()
  spanned = shown[shown.size - 1] - shown[0]
  expect spanned == 0.0 or spanned * 3.0 >= axis.high - axis.low
}
