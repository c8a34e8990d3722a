import ./geometry { Area }
import ../rules/survey { Survey }
import ../rules/table_text { read_table }

test "a freak year stays at the plot's edge, and is marked as going past it" {
  league = read_table("Ely,10,1\nRye,990,99")
  chart = Chart(league.headings, Survey(league, :usual), Area { right: 800.0, bottom: 600.0 })
  marks = in_funnel(chart, [Score(9, 10), Score(99, 990)])
  expect marks.map(it => (it.verdict, it.is_off_scale)) == [(:above, true), (:within, false)]
  expect marks[0].at.y == chart.plot.area.top
}
