// Where each place's dot belongs in a scene, and what's said about it there.
import ./chart { Chart }
import ./geometry { Point, mix }
import ../rules/chance { Verdict }
import ../scene { Scene }

// A dot is highlighted only if its verdict isn't `:within`.
pub data Mark { name: Text, at: Point, radius: F64, verdict: Verdict = :within }

// The marks are in the league's order.
pub fn marks_for(chart: Chart, scene: Scene) -> List<Mark> {
  List.filled_by(chart.standings.size, index => match scene {
    :ranking => on_ladder(chart, index)
    :funnel => in_funnel(chart, index)
  })
}

fn on_ladder(chart: Chart, index: Size) -> Mark {
  rung = chart.ladder.rungs[index]
  Mark {
    name: chart.standings[index].name,
    at: rung.tip,
    radius: if rung.is_folded { 2.5 } else { 6.0 },
  }
}

fn in_funnel(chart: Chart, index: Size) -> Mark {
  standing = chart.standings[index]
  at = chart.plot.point(standing.score)
  Mark { name: standing.name, at, radius: radius_at(chart, at), verdict: standing.verdict() }
}

// Larger places get larger dots, and all of them shrink when the plot is crowded.
fn radius_at(chart: Chart, at: Point) -> F64 {
  area = chart.plot.area
  room = (area.width() / F64(chart.standings.size) / 24.0).sqrt().clamp(0.35, 1.0)
  mix(4.5, 8.0, (at.x - area.left) / area.width()) * room
}
