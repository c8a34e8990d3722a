// Where each place's dot belongs in a scene, and what's said about it there.
import ./chart { Chart }
import ./geometry { Point, mix }
import ../rules/chance { Verdict }
import ../rules/finish { Finish, finishes }
import ../rules/score { Score }
import ../scene { Scene }

const pointer_reach = 28.0

// A dot is highlighted only if its verdict isn't `:within`.
pub data Mark {
  name: Text,
  at: Point,
  radius: F64,
  verdict: Verdict = :within,
  finish: Finish = Finish {},
}

// The marks are in the league's order.
pub fn marks_for(chart: Chart, scene: Scene) -> List<Mark> {
  match scene {
    :ranking => on_ladder(chart)
    :funnel => in_funnel(chart, chart.standings.map(it => it.score))
  }
}

fn on_ladder(chart: Chart) -> List<Mark> {
  List.filled_by(chart.standings.size, i => {
    rung = chart.ladder.rungs[i]
    radius = if rung.is_folded { 2.5 } else { 6.0 }
    Mark { name: chart.standings[i].name, at: rung.tip, radius }
  })
}

fn in_funnel(chart: Chart, scores: [Score]) -> List<Mark> {
  var marks = List<Mark>()
  for i, finish in finishes(scores) {
    (standing, at) = (chart.standings[i], chart.plot.point(scores[i]))
    verdict = standing.range.verdict(scores[i])
    marks.push(Mark { name: standing.name, at, radius: radius_at(chart, at), verdict, finish })
  }

  marks
}

// Larger places get larger dots, and all of them shrink when the plot is crowded.
fn radius_at(chart: Chart, at: Point) -> F64 {
  area = chart.plot.area
  room = (area.width() / F64(chart.standings.size) / 24.0).sqrt().clamp(0.35, 1.0)
  mix(4.5, 8.0, (at.x - area.left) / area.width()) * room
}

// The place that a pointer means. In the ranking, all of a place's line counts.
pub fn name_near(pointer: Point, marks: [Mark], scene: Scene) -> Text? {
  nearest = try marks.min_by(mark => (miss(pointer, mark, scene), (mark.at.x - pointer.x).abs()))
  if miss(pointer, nearest, scene) <= pointer_reach { nearest.name } else { none }
}

fn miss(pointer: Point, mark: Mark, scene: Scene) -> F64 {
  match scene {
    :ranking => (mark.at.y - pointer.y).abs()
    :funnel => mark.at.distance_to(pointer)
  }
}
