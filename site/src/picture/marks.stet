// Where each place's dot belongs in a scene, and what's said about it there.
import ./chart { Chart }
import ./geometry { Point, mix }
import ./plot { Plot }
import ../rules/chance { ChanceRange, Verdict }
import ../rules/finish { Finish, finishes }
import ../rules/history { History }
import ../rules/odds { surprise_of }
import ../rules/score { Score }
import ../scene { Scene }

const pointer_reach = 28.0

// A dot is highlighted only if its verdict isn't `:within`. Only then has it any `surprise`.
pub data Mark {
  name: Text,
  at: Point,
  radius: F64,
  verdict: Verdict = :within,
  surprise: F64 = 0.0,
  finish: Finish = Finish {},
  is_off_scale: Bool = false,
}

spec fn Mark.shows(self, score: Score, range: ChanceRange, plot: Plot) -> Bool {
  identical(@at, plot.point(score)) and range.gives(score, @verdict)
}

pub spec fn have_different_names(marks: [Mark]) -> Bool {
  every later in 0..marks.size {
    every earlier in 0..later { marks[earlier].name != marks[later].name }
  }
}

// The marks are in the league's order, or in Track record's, which has the places of every year.
pub fn marks_for(chart: Chart, scene: Scene, history: History) -> List<Mark> {
  require history.real == chart.survey.standings.map(it => it.score)
  spec standings = chart.survey.standings
  spec names = if scene == :record {
    chart.record.careers.map(it => it.name)
  } else {
    standings.map(it => it.name)
  }

  claim result.size == names.size and every i, mark in result { mark.name == names[i] }
  claim have_different_names(result)

  // On the plot, a mark has its own place's verdict on the score that it's drawn at.
  claim every i, mark in result {
    match scene {
      :funnel => mark.shows(standings[i].score, standings[i].range, chart.plot)
      :replay => mark.shows(history.latest()[i], standings[i].range, chart.plot)
      :ranking | :trophies | :record => mark.verdict == :within
    }
  }

  match scene {
    :ranking => on_ladder(chart)
    :funnel => in_funnel(chart, history.real)
    :replay => in_funnel(chart, history.latest())
    :trophies => in_cabinet(chart)
    :record => on_grid(chart)
  }
}

fn on_ladder(chart: Chart) -> List<Mark> {
  List.filled_by(chart.survey.standings.size, i => {
    rung = chart.ladder.rungs[i]
    radius = if rung.is_folded { 2.5 } else { 6.0 }
    Mark { name: chart.survey.standings[i].name, at: rung.tip, radius }
  })
}

fn in_cabinet(chart: Chart) -> List<Mark> {
  radius = (chart.cabinet.spacing * 0.22).clamp(1.5, 6.0)
  List.filled_by(chart.survey.standings.size, i => {
    Mark { name: chart.survey.standings[i].name, at: chart.cabinet.point(i), radius }
  })
}

fn on_grid(chart: Chart) -> List<Mark> {
  List.filled_by(chart.record.careers.size, i => {
    Mark { name: chart.record.careers[i].name, at: chart.grid.bullet(i), radius: 2.5 }
  })
}

fn in_funnel(chart: Chart, scores: [Score]) -> List<Mark> {
  var marks = List<Mark>()
  for i, finish in finishes(scores) {
    (standing, at) = (chart.survey.standings[i], chart.plot.point(scores[i]))
    verdict = standing.range.verdict(scores[i])
    marks.push(Mark {
      name: standing.name,
      at,
      radius: radius_at(chart, at),
      verdict,
      surprise: if verdict == :within {
        0.0
      } else {
        surprise_of(scores[i], chart.survey.funnel.chance)
      },
      finish,
      is_off_scale: not chart.plot.rates.has(scores[i].rate()),
    })
  }

  marks
}

// Larger places get larger dots, and all of them shrink when the plot is crowded.
fn radius_at(chart: Chart, at: Point) -> F64 {
  area = chart.plot.area
  room = (area.width() / F64(chart.survey.standings.size) / 24.0).sqrt().clamp(0.35, 1.0)
  mix(4.5, 8.0, (at.x - area.left) / area.width()) * room
}

// The place that a pointer means. In a list, all of a place's line counts, and where the dots
// keep jumping, all of its column does.
pub fn name_near(pointer: Point, marks: [Mark], scene: Scene) -> Text? {
  nearest = try marks.min_by(mark => (miss(pointer, mark, scene), mark.at.distance_to(pointer)))
  if miss(pointer, nearest, scene) <= pointer_reach { nearest.name } else { none }
}

fn miss(pointer: Point, mark: Mark, scene: Scene) -> F64 {
  match scene {
    :ranking | :trophies | :record => (mark.at.y - pointer.y).abs()
    :funnel => mark.at.distance_to(pointer)
    :replay => (mark.at.x - pointer.x).abs()
  }
}
