import ../rules/chance { Verdict }
import ../rules/finish { Finish }

fn mark_at(name: Str, x: F64, y: F64) -> Mark { Mark { name, at: Point(x, y), radius: 5.0 } }

test "the two ends and the outliers are named, and others if they're asked for" {
  marks = [
    mark_at("Ely", 0.0, 0.0),
    Mark { ..mark_at("Rye", 0.0, 0.0), verdict: :below },
    Mark { ..mark_at("Usk", 0.0, 0.0), finish: Finish { is_last: true } },
    Mark { ..mark_at("Wem", 0.0, 0.0), finish: Finish { is_first: true }, verdict: :above },
  ]
  expect labels_for(marks, _ => false).map(it => it.text) == ["Wem · first", "Usk · last", "Rye"]
  expect labels_for(marks, _ => true).map(it => it.mark.name) == ["Wem", "Usk", "Ely", "Rye"]
}

test "a place that's picked or outside is named, though three others tie with it for last" {
  hamlets = ["Ely", "Rye", "Usk"].map(name => Mark {
    ..mark_at(name, 0.0, 0.0),
    finish: Finish { is_last: true },
  })

  city = Mark { ..hamlets[0], name: "York" }
  picked = labels_for(hamlets + [city], mark => mark.name == "York")
  outside = labels_for(hamlets + [Mark { ..city, verdict: :below }], _ => false)
  expect picked.last()?.text == "York · last" and outside.last()?.text == "York · last"
}

test "however places tie, each that's asked for is named once, and so are eight equally likely outliers" (
  places: List<(Finish, Verdict, Bool)>,
) {
  var marks = List<Mark>(), wanted = List<Text>()
  for i, (finish, verdict, is_wanted) in places {
    marks.push(Mark { ..mark_at("Ward {i}", 0.0, 0.0), finish, verdict })
    if is_wanted { wanted.push("Ward {i}") }
  }

  names = labels_for(marks, mark => wanted.has(mark.name)).map(it => it.mark.name)
  outliers = marks.filter(it => it.verdict != :within).map(it => it.name)
  expect (wanted + outliers[..min(8, outliers.size)]).all(name => names.has(name))
  expect Set.of(names).size == names.size and names.size <= wanted.size + 14
}

test "no name covers another, or runs off the plot" (points: List<(u8, u8)>) {
  plot = Area { right: 255.0, bottom: 255.0 }
  marks = points.map(((x, y)) => mark_at("Ely", F64(x), F64(y)))
  var room = Room(plot, marks), placed = List<Point>()
  for mark in marks {
    at = room.find(mark, 60.0) else continue
    expect 30.0 <= at.x <= 225.0 and 8.0 <= at.y <= 247.0
    expect placed.all(other => (other.x - at.x).abs() >= 60.0 or (other.y - at.y).abs() >= 16.0)
    placed.push(at)
  }
}

test "a dot that's by itself is always named, even in a corner" (x: u8, y: u8) {
  mark = mark_at("Ely", F64(x), F64(y))
  var room = Room(Area { right: 255.0, bottom: 255.0 }, [mark])
  expect room.find(mark, 60.0) is not none
}
