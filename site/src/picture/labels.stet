// Finds room for the names on the plot, so that none covers a dot or another name.
import ./geometry { Area, Point }
import ./marks { Mark }

const half_height = 8.0
const gap = 5.0

// Hundreds of places may tie, or lie outside the funnel, and only a few can be named.
const most_at_each_end = 3
const most_outliers = 8

pub data Label { mark: Mark, text: Text }

// The most important come first, and among outliers those are the least likely. `is_wanted` picks
// any other places to name.
pub fn labels_for(all: [Mark], is_wanted: fn(Mark) -> Bool) -> List<Label> {
  marks = all.sorted_by(mark => -mark.surprise)
  firsts = marks.filter(mark => mark.finish.is_first and not mark.finish.is_last)
  lasts = marks.filter(mark => mark.finish.is_last and not mark.finish.is_first)
  ends = first_few(firsts, most_at_each_end) + first_few(lasts, most_at_each_end)
  others = marks.filter(mark => ends.all(end => end.name != mark.name))
  outliers = others.filter(mark => mark.verdict != :within and not is_wanted(mark))

  named = ends + others.filter(mark => is_wanted(mark)) + first_few(outliers, most_outliers)
  named.map(mark => Label {
    mark,
    text: mark.name + ending(mark.finish.is_first, mark.finish.is_last),
  })
}

fn first_few(marks: [Mark], limit: Size) -> [Mark] { marks[..min(limit, marks.size)] }

table ending(is_first: Bool, is_last: Bool) -> Str {
  true  | false => " · first"
  false | true  => " · last"
  _     | _     => ""
}

pub type Room { within: Area, taken: List<Area> }

pub fn Room.new(within: Area, marks: [Mark]) -> Room {
  Room {
    within,
    taken: marks.map(mark => Area.around(mark.at, mark.radius + 1.0, mark.radius + 1.0)),
  }
}

pub fn Room.reserve(edit self, area: Area) { @taken.push(area) }

// Takes the first free spot beside the mark, and returns its center.
pub fn Room.find(edit self, mark: Mark, width: F64) -> Point? {
  half_width = width / 2.0
  (aside, up) = (mark.radius + gap + half_width, mark.radius + 3.0 + half_height)
  slid = half_width + 3.0
  offsets = [
    (0.0, -up),
    (0.0, up),
    (aside, 0.0),
    (-aside, 0.0),
    (slid, -up),
    (-slid, -up),
    (slid, up),
    (-slid, up),
  ]
  for (across, down) in offsets {
    center = Point(mark.at.x + across, mark.at.y + down)
    spot = Area.around(center, half_width + 3.0, half_height)
    if @within.holds(spot) and not @taken.any(other => other.overlaps(spot)) {
      @reserve(spot)
      return center
    }
  }

  none
}
