import test_tabs { BrowserTab, css }
import ../helpers {
  Paint, canvas_size, choose_year, let_it_paint, link_to, open_still_page, paint_at, press,
}
import ../samples { three_years }

test "a long record keeps its top, and folds the rest into one line" {
  canvas = Area { right: 800.0, bottom: 440.0 }
  expect [20, 21, 1000].map(places => Grid(places, ["2023", "2024"], canvas).shown) == [20, 19, 19]
  grid = Grid(1000, ["2023", "2024"], canvas)
  expect [0, 18, 19, 999].map(place => grid.y(place)) == [53.5, 395.5, 414.5, 414.5]
}

test "twenty years fit a phone, with their labels turned" {
  years = List.filled_by(20, i => "{2000 + i}")
  grid = Grid(30, years, Area { right: 294.0, bottom: 450.0 })
  expect grid.is_turned and grid.x(19) < 282.0 and grid.column > 7.0
  expect not Grid(30, years[..5], Area { right: 334.0, bottom: 450.0 }).is_turned
}

// This reads each cell's middle, and then its top and bottom edges. The columns are 120 wide from
// 220, and the lines are 44 deep from 44.
fn cells_drawn(tab: BrowserTab, places: Int, years: Int) -> List<Text> {
  List.filled_by(places, place => {
    cells = List.filled_by(years, year => {
      (x, y) = (280.0 + 120.0 * F64(year), 66.0 + 44.0 * F64(place))
      if paint_at(tab, (x + 40.0, y)) == :blank {
        return Text(if paint_at(tab, (x, y)) == :blank { "nothing" } else { "absent" })
      }

      signs = [
        (paint_at(tab, (x, y - 4.0)) == :blue, "first"),
        (paint_at(tab, (x, y + 4.0)) == :plum, "last"),
        (paint_at(tab, (x + 40.0, y - 19.0)) == :gold, "above"),
        (paint_at(tab, (x + 40.0, y + 19.0)) == :rose, "below"),
      ]
      signs.filter(it => it.0).map(it => Text(it.1)).join(" ")
    })

    cells.join(" | ")
  })
}

test "every place is drawn against every year, at the chosen level, whichever year is chosen"
    with test_tabs {
  set_time_limit(120s)
  tab = open_still_page(address: link_to(three_years))
  choose_year(tab, each("All years", "2025"))
  press(tab, "Track record")
  expect cells_drawn(tab, 3, 3)
    == ["first | last | first above", "last below | first | absent", " | first | last"]
  press(tab, "99.8%")
  expect cells_drawn(tab, 3, 3)
    == ["first | last | first above", "last | first | absent", " | first | last"]

  tab.point_at(css("canvas"), 500.0, 110.0)
  expect tab.texts(css(".record h3")) == ["Hay"]
  press(tab, "Ranking")
  expect paint_at(tab, (400.0, 47.0)) == :blank
}

test "a place that's alone in a year is drawn as both first and last" with test_tabs {
  tab = open_still_page(address: link_to("Place,Year,Shots,Goals\nEly,1,9,3\nRye,2,8,1"))
  press(tab, "Track record")
  expect cells_drawn(tab, 2, 2) == ["absent | first last", "first last | absent"]
}

test "all five steps, and the record, fit a phone" with test_tabs {
  tab = open_still_page(address: link_to(three_years))
  tab.resize(320, 740)
  for step in ["Track record", "Hay"] { press(tab, step) }
  expect not tab.overflows_horizontally(css("html"))
  expect not tab.overflows_horizontally(css(".steps"))
}
