import test_tabs
import ./helpers { canvas_size, open_still_page, paint_at }

with test_tabs

test "the page opens on the ranked list, with each bar as long as its rate" {
  tab = open_still_page()
  (width, height) = canvas_size(tab)
  (longest, spacing) = (width - 396.0, (height - 60.0) / 20.0)

  // Little Wickle has 30%, Tuppence End 20%, and Nether Mumble, on the last line, has nothing.
  expect paint_at(tab, (196.0 + longest, 44.0 + spacing * 0.5)) == :white
  expect paint_at(tab, (196.0 + longest * 0.9, 44.0 + spacing * 0.5)) == :blue
  expect paint_at(tab, (196.0 + longest * 2.0 / 3.0, 44.0 + spacing * 1.5)) == :white
  expect paint_at(tab, (196.0 + longest * 0.9, 44.0 + spacing * 1.5)) == :blank
  expect paint_at(tab, (196.0, 44.0 + spacing * 19.5)) == :white
}
