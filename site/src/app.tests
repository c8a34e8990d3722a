import test_tabs { css, wait }
import ./examples
import ./helpers { canvas_size, open_still_page, paint_at, press, raffle_point }

with test_tabs

test "the page opens on the ranked list, with each bar as long as its rate" {
  tab = open_still_page()
  (width, height) = canvas_size(tab)
  (longest, spacing) = (width - 396.0, (height - 60.0) / 20.0)

  // Little Wickle has 30%, Tuppence End 20%, and Nether Mumble, on the last line, has nothing.
  expect paint_at(tab, (196.0 + longest, 44.0 + spacing * 0.5)) == :white
  expect paint_at(tab, (196.0 + longest * 0.9, 44.0 + spacing * 0.5)) == :blue
  expect paint_at(tab, (196.0 + longest * 2.0 / 3.0, 44.0 + spacing * 1.5)) == :white
  expect paint_at(tab, (196.0 + longest * 0.9, 44.0 + spacing * 1.5)) == :blank
  expect paint_at(tab, (196.0, 44.0 + spacing * 19.5)) == :white
}

test "melting the table plots every place, and lights only the one that's outside" {
  tab = open_still_page()
  press(tab, "Melt the table")
  for place in examples.raffle().places {
    at = raffle_point(tab, F64(place.score.successes), F64(place.score.tries))
    expect paint_at(tab, at) == if place.name == "Market Harrow" { :gold } else { :white }
  }
}

test "the glow covers the chance range, and stops there" {
  tab = open_still_page()
  press(tab, "Melt the table")

  // With 45 tickets, luck gives from 1 to 9 prizes.
  expect paint_at(tab, raffle_point(tab, 1.2, 45.0)) == :teal
  expect paint_at(tab, raffle_point(tab, 8.0, 45.0)) == :teal
  expect paint_at(tab, raffle_point(tab, 11.0, 45.0)) == :blank
  expect paint_at(tab, raffle_point(tab, 100.0, 2000.0)) == :blank
}

test "the dots fly to the plot, even if the melt is interrupted and begun again" {
  tab = open_still_page()
  tab.set_reduced_motion(false)
  tab.set_frame_rate(20)
  market_harrow = raffle_point(tab, 126.0, 900.0)
  for step in ["Funnel", "Ranking", "Funnel"] { press(tab, step) }
  expect paint_at(tab, market_harrow) != :gold
  wait(2.5s)
  expect paint_at(tab, market_harrow) == :gold
}

test "the story names the suspect, and then the place that really stands out" {
  tab = open_still_page()
  expect tab.texts(css(".story h2")) == ["Little Wickle comes first. Suspicious?"]
  expect tab.is_visible(
    "The top rate is 30%, against 10% overall. Nether Mumble comes last, with 0%."
  )
  tab.click("Melt the table")
  expect tab.texts(css(".story h2")) == ["Little Wickle may just be lucky."]
  expect tab.has_text(css(".story"), "Only Market Harrow, ranked 5th, lies outside.")
  expect tab.has_text(css(".story"), "1 place in 20 out there")
  tab.click("99.8%")
  expect tab.has_text(css(".story"), "1 place in 500 out there")
}
