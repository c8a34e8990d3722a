import test_tabs { BrowserTab, css, wait }
import ./examples
import ./helpers {
  Axes, Paint, canvas_size, headline, link_to, message, open_empty_form, open_form, open_still_page,
  paint_at, point_on, press, raffle_point, row,
}
import ./link
import ./rules/heading { Headings }
import ./rules/league { League, Place, max_places }
import ./rules/ledger { Ledger }
import ./rules/score { Score }
import ./samples { rare_table, three_years }

with test_tabs

test "the example in README.md runs as it's shown there" {
  tab = open_form("Place,Tickets,Prizes\nEly,10,3\nRye,200,34\nHay,400,33\nWye,390,30")
  expect message(tab) == "4 places. Tickets: 1,000. Prizes: 100."
  tab.click("Use this table")
  expect headline(tab) == "Ely comes first. Suspicious?"
  tab.click("Funnel")
  expect headline(tab) == "Ely may just be lucky."
  expect tab.has_text(css(".story"), "Only Rye, ranked 2nd, lies outside.")
  expect row(tab, 1) == "Ely | 1 | 10 | 3 | 30% | 0 to 3 | Within luck"
  expect row(tab, 2) == "Rye | 2 | 200 | 34 | 17% | 12 to 29 | Above the range"
}

test "the page opens on the ranked list, with each bar as long as its rate" {
  tab = open_still_page()
  (width, height) = canvas_size(tab)
  (longest, spacing) = (width - 396.0, (height - 60.0) / 20.0)

  // Little Wickle has 30%, Tuppence End 20%, and Nether Mumble, on the last line, has nothing.
  expect paint_at(tab, (196.0 + longest, 44.0 + spacing * 0.5)) == :white
  expect paint_at(tab, (196.0 + longest * 0.9, 44.0 + spacing * 0.5)) == :blue
  expect paint_at(tab, (196.0 + longest * 2.0 / 3.0, 44.0 + spacing * 1.5)) == :white
  expect paint_at(tab, (196.0 + longest * 0.9, 44.0 + spacing * 1.5)) == :blank
  expect paint_at(tab, (196.0, 44.0 + spacing * 19.5)) == :white

  // Only a shared rank has anything to the left of its digit, which is its equals sign.
  has_sign = [0.5, 1.5, 2.5, 3.5].map(line => {
    List
      .filled_by(7, i => paint_at(tab, (39.0, 41.0 + spacing * line + F64(i))))
      .any(it => it != :blank)
  })

  expect has_sign == [false, true, true, false]
}

test "melting the table plots every place, and lights only the one that's outside" {
  tab = open_still_page()
  press(tab, "Melt the table")
  for place in examples.raffle().places {
    at = raffle_point(tab, F64(place.score.successes), F64(place.score.tries))
    expect paint_at(tab, at) == if place.name == "Market Harrow" { :gold } else { :white }
  }
}

// Luck gives Ely a success in 1.00000002 years out of 1,000, or with the larger Rye, in 0.9996.
test "a place that's inside its range by a hair isn't highlighted, and one that's just outside is" {
  (rye, ending, paint) = each(
    (9_995_994, "0 to 1 | Within luck", Paint.white),
    (9_999_995, "0 | Above the range", Paint.gold),
  )
  tab = open_still_page(address: link_to("Ely,5,1\nRye,{rye},1999"))
  for step in ["Funnel", "99.8%"] { press(tab, step) }
  expect row(tab, 1) == "Ely | 1 | 5 | 1 | 20% | {ending}"
  axes = Axes { sizes: (4.0, F64(rye) * 1.4), rates: (0.0, 0.999 / 4.0 * 1.06) }
  expect paint_at(tab, point_on(tab, axes, 1.0, 5.0)) == paint
}

test "the glow covers the chance range, and stops there" {
  tab = open_still_page()
  press(tab, "Melt the table")

  // With 45 tickets, luck gives from 1 to 9 prizes.
  expect paint_at(tab, raffle_point(tab, 1.2, 45.0)) == :teal
  expect paint_at(tab, raffle_point(tab, 8.0, 45.0)) == :teal
  expect paint_at(tab, raffle_point(tab, 11.0, 45.0)) == :blank
  expect paint_at(tab, raffle_point(tab, 100.0, 2000.0)) == :blank

  press(tab, "99.8%")
  expect paint_at(tab, raffle_point(tab, 11.0, 45.0, top: 4.876)) == :teal
  expect paint_at(tab, raffle_point(tab, 126.0, 900.0, top: 4.876)) == :gold
}

// These were worked out separately, from binomial coefficients.
test "the glow's bright edge passes through the ends of each place's own range" {
  tab = open_still_page()
  press(tab, "Funnel")
  for (prizes, tickets) in [(3.787, 10.0), (1.286, 60.0), (11.469, 60.0)] {
    (x, y) = raffle_point(tab, prizes, tickets)
    expect [-5.0, 0.0, 5.0].map(off => tab.color_at(css("canvas"), x, y + off).a > 130)
      == [false, true, false]
  }
}

const rare_axes = Axes { sizes: (4.0, 2_240_000.0), rates: (0.0, 0.00009 * 1.06), left: 74.0 }

test "rare successes are spread up the plot, and the outliers stand clear of the glow" {
  tab = open_still_page(address: link_to(rare_table))
  press(tab, "Funnel")
  dots = [(0.0, 5.0), (12.0, 2e5), (20.0, 4e5), (72.0, 8e5), (48.0, 16e5)]
  expect dots.map(((won, tries)) => paint_at(tab, point_on(tab, rare_axes, won, tries)))
    == [:white, :white, :white, :gold, :rose]

  // These are in the glow, and then between it and the outlier, for Cedar and for Dale.
  spots = [(45.0, 8e5), (60.0, 8e5), (72.0, 16e5), (58.0, 16e5)]
  expect spots.map(((won, tries)) => paint_at(tab, point_on(tab, rare_axes, won, tries)))
    == [:teal, :blank, :teal, :blank]
}

fn opacity_at(tab: BrowserTab, x: F64, y: F64) -> Int { tab.color_at(css("canvas"), x, y).a }

test "a glow that runs off the plot has no bright line there, and keeps its true edge elsewhere" {
  (table, is_cut_at_top, is_cut_at_bottom) = each(
    (rare_table[..], true, false),
    ("Hamlet,5,5\nAsh,200000,199988\nDale,1600000,1599952", false, true),
    ("Hamlet,2,1\nDale,1000000,500100", true, true),
    ("Hamlet,1,0\nDale,2000000000,3", true, false),
  )
  tab = open_still_page(address: link_to(table))
  press(tab, "Funnel")
  (top, bottom) = (56.0, canvas_size(tab).1 - 64.0)
  for (y, outward, is_cut) in [(top, -1.0, is_cut_at_top), (bottom, 1.0, is_cut_at_bottom)] {
    is_bright = [-1.0, 0.0, 1.0].any(off => opacity_at(tab, 310.0, y + off) > 130)
    expect is_bright == not is_cut
    expect paint_at(tab, (310.0, y - 4.0 * outward)) == :teal
    if is_cut { expect paint_at(tab, (310.0, y + 4.0 * outward)) == :blank }
  }
}

test "Replay shows the whole glow of rare successes, and Funnel then fits its axis again" {
  tab = open_still_page(address: link_to(rare_table))
  press(tab, "Replay")
  whole = Axes { sizes: rare_axes.sizes, rates: (0.0, 0.975 / 4.0 * 1.06) }
  (x, y) = point_on(tab, whole, 0.975, 5.0)
  expect [-20.0, 0.0, 20.0].map(off => opacity_at(tab, x, y + off) > 130) == [false, true, false]
  press(tab, "Funnel")
  expect paint_at(tab, point_on(tab, rare_axes, 72.0, 8e5)) == :gold
}

test "a dotted line marks the overall rate" {
  tab = open_still_page()
  press(tab, "Funnel")
  (x, y) = raffle_point(tab, 3.2, 32.0)
  expect List.filled_by(8, i => tab.color_at(css("canvas"), x + F64(i), y).a).any(it => it > 130)
}

test "the dots fly to the plot, even if the melt is interrupted and begun again" {
  set_time_limit(120s)
  tab = open_still_page()
  tab.set_reduced_motion(false)
  tab.set_frame_rate(20)
  market_harrow = raffle_point(tab, 126.0, 900.0)
  for step in ["Funnel", "Ranking", "Funnel"] { press(tab, step) }
  expect paint_at(tab, market_harrow) != :gold
  wait(2.5s)
  expect paint_at(tab, market_harrow) == :gold
}

fn numbers_in(tab: BrowserTab, selector: Str) -> List<F64> {
  text = tab.texts(css(selector))[0].replace(",", "").replace("%", "")
  text.words().list().filter_map(word => (word.strip_suffix(".") else word).to_float())
}

test "the trophies add up to the story's figures, and to the lengths of the bars" {
  set_time_limit(120s)
  tab = open_still_page()
  tab.click("Replay")
  tab.click("Count the trophies")
  wait(1s)
  expect headline(tab) == "Small places win the most. They lose the most, too."

  (width, height) = canvas_size(tab)
  shelves = List.filled_by(20, shelf => 44.0 + (F64(shelf) + 0.5) * (height - 60.0) / 20.0)
  var firsts = List<F64>(), lasts = List<F64>()
  for y in shelves {
    tab.point_at(css("canvas"), 10.0, y)
    counts = numbers_in(tab, ".this-year")
    firsts.push(counts[0])
    lasts.push(counts[1])
  }

  // The seven smallest places bought 198 of the 13,000 tickets.
  shares = [firsts, lasts].map(won => (won[..7].sum() / won.sum() * 100.0).round_to(1))
  expect numbers_in(tab, ".story p") == [7.0, 1.5, 1000.0, shares[0], shares[1]]
  expect shelves.filter(y => paint_at(tab, (5.0, y)) != :blank) == shelves[..7]

  middle = (270.0 + width - 70.0) / 2.0
  firsts_end = middle + (middle - 270.0) * firsts[2] / (firsts.max() else 1.0)
  lasts_end = middle - (middle - 270.0) * lasts[1] / (lasts.max() else 1.0)
  expect paint_at(tab, (firsts_end, shelves[2])) == :blue
  expect paint_at(tab, (firsts_end + 10.0, shelves[2])) != :blue
  expect paint_at(tab, (lasts_end, shelves[1])) == :plum
  expect paint_at(tab, (lasts_end - 10.0, shelves[1])) != :plum
}

test "a count that's interrupted is finished later, and another thousand years can be added" {
  tab = open_still_page()
  press(tab, "Trophies")
  press(tab, "Ranking")
  tab.click("Trophies")
  wait(1s)
  expect tab.has_text(css(".story"), "In 1,000 years")
  tab.click("Play 1,000 more years")
  wait(1s)
  expect tab.has_text(css(".story"), "In 2,000 years")
}

test "the page fits a phone, where a tap picks a place" {
  tab = open_still_page()
  tab.resize(360, 740, pixel_ratio: 2.0)
  for step in ["Trophies", "Replay", "Ranking", "Funnel"] {
    press(tab, step)
    expect not tab.overflows_horizontally(css("html"))
  }

  (x, y) = raffle_point(tab, 126.0, 900.0)
  expect paint_at(tab, (x, y)) == :gold
  tab.finger_down(css("canvas"), x, y)
  tab.finger_up()
  expect tab.texts(css(".facts h3")) == ["Market Harrow"]
}

test "nothing breaks under random clicks and keys" {
  set_time_limit(120s)
  tab = open_still_page()
  tab.set_frame_rate(4)
  tab.run_random_steps(60)
}

test "nothing breaks under random clicks and keys on a table with years" {
  set_time_limit(120s)
  tab = open_still_page(address: link_to(three_years))
  tab.set_frame_rate(4)
  tab.click("Track record")
  tab.run_random_steps(60)
}

test "the largest table goes through every step" {
  set_time_limit(120s)
  var league = League(Headings {})
  for i in 1..=max_places {
    league.add(Place { name: "County {i}", score: Score(i * i / 500, 10 * i * i + 500) })
  }

  tab = open_still_page(address: "/#{link.pack(Ledger(league))}")
  for step in ["Funnel", "Replay", "One year", "Trophies"] { press(tab, step) }
  expect tab.has_text(css(".story"), "The 334 smallest places have 3.7% of the tries.")
}

test "the largest table of years opens from a file, and answers while its runs are played" {
  set_time_limit(180s)
  lines = List.filled_by(20 * max_places, i => {
    (county, year) = (i / 20 + 1, 2000 + i % 20)
    "{year},The ceremonial and historic county {county},Unaudited,{1000 + county},{100 + county % 7 + i % 20}\n"
  })

  tab = open_empty_form()
  tab.add_file("counties.csv", "text/csv", lines.join("").bytes)
  tab.drop_files(css("textarea"), ["counties.csv"])
  for (role, choice) in [
    ("year", "1: 2000"),
    ("place", "2: The ceremonial and historic county 1"),
    ("tries", "4: 1001"),
    ("successes", "5: 101"),
  ] {
    tab.type(css("#column-{role}"), choice)
  }

  expect message(tab).contains("1,000 places in 20 years. Tries: 30,010,000.")
  for step in ["Use this table", "Track record"] { press(tab, step) }
  expect tab.is_visible("Does The ceremonial and historic county 6 win too often?")
  tab.type("Find a place's record", "county 1000")
  tab.press("enter")
  expect tab.texts(css(".record dd"))[19] == "125 out of 2,000 Below the range"
}
