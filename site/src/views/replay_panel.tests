import test_tabs { BrowserTab, css, wait }
import ../examples
import ../helpers { Paint, let_it_paint, open_still_page, paint_at, press, raffle_point }

with test_tabs

fn year_shown(tab: BrowserTab) -> Text { tab.texts(css(".year")).join("") }

test "the years run by themselves, and can be paused, stepped and sped up" {
  set_time_limit(120s)
  tab = open_still_page()
  tab.set_reduced_motion(false)
  tab.set_frame_rate(4)
  tab.click("Replay")
  wait(1.7s)
  expect year_shown(tab) == "Imaginary year 3"
  tab.click("Pause")
  wait(2s)
  expect year_shown(tab) == "Imaginary year 3"
  tab.click("Fast")
  wait(1.05s)
  expect year_shown(tab) == "Imaginary year 11"
  tab.click("One year")
  wait(1s)
  expect year_shown(tab) == "Imaginary year 12"
}

test "leaving the replay stops it, and brings the real results back" {
  tab = open_still_page()
  tab.click("Replay")
  tab.click("Play")
  tab.click("Funnel")
  wait(3s)
  expect paint_at(tab, raffle_point(tab, 126.0, 900.0)) == :gold
  tab.click("Replay")
  expect year_shown(tab) == "Imaginary year 2"
}

// Nether Mumble usually wins one, two or three prizes.
fn ink_above_nether_mumble(tab: BrowserTab) -> Int {
  [1.0, 2.0, 3.0].sum(prizes => {
    (x, y) = raffle_point(tab, prizes, 14.0)
    tab.color_at(css("canvas"), x, y).a
  })
}

test "imaginary years leave no specks on the real plot" {
  tab = open_still_page()
  press(tab, "Funnel")
  clean = ink_above_nether_mumble(tab)
  for step in ["Replay", "One year", "One year", "One year"] { press(tab, step) }
  expect tab.has_text(css(".story"), "the same 10% chance")
  expect ink_above_nether_mumble(tab) > clean
  press(tab, "Funnel")
  expect ink_above_nether_mumble(tab) == clean
}

data Shown { name: Text, successes: F64, tries: F64, paint: Paint }

fn numbers_in(text: Str) -> List<F64> {
  text.replace(",", "").words().list().filter_map(word => word.to_float())
}

// Walks through the places' cards, and works out what color each dot should be.
fn read_year(tab: BrowserTab) -> List<Shown> {
  var year = List<Shown>()
  for _ in 0..20 {
    tab.press_in(css("canvas"), "down")
    card = tab.texts(css(".facts h3, .facts dd:last-child, .this-year .key"))
    (range, score) = (numbers_in(card[1]), numbers_in(card[2]))
    paint: Paint = if score[0] > range[1] {
      :gold
    } else if score[0] < range[0] {
      :rose
    } else {
      :white
    }

    expect tab.count(css(".this-year .above")) == Int(paint == :gold)
    expect tab.count(css(".this-year .below")) == Int(paint == :rose)
    year.push(Shown { name: card[0], successes: score[0], tries: score[1], paint })
  }

  tab.press("escape")
  let_it_paint()
  year
}

test "each year's dots, highlights and finishers agree with its numbers" {
  set_time_limit(120s)
  tab = open_still_page()
  tab.click("Replay")
  var has_seen_highlight = false
  while not has_seen_highlight {
    press(tab, "One year")
    year = read_year(tab).sorted_by(it => it.successes / it.tries)
    for shown in year {
      expect examples.raffle().places
        .any(it => it.name == shown.name and F64(it.score.tries) == shown.tries)
      expect paint_at(tab, raffle_point(tab, shown.successes, shown.tries)) == shown.paint
    }

    for i, shown in [year[19], year[0]] {
      rate = wording.percent(shown.successes / shown.tries)
      tied = year.filter(it => it.successes * shown.tries == shown.successes * it.tries)
      names = wording.listed(tied.sorted_by(it => it.tries).map(it => it.name))
      expect tab.texts(css(".finishers dd"))[i] == "{names}, with {rate}"
    }

    has_seen_highlight = year.any(it => it.paint != :white)
  }
}
