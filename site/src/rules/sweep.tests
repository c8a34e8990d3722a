import ./score { Score }
import ../samples { history_after }

test "a place with one try at 1 in 5 takes a fifth of the firsts, and the rest of the lasts" {
  sweep = sweep_of(history_after(4000, [Score(100, 499), Score(0, 1), Score(100, 500)]))
    else panic("no sweep")
  expect (sweep.places, sweep.tries) == (1, Share { part: 1, whole: 1000 })
  expect 0.18 < sweep.firsts.rate() < 0.22 and 0.78 < sweep.lasts.rate() < 0.82
}

test "places of one size are never split into small and large" {
  expect sweep_of(history_after(5, [Score(1, 9), Score(2, 9), Score(3, 50)]))?.places == 2
  expect sweep_of(history_after(5, [Score(1, 9), Score(2, 9), Score(3, 9)])) is none
}

test "a small place is found even when the smallest third reaches the largest size" {
  real = [Score(3, 10), Score(100, 1000), Score(95, 1000), Score(104, 1000)]
  sweep = sweep_of(history_after(5, real)) else panic("no sweep")
  expect (sweep.places, sweep.tries) == (1, Share { part: 10, whole: 3010 })
}

expect sweep_of(history_after(0, [Score(1, 9), Score(3, 50)])) is none
expect sweep_of(history_after(5, [])) is none
