import ./crossing { Reading }
import ./units { subticks }

fn crossing_after(at: Int, is_rising: Bool) -> Crossing {
  (peak, beyond) = (Reading { at, mv: 20 }, Reading { at: at + 1, mv: 20 })
  Crossing { is_rising, time: at * subticks + subticks / 2, peak, before: peak, beyond }
}

test "a half cycle runs from one crossing to the next" {
  samples = each(47, 48, 64, 80, 81)
  var timer = Timer()
  expect timer.lap(crossing_after(0, true)) is none
  expect timer.lap(crossing_after(samples, false)) == samples * subticks
}

test "nothing is timed across a crossing that's known to be missing" {
  var timer = Timer()
  expect timer.lap(crossing_after(0, true)) is none
  timer.lose_track()
  expect timer.lap(crossing_after(70, false)) is none
}

test "two crossings the same way show that one was missed" {
  var timer = Timer()
  expect timer.lap(crossing_after(0, true)) is none
  expect timer.lap(crossing_after(70, true)) is none
  expect timer.lap(crossing_after(140, false)) == 70 * subticks
}
