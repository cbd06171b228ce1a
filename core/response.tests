// At 170 Hz, with a rise of 20 ms, each half cycle goes 13.7% of the way.
const response = Response(Motor {}, 18_070)

test "holding takes the rated drive, starting takes more, and stopping takes the opposite" {
  expect response.push_to_reach(750, 750) == 1600
  expect 11_650 < response.push_to_reach(0, 750) < 11_750
  expect -10_150 < response.push_to_reach(750, 0) < -10_050
  expect response.push_to_reach(0, 0) == 0
}

test "the push for a target is expected to reach it" {
  (swing, target) = (each(0, 40, 750), each(0, 300, 750))
  expect (response.swing_after(swing, response.push_to_reach(swing, target)) - target).abs() <= 1
}

test "with no push, any motor is expected to slow down" (
  motor: Motor,
  half_period: HalfPeriod,
  swing: Swing,
) {
  expect swing == 0 or Response(motor, half_period).swing_after(swing, 0) < swing
}
