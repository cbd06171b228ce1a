import math { pi }

fn first_crossing(samples: [Millivolts]) -> Crossing? {
  var detector = Detector(4)
  for now, mv in samples {
    if detector.hear(now, mv) is some(crossing) { return crossing }
  }

  none
}

test "noise, a steady voltage and one that fades away aren't crossings" {
  expect first_crossing([4, -4, 3, -4, 4]) is none
  expect first_crossing([90, 90, 90]) is none
  expect first_crossing([20, 10, 0, -4, 0, 5]) is none
}

test "a crossing that fell in a dropout isn't guessed at" {
  expect first_crossing([300, 0, 0, 0, -700]) is none
  expect first_crossing([6, 0, 0, 0, -700]) is none
  expect first_crossing([300, 0, -300]) is not none
}

test "a crossing is timed between samples, and across those lost in the noise" {
  expect first_crossing([30, -10])?.time == 192
  expect first_crossing([-6, -1, 3, 6])?.time == 384
  expect first_crossing([-32_768, 32_767])?.is_rising == true
}

test "part of a sine wave gives a crossing that can be timed, and its height" {
  height = each(200.0, -750.0, 30_000.0)
  zero = each(6.3, 10.5, 30.0, 65.9)
  samples = List<Millivolts>.filled_by(80, at => {
    (height * (pi * (F64(at) - zero) / 70.0).sin()).round().to_int() else panic("it's finite")
  })

  crossing = first_crossing(samples) else panic("no crossing")
  expect crossing.is_rising == (height > 0.0) and crossing.trust(70 * 256, 4) == :timed
  expect crossing.suits_a_calibration(70 * 256, 4)
  expect (F64(crossing.time) / 256.0 - zero).abs() < 0.06
  expect 0.97 < F64(crossing.swing_mv(70 * 256)) / height.abs() < 1.01
}

test "a spring can't jump across zero, and only a faint one lingers there" {
  silence = List<Millivolts>.filled(40, 0)
  expect first_crossing(List<Millivolts>.filled(40, 300) + [-20])?.trust(70 * 256, 4) == :ignored
  expect first_crossing([60, 30, 6] + silence + [-6])?.trust(70 * 256, 4) == :ignored
  expect first_crossing([8, 7, 6] + silence + [-6])?.trust(70 * 256, 4) == :followed
}

test "a calibration refuses a jump or a long silence, but not a crossing that only lingers" {
  (samples, trust, does_suit) = each(
    (List<Millivolts>.filled(40, 300) + [-20], Trust.ignored, false),
    ([8, 7, 6] + List<Millivolts>.filled(15, 0) + [-6], Trust.followed, false),
    ([300, 100, 6] + List<Millivolts>.filled(6, 0) + [-6], Trust.ignored, true),
  )

  crossing = first_crossing(samples) else panic("no crossing")
  expect crossing.trust(70 * 256, 4) == trust
  expect crossing.suits_a_calibration(70 * 256, 4) == does_suit
}

test "a crossing is only timed in a swing of 8 times the noise or more" {
  expect Trust.timed.for_swing(32, 4) == :timed and Trust.timed.for_swing(31, 4) == :followed
  expect Trust.followed.for_swing(1000, 4) == :followed
}
