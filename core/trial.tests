// At the default 24,000 samples a second.
fn trial(hz: F64, swing: Swing = 750, rise_ms: F64 = 20.0) -> Trials {
  half_period = (12_000.0 * 256.0 / hz).to_int() else panic("a frequency is positive")
  rise = (24.0 * 256.0 * rise_ms).to_int() else panic("a rise time is finite")
  Trials { half_period, swing, rise }
}

test "a climb that began near its level makes no trial" {
  expect Trials.of(10_000, 48, Plateau { swing: 96, rise: 650 })
    == Trials { half_period: 10_000, swing: 96, rise: 65_000 }
  expect Trials.of(10_000, 49, Plateau { swing: 96, rise: 650 }) is none
  expect Trials.of(10_000, 0, Plateau { swing: 0, rise: 0 }) is none
}

test "the fainter the swing, the more trials it needs" {
  expect [750, 224, 223, 144, 96].map(swing => trial(200.0, swing).needed(4)) == [2, 2, 3, 5, 11]
  expect trial(200.0, 1).needed(0) == 2
}

test "trials only agree if each of their figures does" {
  expect trial(200.0).followed_by(trial(201.5, 775, 21.5), 4).count == 2
  other = each(trial(203.0), trial(200.0, 790), trial(200.0, 750, 22.5))
  expect trial(200.0).followed_by(other, 4) == other
  expect other.followed_by(trial(200.0), 4) == trial(200.0)
}

test "the figures are the rounded means, and the rest are the caller's" {
  motor = Motor { full_drive_mv: 900, drift_percent: 10 }
  trials = trial(234.0, 620, 16.0).followed_by(trial(235.4, 633, 17.2), 4)
  expect measured_motor(motor, trials)
    == Motor { ..motor, resonance_hz: 235, full_emf_mv: 627, rise_ms: 17 }
  expect trials.followed_by(trial(235.0, 642, 16.6), 4).swing == 632
}

test "the range is from half to twice the figure, whatever drift is allowed" {
  (hz, is_found) = each((84.0, false), (85.0, true), (340.0, true), (341.0, false))
  motor = Motor { drift_percent: each(0, 25) }
  expect (measured_motor(motor, trial(hz)) is not none) == is_found
}

test "figures that a new driver would refuse aren't given" {
  (resonance_hz, refused) = each(
    (300, trial(400.0)),
    (40, trial(25.0)),
    (170, trial(170.0, 40_000)),
    (170, trial(170.0, 750, 0.4)),
  )

  expect measured_motor(Motor { resonance_hz }, refused) is none
}
