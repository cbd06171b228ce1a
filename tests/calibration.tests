// What a calibration finds, on the simulated motor.

import haptics { Motor, NotIdle }
import random
import ../simulator { Grip, Phone, Physics }
import ./rig as rigs { Rig, rate }

// A motor's true figures.
data Truth { hz: F64, mv: F64, rise_ms: F64 }

fn is_right(motor: Motor, truth: Truth) -> Bool {
  (F64(motor.resonance_hz) / truth.hz - 1.0).abs() <= 0.02
    and (F64(motor.full_emf_mv) / truth.mv - 1.0).abs() <= 0.1
    and (F64(motor.rise_ms) / truth.rise_ms - 1.0).abs() <= 0.2
}

data Case { physics: Physics = Physics {}, grip: Grip = 0.0, truth: Truth, stop_ms: Int = 22 }

const cases: List<Case> = [
  Case { truth: Truth { hz: 170.0, mv: 753.0, rise_ms: 19.7 } },
  Case { grip: 1.0, truth: Truth { hz: 183.6, mv: 468.0, rise_ms: 12.2 } },
  Case {
    physics: Physics { resonance_hz: 100.0 },
    truth: Truth { hz: 100.0, mv: 961.0, rise_ms: 25.0 },
    stop_ms: 28,
  },
  Case {
    physics: Physics { resonance_hz: 300.0 },
    truth: Truth { hz: 300.0, mv: 537.0, rise_ms: 14.0 },
  },
  Case {
    physics: Physics { newtons_per_amp: 1.2 },
    truth: Truth { hz: 170.0, mv: 1064.0, rise_ms: 12.3 },
  },
  Case {
    physics: Physics { resonance_hz: 235.0, quality_factor: 12.0, newtons_per_amp: 1.2 },
    truth: Truth { hz: 235.0, mv: 744.0, rise_ms: 8.6 },
  },
]

fn Case.rig(self, motor: Motor = Motor {}) -> Rig {
  var rig = Rig(Phone(rate, @physics), motor)
  rig.phone.grip = @grip
  rig
}

fn Case.expect_a_sharp_tap(self, edit rig: Rig) {
  var peak = 0.0
  rig.buzz(1)
  for sample in 1..=rig.samples(100) {
    rig.step()
    vibration = 100.0 * rig.phone.swing_mv() / @truth.mv
    peak = max(peak, vibration)
    expect sample < rig.samples(@stop_ms) or vibration < 5.0
  }

  expect 85.0 <= peak <= 115.0 and rig.reports == [(1, :played)]
}

test "a calibration finds the figures that make a tap sharp, for this driver and a later one" {
  case = cases[each(0..6)]
  var rig = case.rig()
  expect rig.driver.calibration == :none_yet
  rig.calibrate()
  expect rig.driver.calibration == :calibrated and is_right(rig.driver.motor, case.truth)
  expect rig.frequency_error() < 0.02
  expect rig.phone.swing_mv() < 0.05 * case.truth.mv and rig.reports.is_empty()
  case.expect_a_sharp_tap(edit rig)

  var later = case.rig(rig.driver.motor)
  case.expect_a_sharp_tap(edit later)
}

test "the allowed drift goes by the new resonance" {
  var rig = Rig(Phone(rate, Physics { resonance_hz: 300.0 }))
  rig.calibrate()
  rig.phone.grip = 1.0
  rig.buzz(1, ms: 300, strength: 50)
  rig.run(300)
  expect (F64(rig.driver.resonance_millihertz()) / 324_000.0 - 1.0).abs() < 0.02
}

test "the braking time goes by the new rise time" {
  var rig = Rig(Phone(rate), Motor { rise_ms: 1000 }), noise = random.new(1)
  rig.calibrate()
  rig.buzz(1)
  rig.run_with_sensor(90, _ => noise.between(-3000, 3000))
  expect rig.driver.is_idle()
}

test "until it ends, the driver is busy and keeps its figures and its estimate" {
  var rig = Rig(Phone(rate, Physics { resonance_hz: 190.0 }))
  estimate = rig.driver.resonance_millihertz()
  rig.driver.calibrate()
  while rig.driver.calibration is :running {
    expect not rig.driver.is_idle()
    expect rig.driver.motor == Motor {} and rig.driver.resonance_millihertz() == estimate
    rig.step()
  }

  expect rig.driver.calibration == :calibrated and rig.sent.all(mv => mv.abs() <= 1600)
  expect rig.driver.resonance_millihertz() / 1000 == 190
}

test "a busy driver refuses, and sends what it would have" {
  var asked = Rig(), unasked = Rig()
  is_tap = each(true, false)
  if is_tap {
    asked.buzz(1)
    unasked.buzz(1)
  } else {
    asked.driver.calibrate()
    unasked.driver.calibrate()
  }

  asked.run(5)
  while not asked.driver.is_idle() {
    before = asked.driver.calibration
    expect asked.driver.calibrate() fails NotIdle {}
    expect asked.driver.calibration == before
    asked.step()
  }

  unasked.run_until_idle()
  expect asked.sent == unasked.sent and asked.reports == unasked.reports
  expect asked.driver.calibration == if is_tap { :none_yet } else { :calibrated }
}

test "a coil that can't take the full drive is limited" {
  motor = each(Motor { continuous_mv: 600, overdrive_ms: 0 }, Motor { max_mv: 1000 })
  var rig = Rig(Phone(rate), motor)
  rig.calibrate()
  expect rig.driver.calibration == :limited and rig.driver.motor == motor
}

test "so is one whose reserve runs out partway, and it's braked" {
  motor = Motor { continuous_mv: 600, overdrive_ms: 5 }
  var rig = Rig(Phone(rate), motor)
  rig.calibrate()
  expect rig.driver.calibration == :limited and rig.driver.motor == motor
  expect rig.now > rig.samples(100) and rig.vibration() < 5.0
}
