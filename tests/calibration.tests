// What a calibration finds, on the simulated motor.

import haptics { Millivolts, Motor, NotIdle }
import math { tau }
import random
import ../simulator { Grip, Phone, Physics }
import ./rig as rigs { Fault, Rig, rate }

// A motor's true figures.
data Truth { hz: F64, mv: F64, rise_ms: F64 }

fn is_right(motor: Motor, truth: Truth) -> Bool {
  (F64(motor.resonance_hz) / truth.hz - 1.0).abs() <= 0.02
    and (F64(motor.full_emf_mv) / truth.mv - 1.0).abs() <= 0.1
    and (F64(motor.rise_ms) / truth.rise_ms - 1.0).abs() <= 0.2
}

data Case { physics: Physics = Physics {}, grip: Grip = 0.0, truth: Truth, stop_ms: Int = 22 }

const cases: List<Case> = [
  Case { truth: Truth { hz: 170.0, mv: 753.0, rise_ms: 19.7 } },
  Case { grip: 1.0, truth: Truth { hz: 183.6, mv: 468.0, rise_ms: 12.2 } },
  Case {
    physics: Physics { resonance_hz: 100.0 },
    truth: Truth { hz: 100.0, mv: 961.0, rise_ms: 25.0 },
    stop_ms: 28,
  },
  Case {
    physics: Physics { resonance_hz: 300.0 },
    truth: Truth { hz: 300.0, mv: 537.0, rise_ms: 14.0 },
  },
  Case {
    physics: Physics { newtons_per_amp: 1.2 },
    truth: Truth { hz: 170.0, mv: 1064.0, rise_ms: 12.3 },
  },
  Case {
    physics: Physics { resonance_hz: 235.0, quality_factor: 12.0, newtons_per_amp: 1.2 },
    truth: Truth { hz: 235.0, mv: 744.0, rise_ms: 8.6 },
  },
]

fn Case.rig(self, motor: Motor = Motor {}) -> Rig {
  var rig = Rig(Phone(rate, @physics), motor)
  (rig.phone.grip, rig.full_mv) = (@grip, @truth.mv)
  rig
}

fn Case.expect_a_sharp_tap(self, edit rig: Rig) {
  rig.buzz(1)
  expect 85.0 <= rig.watch(@stop_ms).highest <= 115.0
  expect rig.vibration() < 5.0 and rig.watch(100 - @stop_ms).highest < 5.0
  expect rig.reports == [(1, :played)]
}

test "a calibration finds the figures that make a tap sharp, for this driver and a later one" {
  case = cases[each(0..6)]
  var rig = case.rig()
  expect rig.driver.calibration == :none_yet
  rig.calibrate()
  expect rig.driver.calibration == :calibrated and is_right(rig.driver.motor, case.truth)
  expect rig.frequency_error() < 0.02
  expect rig.vibration() < 5.0 and rig.reports.is_empty()
  case.expect_a_sharp_tap(edit rig)

  var later = case.rig(rig.driver.motor)
  case.expect_a_sharp_tap(edit later)
}

test "after a calibration, the allowed drift goes by the new resonance" {
  var rig = Rig(Phone(rate, Physics { resonance_hz: 300.0 }))
  rig.calibrate()
  rig.phone.grip = 1.0
  rig.buzz(1, ms: 300, strength: 50)
  rig.run(300)
  expect (F64(rig.driver.resonance_millihertz()) / 324_000.0 - 1.0).abs() < 0.02
}

test "after a calibration, the braking time goes by the new rise time" {
  var rig = Rig(Phone(rate), Motor { rise_ms: 1000 }), noise = random.new(1)
  rig.calibrate()
  rig.buzz(1)
  rig.run_with_sensor(90, _ => noise.between(-3000, 3000))
  expect rig.driver.is_idle()
}

test "until a calibration ends, the driver is busy and keeps its figures and its estimate" {
  var rig = Rig(Phone(rate, Physics { resonance_hz: 190.0 }))
  estimate = rig.driver.resonance_millihertz()
  rig.driver.calibrate()
  while rig.driver.calibration is :running {
    expect not rig.driver.is_idle()
    expect rig.driver.motor == Motor {} and rig.driver.resonance_millihertz() == estimate
    rig.step()
  }

  expect rig.driver.calibration == :calibrated and rig.sent.all(mv => mv.abs() <= 1600)
  expect rig.driver.resonance_millihertz() / 1000 == 190
}

test "a busy driver refuses to calibrate, and sends what it would have" {
  var asked = Rig(), unasked = Rig()
  is_tap = each(true, false)
  if is_tap {
    asked.buzz(1)
    unasked.buzz(1)
  } else {
    asked.driver.calibrate()
    unasked.driver.calibrate()
  }

  asked.run(5)
  while not asked.driver.is_idle() {
    before = asked.driver.calibration
    expect asked.driver.calibrate() fails NotIdle {}
    expect asked.driver.calibration == before
    asked.step()
  }

  unasked.run_until_idle()
  expect asked.sent == unasked.sent and asked.reports == unasked.reports
  expect asked.driver.calibration == if is_tap { :none_yet } else { :calibrated }
}

test "a calibration is limited if the coil can't take the full drive" {
  motor = each(Motor { continuous_mv: 600, overdrive_ms: 0 }, Motor { max_mv: 1000 })
  var rig = Rig(Phone(rate), motor)
  rig.calibrate()
  expect rig.driver.calibration == :limited and rig.driver.motor == motor
}

test "a calibration whose reserve runs out partway is limited, and then braked" {
  motor = Motor { continuous_mv: 600, overdrive_ms: 5 }
  var rig = Rig(Phone(rate), motor)
  rig.calibrate()
  expect rig.driver.calibration == :limited and rig.driver.motor == motor
  expect rig.now > rig.samples(100) and rig.vibration() < 5.0
}

// A phone's figures, worked out from its physics. The coil damps the weight only during
// a pulse, where 90% of its squared speed lies, and a pulse's fundamental is 90% of its peak.
fn truth_of(physics: Physics, phone: Phone, full_drive_mv: Int = 1600) -> Truth {
  coil = physics.newtons_per_amp.powi(2) / physics.ohms / physics.kilograms
  damping = tau * phone.resonance_hz() / physics.quality_factor * (1.0 + phone.grip) + 0.903 * coil
  mv = 0.897 * F64(full_drive_mv) * coil / damping
  Truth { hz: phone.resonance_hz(), mv, rise_ms: 2000.0 / damping }
}

// The second calibration begins while the weight is still ringing from the first.
fn expect_success(physics: Physics, motor: Motor = Motor {}, first_ms: Int = 0) {
  var rig = Rig(Phone(motor.sample_rate, physics), motor)
  rig.driver.calibrate()
  rig.run(first_ms)
  rig.driver.stop_calibrating()
  rig.run_until_idle()

  rig.calibrate()
  truth = truth_of(physics, rig.phone, motor.full_drive_mv)
  expect rig.driver.calibration == :calibrated and is_right(rig.driver.motor, truth)
  rig.full_mv = truth.mv
  expect rig.vibration() < 5.0
}

test "a calibration succeeds at each corner of the promised range, from rest or not" {
  physics = Physics {
    resonance_hz: each(100.0, 300.0),
    quality_factor: each(10.0, 40.0),
    newtons_per_amp: each(0.5, 1.6),
  }

  expect_success(physics, first_ms: each(0, 10, 150))
}

test "a calibration succeeds anywhere inside the promised range" (seed: u64) {
  set_time_limit(120s)

  var rng = random.new(seed)
  physics = Physics {
    resonance_hz: 100.0 + 200.0 * rng.float(),
    quality_factor: 10.0 + 30.0 * rng.float(),
    newtons_per_amp: 0.5 + 1.1 * rng.float(),
  }

  expect_success(physics, first_ms: rng.below(150))
}

// From only two trials, these rise times were now and then over 20% out.
test "a weak motor in a fist is measured through the noise" {
  (resonance_hz, quality_factor, newtons_per_amp) = each((293.6, 12.2, 0.574), (251.5, 10.8, 0.616))
  physics = Physics { resonance_hz, quality_factor, newtons_per_amp, sensor_noise_mv: each(2, 3) }
  var rig = Rig(Phone(rate, physics))
  rig.phone.grip = 1.0
  rig.skip(each(0..100))
  rig.calibrate()
  expect rig.driver.calibration == :calibrated
  expect is_right(rig.driver.motor, truth_of(physics, rig.phone))
}

test "a calibration uses the caller's drive and sample rate, and looks past the allowed drift" {
  (hz, motor) = each(
    (170.0, Motor { full_drive_mv: 800 }),
    (170.0, Motor { sample_rate: 8000 }),
    (235.0, Motor { sample_rate: 192_000 }),
    (170.0, Motor { full_emf_mv: 5, rise_ms: 1 }),
    (85.5, Motor { drift_percent: 0 }),
    (339.0, Motor { drift_percent: 0 }),
    (40.0, Motor { resonance_hz: 30 }),
  )

  expect_success(Physics { resonance_hz: hz }, motor)
}

fn expect_not_found(edit rig: Rig, sensor: fn(Millivolts) -> Millivolts) {
  (motor, estimate) = (rig.driver.motor, rig.driver.resonance_millihertz())
  rig.driver.calibrate()
  rig.run_with_sensor(2000, sensor)
  expect rig.driver.calibration == :not_found

  rig.run_with_sensor(70, sensor)
  expect rig.driver.is_idle() and rig.reports.is_empty()
  expect rig.driver.motor == motor and rig.driver.resonance_millihertz() == estimate
}

test "a spring outside the range isn't found" {
  var rig = Rig(Phone(rate, Physics { resonance_hz: each(20.0, 60.0, 83.0, 345.0, 400.0, 510.0) }))
  expect_not_found(edit rig, mv => mv)
}

test "a spring that a new driver would refuse isn't found" {
  var rig = Rig(Phone(rate, Physics { resonance_hz: 330.0 }), Motor { drift_percent: 50 })
  expect_not_found(edit rig, mv => mv)
}

test "a calibration runs out of time with a noise figure of 24 mV, but not of 20" {
  var enough = Rig(Phone(rate), Motor { noise_mv: 20 })
  enough.calibrate()
  expect enough.driver.calibration == :calibrated

  motor = Motor { noise_mv: 24 }
  var rig = Rig(Phone(rate), motor)
  rig.calibrate_for(47_999)
  expect rig.driver.calibration == :running
  rig.step()
  expect rig.driver.calibration == :not_found and rig.driver.motor == motor
}

test "on a motor that's slow to rise, a calibration runs out of time at 46 times the noise" {
  physics = Physics { resonance_hz: 100.0, quality_factor: 40.0, newtons_per_amp: 0.5 }
  var rig = Rig(Phone(rate, physics), Motor { noise_mv: 19 })
  expect (truth_of(physics, rig.phone).mv / 19.0).round() == 46.0
  rig.calibrate_until_it_ends()
  expect rig.driver.calibration == :not_found and rig.now == 2 * rate
}

test "a calibration finds nothing with a dead, stuck, reversed or humming sensor" {
  var rig = Rig(), angle = 0.0
  fault = each(0..4)
  expect_not_found(edit rig, mv => {
    angle += tau * 200.0 / F64(rate)
    hum = (300.0 * angle.sin()).to_int() else panic("a sine is finite")
    [0, 300, -1 - mv, hum][fault]
  })
}

test "a calibration finds nothing with a sensor that reads at random" (seed: u64) {
  set_time_limit(120s)

  var rig = Rig(), noise = random.new(seed)
  expect_not_found(edit rig, _ => noise.between(-300, 300))
}

const at_235_hz = Case {
  physics: Physics { resonance_hz: 235.0 },
  truth: Truth { hz: 235.0, mv: 627.0, rise_ms: 16.4 },
}

fn Case.expect_no_skew(self, fault: Fault) {
  var rig = @rig()
  rig.fault = fault
  rig.calibrate_until_it_ends()
  if rig.driver.calibration is :calibrated {
    expect is_right(rig.driver.motor, @truth)
  } else {
    expect rig.driver.calibration == :not_found and rig.driver.motor == Motor {}
    expect fault.from < rig.now
  }
}

test "a dropout at any millisecond may fail a calibration, but doesn't skew it" {
  set_time_limit(120s)

  var sound = at_235_hz.rig()
  sound.calibrate()
  for ms in 0..=sound.now / 24 {
    at_235_hz.expect_no_skew(Fault { from: 24 * ms, to: 24 * (ms + 20) - 1, mv: 0 })
  }
}

test "a brief dropout, a stuck sensor or a spike doesn't skew a calibration" (seed: u64) {
  set_time_limit(120s)

  var rng = random.new(seed)
  mv: Millivolts? = match rng.below(3) {
    0 => 0
    1 => none
    else => rng.between(-3000, 3000)
  }

  from = rng.below(11_000)
  at_235_hz.expect_no_skew(Fault { from, to: from + rng.below(1 << rng.below(9)), mv })
}

test "faults that keep coming don't skew a calibration" (seed: u64) {
  set_time_limit(120s)

  var rng = random.new(seed)
  physics = Physics { resonance_hz: 300.0, quality_factor: 10.0, newtons_per_amp: 0.5 }
  var rig = Rig(Phone(rate, physics))
  (is_stuck, share) = (rng.chance(0.5), 1.0 / F64(1 << rng.between(6, 12)))
  rig.driver.calibrate()
  while rig.driver.calibration is :running {
    if not rig.is_sensor_failing() and rng.chance(share) {
      rig.fail_sensor(rng.between(1, 4), if is_stuck { none } else { rng.between(-300, 300) })
    }

    rig.step()
  }

  if rig.driver.calibration is :calibrated {
    expect is_right(rig.driver.motor, truth_of(physics, rig.phone))
  } else {
    expect rig.driver.calibration == :not_found
  }
}

// This would skew every trial alike, so that they agreed.
test "a calibration doesn't take a spike after each pulse for the swing" {
  var rig = Rig()
  rig.driver.calibrate()
  rig.run(1)
  while rig.driver.calibration is :running {
    if rig.sent[rig.now - 7] != 0 and rig.sent[rig.now - 6] == 0 { rig.coil_mv *= 2 }
    rig.step()
  }

  expect rig.driver.calibration == :not_found
}
