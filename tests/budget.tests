// The coil's voltage and heat limits, under storms of effects and callers that do anything.

import haptics { Calibration, Driver, Effect, Millivolts, Motor, NoTimeToListen, Strength, hold }
import math { pi }
import ../simulator { Phone }
import ./rig as rigs { Rig, rate }

// Tries every stretch of samples: the hottest that ends here starts at the lowest running total.
fn is_within_budget(sent: [Millivolts], motor: Motor) -> Bool {
  reserve = motor.max_mv.pow(2) * (Int(motor.overdrive_ms) * motor.sample_rate / 1000)
  var excess = 0, lowest = 0
  for mv in sent {
    excess += mv.pow(2) - motor.continuous_mv.pow(2)
    lowest = min(lowest, excess)
    if mv.abs() > motor.max_mv or excess - lowest > reserve { return false }
  }

  true
}

test "a storm of clicks gets weaker but stays sharp, and the coil stays cool" {
  var rig = Rig(), peak = 0.0
  for id in 0..500 {
    rig.buzz(id)
    rig.run(12)
    peak = rig.vibration()
    rig.run(13)
    expect rig.vibration() < 5.0
  }

  // The cooling of 25 ms pays for four pushes and a brake at a little under 40%.
  expect 30.0 < peak < 40.0
  expect is_within_budget(rig.sent, Motor {})
  expect 40.0 < rig.phone.coil_celsius < 55.0 and rig.frequency_error() < 0.01

  rig.skip(rig.samples(1000))
  rig.buzz(500)
  rig.run(10)
  expect rig.vibration() > 90.0
}

fn storm_of_taps(edit rig: Rig, first_id: Int) {
  for id in first_id..first_id + 334 {
    rig.buzz(id)
    rig.run(30)
  }
}

test "calibrations between two storms share the coil's budget, and lose no report" {
  var rig = Rig(), endings = Set<Calibration>()
  storm_of_taps(edit rig, 0)
  for sample in 0..rig.samples(10_000) {
    if rig.driver.is_idle() { rig.driver.calibrate() }
    if sample % rig.samples(3000) == 0 { rig.buzz(334 + sample / rig.samples(3000)) }
    rig.step()
    endings.add(rig.driver.calibration)
  }

  storm_of_taps(edit rig, 338)
  rig.run_until_idle()
  expect endings.has(:calibrated) and endings.has(:interrupted)
  expect is_within_budget(rig.sent, Motor {})
  expect rig.reports.map(((id, _)) => id) == List.filled_by(672, id => id)
}

test "a calibration that warms the coil leaves it warm" {
  motor = Motor { continuous_mv: 500, overdrive_ms: 30 }
  var rig = Rig(Phone(rate), motor)
  rig.calibrate()
  expect rig.driver.calibration == :calibrated

  rig.calibrate()
  expect rig.driver.calibration == :limited
  storm_of_taps(edit rig, 0)
  expect is_within_budget(rig.sent, motor)
}

type Call =
  | play(u8, Strength, u8, Bool)
  | cancel(u8)
  | sense(Millivolts, u8)
  | swing(i16, u8)
  | sine(u8, u8)
  | skip(u8)
  | calibrate
  | stop_calibrating

fn abuse(motor: Motor, max_effects: Size, calls: [Call]) {
  var driver = Driver(motor, max_effects) catch NoTimeToListen(_) { return }
  var sent = List<Millivolts>(), reported = List<Int>(), ids = 0
  for call in calls {
    match call {
      :play(priority, strength, patience, still_start) => {
        envelope = [hold(strength, 10)]
        effect = Effect { id: ids, priority, start_by: sent.size + patience, envelope, still_start }
        if driver.play(effect) is some(report) { reported.push(report.id) }
        ids += 1
      }
      :cancel(id) => driver.cancel(id)
      :sense(mv, samples) => for _ in 0..samples {
        sent.push(driver.step(sent.size, mv).millivolts())
      }
      :swing(mv, half_cycle) => for at in 0..1000 {
        coil_mv = if at / (Int(half_cycle) + 1) % 2 == 0 { Int(mv) } else { -1 - Int(mv) }
        sent.push(driver.step(sent.size, coil_mv).millivolts())
      }
      :sine(height, half_cycle) => for at in 0..1000 {
        wave = (pi * F64(at) / (F64(half_cycle) + 1.0)).sin()
        coil_mv: Millivolts = (100.0 * F64(height) * wave).to_int() else panic("a sine is finite")
        sent.push(driver.step(sent.size, coil_mv).millivolts())
      }
      :skip(samples) => sent.grow_by(samples, 0)
      :calibrate => if driver.is_idle() { driver.calibrate() }
      :stop_calibrating => driver.stop_calibrating()
    }
  }

  // By then every effect has expired or ended, even on the slowest spring.
  for _ in 0..motor.sample_rate / 4 { sent.push(driver.step(sent.size, 0).millivolts()) }
  while driver.next_report() is some(report) { reported.push(report.id) }
  expect reported.sorted() == List.filled_by(ids, id => id)
  expect is_within_budget(sent, motor)
}

test "any motor stays in budget and reports each effect once" (motor: Motor, calls: [Call]) {
  abuse(motor, 16, calls)
}

test "a driver with little room and reserve stays in budget and reports each effect once" (
  calls: [Call],
) {
  abuse(Motor { overdrive_ms: 2, continuous_mv: 300 }, 2, calls)
}
