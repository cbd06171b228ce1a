// Random calls, against a model of how a calibration may stand and what it may change.

import haptics { Calibration, Motor, NoTimeToListen, NotIdle }
import random { Rng }
import ../simulator { Phone, Physics }
import ./rig as rigs { Rig }

type Checked { rig: Rig, motor: Motor, stands: Calibration = :none_yet, first_step: Int? = none }

fn Checked.interrupt(edit self) {
  if @stands is :running { @stands = :interrupted }
}

fn Checked.calibrate(edit self) {
  if not @rig.driver.is_idle() {
    expect @rig.driver.calibrate() fails NotIdle {}
    return
  }

  @rig.driver.calibrate()
  (@stands, @first_step) = (:running, none)
}

// Only the sensor and the limits decide when a calibration ends by itself, and how.
fn Checked.step(edit self) {
  now = @rig.now
  if now > @rig.driver.next_tick and @first_step is not none { @interrupt() }

  estimate = @rig.driver.resonance_millihertz()
  @rig.step()
  if @stands is not :running { return }

  first_step = @first_step else now
  @first_step = first_step
  @stands = @rig.driver.calibration
  expect @stands is :running | :calibrated | :limited | :not_found
  expect @stands is not :running or now + 1 - first_step < 2 * @motor.sample_rate
  expect (@rig.sent[now]).abs() <= if @stands is :running { @motor.full_drive_mv } else { 0 }
  if @stands is not :calibrated {
    expect @rig.driver.resonance_millihertz() == estimate
    return
  }

  Motor { resonance_hz, full_emf_mv, rise_ms, .. } = @rig.driver.motor
  expect @motor.resonance_hz / 2 <= resonance_hz <= 2 * @motor.resonance_hz
  @motor = Motor { ..@motor, resonance_hz, full_emf_mv, rise_ms }
  expect @rig.driver.resonance_millihertz() == haptics.Driver(@motor).resonance_millihertz()
}

fn Checked.check(self) {
  expect @rig.driver.calibration == @stands and @rig.driver.motor == @motor
  expect @stands is not :running or not @rig.driver.is_idle()
}

fn wander(edit rng: Rng, motor: Motor) {
  physics = Physics { resonance_hz: F64(motor.resonance_hz) * (0.4 + 1.8 * rng.float()) }
  rig = Rig(Phone(motor.sample_rate, physics), motor) catch NoTimeToListen(_) { return }
  var checked = Checked { rig, motor }
  for id in 0..30 {
    match rng.below(12) {
      0..=3 => checked.calibrate()
      4 => {
        checked.rig.driver.stop_calibrating()
        checked.interrupt()
      }
      5 => {
        checked.rig.buzz(id)
        checked.interrupt()
      }
      6 => checked.rig.skip(1 << rng.below(8))
      else => {
        wild_share = if rng.chance(0.2) { rng.float() } else { 0.0 }
        for _ in 0..rng.below(1 << rng.between(4, 14)) {
          if rng.chance(wild_share) { checked.rig.coil_mv = rng.between(-32_768, 32_767) }
          checked.step()
          checked.check()
        }
      }
    }

    checked.check()
  }
}

test "calibrations keep to their rules, for any calls" (seed: u64) {
  var rng = random.new(seed)
  wander(edit rng, Motor {
    continuous_mv: rng.between(300, 1500),
    overdrive_ms: u16(rng.below(100)),
  })
}

test "calibrations keep to their rules, for any calls on any motor" (seed: u64, motor: Motor) {
  var rng = random.new(seed)
  wander(edit rng, motor)
}
