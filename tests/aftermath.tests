// The braking after a calibration that didn't finish, on motors that the figures don't describe.

import haptics { Effect, Motor, hold }
import random { Rng }
import ../simulator { Grip, Phone, Physics }
import ./rig as rigs { Rig, rate, strong_motor }

// Calibrates for some samples, or until the calibration ends.
fn calibrating(take rig: Rig, samples: Int) -> Rig {
  rig.driver.calibrate()
  while rig.now < samples and rig.driver.calibration is :running { rig.step() }
  rig
}

fn spring(resonance_hz: F64) -> Rig { Rig(Phone(rate, Physics { resonance_hz })) }

// The current that's left in the coil can add a few millivolts.
fn expect_no_rise(edit rig: Rig, ms: Int) {
  most = rig.percent(rig.phone.swing_mv() + 20.0)
  expect rig.watch(ms).highest <= most
}

test "a 300 Hz spring only dies down, at whichever millisecond its calibration is stopped" {
  set_time_limit(120s)

  var rig = calibrating(spring(300.0), 24 * each(1..=380))
  rig.driver.stop_calibrating()
  expect_no_rise(edit rig, 100)
  expect rig.phone.swing_mv() < 20.0 and rig.driver.is_idle()
}

test "so does one that isn't found" {
  var rig = calibrating(spring(each(400.0, 510.0)), 2 * rate)
  expect rig.driver.calibration == :not_found
  expect_no_rise(edit rig, 100)
  expect rig.phone.swing_mv() < 20.0 and rig.driver.is_idle()
}

test "springs that are nearer the figure are braked" {
  var rig = calibrating(spring(each(120.0, 170.0, 235.0)), 24 * 200)
  rig.driver.stop_calibrating()
  stopped_at = rig.now
  rig.run_until_idle()
  expect rig.now - stopped_at <= rig.samples(40) and rig.vibration() < 5.0
}

test "so is a motor that's four times as strong as its figures say" {
  var rig = calibrating(Rig(Phone(rate, strong_motor)), 1 + 97 * each(0..60))
  rig.driver.stop_calibrating()
  expect_no_rise(edit rig, 30)
  expect rig.driver.is_idle() and rig.vibration() < 5.0
}

test "a still start that interrupts doesn't drive the spring up before it begins" {
  var rig = calibrating(spring(300.0), 24 * each(47, 100))
  envelope = [hold(0, 100), hold(60, 10)]
  rig.play(Effect { id: 1, start_by: rig.now + rig.samples(200), envelope, still_start: true })
  expect_no_rise(edit rig, 100)
  expect rig.vibration() < 5.0
}

type Ending = stop | skip | still_start | its_own

// The springs run from far under the range that's searched to far over it, and the strongest motor
// answers a pulse four times as much as the figures say.
fn any_rig(edit rng: Rng) -> Rig {
  sensor_noise_mv = u16(rng.between(0, 8))
  physics = Physics {
    resonance_hz: 50.0 * F64(14.0).pow(rng.float()),
    quality_factor: 10.0 + 30.0 * rng.float(),
    newtons_per_amp: 0.5 + 1.1 * rng.float(),
    sensor_noise_mv,
  }

  motor = Motor {
    sample_rate: [8000, 24_000, 48_000][rng.below(3)],
    drift_percent: rng.between(0, 25),
    continuous_mv: rng.between(500, 1500),
    overdrive_ms: u16(rng.between(1, 100)),
    noise_mv: max(sensor_noise_mv, 4),
  }

  var rig = Rig(Phone(motor.sample_rate, physics, -20.0 + 105.0 * rng.float()), motor)
  rig.phone.grip = Grip.of(rng.float()) else panic("a float is from 0 to 1")
  rig
}

test "however a calibration of any motor ends, the braking doesn't drive it up" (seed: u64) {
  set_time_limit(120s)

  var rng = random.new(seed)
  (fresh, ending) = (any_rig(edit rng), each(Ending.all))
  samples = if ending is :its_own { 1 << 20 } else { 1 + rng.below(1 << rng.between(7, 13)) }
  var rig = calibrating(fresh, samples)
  match ending {
    :stop | :its_own => rig.driver.stop_calibrating()
    :skip => rig.skip(1 << rng.below(8))
    :still_start => {
      start_by = rig.now + rig.samples(200)
      rig.play(Effect { id: 1, start_by, envelope: [hold(0, 1)], still_start: true })
    }
  }

  expect_no_rise(edit rig, 100)
}

fn lose_samples(seed: u64) {
  var rng = random.new(seed)
  fresh = any_rig(edit rng)
  var rig = calibrating(fresh, 1 + rng.below(1 << rng.between(7, 13)))
  (share, longest) = (1.0 / F64(1 << rng.between(2, 8)), 1 << rng.below(8))
  (at_first, until) = (rig.phone.swing_mv(), rig.now + rig.samples(100))
  rig.skip(1)
  while rig.now < until {
    rig.step()
    expect rig.phone.swing_mv() <= at_first + 20.0
    if rng.chance(share) { rig.skip(rng.between(1, longest)) }
  }
}

test "nor does it if the caller goes on losing samples" (seed: u64) { lose_samples(seed) }

test "even if that hides a slow spring's first crossing" {
  lose_samples(12_498_978_935_618_746_550)
}
