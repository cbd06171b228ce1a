// Calibrations that don't end as calibrated: what interrupts one, and how the weight is braked
// afterwards, even on a motor that the figures don't describe.

import haptics { Driver, Effect, Motor, hold }
import random { Rng }
import ../simulator { Grip, Phone, Physics }
import ./rig as rigs { Rig, rate, strong_motor }

type Interruption = tap | stop | skip

fn interrupt(edit rig: Rig, how: Interruption) {
  match how {
    :tap => rig.buzz(1)
    :stop => rig.driver.stop_calibrating()
    :skip => {
      rig.skip(1)
      rig.step()
    }
  }

  expect rig.driver.calibration == :interrupted and rig.driver.motor == Motor {}
}

test "a tap, a stop or a skipped sample interrupts a calibration, and the weight is braked" {
  var rig = Rig()
  how = each(Interruption.all)
  rig.driver.calibrate()
  rig.run(30)
  interrupt(edit rig, how)
  rig.run(49)
  expect rig.vibration() < 5.0 and rig.watch(100).highest < 5.0
  expect rig.driver.calibration == :interrupted and rig.driver.motor == Motor {}
  expect rig.driver.is_idle() and rig.reports == if how is :tap { [(1, :played)] } else { [] }
}

test "at any moment of a calibration, a tap begins within a cycle and stops sharply" {
  set_time_limit(120s)

  var rig = Rig()
  rig.calibrate_to_each_moment()
  rig.play(Effect { id: 1, start_by: rig.now + rig.samples(6), envelope: [hold(100, 10)] })
  expect rig.driver.calibration == :interrupted
  expect 90.0 < rig.watch(28).highest < 115.0
  expect rig.vibration() < 5.0 and rig.reports == [(1, :played)]
}

test "a tap that interrupts a calibration stops sharply, however warm or held the phone is" {
  var rig = Rig(Phone(rate, celsius: each(-20.0, 85.0)))
  rig.phone.grip = each(0.0, 1.0)
  rig.calibrate_for(1 + 97 * each(0..60))
  rig.play(Effect { id: 1, start_by: rig.now + rig.samples(6), envelope: [hold(100, 10)] })
  rig.run(28)
  expect rig.driver.calibration == :interrupted
  expect rig.vibration() < 5.0 and rig.reports == [(1, :played)]
}

test "at any moment of a calibration, a stop leaves only braking" {
  set_time_limit(120s)

  var rig = Rig()
  rig.calibrate_to_each_moment()
  interrupt(edit rig, :stop)
  at_the_stop = rig.vibration()
  expect rig.watch(20).highest < at_the_stop + 3.0
  expect rig.vibration() < 5.0 and rig.driver.is_idle()
}

test "an effect interrupts a calibration even if it has expired or finds no room" {
  var driver = Driver(Motor {}, each(0, 16))
  driver.calibrate()
  _ = driver.step(10, 0)
  _ = driver.play(Effect { id: 1, start_by: each(0, 1000), envelope: [hold(100, 10)] })
  expect driver.calibration == :interrupted
}

test "before its first step, a calibration survives a gap, and gives way at once" {
  var rig = Rig()
  rig.driver.calibrate()
  rig.skip(each(1, 100_000))
  match each(Interruption.all) {
    :skip => {
      rig.run_until_idle()
      expect rig.driver.calibration == :calibrated
    }
    :stop => {
      interrupt(edit rig, :stop)
      rig.step()
      expect rig.driver.is_idle() and rig.is_silent_since(0)
    }
    :tap => {
      interrupt(edit rig, :tap)
      rig.step()
      expect rig.sent.last() != 0
    }
  }
}

test "a cancel or a report spares a calibration, and a late stop or tap changes nothing" {
  var rig = Rig(Phone(rate), Motor { rise_ms: 30 })
  rig.driver.stop_calibrating()
  expect rig.driver.calibration == :none_yet and rig.driver.is_idle()

  rig.driver.calibrate()
  while rig.driver.calibration is :running {
    rig.driver.cancel(0)
    rig.step()
  }

  rig.driver.stop_calibrating()
  rig.buzz(1)
  rig.skip(1)
  rig.run_until_idle()
  expect rig.driver.calibration == :calibrated and rig.driver.motor.rise_ms == 20
}

fn spring(resonance_hz: F64) -> Rig { Rig(Phone(rate, Physics { resonance_hz })) }

// The current that's left in the coil can add a few millivolts.
fn expect_no_rise(edit rig: Rig, ms: Int) {
  most = rig.percent(rig.phone.swing_mv() + 20.0)
  expect rig.watch(ms).highest <= most
}

test "a 300 Hz spring only dies down, at whichever millisecond its calibration is stopped" {
  set_time_limit(120s)

  var rig = spring(300.0)
  rig.calibrate_for(24 * each(1..=380))
  rig.driver.stop_calibrating()
  expect_no_rise(edit rig, 100)
  expect rig.phone.swing_mv() < 20.0 and rig.driver.is_idle()
}

test "a quick spring that a calibration doesn't find only dies down" {
  var rig = spring(each(400.0, 510.0))
  rig.calibrate_until_it_ends()
  expect rig.driver.calibration == :not_found
  expect_no_rise(edit rig, 100)
  expect rig.phone.swing_mv() < 20.0 and rig.driver.is_idle()
}

test "a stopped calibration's spring is braked, if it's near the figure" {
  var rig = spring(each(120.0, 170.0, 235.0))
  rig.calibrate_for(24 * 200)
  rig.driver.stop_calibrating()
  stopped_at = rig.now
  rig.run_until_idle()
  expect rig.now - stopped_at <= rig.samples(40) and rig.vibration() < 5.0
}

test "a stopped calibration is braked on a motor four times as strong as its figures say" {
  var rig = Rig(Phone(rate, strong_motor))
  rig.calibrate_for(1 + 97 * each(0..60))
  rig.driver.stop_calibrating()
  expect_no_rise(edit rig, 30)
  expect rig.driver.is_idle() and rig.vibration() < 5.0
}

test "the braking after a stopped calibration leaves the estimate alone, and a buzz then moves it" {
  var rig = spring(190.0)
  estimate = rig.driver.resonance_millihertz()
  expect estimate / 1000 == 170
  rig.driver.calibrate()
  for now in 0..rig.samples(300) {
    if now == rig.samples(200) { rig.driver.stop_calibrating() }
    rig.step()
    expect rig.driver.resonance_millihertz() == estimate
  }

  expect rig.driver.calibration == :interrupted and rig.driver.is_idle()
  rig.buzz(1, ms: 100)
  rig.run(100)
  expect 188_100 <= rig.driver.resonance_millihertz() <= 191_900
}

test "a spring that's too slow to find or to follow is left to ring down" {
  var rig = spring(75.0)
  rig.calibrate_until_it_ends()
  ended_at = rig.now
  expect rig.driver.calibration == :not_found
  rig.run_until_idle()
  expect rig.now - ended_at <= rig.samples(70) and rig.vibration() > 50.0
  rig.run(100)
  expect rig.is_silent_since(ended_at - 1)
}

test "a still start that interrupts a calibration doesn't drive the spring up before it begins" {
  var rig = spring(300.0)
  rig.calibrate_for(24 * each(47, 100))
  envelope = [hold(0, 100), hold(60, 10)]
  rig.play(Effect { id: 1, start_by: rig.now + rig.samples(200), envelope, still_start: true })
  expect_no_rise(edit rig, 100)
  expect rig.vibration() < 5.0
}

// After an effect, too, a dead sensor leaves the driver to brake by its estimate.
test "a calibration whose sensor dies is still braked" {
  var rig = Rig()
  rig.driver.calibrate()
  for _ in 0..each(3000, 9000) + 29 * each(0..60) { rig.step() }
  expect rig.vibration() > 50.0

  rig.run_with_sensor(35, _ => 0)
  expect rig.driver.calibration == :not_found and rig.driver.is_idle()
  expect rig.vibration() < 15.0
}

type Ending = stop | skip | still_start | its_own

// The springs run from far under the range that's searched to far over it, and the strongest motor
// answers a pulse four times as much as the figures say.
fn any_rig(edit rng: Rng) -> Rig {
  sensor_noise_mv = u16(rng.between(0, 8))
  physics = Physics {
    resonance_hz: 50.0 * F64(14.0).pow(rng.float()),
    quality_factor: 10.0 + 30.0 * rng.float(),
    newtons_per_amp: 0.5 + 1.1 * rng.float(),
    sensor_noise_mv,
  }

  motor = Motor {
    sample_rate: [8000, 24_000, 48_000][rng.below(3)],
    drift_percent: rng.between(0, 25),
    continuous_mv: rng.between(500, 1500),
    overdrive_ms: u16(rng.between(1, 100)),
    noise_mv: max(sensor_noise_mv, 4),
  }

  var rig = Rig(Phone(motor.sample_rate, physics, -20.0 + 105.0 * rng.float()), motor)
  rig.phone.grip = Grip.of(rng.float()) else panic("a float is from 0 to 1")
  rig
}

test "however a calibration of any motor ends, the braking doesn't drive it up" (seed: u64) {
  set_time_limit(120s)

  var rng = random.new(seed), rig = any_rig(edit rng)
  ending = each(Ending.all)
  samples = if ending is :its_own { 1 << 20 } else { 1 + rng.below(1 << rng.between(7, 13)) }
  rig.calibrate_for(samples)
  match ending {
    :stop | :its_own => rig.driver.stop_calibrating()
    :skip => rig.skip(1 << rng.below(8))
    :still_start => {
      start_by = rig.now + rig.samples(200)
      rig.play(Effect { id: 1, start_by, envelope: [hold(0, 1)], still_start: true })
    }
  }

  expect_no_rise(edit rig, 100)
}

fn lose_samples(seed: u64) {
  var rng = random.new(seed), rig = any_rig(edit rng)
  rig.calibrate_for(1 + rng.below(1 << rng.between(7, 13)))
  (share, longest) = (1.0 / F64(1 << rng.between(2, 8)), 1 << rng.below(8))
  (at_first, until) = (rig.phone.swing_mv(), rig.now + rig.samples(100))
  rig.skip(1)
  while rig.now < until {
    rig.step()
    expect rig.phone.swing_mv() <= at_first + 20.0
    if rng.chance(share) { rig.skip(rng.between(1, longest)) }
  }
}

test "the braking after a calibration drives no motor up while samples are being lost" (seed: u64) {
  lose_samples(seed)
}

test "after a calibration, a slow spring isn't driven up if its first crossing is skipped" {
  lose_samples(12_498_978_935_618_746_550)
}
