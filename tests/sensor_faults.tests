// Effects that are played while the sensor fails, for good or for a few milliseconds. What a fault
// does to a calibration is in calibration.tests.

import haptics { Effect, Strength, hold }
import random { Rng }
import ../simulator { Phone, Physics }
import ./rig as rigs { Fault, Rig, no_fault, rate }

test "with a dead or stuck sensor, the estimate stays put and clicks still play and stop" {
  var rig = Rig(Phone(rate, celsius: 60.0))
  rig.buzz(1, ms: 50)
  rig.run(200)
  learned = rig.driver.resonance_millihertz()
  expect rig.frequency_error() < 0.01

  stuck_mv = each(0, 3, 500, -32_768)
  rig.buzz(2)
  rig.run_with_sensor(10, _ => stuck_mv)
  expect rig.vibration() > 70.0
  rig.run_with_sensor(25, _ => stuck_mv)
  expect rig.vibration() < 10.0 and rig.driver.is_idle()
  expect rig.driver.resonance_millihertz() == learned
  expect rig.reports == [(1, :played), (2, :played)]
}

// This is a limit that README.md gives. The brake keeps to an estimate that the fist has made
// wrong.
test "with a dead sensor, the brake drives up a spring that a fist has shifted" {
  var rig = Rig()
  rig.phone.grip = 1.0
  rig.fail_sensor(rig.samples(1000), 0)
  rig.buzz(1, ms: 100)
  _ = rig.watch_until_reported(1)
  expect rig.vibration().round() == 42.0
  rig.run_until_idle()
  expect rig.vibration().round() == 61.0
}

test "a dropout in the middle of a buzz leaves the estimate alone, and the buzz recovers" {
  var rig = Rig()
  rig.phone.grip = 1.0
  rig.buzz(1, ms: 200)
  for _ in 0..each(1200..1270) { rig.step() }
  learned = rig.driver.resonance_millihertz()
  steady = rig.vibration()

  // Waiting for a lost crossing costs two or three pulses, and a fist takes 15% in each. Over a
  // long dropout the swing sags by a third as well, since the driver can't see what the fist is
  // taking.
  (dropout_ms, weakest) = each((1, 65.0), (2, 65.0), (3, 65.0), (6, 57.0), (30, 47.0))
  rig.run_with_sensor(dropout_ms, _ => 0)
  expect rig.driver.resonance_millihertz() == learned
  for _ in 0..30 {
    rig.run(1)
    expect rig.frequency_error() < 0.01 and rig.vibration() > weakest
  }

  expect (rig.vibration() - steady).abs() < 4.0
}

// A fault of a sample or two is no more than noise, and can cost as much as that does.
test "a sensor that dies or sticks, at any time and for any time, keeps the estimate right" {
  set_time_limit(120s)

  var rig = Rig()
  rig.buzz(1, ms: 100, strength: each(20, 100))
  for _ in 0..each(360..431) { rig.step() }

  samples = each(1, 2, 3, 4, 6, 10, 15, 25, 40, 55, 68, 69, 70, 71, 72, 90, 141)
  rig.fail_sensor(samples, each(some(0), none))
  for _ in 0..samples + 150 {
    rig.step()
    expect rig.frequency_error() < 0.02
  }
}

test "a sensor that reads nonsense can't keep the motor buzzing" (seed: u64) {
  var rig = Rig(), noise = random.new(seed)
  rig.buzz(1)
  rig.run_with_sensor(90, _ => noise.between(-3000, 3000))
  expect rig.driver.is_idle() and rig.reports == [(1, :played)]

  rig.buzz(2, ms: 60)
  rig.run(60)
  expect rig.frequency_error() < 0.01
}

test "a sensor that's noisier than its figure can't keep the motor buzzing through a rest" {
  var rig = Rig(Phone(rate, Physics { sensor_noise_mv: each(6, 3000) }))
  rig.play(Effect { id: 1, start_by: 0, envelope: [hold(100, 10), hold(0, 1000), hold(100, 10)] })
  rig.run(1000)
  expect rig.is_silent_since(rig.samples(80)) and rig.vibration() < 1.0

  rig.run(20)
  expect rig.sent[rig.samples(1000)..].any(mv => mv != 0)
}

// A buzz, and 200 ms into it a tap that asks for a still start.
fn awaiting_a_still_start(strength: Strength) -> Rig {
  var rig = Rig()
  rig.buzz(1, ms: 500, strength, priority: 1)
  rig.run(200)
  start_by = rig.now + rig.samples(200)
  rig.play(Effect { id: 2, priority: 5, start_by, envelope: [hold(60, 10)], still_start: true })
  rig
}

test "a sensor that reads nonsense can't keep a still start waiting" (seed: u64) {
  var rig = awaiting_a_still_start(60), noise = random.new(seed)
  rig.run_with_sensor(100, _ => noise.between(-300, 300))
  expect rig.reports == [(2, :played)]
}

test "a dead or stuck sensor can't keep a still start waiting" {
  var rig = awaiting_a_still_start(100)
  stuck_mv = each(0, 3, 500, -32_768)
  rig.run_with_sensor(100, _ => stuck_mv)
  expect rig.reports == [(2, :played)]
}

data Felt { peak: F64, when_idle: F64, idle_at: Int }

fn feel(strength: Strength, fault: Fault, ms: u32 = 10) -> Felt {
  var rig = Rig()
  rig.fault = fault
  rig.buzz(1, ms, strength)
  peak = rig.watch_until_idle().highest
  expect rig.reports == [(1, :played)]
  Felt { peak, when_idle: rig.vibration(), idle_at: rig.now }
}

test "a sensor that sticks doesn't turn a gentle tap into a thump" {
  expect feel(10, Fault { from: 26, to: each(121, 49) }).peak <= 20.0
}

test "one stray reading doesn't turn a gentle tap into a thump" {
  expect feel(10, Fault { from: 47, to: 47, mv: -10 }).peak <= 20.0
}

test "a sensor that sticks doesn't overdrive a full tap" {
  felt = feel(100, Fault { from: 127, to: 196 })
  expect felt.peak <= 110.0
}

test "fewer than 2 sticks in 100 double a gentle tap" {
  var rng = random.new(1), doubled = 0
  for _ in 0..2000 {
    from = rng.below(240)
    if feel(10, Fault { from, to: from + rng.below(240) }).peak > 20.0 { doubled += 1 }
  }

  expect doubled < 40
}

// A stick or a dropout of up to 10 ms, or one stray reading, in an effect or in its braking.
fn any_fault(edit rng: Rng, effect_ms: Int) -> Fault {
  from = rng.below(24 * (effect_ms + 10))
  match rng.below(3) {
    0 => Fault { from, to: from + rng.below(240) }
    1 => Fault { from, to: from + rng.below(240), mv: 0 }
    else => Fault { from, to: from, mv: rng.between(-3000, 3000) >> rng.below(9) }
  }
}

test "no brief fault makes any effect over a quarter stronger" (seed: u64) {
  var rng = random.new(seed)
  (strength, ms) = (rng.between(5, 100), rng.between(5, 30))
  usual = max(feel(strength, no_fault, u32(ms)).peak, F64(strength))
  for _ in 0..20 {
    expect feel(strength, any_fault(edit rng, ms), u32(ms)).peak < 1.25 * usual
  }
}

test "a tap is braked when a stuck sensor comes back at a crossing" {
  felt = feel(60, Fault { from: 198, to: 337 })
  expect felt.when_idle < 5.0 and felt.idle_at <= 24 * 35 and felt.peak < 65.0
}

test "a tap is braked when a sensor that read nothing comes back at a crossing" {
  felt = feel(10, Fault { from: 270, to: 333, mv: 0 })
  expect felt.when_idle < 5.0 and felt.peak < 12.0
}

// The samples at which the coil's own voltage changes sign, in a tap with a sound sensor.
fn crossings_of(strength: Strength) -> List<Int> {
  var rig = Rig(), found = List<Int>()
  rig.buzz(1, strength: strength)
  while not rig.driver.is_idle() {
    before = rig.phone.emf_mv()
    rig.step()
    if before * rig.phone.emf_mv() < 0.0 { found.push(rig.now) }
  }

  found
}

// Near a crossing, a hard swing reads as faintly as a weight that has stopped.
test "a fault from near any crossing to near another doesn't leave a tap ringing" {
  set_time_limit(120s)

  (strength, mv) = (each(10, 20, 60, 100), each(none, some(0)))
  crossings = crossings_of(strength)
  for index, first in crossings {
    for last in crossings[index + 1..].first_items(3) {
      for from in first - 4..=first + 4 {
        for to in last - 4..=last + 4 {
          expect feel(strength, Fault { from, to, mv }).when_idle < 5.0
        }
      }
    }
  }
}

test "no brief fault leaves an effect ringing, once the sensor is back" (seed: u64) {
  var rng = random.new(seed)
  (strength, ms) = (rng.between(5, 100), rng.between(5, 30))
  for _ in 0..20 {
    fault = any_fault(edit rng, ms)
    felt = feel(strength, fault, u32(ms))
    expect felt.when_idle < 6.0 or felt.idle_at <= fault.to + 1
  }
}
