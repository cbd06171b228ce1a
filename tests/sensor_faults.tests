// A sensor that fails for a few milliseconds of an effect, and then comes back.

import haptics { Strength }
import random { Rng }
import ./rig as rigs { Fault, Rig, no_fault }

data Felt { peak: F64, when_idle: F64, idle_at: Int }

fn feel(strength: Strength, fault: Fault, ms: u32 = 10) -> Felt {
  var rig = Rig()
  rig.fault = fault
  rig.buzz(1, ms, strength)
  peak = rig.watch_until_idle().highest
  expect rig.reports == [(1, :played)]
  Felt { peak, when_idle: rig.vibration(), idle_at: rig.now }
}

test "a sensor that sticks doesn't turn a gentle tap into a thump" {
  expect feel(10, Fault { from: 26, to: each(121, 49) }).peak <= 20.0
}

test "nor does one stray reading" {
  expect feel(10, Fault { from: 47, to: 47, mv: -10 }).peak <= 20.0
}

test "nor is a full tap overdriven" {
  felt = feel(100, Fault { from: 127, to: 196 })
  expect felt.peak <= 110.0
}

test "fewer than 2 sticks in 100 double a gentle tap" {
  var rng = random.new(1), doubled = 0
  for _ in 0..2000 {
    from = rng.below(240)
    if feel(10, Fault { from, to: from + rng.below(240) }).peak > 20.0 { doubled += 1 }
  }

  expect doubled < 40
}

// A stick or a dropout of up to 10 ms, or one stray reading, in an effect or in its braking.
fn any_fault(edit rng: Rng, effect_ms: Int) -> Fault {
  from = rng.below(24 * (effect_ms + 10))
  match rng.below(3) {
    0 => Fault { from, to: from + rng.below(240) }
    1 => Fault { from, to: from + rng.below(240), mv: 0 }
    else => Fault { from, to: from, mv: rng.between(-3000, 3000) >> rng.below(9) }
  }
}

test "no brief fault makes any effect over a quarter stronger" (seed: u64) {
  var rng = random.new(seed)
  (strength, ms) = (rng.between(5, 100), rng.between(5, 30))
  usual = max(feel(strength, no_fault, u32(ms)).peak, F64(strength))
  for _ in 0..20 {
    expect feel(strength, any_fault(edit rng, ms), u32(ms)).peak < 1.25 * usual
  }
}

test "a tap is braked when a stuck sensor comes back at a crossing" {
  felt = feel(60, Fault { from: 198, to: 337 })
  expect felt.when_idle < 5.0 and felt.idle_at <= 24 * 35 and felt.peak < 65.0
}

test "or when one that read nothing does" {
  felt = feel(10, Fault { from: 270, to: 333, mv: 0 })
  expect felt.when_idle < 5.0 and felt.peak < 12.0
}

// The samples at which the coil's own voltage changes sign, in a tap with a sound sensor.
fn crossings_of(strength: Strength) -> List<Int> {
  var rig = Rig(), found = List<Int>()
  rig.buzz(1, strength: strength)
  while not rig.driver.is_idle() {
    before = rig.phone.emf_mv()
    rig.step()
    if before * rig.phone.emf_mv() < 0.0 { found.push(rig.now) }
  }

  found
}

// Near a crossing, a hard swing reads as faintly as a weight that has stopped.
test "a fault from near any crossing to near another doesn't leave a tap ringing" {
  set_time_limit(120s)

  (strength, mv) = (each(10, 20, 60, 100), each(none, some(0)))
  crossings = crossings_of(strength)
  for index, first in crossings {
    for last in crossings[index + 1..].first_items(3) {
      for from in first - 4..=first + 4 {
        for to in last - 4..=last + 4 {
          expect feel(strength, Fault { from, to, mv }).when_idle < 5.0
        }
      }
    }
  }
}

test "nor does any other, once the sensor is back" (seed: u64) {
  var rng = random.new(seed)
  (strength, ms) = (rng.between(5, 100), rng.between(5, 30))
  for _ in 0..20 {
    fault = any_fault(edit rng, ms)
    felt = feel(strength, fault, u32(ms))
    expect felt.when_idle < 6.0 or felt.idle_at <= fault.to + 1
  }
}
