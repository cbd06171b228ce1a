// The driver gives exactly the plain version's answers.

import haptics { Drive, Driver, Effect, Millivolts, Motor, NoTimeToListen, Segment, Tick, ramp }
import random { Rng }
import ../bench/load
import ../simulator { Phone, Physics }
import ./plain

// Makes each call of both drivers, and compares all that they let a caller see.
type Pair { tuned: Driver, plain: plain.Driver, now: Tick = 0 }

fn Pair.new(motor: Motor, max_effects: Size = 16) -> Pair {
  Pair { tuned: Driver(motor, max_effects), plain: plain.Driver(motor, max_effects) }
}

fn Pair.play(edit self, effect: Effect) {
  expect @tuned.play(effect) == @plain.play(effect)
  expect @tuned.is_idle() == @plain.is_idle()
}

fn Pair.cancel(edit self, id: Int) {
  @tuned.cancel(id)
  @plain.cancel(id)
}

fn Pair.take_report(edit self) -> Bool {
  report = @tuned.next_report()
  expect report == @plain.next_report()
  report is not none
}

fn Pair.step(edit self, coil_mv: Millivolts) -> Drive {
  drive = @tuned.step(@now, coil_mv)
  expect drive == @plain.step(@now, coil_mv)
  expect @tuned.is_idle() == @plain.is_idle() and @tuned.next_tick == @plain.next_tick
  expect @tuned.resonance_millihertz() == @plain.resonance_millihertz()
  @now += 1
  drive
}

test "the driver matches the plain one on a busy phone" {
  tenth = 2000
  var pair = Pair(load.motor), phone = Phone(load.motor.sample_rate), coil_mv: Millivolts = 0
  var cues = load.cues(tenth).reversed()
  for ms in 0..10 * tenth {
    load.handle(edit phone, ms, tenth)
    while cues.last()?.ms == ms and cues.pop() is some(cue) {
      match cue.request {
        :play(effect) => pair.play(effect)
        :cancel(id) => pair.cancel(id)
      }
    }

    for _ in 0..load.samples_per_ms { coil_mv = phone.step(pair.step(coil_mv)) }
    while pair.take_report() {}
  }
}

// Small numbers come up about as often as large ones.
fn any_size(edit rng: Rng, low: Int, high: Int) -> Int {
  rng.between(low, low + ((high - low) >> rng.below(u64(high - low).bit_width() + 1)))
}

// The share of a run's effects that ask for a still start. In half of the runs, none do.
fn any_still_share(edit rng: Rng) -> F64 {
  if rng.chance(0.5) { 0.0 } else { rng.float() }
}

fn any_effect(edit rng: Rng, now: Tick, samples_per_half: Int, still_share: F64) -> Effect {
  longest_ms = if rng.chance(0.02) { Int(u32.max_value()) } else { 60 }
  envelope = List<Segment>.filled_by(any_size(edit rng, 1, 8), _ => {
    from = any_size(edit rng, 0, 100)
    to = if rng.chance(0.5) { from } else { rng.between(0, 100) }
    ramp(from, to, u32(any_size(edit rng, 1, longest_ms)))
  })

  start_by = max(now + any_size(edit rng, -1, 20 * samples_per_half), 0)
  still_start = rng.chance(still_share)
  Effect { id: rng.below(8), priority: u8(85 * rng.below(4)), start_by, envelope, still_start }
}

type Sensor = sound | dead | stuck | noisy | spiky | wild

fn Sensor.read(self, edit rng: Rng, true_mv: Millivolts, level: Millivolts) -> Millivolts {
  match self {
    :sound => true_mv
    :dead => 0
    :stuck => level
    :noisy => (true_mv + rng.between(-12, 12)).clamp(-32_768, 32_767)
    :spiky => if rng.chance(0.05) { level } else { true_mv }
    :wild => rng.between(-32_768, 32_767)
  }
}

// Makes calls at random, on a simulated motor whose sensor and whose caller are both unreliable.
fn wander(edit rng: Rng, motor: Motor) {
  var pair = Pair(motor, any_size(edit rng, 0, 20)) catch NoTimeToListen(_) {
    expect Driver(motor) fails NoTimeToListen {}
    expect plain.Driver(motor) fails NoTimeToListen {}
    return
  }

  physics = Physics { resonance_hz: F64(motor.resonance_hz) * (0.7 + 0.6 * rng.float()) }
  var phone = Phone(motor.sample_rate, physics), coil_mv: Millivolts = 0
  half = motor.sample_rate / (2 * motor.resonance_hz)
  still_share = any_still_share(edit rng)
  if rng.chance(0.2) { pair.now = (1 << 52) - (1 << 45) }

  for _ in 0..100 {
    match rng.below(12) {
      0..=2 => pair.play(any_effect(edit rng, pair.now, half, still_share))
      3 => pair.cancel(rng.below(8))
      4 => _ = pair.take_report()
      5 => while pair.take_report() {}
      6 => pair.now += any_size(edit rng, 1, if rng.chance(0.1) { 1 << 36 } else { half })
      else => {
        sensor = if rng.chance(0.5) { :sound } else { Sensor.all[rng.below(Sensor.all.size)] }
        level = any_size(edit rng, 0, 32_767) * if rng.chance(0.5) { 1 } else { -1 }
        lost_share = if rng.chance(0.2) { 0.2 } else { 0.0 }
        for _ in 0..rng.between(1, min(4 * half, 1000)) {
          if rng.chance(lost_share) { pair.now += 1 }
          coil_mv = phone.step(pair.step(sensor.read(edit rng, coil_mv, level)))
        }
      }
    }
  }

  while pair.take_report() {}
}

test "the driver matches the plain one for any calls" (seed: u64) {
  var rng = random.new(seed)
  wander(edit rng, Motor {})
}

// Rivals, cancels and stalls often come just as an effect ends with a peak that's still owed.
test "the driver matches the plain one for a flurry of short ticks" (seed: u64) {
  var rng = random.new(seed), pair = Pair(Motor {}, rng.between(1, 3))
  var phone = Phone(24_000), coil_mv: Millivolts = 0
  still_share = any_still_share(edit rng)
  for _ in 0..200 {
    match rng.below(8) {
      0..=2 => {
        envelope = List<Segment>.filled_by(rng.between(1, 4), _ => {
          ramp(50 * rng.below(3), 50 * rng.below(3), u32(rng.between(1, 2)))
        })

        (id, priority, start_by) = (rng.below(3), u8(rng.below(3)), pair.now + rng.below(200))
        pair.play(Effect { id, priority, start_by, envelope, still_start: rng.chance(still_share) })
      }
      3 => pair.cancel(rng.below(3))
      4 => pair.now += rng.below(16)
      else => while pair.take_report() {}
    }

    for _ in 0..rng.below(60) { coil_mv = phone.step(pair.step(coil_mv)) }
  }
}

test "the driver matches the plain one on a coil that soon runs hot" (seed: u64) {
  var rng = random.new(seed)
  overdrive_ms = u16(rng.below(4))
  wander(edit rng, Motor { overdrive_ms, continuous_mv: any_size(edit rng, 1, 3000) })
}

test "the driver matches the plain one on a likely motor" (seed: u64) {
  var rng = random.new(seed)
  motor = Motor {
    sample_rate: any_size(edit rng, 8000, 192_000),
    resonance_hz: rng.between(60, 300),
    drift_percent: rng.between(0, 50),
    max_mv: rng.between(1000, 32_767),
    rise_ms: any_size(edit rng, 1, 100),
    settle_us: u16(rng.below(200)),
    noise_mv: u16(any_size(edit rng, 0, 50)),
  }

  wander(edit rng, motor)
}

test "the driver matches the plain one on any motor" (seed: u64, motor: Motor) {
  var rng = random.new(seed)
  wander(edit rng, motor)
}
