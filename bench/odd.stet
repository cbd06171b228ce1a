// Times a tiny job and some unusual ones, so that the driver isn't tuned to one load alone.

import haptics { Driver, Effect, Millivolts, Motor, Tick, hold, ramp }
import random

// Prints the best of ten runs of a job, which returns a checksum.
fn time(name: Str, count: Int, unit: Str, job: fn() -> Int fails haptics.NoTimeToListen) {
  var best = 1h, checksum = 0
  for _ in 0..10 {
    start = Clock.monotonic()
    checksum = job()
    best = min(best, Clock.monotonic() - start)
  }

  nanoseconds = (best.float_seconds() * 1e9 / F64(count)).to_fixed(1)
  Console.print("{name.pad_end(36)}{nanoseconds.pad_start(8)} ns a {unit} (checksum {checksum})")
}

fn one_tap(strength: haptics.Strength) -> Int {
  var driver = Driver(Motor {}), now = 0, checksum = 0
  _ = driver.play(Effect { id: 1, start_by: 0, envelope: [hold(strength, 10)] })
  while not driver.is_idle() {
    checksum += driver.step(now, 0).millivolts().abs()
    now += 1
  }

  checksum
}

const steps = 1_000_000

// Keeps some effects playing together, and steps once in every `stride` samples.
fn buzz(motor: Motor, effects: Size, stride: Int, sensor: fn(Tick) -> Millivolts) -> Int {
  var driver = Driver(motor, effects), checksum = 0
  for id in 0..effects {
    _ = driver.play(Effect { id, start_by: 0, envelope: [ramp(100 - id % 100, 60, 10_000_000)] })
  }

  for step in 0..steps {
    checksum += driver.step(step * stride, sensor(step * stride)).millivolts().abs()
    while driver.next_report() is some(report) { checksum += report.id }
  }

  checksum
}

// One effect whose every segment takes a millisecond, so that each pulse has peaks to look for.
fn flutter() -> Int {
  var driver = Driver(Motor {}), checksum = 0
  envelope = List.filled_by(steps / 24 + 1, ms => ramp(ms * 37 % 101, ms * 53 % 101, 1))
  _ = driver.play(Effect { id: 1, start_by: 0, envelope })
  for now in 0..steps { checksum += driver.step(now, 0).millivolts().abs() }
  checksum
}

fn main() {
  var rng = random.new(1)
  noise = List<Millivolts>.filled_by(1 << 16, _ => rng.between(-3000, 3000))
  slow = Motor { sample_rate: 192_000, resonance_hz: 30 }
  quick = Motor { sample_rate: 8000, resonance_hz: 200 }

  time("a new driver and one tap", 1000, "tap", () => {
    var checksum = 0
    for count in 0..1000 { checksum += one_tap(count % 101) }
    checksum
  })

  time("a dead sensor", steps, "step", () => buzz(Motor {}, 1, 1, _ => 0))
  time("a stuck sensor", steps, "step", () => buzz(Motor {}, 1, 1, _ => 500))
  time("a sensor that reads noise", steps, "step", () => {
    buzz(Motor {}, 1, 1, now => noise[now % (1 << 16)])
  })

  time("every other sample lost", steps, "step", () => buzz(Motor {}, 1, 2, _ => 0))
  time("a stall before every step", steps, "step", () => buzz(Motor {}, 4, 50, _ => 0))
  time("500 effects at once", steps, "step", () => buzz(Motor {}, 500, 1, _ => 0))
  time("a segment every millisecond", steps, "step", () => flutter())
  time("30 Hz at 192,000 samples a second", steps, "step", () => buzz(slow, 1, 1, _ => 0))
  time("200 Hz at 8,000 samples a second", steps, "step", () => buzz(quick, 1, 1, _ => 0))
}
