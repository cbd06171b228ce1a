// Plays effects on a simulated phone, and prints what they do to it.

import haptics { Drive, Driver, Effect, Millivolts, Motor, Tick, hold, ramp }
import math { tau }
import ../simulator { Grip, Phone }

const motor = Motor {}
const samples_per_ms = motor.sample_rate / 1000

type Handset {
  driver: Driver,
  phone: Phone = Phone(motor.sample_rate),
  now: Tick = 0,
  coil_mv: Millivolts = 0,
}

// This is what a sample interrupt would do.
fn Handset.run(edit self, ms: Int) {
  for _ in 0..ms * samples_per_ms {
    @coil_mv = @phone.step(@driver.step(@now, @coil_mv))
    @now += 1
  }
}

fn Handset.play(edit self, take effect: Effect) {
  if @driver.play(effect) is some(report) { Console.print("No room for effect {report.id}") }
}

fn tap(id: Int, now: Tick) -> Effect {
  Effect { id, priority: 1, start_by: now + 20 * samples_per_ms, envelope: [hold(100, 10)] }
}

fn bar(phone: Phone) -> Text {
  width = (30.0 * phone.swing_mv() / F64(motor.full_emf_mv)).round().to_int_clamped(0, 32)
  "|" + "#".repeat(width)
}

fn compare_clicks() {
  Console.print("  ms  {"A tap from this driver".pad_end(34)}20 ms of a plain sine wave")
  var handset = Handset { driver: Driver(motor) }, plain = Phone(motor.sample_rate)
  handset.play(tap(1, 0))
  for ms in 0..=72 by 3 {
    Console.print("{"{ms}".pad_start(4)}  {bar(handset.phone).pad_end(34)}{bar(plain)}")
    handset.run(3)
    for now in ms * samples_per_ms..handset.now { _ = plain.step(plain_drive(now)) }
  }
}

fn plain_drive(now: Tick) -> Drive {
  if now >= 20 * samples_per_ms { return :float }
  angle = tau * F64(motor.resonance_hz) * F64(now) / F64(motor.sample_rate)
  :apply((F64(motor.full_drive_mv) * angle.sin()).to_int() else panic("a sine is finite"))
}

const conditions: List<(Text, F64, Grip)> = [
  ("on a desk", 25.0, 0.0),
  ("in a fist", 30.0, 1.0),
  ("in a hot car", 75.0, 0.0),
  ("on a ski lift", -15.0, 0.8),
]

fn follow_resonance() {
  Console.print("\nPhone          Spring     Estimate before and after each of three taps")
  var handset = Handset { driver: Driver(motor) }
  for (place, celsius, grip) in conditions {
    handset.phone = Phone(motor.sample_rate, celsius: celsius)
    handset.phone.grip = grip
    var line = "{place.pad_end(15)}{handset.phone.resonance_hz().to_fixed(1)} Hz"
    line.add("   {estimate(handset.driver)}")
    for id in 0..3 {
      handset.play(tap(id, handset.now))
      handset.run(100)
      line.add(" > {estimate(handset.driver)}")
    }

    Console.print(line)
  }
}

fn estimate(driver: Driver) -> Text { (F64(driver.resonance_millihertz()) / 1000.0).to_fixed(1) }

fn compete() {
  Console.print("\n  ms  Competing effects")
  ringtone = Effect { id: 0, start_by: 0, envelope: [ramp(0, 60, 100), ramp(60, 0, 100)] }
  alarm = Effect { id: 2, priority: 9, start_by: 1000 * samples_per_ms, envelope: [hold(100, 80)] }
  script = [
    (0, "a ringtone", ringtone),
    (50, "a tap over the ringtone", tap(1, 50 * samples_per_ms)),
    (250, "an alarm", alarm),
    (270, "a tap under the alarm", tap(3, 270 * samples_per_ms)),
  ]

  var handset = Handset { driver: Driver(motor) }
  for ms in 0..400 {
    time = "{ms}".pad_start(4)
    for (due_ms, name, effect) in script {
      if due_ms == ms {
        Console.print("{time}  {name} is asked for")
        handset.play(effect)
      }
    }

    handset.run(1)
    while handset.driver.next_report() is some(report) {
      Console.print("{time}  {script[report.id].1} was {report.outcome.name.replace("_", " ")}")
    }
  }
}

fn main() {
  compare_clicks()
  follow_resonance()
  compete()
}
