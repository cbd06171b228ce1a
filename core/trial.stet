// Measurements of the motor, and the figures that they give once enough of them agree.

import ./climb { Plateau }
import ./motor { Hertz, Motor, Rating, TimeConstant }
import ./response { Swing }
import ./servo { Servo }
import ./units { HalfPeriod, subticks }

// No calibration has time to measure anything larger.
type Measure = Int where 0 <= it <= 1 << 32

// No calibration has time for more trials than this.
type Count = Int where 1 <= it <= 1 << 16

// The mean of some trials in a row that agree. The rise time is in subticks.
pub data Trials { count: Count = 1, half_period: HalfPeriod, swing: Swing, rise: Measure }

// One trial, or none if the swing rose too little to be timed.
pub fn Trials.of(half_period: HalfPeriod, from: Swing, plateau: Plateau) -> Trials? {
  if plateau.swing < max(2 * from, 1) { return none }

  rise = try Measure.of((try plateau.rise.checked_mul(half_period)) / 100)
  Trials { half_period, swing: plateau.swing, rise }
}

// Two trials check each other. A swing that's nearer the noise takes more, to average that out.
pub fn Trials.needed(self, noise_mv: u16) -> Size {
  claim result >= 2

  clear = 56 * Int(noise_mv)
  max((2 * clear * clear).ceil_div(max(@swing * @swing, 1)), 2)
}

// Adds one trial, or starts again from it if it disagrees. However many are needed, one that's
// wrong can only move their mean by a small part of each figure's tolerance.
pub fn Trials.followed_by(self, next: Trials, noise_mv: u16) -> Trials {
  count = Count.of(@count + 1) else return next
  needed = Count.of(@needed(noise_mv)) else return next
  agrees = is_within(@half_period, next.half_period, 1)
    and is_within(@swing, next.swing, 2 * needed)
    and is_within(@rise, next.rise, 5 * needed)
  if not agrees { return next }

  Trials {
    count,
    half_period: mean(@half_period, next.half_period, count),
    swing: mean(@swing, next.swing, count),
    rise: mean(@rise, next.rise, count),
  }
}

inline fn is_within(a: Measure, b: Measure, percent: Int) -> Bool {
  100 * (a - b).abs() <= percent * min(a, b)
}

// Takes one more value into a mean, which is then of `count` values.
fn mean(so_far: Measure, next: Measure, count: Count) -> Measure {
  claim min(so_far, next) <= result <= max(so_far, next)

  rounded(so_far * (count - 1) + next, count)
}

// Only the three figures differ, the spring is in range, and a new driver would take them.
pub spec fn is_measured(measured: Motor, motor: Motor) -> Bool {
  Motor { resonance_hz, full_emf_mv, rise_ms, .. } = measured
  measured == Motor { ..motor, resonance_hz, full_emf_mv, rise_ms }
    and motor.resonance_hz / 2 <= resonance_hz <= 2 * motor.resonance_hz
    and Servo(measured).has_time_to_listen()
}

// The motor with the trials' figures. That's none if the spring is outside the range that was to be
// searched, or if a new driver would refuse the figures.
pub fn measured_motor(motor: Motor, trials: Trials) -> Motor? {
  claim if result is some(measured) { is_measured(measured, motor) }

  per_second = motor.sample_rate * subticks
  resonance_hz = try Hertz.of(rounded(per_second, 2 * trials.half_period))
  full_emf_mv = try Rating.of(trials.swing)
  rise_ms = try TimeConstant.of(rounded(1000 * trials.rise, per_second))
  if resonance_hz < motor.resonance_hz / 2 or resonance_hz > 2 * motor.resonance_hz { return none }

  measured = Motor { ..motor, resonance_hz, full_emf_mv, rise_ms }
  if Servo(measured).has_time_to_listen() { measured } else { none }
}

inline fn rounded(dividend: Int, divisor: Int) -> Int { (dividend + divisor / 2) / divisor }
