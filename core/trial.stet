// One measurement of the motor, and the figures that two of them give if they agree.

import ./climb { Plateau }
import ./motor { Hertz, Motor, Rating, TimeConstant }
import ./response { Swing }
import ./servo { Servo }
import ./units { HalfPeriod, subticks }

// No calibration has time to measure anything larger.
type Measure = Int where 0 <= it <= 1 << 32

// The rise time is in subticks.
pub data Trial { half_period: HalfPeriod, swing: Swing, rise: Measure }

// This is none if the swing rose too little, or stayed too near the noise, to be trusted.
pub fn Trial.of(half_period: HalfPeriod, from: Swing, plateau: Plateau, noise_mv: u16) -> Trial? {
  if plateau.swing < max(2 * from, 24 * Int(noise_mv)) { return none }

  rise = try Measure.of((try plateau.rise.checked_mul(half_period)) / 100)
  Trial { half_period, swing: plateau.swing, rise }
}

// If one trial is right, the mean of two that agree is well within each figure's tolerance.
pub fn Trial.agrees_with(self, other: Trial) -> Bool {
  is_within(@half_period, other.half_period, 1)
    and is_within(@swing, other.swing, 4)
    and is_within(@rise, other.rise, 10)
}

fn is_within(a: Measure, b: Measure, percent: u8) -> Bool {
  100 * (a - b).abs() <= Int(percent) * min(a, b)
}

// Only the three figures differ, the spring is in range, and a new driver would take them.
pub spec fn is_measured(measured: Motor, motor: Motor) -> Bool {
  Motor { resonance_hz, full_emf_mv, rise_ms, .. } = measured
  measured == Motor { ..motor, resonance_hz, full_emf_mv, rise_ms }
    and motor.resonance_hz / 2 <= resonance_hz <= 2 * motor.resonance_hz
    and Servo(measured).has_time_to_listen()
}

// The motor with the mean figures of two trials. That's none if the spring is outside the range
// that was to be searched, or if a new driver would refuse the figures.
pub fn measured_motor(motor: Motor, first: Trial, second: Trial) -> Motor? {
  claim if result is some(measured) { is_measured(measured, motor) }

  per_second = motor.sample_rate * subticks
  resonance_hz = try Hertz.of(rounded(per_second, first.half_period + second.half_period))
  full_emf_mv = try Rating.of(rounded(first.swing + second.swing, 2))
  rise_ms = try TimeConstant.of(rounded(500 * (first.rise + second.rise), per_second))
  if resonance_hz < motor.resonance_hz / 2 or resonance_hz > 2 * motor.resonance_hz { return none }

  measured = Motor { ..motor, resonance_hz, full_emf_mv, rise_ms }
  if Servo(measured).has_time_to_listen() { measured } else { none }
}

inline fn rounded(dividend: Int, divisor: Int) -> Int { (dividend + divisor / 2) / divisor }
