// How the weight answers a pulse. Each half cycle takes its swing a fixed share of the way toward
// the swing that such pulses would hold for ever.
//
// A swing is the peak of the coil's own voltage. A push is the peak of a pulse, and is positive
// along the weight's motion. Both are in millivolts.

import ./motor { Motor, Rating }
import ./units { HalfPeriod, Millivolts, subticks }

const whole = 1 << 20

pub type Swing = Int where 0 <= it <= 1 << 16
type Share = Int where 1 <= it <= whole

type Rise = Int where 2048 <= it <= 1 << 32

pub type Response {
  rise: Rise,  // The motor's rise time, in subticks.
  share: Share,
  pub readonly full_drive_mv: Rating,
  pub readonly full_emf_mv: Rating,
}

pub fn Response.new(motor: Motor, half_period: HalfPeriod) -> Response {
  rise: Rise = motor.rise_ms * motor.sample_rate * subticks / 1000
  share = share_of(half_period, rise)
  Response { rise, share, full_drive_mv: motor.full_drive_mv, full_emf_mv: motor.full_emf_mv }
}

// Follows a change in the estimate of the resonance.
pub fn Response.retune(edit self, half_period: HalfPeriod) { @share = share_of(half_period, @rise) }

// This is close to 1 - exp(-half_period / rise).
fn share_of(half_period: HalfPeriod, rise: Rise) -> Share {
  min((2 * half_period * whole).ceil_div(2 * rise + half_period), whole)
}

// The push that would reach the target in one half cycle. From rest, that's far above the steady
// drive, which is overdrive. Toward rest it's negative, which is braking in opposite phase.
pub fn Response.push_to_reach(self, swing: Swing, target: Swing) -> Int {
  spec steady = target * @full_drive_mv / @full_emf_mv

  claim if swing <= target { result >= steady }
  claim if swing >= target { result <= steady }

  held = swing + divide((target - swing) * whole, @share)
  divide(held * @full_drive_mv, @full_emf_mv)
}

// The swing to expect after a push.
pub fn Response.swing_after(self, swing: Swing, push: Millivolts) -> Swing {
  held = divide(push * @full_emf_mv, @full_drive_mv)
  @believable((swing * (whole - @share) + held * @share) / whole)
}

// A spike on the sensor can look like any swing, and braking for that would start a real one.
pub fn Response.believable(self, swing: Int) -> Swing { swing.clamp(0, 2 * @full_emf_mv) }

// This is `/`. The compiler branches to a quicker division for small positive numbers, and taking
// the sign off first makes that branch predictable.
inline fn divide(dividend: Int, divisor: Int) -> Int {
  quotient = dividend.abs() / divisor
  if dividend < 0 { -quotient } else { quotient }
}
