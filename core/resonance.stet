// Estimates the spring's natural frequency from the time between zero crossings.

import ./motor { Motor, nominal_half_period }
import ./units { HalfPeriod }

pub type Resonance {
  pub readonly half_period: HalfPeriod,
  pub readonly shortest: HalfPeriod,
  pub readonly longest: HalfPeriod,
}
  claim @shortest <= @half_period <= @longest

pub fn Resonance.new(motor: Motor) -> Resonance {
  nominal = nominal_half_period(motor)
  Resonance {
    half_period: nominal,
    shortest: nominal * 100 / (100 + motor.drift_percent),
    longest: nominal * 100 / (100 - motor.drift_percent),
  }
}

// Moves the estimate halfway to the time between two crossings, if that can have been one half
// cycle. Halfway lets a single click find most of a change in grip.
pub fn Resonance.observe(edit self, measured: Int) {
  if @shortest <= measured <= @longest { @half_period = (@half_period + measured) / 2 }
}
