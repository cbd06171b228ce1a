// Estimates the spring's natural frequency from the time between zero crossings.

import ./crossing { Crossing }
import ./motor { Motor, nominal_half_period }
import ./units { HalfPeriod, Time }

// What it takes to time a half cycle from a crossing.
pub data Mark { is_rising: Bool, time: Time }

pub type Resonance {
  pub readonly half_period: HalfPeriod,
  pub readonly shortest: HalfPeriod,
  pub readonly longest: HalfPeriod,
  pub readonly previous: Mark? = none,
}
  claim @shortest <= @half_period <= @longest

pub fn Resonance.new(motor: Motor) -> Resonance {
  nominal = nominal_half_period(motor)
  Resonance {
    half_period: nominal,
    shortest: nominal * 100 / (100 + motor.drift_percent),
    longest: nominal * 100 / (100 - motor.drift_percent),
  }
}

// Moves the estimate halfway to the time since the previous crossing, if that can have been one
// half cycle. Halfway lets a single click find most of a change in grip.
pub fn Resonance.observe(edit self, crossing: Crossing) {
  // The first crossing after a missing one has nothing to be timed from.
  claim if old @previous is none { @half_period == old @half_period }

  mark = Mark { is_rising: crossing.is_rising, time: crossing.time }
  previous = replace(edit @previous, mark) else return
  measured = crossing.time - previous.time
  if crossing.is_rising != previous.is_rising and @shortest <= measured <= @longest {
    @half_period = (@half_period + measured) / 2
  }
}

// Keeps the estimate, but won't time the next crossing from the previous one.
pub fn Resonance.lose_track(edit self) { @previous = none }
