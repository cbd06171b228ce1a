// Keeps the coil within its voltage and its heat budget. Every sample goes out through `admit`.
//
// The budget is a leaky bucket. A sample pours in the square of its voltage, and the square of the
// continuous rating leaks out.

import ./motor { Motor, Rating }
import ./units { Drive, Millivolts, Tick }

// In square millivolts, summed over samples.
pub type Heat = Int where 0 <= it <= 1 << 54
pub type HeatPerSample = Int where 1 <= it <= 1 << 30

pub type Limiter {
  pub readonly max_mv: Rating,
  pub readonly cooling: HeatPerSample,
  pub readonly budget: Heat,
  pub readonly heat: Heat = 0,
}
  claim @heat <= @budget

pub fn Limiter.new(motor: Motor) -> Limiter {
  overdrive_samples = Int(motor.overdrive_ms) * motor.sample_rate / 1000
  Limiter {
    max_mv: motor.max_mv,
    cooling: motor.continuous_mv * motor.continuous_mv,
    budget: motor.max_mv * motor.max_mv * overdrive_samples,
  }
}

// Passes one sample's voltage to the coil if that's safe, and otherwise lets the coil float.
pub fn Limiter.admit(edit self, mv: Millivolts) -> Drive {
  spec sent = result.millivolts()
  spec is_safe = old (mv.abs() <= @max_mv and @heat + mv * mv - @cooling <= @budget)

  claim sent == if is_safe { mv } else { 0 }
  claim @heat == max(old @heat + sent * sent - @cooling, 0)

  heated = @heat + mv * mv - @cooling
  if mv == 0 or mv.abs() > @max_mv or heated > @budget {
    @heat = max(@heat - @cooling, 0)
    return :float
  }

  @heat = max(heated, 0)
  :apply(mv)
}

// Accounts for samples in which the coil floated.
pub fn Limiter.cool(edit self, samples: Tick) {
  claim @heat == max(old @heat - samples * @cooling, 0)

  @heat = Int(max(i128(@heat) - i128(samples) * i128(@cooling), 0))
}

// The highest voltage at which a whole pulse will be admitted, so that a hot coil gets weaker
// pulses and not broken ones. The last quarter of the budget is kept for braking.
pub fn Limiter.affordable_mv(self, samples: Int, is_braking: Bool) -> Millivolts {
  require samples >= 1
  claim 0 <= result <= @max_mv
  claim @heat + samples * (result * result - @cooling) <= @budget

  ceiling = if is_braking { @budget } else { @budget - @budget / 4 }
  spare = max(ceiling - @heat, 0)
  per_sample = @cooling + spare / samples
  if per_sample >= @max_mv * @max_mv { @max_mv } else { per_sample.isqrt() }
}
