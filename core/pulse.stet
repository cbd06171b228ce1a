// The drive for one half cycle: a trapezoid over its middle three fifths.
//
//           ______
//     |____/      \____|____        ____|
//     |                |    \______/    |
//     crossing         crossing         crossing
//
// The pauses are for listening, and cost little force, since the weight is slowest there. The
// sloped edges take the audible buzz out of a square wave.

import ./units { HalfPeriod, Millivolts, Tick, subticks }

const gain_scale = 1 << 32

// The times are in subticks.
pub type Pulse { pub readonly start: Int, pub readonly end: Int, edge: Int, gain: Int }

// The time from a crossing to a pulse, and from the pulse to the next crossing.
pub fn margin(half_period: HalfPeriod) -> Int { half_period / 5 }

pub fn Pulse.new(start: Int, half_period: HalfPeriod, peak_mv: Millivolts) -> Pulse {
  edge = half_period / 10
  end = start + half_period - 2 * margin(half_period)
  Pulse { start, end, edge, gain: peak_mv * gain_scale / edge }
}

pub fn Pulse.silent() -> Pulse { Pulse { start: 0, end: 0, edge: 0, gain: 0 } }

// The voltage at the middle of a sample. This is the inner loop, so `new` has done the dividing.
pub fn Pulse.millivolts(self, now: Tick) -> Millivolts {
  middle = now * subticks + subticks / 2
  depth = min(middle - @start, @end - middle).clamp(0, @edge)
  depth * @gain / gain_scale
}
