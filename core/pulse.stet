// The drive for one half cycle: a trapezoid over its middle three fifths.
//
//           ______
//     |____/      \____|____        ____|
//     |                |    \______/    |
//     crossing         crossing         crossing
//
// The pauses are for listening, and cost little force, since the weight is slowest there. The
// sloped edges take the audible buzz out of a square wave.

import ./units { HalfPeriod, Millivolts, Tick, Time, first_tick, is_toward, last_start, subticks }

const gain_scale = 1 << 32

// Where a pulse starts or ends, in subticks. It's half a sample early, so that each tick finds the
// voltage at its middle.
type Bound = Int where -subticks <= it <= 1 << 61

type Edge = Int where 0 <= it <= 1 << 18
type Gain = Int where -(1 << 42) <= it <= 1 << 42

pub type Pulse {
  pub readonly until: Int,  // The first tick after the pulse.
  start: Bound,
  end: Bound,
  edge: Edge,
  gain: Gain,
  pub readonly peak_mv: ProofOnly<Millivolts>,
}
  claim is_toward(@gain, @peak_mv * gain_scale)
  claim is_toward(@edge * @gain, @peak_mv * gain_scale)
  claim (@edge * @gain - @peak_mv * gain_scale).abs() <= @edge
  claim if @peak_mv != 0 { @edge > 0 and @end < @until * subticks }
  claim @end - @start <= 1 << 21
  claim @until == 0 or @level_until() <= @until

// The time from a crossing to a pulse, and from the pulse to the next crossing.
pub fn margin(half_period: HalfPeriod) -> Int { half_period / 5 }

pub fn Pulse.new(start: Time, half_period: HalfPeriod, peak_mv: Millivolts) -> Pulse {
  proved require start <= last_start

  edge = half_period / 10
  end = start + half_period - 2 * margin(half_period)
  Pulse {
    until: first_tick(end),
    start: start - subticks / 2,
    end: end - subticks / 2,
    edge,
    gain: peak_mv * gain_scale / edge,
    peak_mv: proof_only(peak_mv),
  }
}

pub fn Pulse.silent() -> Pulse {
  Pulse { until: 0, start: 0, end: 0, edge: 0, gain: 0, peak_mv: proof_only(0) }
}

// The voltage at the middle of a sample, which is 0 outside the pulse. This is the inner loop, so
// `new` has done the dividing.
pub inline fn Pulse.millivolts(self, now: Tick) -> i32 {
  claim is_toward(result, @peak_mv)
  claim if @is_level(now) { (result - @peak_mv).abs() <= 1 }
  claim if now >= @until { result == 0 }

  if @is_level(now) { return i32(@edge * @gain / gain_scale) }
  i32(max(@depth(now), 0) * @gain / gain_scale)
}

pub inline fn Pulse.is_level(self, now: Tick) -> Bool { @depth(now) >= @edge }

// The first tick of the falling edge.
pub inline fn Pulse.level_until(self) -> Int { (@end - @edge) / subticks + 1 }

inline fn Pulse.depth(self, now: Tick) -> Int {
  min(now * subticks - @start, @end - now * subticks)
}
