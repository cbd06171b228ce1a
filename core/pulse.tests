// The height of the trapezoid, at a fraction of the way from one crossing to the next.
fn plain_shape(phase: F64) -> F64 {
  if phase < 0.2 or phase > 0.8 { return 0.0 }
  if phase < 0.3 { return (phase - 0.2) * 10.0 }
  if phase > 0.7 { return (0.8 - phase) * 10.0 }
  1.0
}

type WholeEdge = Int where 52 <= it <= (1 << 21) / 10

test "a pulse is within a millivolt of the plain shape" (
  edge: WholeEdge,
  peak: Millivolts,
  zero: u8,
) {
  half_period = 10 * edge
  start = zero + margin(half_period)
  pulse = Pulse(start, half_period, peak)
  for now in 0..=half_period / subticks {
    phase = ((F64(now) + 0.5) * 256.0 - F64(zero)) / F64(half_period)
    mv = if first_tick(start) <= now < pulse.until { Int(pulse.millivolts(now)) } else { 0 }
    expect (F64(mv) - F64(peak) * plain_shape(phase)).abs() < 1.01
    expect mv.abs() <= peak.abs() and pulse.millivolts(now) == mv
    if pulse.is_level(now) {
      expect pulse.is_level(now + 1) == (now + 1 < pulse.level_until())
    }
  }
}
