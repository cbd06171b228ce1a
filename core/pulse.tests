// The height of the trapezoid, at a fraction of the way from one crossing to the next.
fn plain_shape(phase: F64) -> F64 {
  if phase < 0.2 or phase > 0.8 { return 0.0 }
  if phase < 0.3 { return (phase - 0.2) * 10.0 }
  if phase > 0.7 { return (0.8 - phase) * 10.0 }
  1.0
}

type Edge = Int where 52 <= it <= (1 << 21) / 10

test "a pulse is within a millivolt of the plain shape" (edge: Edge, peak: Millivolts, zero: u8) {
  half_period = 10 * edge
  pulse = Pulse(zero + margin(half_period), half_period, peak)
  for now in 0..=half_period / subticks {
    phase = ((F64(now) + 0.5) * 256.0 - F64(zero)) / F64(half_period)
    expect (F64(pulse.millivolts(now)) - F64(peak) * plain_shape(phase)).abs() < 1.01
    expect pulse.millivolts(now).abs() <= peak.abs()
  }
}
