// This coil's budget is 8 samples at 100 mV.
const small = Motor { sample_rate: 8000, max_mv: 100, continuous_mv: 10, overdrive_ms: 1 }

test "a voltage over the limit is refused in either direction" {
  var limiter = Limiter(small)
  sign = each(1, -1)
  expect limiter.admit(sign * 101) == :float
  expect limiter.admit(sign * 100) == :apply(sign * 100)
}

test "overdrive runs out, and comes back as the coil cools" {
  var limiter = Limiter(small)
  for _ in 0..8 { expect limiter.admit(100) == :apply(100) }
  expect limiter.admit(100) == :float
  limiter.cool(89)
  expect limiter.admit(100) == :float
  expect limiter.admit(100) == :apply(100)
  limiter.cool(1 << 52)
  expect limiter.heat == 0
}

test "the continuous rating needs no budget" {
  var limiter = Limiter(Motor { ..small, overdrive_ms: 0 })
  for _ in 0..1000 { expect limiter.admit(10) == :apply(10) }
  expect limiter.admit(11) == :float
}

test "an affordable pulse is admitted whole" (motor: Motor, pulses: [(u8, Bool)]) {
  var limiter = Limiter(motor)
  for (extra_samples, is_braking) in pulses {
    samples = 1 + Int(extra_samples)
    mv = limiter.affordable_mv(samples, is_braking)
    for _ in 0..samples { expect limiter.admit(mv) == :apply(mv) }
  }
}

test "pushing leaves enough to brake with" {
  var limiter = Limiter(small)
  for _ in 0..100 { _ = limiter.admit(limiter.affordable_mv(1, false)) }
  expect limiter.affordable_mv(2, false) == 10
  expect limiter.affordable_mv(2, true) == 100
}
