// This coil's budget is 8 samples at 100 mV.
const small = Motor { sample_rate: 8000, max_mv: 100, continuous_mv: 10, overdrive_ms: 1 }

test "a voltage over the limit is refused in either direction" {
  var limiter = Limiter(small)
  sign: i32 = each(1, -1)
  expect limiter.admit(0, sign * 101) == :float
  expect not limiter.hold(1, 2, sign * 101)
  expect limiter.admit(1, sign * 100) == :apply(sign * 100)
}

test "overdrive runs out, and comes back as the coil cools" {
  var limiter = Limiter(small)
  for now in 0..8 { expect limiter.admit(now, 100) == :apply(100) }
  expect limiter.admit(8, 100) == :float
  expect limiter.admit(98, 100) == :float
  expect limiter.admit(99, 100) == :apply(100)
  limiter.cool_to(1 << 52)
  expect limiter.heat == 0
}

test "the continuous rating needs no budget" {
  var limiter = Limiter(Motor { ..small, overdrive_ms: 0 })
  for now in 0..1000 { expect limiter.admit(now, 10) == :apply(10) }
  expect limiter.admit(1000, 11) == :float
}

test "a hold is refused unless all of it is safe" {
  var limiter = Limiter(small)
  expect not limiter.hold(0, 9, 100) and not limiter.is_holding(0)
  expect limiter.hold(0, 8, 100) and limiter.is_holding(7) and not limiter.is_holding(8)
}

test "a hold leaves the heat of the samples that it lasted for" {
  var held = Limiter(small), stepped = Limiter(small)
  expect held.admit(0, 20) == stepped.admit(0, 20)
  (mv, used) = (i32(each(1, 10, -90)), each(2..=8))
  expect held.hold(2, 8, mv)
  held.release(used)
  for now in 2..used { expect stepped.admit(now, mv) == :apply(mv) }
  stepped.cool_to(used)
  expect held.heat == stepped.heat and held.counted_to == used
}

test "an affordable pulse is admitted whole" (motor: Motor, pulses: [(u8, Bool)]) {
  var limiter = Limiter(motor)
  for (extra_samples, is_braking) in pulses {
    samples = 1 + Int(extra_samples)
    mv = limiter.affordable_push(if is_braking { -40_000 } else { 40_000 }, samples)
    for _ in 0..samples {
      expect limiter.admit(limiter.counted_to, i32(mv)) == :apply(mv)
    }
  }
}

test "pushing leaves enough to brake with" {
  var limiter = Limiter(small)
  for now in 0..100 { _ = limiter.admit(now, i32(limiter.affordable_push(100, 1))) }
  expect limiter.affordable_push(100, 2) == 10 and limiter.affordable_push(7, 2) == 7
  expect limiter.affordable_push(-200, 2) == -100
}
