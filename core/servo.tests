import ../simulator { Phone, Physics }

// A servo that's wired to a simulated motor, with no mixer.
data Loop {
  servo: Servo = Servo(Motor {}),
  limiter: Limiter = Limiter(Motor {}),
  phone: Phone,
  now: Tick = 0,
  coil_mv: Millivolts = 0,
}

fn Loop.run(edit self, strength: Strength?, ms: Int) {
  @servo.wake()
  for _ in 0..ms * 24 {
    @servo.sense(@now, @coil_mv)
    @limiter.cool_to(@now)
    if @servo.is_pulse_due(@now) { @servo.begin_pulse(@now, strength, @limiter) }
    mv = if @now < @servo.pulse.until { @servo.pulse.millivolts(@now) } else { 0 }
    @coil_mv = @phone.step(@limiter.admit(@now, mv))
    @now += 1
  }
}

fn Loop.frequency_error(self) -> F64 {
  hz = 24_000.0 * 128.0 / F64(@servo.resonance.half_period)
  (hz / @phone.resonance_hz() - 1.0).abs()
}

test "the resonance is found within 40 ms, anywhere in its range" {
  var rig = Loop { phone: Phone(24_000, Physics { resonance_hz: F64(each(129..=212)) }) }
  rig.run(each(20, 100), 40)
  expect rig.frequency_error() < 0.01
}

test "a strength is reached in 15 ms, held, and stopped in 15 ms" {
  var rig = Loop { phone: Phone(24_000) }
  strength = each(10, 50, 100)
  rig.run(strength, 15)
  for _ in 0..100 {
    expect 0.9 < rig.phone.swing_mv() / (7.5 * F64(strength)) < 1.1
    rig.run(strength, 1)
  }

  rig.run(none, 15)
  expect rig.servo.stage == :asleep and rig.phone.swing_mv() < 30.0
}

test "the estimate follows a grip that tightens during a buzz" {
  var rig = Loop { phone: Phone(24_000) }
  rig.run(80, 50)
  rig.phone.grip = 1.0
  expect rig.frequency_error() > 0.07
  rig.run(80, 20)
  expect rig.frequency_error() < 0.01
}
