import ../simulator { Phone, Physics }

// Runs a calibrator on a simulated motor, and returns its verdict and the steps that it took.
fn calibrate(motor: Motor, take phone: Phone) -> (Verdict, Int) {
  var calibrator = Calibrator(motor), limiter = Limiter(motor), coil_mv: Millivolts = 0, now = 0
  loop {
    limiter.cool_to(now)
    match calibrator.step(coil_mv, motor, limiter) {
      :end(verdict) => return (verdict, now + 1)
      :send(mv) => coil_mv = phone.step(limiter.admit(now, i32(mv)))
    }

    now += 1
  }
}

test "the default motor is measured in under a second" {
  (verdict, steps) = calibrate(Motor {}, Phone(24_000))
  expect verdict is :found(motor)
    and (motor.resonance_hz, motor.rise_ms) == (170, 20)
    and 735 < motor.full_emf_mv < 770
  expect steps < 24_000
}

test "a motor that rises too slowly uses up the two seconds" {
  physics = Physics { quality_factor: 200.0, newtons_per_amp: 0.3 }
  expect calibrate(Motor {}, Phone(24_000, physics)) == (:not_found, 48_000)
}

test "a pulse that the limits would weaken is never begun" {
  motor = each(Motor { max_mv: 1599 }, Motor { continuous_mv: 1599, overdrive_ms: 0 })
  expect calibrate(motor, Phone(24_000)) == (:limited, 1)
}

test "limits that just allow the full drive are enough" {
  motor = Motor { max_mv: 1600, continuous_mv: 1600, overdrive_ms: 0 }
  expect calibrate(motor, Phone(24_000)).0 is :found(_)
}
