// How effects feel, on the simulated motor.

import haptics { Driver, Effect, Motor, NoTimeToListen, hold, ramp }
import ../simulator { Phone, Physics }
import ./rig as rigs { Rig, rate }

test "even the first click is strong and stops sharply, at any temperature and grip" {
  var rig = Rig(Phone(rate, celsius: each(-20.0, 0.0, 25.0, 50.0, 85.0)))
  rig.phone.grip = each(0.0, 0.5, 1.0)
  for id in 0..5 {
    rig.buzz(id)
    rig.run(10)
    expect rig.vibration() > 75.0
    rig.run(12)
    expect rig.vibration() < 5.0
    rig.run(60)
  }

  expect rig.frequency_error() < 0.01
  expect rig.reports == List.filled_by(5, id => (id, haptics.Outcome.played))
}

test "without the brake, a click rings for 100 ms" {
  var rig = Rig()
  rig.buzz(1)
  rig.run(10)
  for _ in 0..rig.samples(100) { _ = rig.phone.step(:float) }
  expect rig.vibration() > 5.0
}

test "clicks are sharp on other motors and at other sample rates" {
  (sample_rate, hz) = each((8000, 170), (16_000, 100), (44_100, 235), (192_000, 300))
  phone = Phone(sample_rate, Physics { resonance_hz: F64(hz) * each(0.95, 1.05) })
  var rig = Rig(phone, Motor { sample_rate, resonance_hz: hz })
  rig.buzz(1, ms: 40)
  rig.run(40)
  expect 90.0 < rig.vibration() < 110.0 and rig.frequency_error() < 0.01
  rig.run(15)
  expect rig.vibration() < 5.0
}

test "the vibration follows a swell, a rest and a fade" {
  var rig = Rig()
  envelope = [ramp(0, 100, 200), hold(0, 50), ramp(100, 0, 200)]
  rig.play(Effect { id: 1, start_by: 0, envelope })
  for strength in [12.5, 37.5, 62.5, 87.5, 0.0, 87.5, 62.5, 37.5, 12.5, 0.0] {
    rig.run(25)
    expect (rig.vibration() - strength).abs() < 6.0
    rig.run(25)
  }

  expect rig.reports == [(1, :played)]
}

test "a canceled buzz is braked and reported once" {
  var rig = Rig()
  rig.buzz(1, ms: 60_000)
  rig.run(50)
  rig.driver.cancel(1)
  rig.run(12)
  rig.driver.cancel(1)
  rig.step()
  expect rig.vibration() < 5.0 and rig.reports == [(1, :cut_short)]
}

test "a click that has expired never reaches the coil" {
  var rig = Rig()
  rig.buzz(1, ms: 30, strength: 0, priority: 9)
  rig.buzz(2)
  rig.run(100)
  rig.play(Effect { id: 3, start_by: rig.now - 1, envelope: [hold(100, 10)] })
  rig.run(100)
  expect rig.is_silent_since(0)
  expect rig.reports == [(2, :dropped), (1, :played), (3, :dropped)]
}

test "a resting motor starts on the very next sample" {
  var rig = Rig()
  rig.run(each(0, 7))
  rig.play(Effect { id: 1, start_by: rig.now, envelope: [hold(100, 10)] })
  rig.step()
  expect rig.sent.last() != 0
}

test "a motor whose crossings could never be heard is refused" {
  expect Driver(Motor { settle_us: 500 }) fails NoTimeToListen {}
  expect Driver(Motor { sample_rate: 8000, resonance_hz: 400 }) fails NoTimeToListen {}
}

test "a click is sharp on a motor that's a fifth off its datasheet" {
  physics = Physics { newtons_per_amp: each(0.64, 0.96), quality_factor: each(16.0, 24.0) }
  var rig = Rig(Phone(rate, physics))
  rig.buzz(1)
  rig.run(10)
  expect 80.0 < rig.vibration() < 120.0
  rig.run(15)
  expect rig.vibration() < 5.0
}

test "a busy motor starts a click within a cycle" {
  var rig = Rig()
  rig.buzz(1)
  for _ in 0..each(0..500) { rig.step() }
  rig.play(Effect { id: 2, start_by: rig.now + rig.samples(6), envelope: [hold(100, 10)] })
  rig.run(30)
  expect rig.reports == [(1, :played), (2, :played)] and rig.vibration() < 5.0
}

// A faint swing's crossings are lost in the noise, and the driver waits for them.
test "under a faint effect, a click still starts within 10 ms" {
  (celsius, grip) = each((25.0, 0.0), (-20.0, 1.0))
  var rig = Rig(Phone(rate, celsius: celsius))
  rig.phone.grip = grip
  rig.buzz(1, ms: 1000, strength: each(1, 2, 5, 10))
  for _ in 0..1 + 11 * each(0..100) { rig.step() }
  start_by = rig.now + rig.samples(10)
  rig.play(Effect { id: 2, priority: 1, start_by, envelope: [hold(100, 10)] })
  rig.run(30)
  expect rig.reports == [(2, :played)]
}

test "a minute-long pattern stays in tune as it warms the coil" {
  var rig = Rig()
  rig.play(Effect {
    id: 1,
    start_by: 0,
    envelope: List.filled_by(60_000, ms => hold(100 - ms % 10, 1)),
  })

  rig.run(60_020)
  expect rig.phone.resonance_hz() < 168.0 and rig.frequency_error() < 0.005
  expect rig.reports == [(1, :played)] and rig.driver.is_idle()
}
