const rate = 24_000

fn Phone.hold(edit self, drive: Drive, samples: Int) {
  for _ in 0..samples { _ = @step(drive) }
}

// Kicks the weight, and counts its swings for half a second.
fn Phone.ringing_hz(edit self) -> Int {
  @hold(:apply(2000), 30)
  var crossings = 0
  for _ in 0..rate / 2 {
    was_positive = @emf_mv() > 0.0
    _ = @step(:float)
    if was_positive != (@emf_mv() > 0.0) { crossings += 1 }
  }

  crossings
}

test "the spring rings lower when hot, and higher when gripped" {
  (celsius, grip, hz) = each((25.0, 0.0, 170), (65.0, 0.0, 160), (25.0, 1.0, 184))
  var phone = Phone(rate, celsius: celsius)
  phone.grip = grip
  expect phone.ringing_hz() == hz
}

test "left alone, the weight rings for as long as its quality factor says" {
  var phone = Phone(rate)
  phone.hold(:apply(2000), 30)
  phone.hold(:float, 10)
  before = phone.swing_mv()
  phone.hold(:float, 899)  // Q / (pi f) is 37.4 ms.
  expect 0.36 < phone.swing_mv() / before < 0.38
}

test "the sensor sees the drive, then a kick back, and then the motion" {
  var phone = Phone(rate, Physics { sensor_noise_mv: 0 })
  phone.hold(:apply(4000), 5)
  expect phone.step(:apply(4000)) == 4000
  expect phone.step(:float) < 0 and phone.emf_mv() > 0.0
  phone.hold(:float, 3)
  sensed = phone.step(:float)
  expect F64(sensed) == phone.emf_mv().round()
}

test "current warms the coil, and the air cools it" {
  var phone = Phone(rate)
  phone.hold(:apply(4000), rate / 10)  // 0.2 J, into 0.05 J/K.
  expect 28.8 < phone.coil_celsius < 29.0
  phone.hold(:float, rate)
  expect 28.3 < phone.coil_celsius < 28.5
}
