// A sound sensor whose noise isn't far below the swing, with a noise figure to match.

import haptics { Effect, Motor, hold }
import random
import ../simulator { Phone, Physics }
import ./rig as rigs { Rig, rate }

fn noisy(noise_mv: u16) -> Rig {
  Rig(Phone(rate, Physics { sensor_noise_mv: noise_mv }), Motor { noise_mv })
}

test "a key over a buzz is played within 30 ms, from a still weight" {
  set_time_limit(120s)

  var rig = noisy(each(4, 5, 6, 10))
  rig.buzz(1, ms: 500, strength: 60, priority: 1)
  rig.run(each(100..400))
  start_by = rig.now + rig.samples(30)
  rig.play(Effect { id: 2, priority: 5, start_by, envelope: [hold(60, 10)], still_start: true })
  expect rig.watch_until_reported(2).lowest < 5.0 and rig.reports == [(2, :played)]
}

test "whatever was played, the braking ends soon after the weight is still" (seed: u64) {
  var rng = random.new(seed), rig = noisy(u16(rng.between(2, 12)))
  for id in 0..10 {
    ms = rng.between(5, 30)
    rig.buzz(id, u32(ms), strength: rng.between(5, 100))
    rig.run(ms)

    // It can take a slow cycle to hear nothing, and one more pulse may be spent on the noise.
    var still_for = 0
    while not rig.driver.is_idle() {
      rig.step()
      if rig.vibration() < 3.0 { still_for += 1 }
    }

    expect still_for < rig.samples(15)
  }
}

// This is a limit that README.md gives. A strength of 20 is a swing of 28 mV here, and 40 is 57.
test "the spring is only followed in a swing of 8 times the noise figure" {
  physics = Physics { resonance_hz: 300.0, quality_factor: 10.0, newtons_per_amp: 0.5 }
  (strength, is_followed) = each((20, false), (40, true))
  var rig = Rig(Phone(rate, physics))
  rig.calibrate()
  rig.phone.grip = 1.0
  rig.buzz(1, ms: 1000, strength)
  rig.run(500)
  felt = rig.watch(400)
  expect (rig.frequency_error() < 0.02) == is_followed

  // This motor loses up to a third of its swing between any two pulses. A flutter is deeper.
  expect (felt.lowest > felt.highest / 2.0) == is_followed
}
