// Times the driver alone, by replaying ten minutes of sensor readings from the simulator.

import haptics { Drive, Driver, Effect, Millivolts, Motor, Tick, ramp }
import ../simulator { Phone }

const motor = Motor {}
const samples = 600 * motor.sample_rate

// Keeps some effects playing, each for a second. `sensor` gives the reading after each drive.
fn play_effects(at_once: Int, sensor: fn(Tick, Drive) -> Millivolts) {
  var driver = Driver(motor), coil_mv: Millivolts = 0
  for second in 0..samples by motor.sample_rate {
    while driver.next_report() is not none {}
    for id in 0..at_once {
      _ = driver.play(Effect { id, start_by: samples, envelope: [ramp(100, 20, 980)] })
    }

    for now in second..second + motor.sample_rate {
      coil_mv = sensor(now, driver.step(now, coil_mv))
    }
  }
}

fn main() {
  for at_once in [0, 1, 16] {
    var phone = Phone(motor.sample_rate), readings = List<i16>()
    play_effects(at_once, (_, drive) => {
      coil_mv = phone.step(drive)
      readings.push(i16(coil_mv))
      coil_mv
    })

    var driven = 0
    start = Clock.monotonic()
    play_effects(at_once, (now, drive) => {
      driven += Int(drive is :apply(_))
      readings[now]
    })

    nanoseconds = (Clock.monotonic() - start).float_seconds() * 1e9 / F64(samples)
    Console.print(
      "{at_once} effects: {nanoseconds.to_fixed(1)} ns a sample, {100 * driven / samples}% driven"
    )
  }
}
