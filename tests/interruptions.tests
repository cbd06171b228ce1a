// Calibrations that the caller breaks off.

import haptics { Driver, Effect, Motor, hold }
import ../simulator { Phone }
import ./rig as rigs { Rig, rate }

type Interruption = tap | stop | skip

fn interrupt(edit rig: Rig, how: Interruption) {
  match how {
    :tap => rig.buzz(1)
    :stop => rig.driver.stop_calibrating()
    :skip => {
      rig.skip(1)
      rig.step()
    }
  }

  expect rig.driver.calibration == :interrupted and rig.driver.motor == Motor {}
}

test "a tap, a stop or a skipped sample interrupts a calibration, and the weight is braked" {
  var rig = Rig()
  how = each(Interruption.all)
  rig.driver.calibrate()
  rig.run(30)
  interrupt(edit rig, how)
  rig.run(49)
  expect rig.vibration() < 5.0 and rig.watch(100).highest < 5.0
  expect rig.driver.calibration == :interrupted and rig.driver.motor == Motor {}
  expect rig.driver.is_idle() and rig.reports == if how is :tap { [(1, :played)] } else { [] }
}

// The step is prime to the half cycle, so these fall all over a pulse and a pause, in every phase.
fn calibrate_partway(edit rig: Rig) {
  rig.driver.calibrate()
  for _ in 0..1 + 37 * each(0..340) { rig.step() }
}

test "at any moment, a tap begins within a cycle and stops sharply" {
  set_time_limit(120s)

  var rig = Rig()
  calibrate_partway(edit rig)
  rig.play(Effect { id: 1, start_by: rig.now + rig.samples(6), envelope: [hold(100, 10)] })
  expect rig.driver.calibration == :interrupted
  expect 90.0 < rig.watch(28).highest < 115.0
  expect rig.vibration() < 5.0 and rig.reports == [(1, :played)]
}

test "so it does in a hot or a cold phone, however it's held" {
  var rig = Rig(Phone(rate, celsius: each(-20.0, 85.0)))
  rig.phone.grip = each(0.0, 1.0)
  rig.driver.calibrate()
  for _ in 0..1 + 97 * each(0..60) { rig.step() }
  rig.play(Effect { id: 1, start_by: rig.now + rig.samples(6), envelope: [hold(100, 10)] })
  rig.run(28)
  expect rig.driver.calibration == :interrupted
  expect rig.vibration() < 5.0 and rig.reports == [(1, :played)]
}

test "at any moment, a stop leaves only braking" {
  set_time_limit(120s)

  var rig = Rig()
  calibrate_partway(edit rig)
  interrupt(edit rig, :stop)
  at_the_stop = rig.vibration()
  expect rig.watch(20).highest < at_the_stop + 3.0
  expect rig.vibration() < 5.0 and rig.driver.is_idle()
}

test "an effect interrupts even if it has expired or finds no room" {
  var driver = Driver(Motor {}, each(0, 16))
  driver.calibrate()
  _ = driver.step(10, 0)
  _ = driver.play(Effect { id: 1, start_by: each(0, 1000), envelope: [hold(100, 10)] })
  expect driver.calibration == :interrupted
}

test "before its first step, a calibration survives a gap, and gives way at once" {
  var rig = Rig()
  rig.driver.calibrate()
  rig.skip(each(1, 100_000))
  match each(Interruption.all) {
    :skip => {
      rig.run_until_idle()
      expect rig.driver.calibration == :calibrated
    }
    :stop => {
      interrupt(edit rig, :stop)
      rig.step()
      expect rig.driver.is_idle() and rig.sent.all(mv => mv == 0)
    }
    :tap => {
      interrupt(edit rig, :tap)
      rig.step()
      expect rig.sent.last() != 0
    }
  }
}

test "a cancel or a report doesn't interrupt, and a late stop or tap changes nothing" {
  var rig = Rig(Phone(rate), Motor { rise_ms: 30 })
  rig.driver.stop_calibrating()
  expect rig.driver.calibration == :none_yet and rig.driver.is_idle()

  rig.driver.calibrate()
  while rig.driver.calibration is :running {
    rig.driver.cancel(0)
    rig.step()
  }

  rig.driver.stop_calibrating()
  rig.buzz(1)
  rig.skip(1)
  rig.run_until_idle()
  expect rig.driver.calibration == :calibrated and rig.driver.motor.rise_ms == 20
}
