// Taps that ask for the weight to be braked before they begin.

import haptics { Effect, Strength, hold }
import ../simulator { Phone }
import ./rig as rigs { Rig, rate }

const buzz_id = 1
const tap_id = 2

fn tap(rig: Rig, still_start: Bool = true) -> Effect {
  start_by = rig.now + rig.samples(200)
  Effect { id: tap_id, priority: 5, start_by, envelope: [hold(60, 10)], still_start }
}

// A phone that's 200 ms into a buzz of 500.
fn buzzing(strength: Strength, priority: u8 = 1) -> Rig {
  var rig = Rig()
  rig.buzz(buzz_id, ms: 500, strength, priority)
  rig.run(200)
  rig
}

fn run_until_still(edit rig: Rig, within_ms: Int) {
  deadline = rig.now + rig.samples(within_ms)
  while rig.vibration() >= 5.0 {
    expect rig.now < deadline
    rig.step()
  }
}

// The weight is stopped, and then the tap is felt at its own strength.
fn expect_a_clear_tap(edit rig: Rig, still_within_ms: Int) {
  run_until_still(edit rig, still_within_ms)
  expect 55.0 <= rig.watch_until_reported(tap_id).highest <= 65.0
  expect rig.reports.has((tap_id, :played))
}

// Gives the tap, and expects it to be played just as it would be without a still start.
fn expect_no_braking(edit rig: Rig, take usual: Rig) {
  rig.play(tap(rig))
  rig.run_until_idle()
  usual.play(tap(usual, still_start: false))
  usual.run_until_idle()
  expect rig.sent == usual.sent and rig.reports == usual.reports
  expect rig.reports.has((tap_id, :played))
}

test "with a still start, a tap is felt over a buzz that's as strong" {
  var rig = buzzing(60)
  given = rig.now
  rig.play(tap(rig))
  expect_a_clear_tap(edit rig, still_within_ms: 10)
  expect rig.samples(15) <= rig.now - given <= rig.samples(27)

  _ = rig.watch_until_reported(buzz_id)
  expect rig.samples(300) <= rig.now - given <= rig.samples(305)
  expect rig.reports == [(tap_id, :played), (buzz_id, :cut_short)]
}

test "without a still start, a tap is lost in a buzz that's as strong" {
  var rig = buzzing(60)
  rig.play(tap(rig, still_start: false))
  felt = rig.watch(295)
  expect 55.0 <= felt.lowest <= felt.highest <= 65.0
}

test "with a still start, a tap is felt over a stronger buzz, which comes back" {
  var rig = buzzing(100)
  given = rig.now
  rig.play(tap(rig))
  expect_a_clear_tap(edit rig, still_within_ms: 10)
  rig.run_to(given + rig.samples(60))
  expect rig.vibration() > 90.0
}

test "on a quiet phone, a still start isn't delayed" {
  var rig = Rig()
  expect_no_braking(edit rig, Rig())
}

test "a still start that's canceled during its braking is dropped" {
  var rig = buzzing(100)
  rig.play(tap(rig))
  rig.run(5)
  rig.driver.cancel(tap_id)
  rig.run(55)
  expect rig.vibration() > 90.0
  rig.run_until_idle()
  expect rig.reports == [(tap_id, :dropped), (buzz_id, :cut_short)]
}

test "a still start joins an equal that's playing" {
  var rig = buzzing(30, priority: 5)
  expect_no_braking(edit rig, buzzing(30, priority: 5))
  expect rig.reports == [(tap_id, :played), (buzz_id, :played)]
}

test "nothing is braked for a still start while it waits behind a higher priority" {
  var rig = Rig(), alone = Rig()
  rig.buzz(buzz_id, ms: 50, priority: 9)
  rig.run(20)
  rig.play(tap(rig))
  _ = rig.watch_until_reported(buzz_id)

  alone.buzz(buzz_id, ms: 50, priority: 9)
  _ = alone.watch_until_reported(buzz_id)
  expect rig.sent == alone.sent

  expect_a_clear_tap(edit rig, still_within_ms: 10)
  expect rig.reports == [(buzz_id, :played), (tap_id, :played)]
}

test "a still start stops the swing of a calibration that it interrupts" {
  var rig = Rig()
  rig.driver.calibrate()
  rig.run(200)
  rig.play(tap(rig))
  expect rig.driver.calibration == :interrupted and rig.vibration() > 5.0
  expect_a_clear_tap(edit rig, still_within_ms: 15)
}

test "a still start stops the weight anywhere in a cycle, however warm or held the phone is" {
  var rig = Rig(Phone(rate, celsius: each(-20.0, 25.0, 85.0)))
  rig.phone.grip = each(0.0, 1.0)
  rig.buzz(buzz_id, ms: 500, strength: each(20, 100))
  for _ in 0..rig.samples(60) + 7 * each(0..21) { rig.step() }
  rig.play(tap(rig))
  run_until_still(edit rig, within_ms: 15)
  expect 50.0 < rig.watch_until_reported(tap_id).highest < 70.0
}

test "a still start stops the weight at any moment of a calibration" {
  set_time_limit(120s)

  var rig = Rig()
  rig.calibrate_to_each_moment()
  rig.play(tap(rig))
  expect_a_clear_tap(edit rig, still_within_ms: 15)
}

test "a stall during its braking costs a still start nothing" {
  var rig = buzzing(100)
  rig.play(tap(rig))
  for _ in 0..12 * each(0..12) { rig.step() }
  rig.skip(each(10, 100))
  expect_a_clear_tap(edit rig, still_within_ms: 15)
}

test "a stall that's longer than the braking time costs a still start nothing" {
  var rig = buzzing(100)
  rig.play(tap(rig))
  rig.skip(rig.samples(62))
  expect_a_clear_tap(edit rig, still_within_ms: 10)
}

test "a stall costs a still start nothing on a strong motor, whose braking time is short" {
  var rig = Rig.strong()
  rig.buzz(buzz_id, ms: 500, priority: 1)
  rig.run(200)
  rig.play(tap(rig))
  rig.skip(rig.samples(28))
  while rig.vibration() >= 5.0 and not rig.has_report(tap_id) { rig.step() }
  expect rig.vibration() < 5.0

  expect 55.0 <= rig.watch_until_reported(tap_id).highest <= 65.0
  expect rig.reports == [(tap_id, :played)]
}

test "a still start that expires during its braking is never played" {
  var rig = buzzing(100)
  rig.play(Effect { ..tap(rig), start_by: rig.now + rig.samples(4) })
  rig.driver.cancel(buzz_id)
  expect rig.watch_until_idle().rise < 5.0
  expect rig.reports == [(buzz_id, :cut_short), (tap_id, :dropped)]
}
