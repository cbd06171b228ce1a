// Peaks of an envelope that fall between two pulses.

import haptics { Effect, Millivolts, Segment, hold, ramp }
import ./rig as rigs { Rig }

// Its tick takes samples 216 to 263, between the pulses at 212 and 282.
const late_tick: List<Segment> = [hold(0, 9), hold(100, 2)]

fn rig_playing(envelope: [Segment], priority: u8 = 0) -> Rig {
  var rig = Rig()
  rig.play(Effect { id: 1, priority, start_by: 480, envelope })
  rig
}

test "each tick of a scroll wheel is felt, wherever the pulses fall" {
  spacing_ms = each(40..=100)
  var envelope = List<Segment>()
  for _ in 0..10 {
    envelope.extend([hold(100, 2), hold(0, u32(spacing_ms - 2))])
  }

  var rig = rig_playing(envelope)
  for _ in 0..10 { expect 35.0 < rig.watch(spacing_ms).highest < 50.0 }
  rig.run(20)
  expect rig.reports == [(1, :played)]
}

test "a click that's over before the second pulse is felt, and stops sharply" {
  var rig = rig_playing([ramp(0, 100, 1), hold(100, 1)])
  expect 35.0 < rig.watch(12).highest < 50.0
  expect rig.vibration() < 5.0 and rig.watch(50).highest < 5.0
  expect rig.reports == [(1, :played)]
}

test "a tick at an effect's end gets the pulse after it" {
  var rig = rig_playing(late_tick)
  expect 35.0 < rig.watch(50).highest < 50.0
  expect rig.reports == [(1, :played)]
}

test "an effect that's canceled before its last tick is made up is cut short" {
  var rig = rig_playing(late_tick)
  rig.run_to(270)
  rig.driver.cancel(1)
  rig.run(50)
  expect rig.is_silent_since(0) and rig.reports == [(1, :cut_short)]
}

test "a tick stands out from a buzz" {
  var rig = rig_playing([hold(30, 103), hold(100, 2), hold(30, 100)])
  expect rig.watch(250).highest > 60.0
  expect rig.reports == [(1, :played)]
}

test "a tick that's lost to a higher priority isn't made up" {
  var rig = rig_playing([hold(0, 51), hold(100, 2), hold(0, 100)], priority: 1)
  rig.run_to(960)
  rig.play(Effect { id: 2, priority: 5, start_by: 2000, envelope: [hold(0, 20)] })
  rig.run(150)
  expect rig.is_silent_since(0) and rig.reports == [(2, :played), (1, :cut_short)]
}

test "a tick that's lost in a stall isn't made up" {
  var rig = rig_playing(late_tick + [hold(0, 100)])
  rig.run_to(120)
  rig.skip(240)
  rig.run(150)
  expect rig.is_silent_since(0) and rig.reports == [(1, :cut_short)]
}

fn checksum(sent: [Millivolts]) -> Int {
  var sum = 0
  for mv in sent { sum = sum *% 31 +% mv }
  sum
}

// The checksums came from a driver that only read an envelope at its pulses.
test "a tap has no peak to make up" {
  var rig = rig_playing([hold(100, 10)])
  rig.run_to(282)
  expect rig.reports.is_empty()
  rig.step()
  expect rig.reports == [(1, :played)]
  rig.run_to(2400)
  expect checksum(rig.sent) == -9044413480567938425
}

test "a fade has no peak to make up" {
  var rig = rig_playing([ramp(100, 0, 50)])
  rig.run(100)
  expect checksum(rig.sent) == -5400066991180976721
  expect rig.reports == [(1, :played)]
}
