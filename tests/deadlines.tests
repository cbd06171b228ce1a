// An effect's time runs out at a sample, which may be well before the next pulse.

import haptics { Effect, hold }
import ./rig as rigs { Rig }

test "an expired click doesn't push a ringtone out of a full driver" {
  var rig = Rig.with_room_for(1)
  rig.buzz(1, ms: 100)
  rig.run(40)
  rig.play(Effect { id: 2, priority: 9, start_by: rig.now - 1, envelope: [hold(100, 10)] })
  rig.run(80)
  expect rig.reports == [(2, :dropped), (1, :played)]
}

test "a click that expired while it waited doesn't keep a new one out" {
  var rig = Rig.with_room_for(2)
  rig.buzz(1, priority: 9)
  rig.play(Effect { id: 2, start_by: 10, envelope: [hold(100, 10)] })
  rig.run(1)
  rig.buzz(3)
  rig.run(40)
  expect rig.reports == [(2, :dropped), (1, :played), (3, :played)]
}

test "a click that has had all its time is played, whatever comes next" {
  var rig = Rig.with_room_for(1)
  rig.buzz(1)
  rig.run(10)
  match each("cancel", "stall", "rival") {
    "cancel" => rig.driver.cancel(1)
    "stall" => rig.skip(rig.samples(5))
    else => rig.buzz(2, priority: 9)
  }

  rig.run(5)
  expect rig.reports == [(1, :played)]
}

test "a driver with room for no effects drops a tap at once" {
  var rig = Rig.with_room_for(0)
  rig.buzz(1)
  expect rig.reports == [(1, :dropped)]
  rig.step()
  expect rig.driver.is_idle()
  rig.run(50)
  expect rig.is_silent_since(0) and rig.reports == [(1, :dropped)]
}

// `play` isn't told the time, and goes by the last step.
test "a click that expired in a stall still pushes a buzz out of a full driver, and is dropped" {
  var rig = Rig.with_room_for(1)
  rig.buzz(1, ms: 500, strength: 60, priority: 1)
  expect rig.watch_to(1200).highest <= 65.0
  rig.skip(240)
  rig.play(Effect { id: 2, priority: 9, start_by: 1300, envelope: [hold(100, 10)] })
  expect rig.reports == [(1, :cut_short)]
  expect rig.watch(500).highest <= 65.0
  expect rig.reports == [(1, :cut_short), (2, :dropped)]
}
