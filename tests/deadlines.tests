// An effect's time runs out at a sample, which may be well before the next pulse.

import haptics { Driver, Effect, Motor, hold }
import ./rig as rigs { Rig }

fn rig_for(max_effects: Size) -> Rig {
  var rig = Rig()
  rig.driver = Driver(Motor {}, max_effects)
  rig
}

test "an expired click doesn't push a ringtone out of a full driver" {
  var rig = rig_for(1)
  rig.buzz(1, ms: 100)
  rig.run(40)
  rig.play(Effect { id: 2, priority: 9, start_by: rig.now - 1, envelope: [hold(100, 10)] })
  rig.run(80)
  expect rig.reports == [(2, :dropped), (1, :played)]
}

test "a click that expired while it waited doesn't keep a new one out" {
  var rig = rig_for(2)
  rig.buzz(1, priority: 9)
  rig.play(Effect { id: 2, start_by: 10, envelope: [hold(100, 10)] })
  rig.run(1)
  rig.buzz(3)
  rig.run(40)
  expect rig.reports == [(2, :dropped), (1, :played), (3, :played)]
}

test "a click that has had all its time is played, whatever comes next" {
  var rig = rig_for(1)
  rig.buzz(1)
  rig.run(10)
  match each("cancel", "stall", "rival") {
    "cancel" => rig.driver.cancel(1)
    "stall" => rig.skip(rig.samples(5))
    else => rig.buzz(2, priority: 9)
  }

  rig.run(5)
  expect rig.reports == [(1, :played)]
}
