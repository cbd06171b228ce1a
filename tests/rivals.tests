// What reaches the coil when effects compete.

import haptics { Effect, Millivolts, Strength, hold, ramp }
import ./rig as rigs { Rig }

// What's sent during a 40 ms swell of priority 5, and after it, if rivals are given some samples
// in.
fn sent_with(rivals: [Effect], samples: Int) -> List<Millivolts> {
  var rig = Rig()
  rig.play(Effect { id: 1, priority: 5, start_by: 0, envelope: [ramp(30, 60, 40)] })
  for _ in 0..samples { rig.step() }
  for rival in rivals { rig.play(rival) }
  rig.run_to(rig.samples(70))
  rig.sent
}

fn click(priority: u8, start_by: Int, strength: Strength) -> Effect {
  Effect { id: 2, priority, start_by, envelope: [hold(strength, 10)] }
}

test "an expired click changes nothing that's sent, in a buzz, in its brake or at rest" {
  samples = 1 + 23 * each(0..60)
  expect sent_with([click(9, samples - 1, 100)], samples) == sent_with([], samples)
}

test "an outranked click, or a weaker one of the same priority, changes nothing that's sent" {
  samples = 1 + 23 * each(0..20)
  rivals = [click(4, samples + 150, 100), click(5, samples + 150, 29)]
  expect sent_with(rivals, samples) == sent_with([], samples)
}

test "the strongest of equals is sent, wherever it is in line" {
  strengths = each([90, 70, 80], [70, 90, 80], [70, 80, 90])
  alone = sent_with([click(5, 400, 90)], 200)
  expect sent_with(strengths.map(strength => click(5, 400, strength)), 200) == alone
  expect alone != sent_with([], 200)
}

test "a gentle effect is felt over a strong one of lower priority" {
  var rig = Rig()
  rig.buzz(1, ms: 100)
  rig.run(20)
  rig.buzz(2, ms: 40, strength: 20, priority: 1)
  rig.run(30)
  expect 15.0 < rig.vibration() < 25.0
  rig.run(40)
  expect rig.vibration() > 90.0
}

test "a cancel ends every effect that shares an id, and each is reported" {
  var rig = Rig()
  rig.buzz(7, ms: 100, strength: 60, priority: 5)
  rig.play(Effect { id: 7, priority: 1, start_by: rig.samples(200), envelope: [hold(100, 10)] })
  expect rig.watch(50).highest <= 65.0
  rig.driver.cancel(7)
  expect rig.watch(15).highest <= 65.0
  expect rig.vibration() < 5.0 and rig.watch(200).highest < 5.0
  expect rig.reports == [(7, :cut_short), (7, :dropped)]
}
