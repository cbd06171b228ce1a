// Callers that sleep, stall or lose samples.

import haptics { Effect, Outcome, hold }
import random
import sim
import tasks
import ./rig as rigs { Rig }

test "an idle driver needs no steps, and starts at once however long it has slept" {
  var rig = Rig()
  expect rig.driver.is_idle()
  rig.buzz(1)
  rig.run_until_idle()
  expect rig.now < rig.samples(22) and rig.vibration() < 5.0

  rig.now = each(100_000, (1 << 52) - 1000)
  rig.play(Effect { id: 2, start_by: rig.now, envelope: [hold(100, 10)] })
  rig.run(10)
  expect rig.vibration() > 90.0
  rig.run(12)
  expect rig.driver.is_idle() and rig.reports == [(1, :played), (2, :played)]
}

test "after a stall, nothing is left of a click, of its brake or of one that waited" {
  var rig = Rig()
  rig.buzz(1)
  for _ in 0..each(1..450) { rig.step() }
  had_finished = rig.now >= rig.samples(10)
  rig.buzz(2)
  stalled_at = rig.now
  rig.skip(rig.samples(200))
  rig.run(20)
  expect rig.is_silent_since(stalled_at) and rig.driver.is_idle()
  expect rig.reports == [(1, if had_finished { :played } else { :cut_short }), (2, :dropped)]
}

test "a buzz picks up the beat after a stall" {
  var rig = Rig()
  rig.buzz(1, ms: 100)
  rig.run(30)
  rig.skip(each(8..150))
  for _ in 0..30 {
    rig.run(1)
    expect rig.vibration() > 70.0 and rig.frequency_error() < 0.01
  }

  expect rig.vibration() > 90.0
  rig.run(60)
  expect rig.reports == [(1, :cut_short)]
}

test "a click survives the loss of one sample in ten" {
  var rig = Rig()
  rig.buzz(1)
  while rig.now < rig.samples(25) {
    if rig.now % 10 == 9 { rig.skip(1) } else { rig.step() }
    if rig.now == rig.samples(10) { expect rig.vibration() > 85.0 }
  }

  expect rig.vibration() < 5.0 and rig.reports == [(1, :played)]
}

test "a gap of 7 samples leaves a buzz played, and one of 8 is a stall that cuts it short" {
  (gap, outcome) = each((7, Outcome.played), (8, Outcome.cut_short))
  var rig = Rig()
  rig.buzz(1, ms: 100)
  rig.run(50)
  rig.skip(gap)
  rig.run_until_idle()
  expect rig.reports == [(1, outcome)]
}

test "a caller that stalls before every pulse gets none, and the driver is busy until that ends" {
  var rig = Rig()
  rig.buzz(1)
  rig.run_to(240)
  for _ in 0..750 {
    rig.skip(24)
    for _ in 0..8 {
      rig.step()
      expect not rig.driver.is_idle()
    }
  }

  expect rig.is_silent_since(240) and rig.reports == [(1, :played)]
  rig.run(20)
  expect rig.driver.is_idle()
}

type Ending = buzz | rest | still_start | calibration

test "wherever stalls fall in any braking, the weight is stopped after them" (seed: u64) {
  set_time_limit(120s)

  var rig = Rig.strong(), rng = random.new(seed)
  ending = each(Ending.all)
  if ending is :calibration { rig.driver.calibrate() } else { rig.buzz(1, ms: 1000) }
  rig.run(rng.between(20, 40))

  rest = Effect { id: 2, priority: 5, start_by: rig.now + 24_000, envelope: [hold(0, 1000)] }
  match ending {
    :buzz => rig.driver.cancel(1)
    :rest => rig.play(rest)
    :still_start => rig.play(Effect { ..rest, envelope: [hold(60, 1000)], still_start: true })
    :calibration => rig.driver.stop_calibrating()
  }

  var lows = List<F64>()
  for _ in 0..rng.between(1, 3) {
    lows.push(rig.watch_to(rig.now + rng.below(100)).lowest)
    rig.skip(rng.between(8, rig.samples(60)))
  }

  lows.push(rig.watch(25).lowest)
  expect lows.any(lowest => lowest < 5.0)
}

// Nonsense never lets the weight count as still, so only the braking time can end this.
test "the braking time counts the samples that are stepped, and no others" (seed: u64) {
  var rig = Rig(), rng = random.new(seed)
  (stepped, skipped) = each((1, 0), (1, 1), (10, 7), (100, 8), (300, 100_000))
  rig.buzz(1, ms: 1)
  var steps = 0
  while not rig.driver.is_idle() {
    rig.coil_mv = rng.between(1000, 3000) * if steps % 2 == 0 { 1 } else { -1 }
    rig.step()
    steps += 1
    if steps % stepped == 0 { rig.now += skipped }
  }

  expect rig.samples(60) < steps < rig.samples(80)
}

fn step_back(steps: Int, samples: Int) {
  var rig = Rig()
  rig.buzz(1)
  for _ in 0..steps { rig.step() }
  _ = rig.driver.step(rig.now - samples, 0)
}

test "a sample can't be stepped twice, and time can't go back" {
  sim.allow_panics(1)
  (steps, samples) = (each(20, 2400), each(1, 20))
  expect tasks.isolated(() => step_back(steps, samples)) fails tasks.StopReport { .. }
}
