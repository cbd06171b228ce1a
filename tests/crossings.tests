// Which crossings move the estimate, with a sensor that follows a script.

import haptics { Driver, Effect, Millivolts, Motor, hold }

// A half cycle is 60 samples, and may be from 48 to 80.
const motor = Motor { resonance_hz: 200 }

const opening: List<(Millivolts, Int)> = [(30, 47), (5, 1), (-5, 1), (-30, 51)]

// Buzzes, hears a falling crossing between samples 47 and 48, and sends a pulse. The script is for
// the pause that follows, from sample 100, and gives each reading and how many samples it lasts.
fn hertz_after(script: [(Millivolts, Int)]) -> Int {
  var driver = Driver(motor), readings = List<Millivolts>()
  for (mv, samples) in opening { readings.grow_by(samples, mv) }
  for (mv, samples) in script { readings.grow_by(samples, mv) }

  expect driver.play(Effect { id: 1, start_by: 0, envelope: [hold(100, 100)] }) is none
  for now, mv in readings { _ = driver.step(now, mv) }
  driver.resonance_millihertz() / 1000
}

test "a half cycle that's heard from end to end moves the estimate" {
  expect hertz_after([(-30, 13), (-5, 1), (5, 1)]) == 190
}

test "a half cycle that follows a crossing under the pulse doesn't move the estimate" {
  expect hertz_after([(30, 13), (5, 1), (-5, 1)]) == 200
}

test "neither a crossing in a dropout nor the one after it moves the estimate" {
  expect hertz_after([(-100, 10), (0, 4), (20, 1)]) == 200
  expect hertz_after([(-100, 4), (0, 4), (30, 5), (5, 1), (-5, 1)]) == 200
}

test "two lost crossings don't cancel out" {
  expect hertz_after([(100, 4), (0, 4), (-30, 5), (-5, 1), (5, 1)]) == 200
  expect hertz_after([(-100, 2), (0, 3), (100, 2), (0, 3), (-30, 3), (-5, 1), (5, 1)]) == 200
}

test "a long dropout hides a crossing, even between two quiet readings" {
  expect hertz_after([(-100, 4), (-5, 1), (0, 60), (15, 1)]) == 200
}

test "a sensor that sticks, and then jumps to the other side, hides a crossing" {
  expect hertz_after([(-100, 24), (200, 1)]) == 200
}
