import ./units { subticks }
import ./crossing { Reading }

// A half cycle is 60 samples, and may be from 48 to 80.
const at_200_hz = Motor { resonance_hz: 200 }

fn crossing_after(at: Int, is_rising: Bool) -> Crossing {
  (peak, beyond) = (Reading { at, mv: 20 }, Reading { at: at + 1, mv: 20 })
  Crossing { is_rising, time: at * subticks + subticks / 2, peak, before: peak, beyond }
}

test "a half cycle moves the estimate halfway, unless the spring can't have made it" {
  (samples, estimate) = each((47, 60), (48, 54), (64, 62), (80, 70), (81, 60))
  var resonance = Resonance(at_200_hz)
  resonance.observe(crossing_after(0, true))
  resonance.observe(crossing_after(samples, false))
  expect resonance.half_period == estimate * subticks
}

test "a crossing that's known to be missing changes nothing" {
  var resonance = Resonance(at_200_hz)
  resonance.observe(crossing_after(0, true))
  resonance.lose_track()
  resonance.observe(crossing_after(70, false))
  expect resonance.half_period == 60 * subticks
}

test "two crossings the same way show that one was missed" {
  var resonance = Resonance(at_200_hz)
  resonance.observe(crossing_after(0, true))
  resonance.observe(crossing_after(70, true))
  expect resonance.half_period == 60 * subticks
  resonance.observe(crossing_after(140, false))
  expect resonance.half_period == 65 * subticks
}
