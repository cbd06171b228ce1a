import ./units { subticks }

// A half cycle is 60 samples, and may be from 48 to 80.
const at_200_hz = Motor { resonance_hz: 200 }

test "a half cycle moves the estimate halfway, unless the spring can't have made it" {
  (samples, estimate) = each((47, 60), (48, 54), (64, 62), (70, 65), (80, 70), (81, 60))
  var resonance = Resonance(at_200_hz)
  resonance.observe(samples * subticks)
  expect resonance.half_period == estimate * subticks
}
