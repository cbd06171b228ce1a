// Returns the plateau of an exact climb, and the half cycles that it took to measure.
fn measure(from: Swing, level: Swing, rise: F64) -> (Plateau, Int) {
  var climb = Climb(from)
  for half in 1..10_000 {
    gap = F64(level - from) * (-F64(half) / rise).exp()
    swing = (F64(level) - gap).round().to_int() else panic("a swing is finite")
    if climb.note(swing) is some(plateau) { return (plateau, half) }
  }

  panic("the climb never ended")
}

test "a climb gives its level and its rise time, wherever it began" {
  (level, rise) = (each(140, 750, 30_000), each(1.5, 2.5, 6.7, 18.0, 100.0))
  (plateau, halves) = measure(level * each(0, 25, 50) / 100, level, rise)
  expect (F64(plateau.swing) / F64(level) - 1.0).abs() < 0.015
  expect (F64(plateau.rise) / 100.0 / rise - 1.0).abs() < 0.06
  expect F64(halves) <= 5.0 * rise + 48.0
}

test "a swing that stays or falls has no rise time" {
  (plateau, halves) = measure(500, each(500, 100), 3.0)
  expect plateau.rise == 0 and halves == 40
}

test "a swing that keeps rising has no plateau" {
  var climb = Climb(0)
  for half in 1..1000 { expect climb.note(10 * half) is none }
}
