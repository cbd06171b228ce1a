test "a ring's half period is the mean of its half cycles" {
  var ring = Ring(5000)
  expect ring.note(15_200, 400) == 10_200
  expect ring.note(25_000, 300) == 10_000
  expect ring.note(35_300, 200) == 10_100
}

test "a half cycle with a lost or a false crossing isn't believed" {
  var ring = Ring(0)
  expect ring.note(10_000, 400) == 10_000
  expect ring.note(10_000 + each(0, 300, 7000, 13_000, 30_000, 1 << 40), 300) is none
}

test "a ring fades at a quarter of its swing, after whole cycles" {
  var ring = Ring(0)
  for index, (swing, has_faded) in [(400, false), (101, false), (100, false), (100, true)] {
    expect ring.note(10_000 * (index + 1), swing) is not none
    expect ring.has_faded(swing, 4) == has_faded
  }
}

test "a faint ring fades before it's lost in the noise" {
  var ring = Ring(0)
  expect not ring.has_faded(0, 4)
  _ = ring.note(10_000, 40)
  _ = ring.note(20_000, 32)
  expect ring.has_faded(32, 4) and not ring.has_faded(32, 3)
}
