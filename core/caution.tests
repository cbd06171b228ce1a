import ./motor { Motor }

const half = 70 * subticks

fn timed(half_period: Int) -> Caution {
  var caution = Caution()
  caution.time(half_period, Resonance(Motor {}))
  caution
}

// The strongest brake that's allowed, of all that a coil could be sent.
fn Caution.most_mv(self) -> Int { -@hold_back(-32_767) }

// Hears a swing on time, after a brake that was as strong as it could be.
fn Caution.most_for(edit self, swing: Millivolts) -> Int {
  @hear(swing * 3 / 5, 0, -min(@most_mv(), 5000), 0)
  @most_mv()
}

test "a spring that's far out, or hasn't been timed, is left to ring" {
  var caution = each(Caution(), timed(27 * subticks), timed(142 * subticks))
  expect caution.most_for(500) == 0
  caution.miss(is_silent: true)
  expect caution.most_mv() == 0
}

test "the first brake is gentle, and the next is harder the less that took" {
  var weak = timed(half), strong = timed(half)
  expect weak.most_for(800) == 800 and strong.most_for(800) == 800
  expect 9 * 600 < weak.most_for(600) < 10 * 600
  expect 200 < strong.most_for(200) < 2 * 200
}

test "a brake that fails is the last" {
  var caution = timed(half)
  expect caution.most_for(800) > 0 and caution.most_for(600) > 0
  expect caution.most_for(650) == 0 and caution.most_for(300) == 0
}

test "with no crossing, a brake is only sent if the sensor has been silent all along" {
  var caution = timed(half)
  caution.miss(is_silent: true)
  expect caution.allowance == :unlimited and caution.most_for(500) == 500
  caution.miss(is_silent: true)
  expect caution.most_mv() == 0
}

test "no brake is sent blindly if a live sensor only lost the crossing" {
  var caution = timed(half)
  caution.miss(is_silent: false)
  expect caution.most_mv() == 0
  caution.miss(is_silent: true)
  expect caution.most_mv() == 0
}
