// The terms that the servo's claims are written in. None of this is built.

part of servo

// The push that takes the swing to a strength in one half cycle. A still weight isn't braked, and
// the brake after an unfinished calibration may be held back.
pub spec fn Servo.wanted_push(self, strength: Strength?) -> Int {
  claim if (strength else 0) == 0 { result <= 0 }

  target = (strength else 0) * @response.full_emf_mv / 100
  if target == 0 and @has_settled() { return 0 }
  push = @response.push_to_reach(@swing, target)
  if (strength else 0) == 0 and @caution is some(caution) and caution.allowance is :up_to(most_mv) {
    max(push, -most_mv)
  } else {
    push
  }
}

pub spec fn Servo.is_cautious(self) -> Bool { @caution is not none }

pub spec fn Servo.has_settled(self) -> Bool { @swing <= @response.full_emf_mv / 32 }

// In samples. Any gap that's longer is a stall, whatever the estimate is.
pub spec fn Servo.longest_harmless_gap(self) -> Int { @resonance.longest / 10 / subticks }

pub spec fn Servo.after_gap(self, samples: Size) -> Servo {
  require @braking_counted_from + samples <= 1 << 52

  Servo { ..self, braking_counted_from: @braking_counted_from + samples }
}

// A voltage as a push, which is positive along the weight's motion and negative if it brakes.
pub spec fn Servo.as_push(self, mv: Int) -> Int {
  if @is_forward { mv } else { -mv }
}

// The servo has got to `tick`, and whatever it hears, its next pulse will be due within five of the
// longest half cycles after `since`. The worst case is a pulse and a long wait, a crossing the
// wrong way, and a second long wait.
pub spec fn Servo.is_on_course(self, since: Int, tick: Int) -> Bool {
  latest = max(max(tick, @pulse.until), max(@wait_until, @listen_until)) * subticks
  match @stage {
    :asleep | :woken => true
    :awaiting_crossing if @push > 0 =>
      @is_within(@next_start, since, 11) and @is_within(latest, since, 22)
    :awaiting_crossing => @is_within(@next_start, since, 35) and @is_within(latest, since, 46)
    :awaiting_pulse(_) => @is_within(latest, since, 50)
  }
}

// The time is no more than some tenths of the longest half cycle after a tick.
spec fn Servo.is_within(self, time: Int, since: Int, tenths: Int) -> Bool {
  10 * (time - since * subticks) <= tenths * @resonance.longest
}

// The side of zero, 1 or -1, whose half cycle is being timed. It's 0 if none is.
pub spec fn Servo.timed_side(self) -> Int {
  mark = @timer.previous else return 0
  side = if mark.is_rising { 1 } else { -1 }
  if @detector.has_heard(-side) { 0 } else { side }
}

// The coil has settled after its pulse, no crossing has come yet, and this is clear of the noise.
pub spec fn Servo.hears(self, now: Int, coil_mv: Int) -> Bool {
  @stage is :awaiting_crossing and now >= @wait_until and coil_mv.abs() > @detector.noise_mv
}

pub spec fn Servo.hears_crossing(self, now: Tick, coil_mv: Millivolts) -> Bool {
  @hears(now, coil_mv) and @detector.finds_crossing(now, coil_mv)
}

// Nothing has been heard for over a fifth of the slowest half cycle, so if the voltage has crossed
// zero meanwhile, nobody can say when.
pub spec fn Servo.is_long_silent(self, now: Int) -> Bool {
  5 * (now - @detector.latest.at - 1) * subticks > @resonance.longest
}

// Only a crossing that ends the half cycle being timed moves the estimate. If the voltage gets to
// the other side unheard, or the servo stops waiting for it, that half cycle is no longer timed.
pub spec fn Servo.has_listened(self, earlier: Servo, now: Tick, coil_mv: Millivolts) -> Bool {
  is_kept = @resonance.half_period == earlier.resonance.half_period
  is_across = earlier.hears(now, coil_mv) and coil_mv.sign() == -earlier.timed_side()
  is_timed = @timed_side() != 0
  if earlier.hears_crossing(now, coil_mv) {
    if earlier.is_long_silent(now) { return is_kept and not is_timed }
    (is_kept or is_across) and (not is_timed or @timed_side() == coil_mv.sign())
  } else {
    has_given_up = earlier.stage is :awaiting_crossing and @next_start != earlier.next_start
    is_kept
      and (not is_timed
        or (@timed_side() == earlier.timed_side() and not is_across and not has_given_up))
  }
}

// The detector judges a crossing against the latest reading that was really heard.
pub spec fn Servo.has_noted(self, earlier: Servo, now: Int, coil_mv: Int) -> Bool {
  latest = @detector.latest
  if earlier.hears(now, coil_mv) { return latest.at == now and latest.mv == coil_mv.abs() }
  latest == earlier.detector.latest
}
