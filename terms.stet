// The terms that the driver's claims are written in, by subject. None of this is built.

part of haptics

// ---- The effects that are held ----

// How many reports are still to come for an id.
pub spec fn Driver.owed(self, id: Int) -> Int { @mixer.owed(id) }

internal spec fn Driver.held(self) -> Int { @mixer.voices.size }

internal spec fn Driver.holds_only(self, effect: Effect, progress: effects.Progress) -> Bool {
  @held() == 1 and @mixer.voices[0].effect == effect and @mixer.voices[0].progress() == progress
}

internal spec fn Driver.has_ended(self, id: Int) -> Bool {
  every voice in @mixer.voices { voice.effect.id != id or voice.has_ended() }
}

// An effect with this id has yet to begin.
internal spec fn Driver.is_waiting(self, id: Int) -> Bool {
  any voice in @mixer.voices { voice.effect.id == id and voice.state is :waiting }
}

// Each effect with this id will have expired or run its course by a tick, if it hasn't ended.
internal spec fn Driver.is_due_by(self, id: Int, tick: Int) -> Bool {
  every voice in @mixer.voices {
    voice.effect.id != id
      or voice.effect.start_by + length_in_samples(voice.effect.envelope, @motor.sample_rate)
        <= tick
  }
}

// Of the effects that are left, those with this id have this priority, and none has a higher one.
internal spec fn Driver.ranks_highest(self, id: Int, priority: Int) -> Bool {
  every voice in @mixer.voices {
    voice.has_ended()
      or voice.effect.priority == priority
      or (voice.effect.priority < priority and voice.effect.id != id)
  }
}

// An effect wants the motor to move now. It hasn't expired or ended, and no such effect outranks
// it.
internal spec fn Driver.has_a_winner(self, now: Int) -> Bool {
  any voice in @mixer.voices {
    @mixer.gives_motor_to(voice, now) and voice.asks_for(now) > 0
  }
}

// The motor is at rest, and each effect has either ended or expired.
pub spec fn Driver.has_nothing_to_play(self, now: Int) -> Bool {
  @servo.is_at_rest() and not @is_calibrating() and @mixer.is_spent(now)
}

// ---- The pick, and the pulse that plays it ----

// The latest sample at which a pulse was due, the strength that it was to play, and whether the
// weight counted as still.
data Pick { at: Int, strength: Strength?, is_still: Bool }

internal spec fn Driver.picked_at(self) -> Int { @pick.at }

spec fn Driver.has_picked_a_strength(self, now: Int) -> Bool {
  @pick.at == now and (@pick.strength else 0) > 0
}

// What a step does with the effects, if the caller hasn't stalled: it mixes them or leaves them.
spec fn Driver.has_mixed_or_not(self, earlier: Driver, now: Int) -> Bool {
  if @pick.at == now {
    @mixer.is_after_mix(earlier.mixer, now, @pick.is_still)
      and earlier.mixer.calls_for(@pick.strength, now, @pick.is_still)
  } else {
    identical(@mixer, earlier.mixer) and @pick == earlier.pick
  }
}

// The pulse is the push that the pick calls for, unless the coil's limits have weakened it. It ends
// within half a cycle of the pick.
internal spec fn Driver.is_pulse_for_pick(self) -> Bool {
  @limiter.can_weaken(@servo.wanted_push(@pick.strength), @servo.as_push(@servo.pulse.peak_mv))
    and @servo.pulse.until <= max(@pick.at + @servo.beat() / subticks, 0)
}

// The voltage is along the weight's motion, as the driver has it, so it isn't braking.
internal spec fn Driver.is_pushed_by(self, mv: Int) -> Bool { @servo.as_push(mv) > 0 }

// The pulse that's being played, if any, was picked at this tick and isn't a brake.
internal spec fn Driver.pushing_since(self) -> Int? {
  if @next_tick <= @servo.pulse.until and @is_pushed_by(@servo.pulse.peak_mv) {
    @pick.at
  } else {
    none
  }
}

// ---- The coil's limits ----

pub spec fn Driver.heat(self) -> Int {
  claim 0 <= result <= @limiter.budget

  @limiter.heat_at(@next_tick)
}

// The limiter will pass the rest of the pulse, and any hold is the pulse's level top.
spec fn Driver.is_ready_to_send(self, tick: Int) -> Bool {
  (pulse, held) = (@servo.pulse, @limiter.held)
  @limiter.has_room(tick, pulse.until, pulse.peak_mv)
    and (held.until <= tick
      or (held.until == pulse.level_until()
        and pulse.is_level(held.from)
        and held.mv == pulse.millivolts(held.from)))
}

proof fn stays_ready(driver: Driver, from: Int, to: Int) {
  require from <= to and driver.limiter.has_reached(from) and driver.is_ready_to_send(from)
  claim driver.is_ready_to_send(to)

  room_lasts(driver.limiter, from, to, driver.servo.pulse.until, driver.servo.pulse.peak_mv)
}

// ---- Stalls, and how soon the next pulse comes ----

// A step at this time comes after more than a twentieth of a cycle was skipped.
internal spec fn Driver.is_stall(self, now: Int) -> Bool {
  (now - @next_tick) * subticks > @servo.resonance.half_period / 10
}

// The samples in half a cycle, at the lowest frequency that `drift_percent` allows.
internal spec fn Driver.slowest_half_cycle(self) -> Int { @servo.resonance.longest / subticks }

internal spec fn Driver.longest_lag(self) -> Int { 5 * @servo.resonance.longest / subticks }

// The effects will next be mixed within five of the slowest half cycles after this tick.
internal spec fn Driver.is_on_course(self, since: Int) -> Bool {
  claim if result { @next_tick <= since + @longest_lag() }

  if @servo.is_at_rest() { @next_tick <= since } else { @servo.is_on_course(since, @next_tick) }
}

// Unless the effects were mixed, the next mix is no later than it was bound to be before any
// samples were lost.
spec fn Driver.has_kept_its_course(self, earlier: Driver, now: Int) -> Bool {
  if @pick.at == now { return true }
  if earlier.servo.is_at_rest() { return @is_idle() }
  not @servo.is_at_rest() and every since: Int {
    if earlier.servo.is_on_course(since, now - @servo.longest_harmless_gap()) {
      @servo.is_on_course(since, now + 1)
    }
  }
}

// ---- Braking ----

internal spec fn Driver.is_at_rest(self) -> Bool { @servo.is_at_rest() }

internal spec fn Driver.braking_counted_from(self) -> Int { @servo.braking_counted_from }

// The weight counted as still if the driver had it at about 3% of full strength or less, or if
// it had been stepped for three rise times since anything moved it.
spec fn Driver.has_judged_stillness(self, earlier: Driver, now: Int) -> Bool {
  @pick.is_still
    == (@servo.has_settled() or now - earlier.braking_counted_from() > @servo.longest_brake)
}

// From this tick on the weight will count as still, and the effects are on course to be mixed.
internal spec fn Driver.is_braked_by(self, tick: Int) -> Bool {
  @braking_counted_from() + @servo.longest_brake < tick and @is_on_course(tick)
}

// ---- Listening, and the estimate ----

// In subticks, when the spring is some percent quicker than its datasheet says.
spec fn half_period_at(motor: Motor, percent: Int) -> Int {
  motor.sample_rate * subticks / (2 * motor.resonance_hz) * 100 / max(100 + percent, 1)
}

pub spec fn Driver.has_heard(self, side: Int) -> Bool {
  @servo.detector.has_heard(side)
    or (@calibrator is some(calibrator) and calibrator.has_heard(side))
}

// Any side of zero that's newly heard is the side of this reading, which is clear of the noise.
spec fn Driver.has_only_heard(self, earlier: Driver, coil_mv: Int) -> Bool {
  every side: Int {
    if @has_heard(side) and (side == 1 or side == -1) {
      earlier.has_heard(side) or side * coil_mv > @motor.noise_mv
    }
  }
}

internal spec fn Driver.hears(self, now: Int, coil_mv: Int) -> Bool {
  not @is_stall(now) and @servo.hears(now, coil_mv)
}

internal spec fn Driver.hears_crossing(self, now: Tick, coil_mv: Millivolts) -> Bool {
  not @is_stall(now) and @servo.hears_crossing(now, coil_mv) and not @servo.is_long_silent(now)
}

internal spec fn Driver.timed_side(self) -> Int { @servo.timed_side() }

// ---- Calibration ----

internal spec fn Driver.is_calibrating(self) -> Bool { @calibration is :running }

// The samples that a running calibration has had.
internal spec fn Driver.calibration_steps(self) -> Int {
  if @calibrator is some(calibrator) { calibrator.steps } else { 0 }
}

internal spec fn Driver.has_just_calibrated(self, earlier: Driver) -> Bool {
  earlier.is_calibrating() and @calibration is :calibrated
}

// Only a calibration that ends as calibrated changes any figure, and its resonance becomes the
// estimate. Until a calibration ends, the estimate doesn't move either.
internal spec fn Driver.has_kept_its_figures(self, earlier: Driver) -> Bool {
  half_period = @servo.resonance.half_period
  if @has_just_calibrated(earlier) {
    is_measured(@motor, earlier.motor) and half_period == half_period_at(@motor, 0)
  } else {
    @motor == earlier.motor
      and @servo.resonance.longest == earlier.servo.resonance.longest
      and (not @is_calibrating() or half_period == earlier.servo.resonance.half_period)
  }
}

// A calibration that was running has been interrupted, and any other stands as it did.
spec fn Driver.is_after_stopping(self, earlier: Driver) -> Bool {
  @calibration == if earlier.is_calibrating() { :interrupted } else { earlier.calibration }
}

// A calibration has had one more sample, and goes on or has come to an ending of its own.
spec fn Driver.has_measured(self, earlier: Driver) -> Bool {
  @has_kept_its_figures(earlier) and match @calibration {
    :running => @calibration_steps() == earlier.calibration_steps() + 1
    :calibrated => earlier.has_heard(1) and earlier.has_heard(-1)
    :limited | :not_found => @servo.resonance.half_period == earlier.servo.resonance.half_period
    :none_yet | :interrupted => false
  }
}

// What a calibration's sample leaves for the effects: a servo with no pulse, and nothing timed.
spec fn Driver.has_left_the_effects(self, earlier: Driver, now: Int) -> Bool {
  identical(@mixer, earlier.mixer)
    and @pick == earlier.pick
    and @servo.pulse.until == 0
    and @timed_side() == 0
    and @braking_counted_from()
      == if @is_calibrating() { earlier.braking_counted_from() } else { now }
}
