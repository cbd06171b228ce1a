// The terms that the driver's claims are written in. None of this is built.

part of haptics

// How many reports are still to come for an id.
pub spec fn Driver.owed(self, id: Int) -> Int { @mixer.owed(id) }

pub spec fn Driver.heat(self) -> Int {
  claim 0 <= result <= @limiter.budget

  @limiter.heat_at(@next_tick)
}

pub spec fn Driver.has_heard(self, side: Int) -> Bool {
  @servo.detector.has_heard(side)
    or (@calibrator is some(calibrator) and calibrator.has_heard(side))
}

// Any side of zero that's newly heard is the side of this reading, which is clear of the noise.
spec fn Driver.has_only_heard(self, earlier: Driver, coil_mv: Int) -> Bool {
  every side: Int {
    if @has_heard(side) and (side == 1 or side == -1) {
      earlier.has_heard(side) or side * coil_mv > @motor.noise_mv
    }
  }
}

// The motor is at rest, and each effect has either ended or expired.
pub spec fn Driver.has_nothing_to_play(self, now: Int) -> Bool {
  @servo.is_at_rest() and not @is_calibrating() and @mixer.is_spent(now)
}

internal spec fn Driver.is_calibrating(self) -> Bool { @calibration is :running }

// The samples that a running calibration has had.
internal spec fn Driver.calibration_steps(self) -> Int {
  if @calibrator is some(calibrator) { calibrator.steps } else { 0 }
}

internal spec fn Driver.has_just_calibrated(self, earlier: Driver) -> Bool {
  earlier.is_calibrating() and @calibration is :calibrated
}

// Only a calibration that ends as calibrated changes any figure, and its resonance becomes the
// estimate. Until a calibration ends, the estimate doesn't move either.
internal spec fn Driver.has_kept_its_figures(self, earlier: Driver) -> Bool {
  half_period = @servo.resonance.half_period
  if @has_just_calibrated(earlier) {
    is_measured(@motor, earlier.motor) and half_period == half_period_at(@motor, 0)
  } else {
    @motor == earlier.motor
      and @servo.resonance.longest == earlier.servo.resonance.longest
      and (not @is_calibrating() or half_period == earlier.servo.resonance.half_period)
  }
}

// A calibration that was running has been interrupted, and any other stands as it did.
spec fn Driver.is_after_stopping(self, earlier: Driver) -> Bool {
  @calibration == if earlier.is_calibrating() { :interrupted } else { earlier.calibration }
}

// A calibration has had one more sample, and goes on or has come to an ending of its own.
spec fn Driver.has_measured(self, earlier: Driver) -> Bool {
  @has_kept_its_figures(earlier) and match @calibration {
    :running => @calibration_steps() == earlier.calibration_steps() + 1
    :calibrated => earlier.has_heard(1) and earlier.has_heard(-1)
    :limited | :not_found => @servo.resonance.half_period == earlier.servo.resonance.half_period
    :none_yet | :interrupted => false
  }
}

// What a calibration's sample leaves for the effects: a servo with no pulse, and nothing timed.
spec fn Driver.has_left_the_effects(self, earlier: Driver, now: Int) -> Bool {
  identical(@mixer, earlier.mixer)
    and @pick == earlier.pick
    and @servo.pulse.until == 0
    and @timed_side() == 0
    and @braking_counted_from()
      == if @is_calibrating() { earlier.braking_counted_from() } else { now }
}

// The latest sample at which a pulse was due, the strength that it was to play, and whether the
// weight counted as still.
data Pick { at: Int, strength: Strength?, is_still: Bool }

internal spec fn Driver.picked_at(self) -> Int { @pick.at }

spec fn Driver.has_picked_a_strength(self, now: Int) -> Bool {
  @pick.at == now and (@pick.strength else 0) > 0
}

// The weight counted as still if the driver had it at about 3% of full strength or less, or if
// it had been stepped for three rise times since anything moved it.
spec fn Driver.has_judged_stillness(self, earlier: Driver, now: Int) -> Bool {
  @pick.is_still
    == (@servo.has_settled() or now - earlier.braking_counted_from() > @servo.longest_brake)
}

// A step at this time comes after more than a twentieth of a cycle was skipped.
internal spec fn Driver.is_stall(self, now: Int) -> Bool {
  (now - @next_tick) * subticks > @servo.resonance.half_period / 10
}

// What a step does with the effects, if the caller hasn't stalled: it mixes them or leaves them.
spec fn Driver.has_mixed_or_not(self, earlier: Driver, now: Int) -> Bool {
  if @pick.at == now {
    @mixer.is_after_mix(earlier.mixer, now, @pick.is_still)
      and earlier.mixer.calls_for(@pick.strength, now, @pick.is_still)
  } else {
    identical(@mixer, earlier.mixer) and @pick == earlier.pick
  }
}

// The limiter will pass the rest of the pulse, and any hold is the pulse's level top.
spec fn Driver.is_ready_to_send(self, tick: Int) -> Bool {
  (pulse, held) = (@servo.pulse, @limiter.held)
  @limiter.has_room(tick, pulse.until, pulse.peak_mv)
    and (held.until <= tick
      or (held.until == pulse.level_until()
        and pulse.is_level(held.from)
        and held.mv == pulse.millivolts(held.from)))
}

// The pulse is the push that the pick calls for, unless the coil's limits have weakened it. It ends
// within half a cycle of the pick.
internal spec fn Driver.is_pulse_for_pick(self) -> Bool {
  @limiter.can_weaken(@servo.wanted_push(@pick.strength), @servo.as_push(@servo.pulse.peak_mv))
    and @servo.pulse.until <= max(@pick.at + @servo.beat() / subticks, 0)
}

proof fn stays_ready(driver: Driver, from: Int, to: Int) {
  require from <= to and driver.limiter.has_reached(from) and driver.is_ready_to_send(from)
  claim driver.is_ready_to_send(to)

  room_lasts(driver.limiter, from, to, driver.servo.pulse.until, driver.servo.pulse.peak_mv)
}

// An effect wants the motor to move now. It hasn't expired or ended, and no such effect outranks
// it.
internal spec fn Driver.has_a_winner(self, now: Int) -> Bool {
  any voice in @mixer.voices {
    @mixer.gives_motor_to(voice, now) and voice.asks_for(now) > 0
  }
}

// The voltage is along the weight's motion, as the driver has it, so it isn't braking.
internal spec fn Driver.is_pushed_by(self, mv: Int) -> Bool { @servo.as_push(mv) > 0 }

// The pulse that's being played, if any, was picked at this tick and isn't a brake.
internal spec fn Driver.pushing_since(self) -> Int? {
  if @next_tick <= @servo.pulse.until and @is_pushed_by(@servo.pulse.peak_mv) {
    @pick.at
  } else {
    none
  }
}

internal spec fn Driver.braking_counted_from(self) -> Int { @servo.braking_counted_from }

// In subticks, when the spring is some percent quicker than its datasheet says.
spec fn half_period_at(motor: Motor, percent: Int) -> Int {
  motor.sample_rate * subticks / (2 * motor.resonance_hz) * 100 / max(100 + percent, 1)
}

// The samples in half a cycle, at the lowest frequency that `drift_percent` allows.
internal spec fn Driver.slowest_half_cycle(self) -> Int { @servo.resonance.longest / subticks }

// The effects will next be mixed within five of the slowest half cycles after this tick.
internal spec fn Driver.is_on_course(self, since: Int) -> Bool {
  claim if result { @next_tick <= since + @longest_lag() }

  if @servo.is_at_rest() { @next_tick <= since } else { @servo.is_on_course(since, @next_tick) }
}

internal spec fn Driver.longest_lag(self) -> Int { 5 * @servo.resonance.longest / subticks }

// Unless the effects were mixed, the next mix is no later than it was bound to be before any
// samples were lost.
spec fn Driver.has_kept_its_course(self, earlier: Driver, now: Int) -> Bool {
  if @pick.at == now { return true }
  if earlier.servo.is_at_rest() { return @is_idle() }
  not @servo.is_at_rest() and every since: Int {
    if earlier.servo.is_on_course(since, now - @servo.longest_harmless_gap()) {
      @servo.is_on_course(since, now + 1)
    }
  }
}

// Each effect with this id will have expired or run its course by a tick, if it hasn't ended.
internal spec fn Driver.is_due_by(self, id: Int, tick: Int) -> Bool {
  every voice in @mixer.voices {
    voice.effect.id != id
      or voice.effect.start_by + length_in_samples(voice.effect.envelope, @motor.sample_rate)
        <= tick
  }
}

internal spec fn Driver.has_ended(self, id: Int) -> Bool {
  every voice in @mixer.voices { voice.effect.id != id or voice.has_ended() }
}

// An effect with this id has yet to begin.
internal spec fn Driver.is_waiting(self, id: Int) -> Bool {
  any voice in @mixer.voices { voice.effect.id == id and voice.state is :waiting }
}

// Of the effects that are left, those with this id have this priority, and none has a higher one.
internal spec fn Driver.ranks_highest(self, id: Int, priority: Int) -> Bool {
  every voice in @mixer.voices {
    voice.has_ended()
      or voice.effect.priority == priority
      or (voice.effect.priority < priority and voice.effect.id != id)
  }
}

// From this tick on the weight will count as still, and the effects are on course to be mixed.
internal spec fn Driver.is_braked_by(self, tick: Int) -> Bool {
  @braking_counted_from() + @servo.longest_brake < tick and @is_on_course(tick)
}

// One sample of an effect's envelope, when the effect began, and the strength of the stronger of
// the pulses that have come on either side of that sample.
internal spec data Watch { effect: Effect, sample: Int, began: Int, sized_for: Int }

// Takes note of a step, from one state of the driver to the next.
internal spec fn Watch.after_step(self, earlier: Driver, later: Driver, now: Int) -> Watch {
  is_waiting = any voice in earlier.mixer.voices {
    voice.effect.id == @effect.id and voice.state is :waiting
  }

  began = if is_waiting { now } else { @began }
  strength = later.pick.strength else 0
  sized_for = if later.pick.at != now or earlier.pick.at > began + @sample {
    @sized_for
  } else if now <= began + @sample {
    strength
  } else {
    max(@sized_for, strength)
  }

  Watch { ..self, began, sized_for }
}

internal spec fn Driver.keeps_up_with(self, watch: Watch) -> Bool {
  every voice in @mixer.voices {
    voice.effect.id != watch.effect.id or keeps_up(voice, watch, @pick.at, @next_tick)
  }
}

// If the effect can still be reported as played, its pulses were enough for the watched sample, or
// for the latest pulse's own sample if that comes first.
spec fn keeps_up(voice: Voice, watch: Watch, pulse: Int, now: Int) -> Bool {
  (envelope, rate) = (watch.effect.envelope, voice.stopwatch.sample_rate)
  voice.effect == watch.effect
    and 0 <= watch.sample < length_in_samples(envelope, rate)
    and match voice.progress() {
      :playing(began, true, last_pulse) => began == watch.began
        and last_pulse == pulse
        and watch.sized_for >= strength_at_sample(envelope, rate, min(watch.sample, pulse - began))
      :ended(:played) => watch.began + watch.sample < now
        and watch.sized_for >= strength_at_sample(envelope, rate, watch.sample)
      else => true
    }
}

// An effect that would be reported as played if it were stopped has had its pulse.
internal proof fn is_played_out(driver: Driver, watch: Watch) {
  require driver.keeps_up_with(watch)
  claim every voice in driver.mixer.voices {
    if voice.effect.id == watch.effect.id
        and voice.outcome_if_stopped(driver.next_tick) is :played {
      watch.began + watch.sample < driver.next_tick
        and watch.sized_for
          >= strength_at_sample(watch.effect.envelope, driver.motor.sample_rate, watch.sample)
    }
  }
}

internal proof fn step_keeps_up(earlier: Driver, later: Driver, now: Int, watch: Watch) {
  require earlier.owed(watch.effect.id) <= 1 and earlier.keeps_up_with(watch)
  require earlier.next_tick <= now and later.next_tick == now + 1
  require later.has_mixed_or_not(earlier, now)
    or (later.mixer.is_after_stall(earlier.mixer, earlier.next_tick, now)
      and later.pick == earlier.pick)
  claim later.keeps_up_with(watch.after_step(earlier, later, now))

  next = watch.after_step(earlier, later, now)
  is_played_out(earlier, watch)
  prove every i, voice in earlier.mixer.voices {
    if voice.effect.id == watch.effect.id {
      keeps_up(later.mixer.voices[i], next, later.pick.at, now + 1)
    }
  } by {
    is_only_one(earlier.mixer, i)
    prove next.began == if voice.state is :waiting { now } else { watch.began }
    if later.pick.at == now {
      is_held_back = earlier.mixer.holds_back(voice, now, later.pick.is_still)
      prove later.mixer.voices[i].continues(voice, voice.after_mix(now, is_held_back))
      prove if voice.is_live(now) and not is_held_back {
        voice.asks_for(now) <= (later.pick.strength else 0)
      }

      prove keeps_up(voice, watch, earlier.pick.at, earlier.next_tick)
    }
  }
}

proof fn is_only_one(mixer: Mixer, index: Int) {
  require 0 <= index < mixer.voices.size and mixer.owed(mixer.voices[index].effect.id) <= 1
  claim every i, voice in mixer.voices {
    i == index or voice.effect.id != mixer.voices[index].effect.id
  }
}

internal spec fn Driver.held(self) -> Int { @mixer.voices.size }

internal spec fn Driver.holds_only(self, effect: Effect, progress: effects.Progress) -> Bool {
  @held() == 1 and @mixer.voices[0].effect == effect and @mixer.voices[0].progress() == progress
}

internal spec fn Driver.is_at_rest(self) -> Bool { @servo.is_at_rest() }

internal spec fn Driver.timed_side(self) -> Int { @servo.timed_side() }

internal spec fn Driver.hears(self, now: Int, coil_mv: Int) -> Bool {
  not @is_stall(now) and @servo.hears(now, coil_mv)
}

internal spec fn Driver.hears_crossing(self, now: Tick, coil_mv: Millivolts) -> Bool {
  not @is_stall(now) and @servo.hears_crossing(now, coil_mv) and not @servo.is_long_silent(now)
}
