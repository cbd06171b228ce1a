// The driver's private workings, in the order that a step goes through them: any gap before it,
// and then a sample of a pulse, of the pause between two, or of a calibration.

part of haptics

// Accounts for the samples that the caller has skipped before this one.
fn Driver.pass_gap(edit self, now: Tick) {
  require now > @next_tick

  spec unspoiled = (old @servo).after_gap(now - old @next_tick)

  claim @braking_counted_from() == unspoiled.braking_counted_from
  claim if not (old self).is_stall(now) {
    identical(@servo, unspoiled)
      and identical(@mixer, old @mixer)
      and now - @servo.longest_harmless_gap() <= old @next_tick
  }

  claim if (old self).is_stall(now) {
    @mixer.is_after_stall(old @mixer, old @next_tick, now) and @mixer.has_caught_up(now)
  }

  claim if (old self).is_at_rest() { identical(@servo, unspoiled) }
  claim if (old self).is_stall(now) and not (old self).is_at_rest() {
    @servo.wait_until > now and @servo.pulse.until == 0 and not @is_at_rest() and @timed_side() == 0
  }

  claim @mixer.can_follow(old @mixer, now) and @mixer.ids() == (old @mixer).ids()
  claim @has_only_heard(old self, 0)

  gap = now - @next_tick
  @limiter.release(@next_tick)
  proof room_lasts(@limiter, @next_tick, now, @servo.pulse.until, @servo.pulse.peak_mv)
  @servo.discount_gap(gap)
  if @servo.is_stall(gap) {
    @mixer.stall(@next_tick, now)
    prove if (old @mixer).has_ended() { @mixer.has_ended() }
    @servo.start_over(now)
  }

  @next_tick = now
}

// Most samples need no more than a few comparisons, which are inlined into the caller's loop.
inline fn Driver.step_on(edit self, now: Tick, coil_mv: Millivolts) -> Drive {
  proved require now == @next_tick
  claim if (old self).is_calibrating() {
    @has_measured(old self)
      and @has_left_the_effects(old self, now)
      and (@is_calibrating() or result is :float)
  } else {
    @servo.has_listened(old @servo, now, coil_mv)
      and @servo.has_noted(old @servo, now, coil_mv)
      and @has_kept_its_course(old self, now)
      and result.millivolts() == @servo.pulse.millivolts(now)
  }

  claim if @pick.at == now { @is_pulse_for_pick() and @mixer.has_caught_up(now) }
  claim if now < @servo.pulse.until { @is_pulse_for_pick() }
  claim if now < old @servo.pulse.until { identical(@servo, old @servo) }
  claim @pick.at == now or @servo.pulse.until <= max(old @servo.pulse.until, now)
  claim @has_mixed_or_not(old self, now)
  claim if now < old @servo.wait_until { @pick == old @pick }
  claim if not (old self).is_calibrating() {
    @braking_counted_from()
      == if @has_picked_a_strength(now) { now } else { old @braking_counted_from() }
  }

  claim if (old self).has_nothing_to_play(now) { result is :float and @has_nothing_to_play(now) }
  claim @has_only_heard(old self, coil_mv)
  claim if old @servo.stage is :woken and not (old self).is_calibrating() {
    @pick.at == now and @pick.is_still
  }

  claim if @pick.at == now { @has_judged_stillness(old self, now) }

  proof stays_ready(self, now, now + 1)
  @next_tick = now + 1
  if now >= @servo.pulse.until {
    if @servo.absorb(now, coil_mv) { return :float }
    if @calibration is :running { return @step_calibration(now, coil_mv) }
    @turn(now, coil_mv)
    if now >= @servo.pulse.until { return :float }
  }

  @drive(now)
}

// Plays one sample of a pulse. Its level top is admitted in one go.
inline fn Driver.drive(edit self, now: Tick) -> Drive {
  proved require @next_tick == now + 1 and @limiter.has_reached(now) and now < @servo.pulse.until
  proved require @is_ready_to_send(now)

  spec sent = result.millivolts()

  claim sent == @servo.pulse.millivolts(now) and sent.abs() <= @motor.max_mv
  claim @heat() >= old @limiter.heat_at(now) + sent * sent - @limiter.cooling

  if @limiter.is_holding(now) { return :apply(@limiter.held.mv) }

  pulse = @servo.pulse
  if pulse.is_level(now) and @limiter.hold(now, pulse.level_until(), pulse.millivolts(now)) {
    proof room_lasts(@limiter, now, now + 1, pulse.until, pulse.peak_mv)
    return :apply(@limiter.held.mv)
  }

  proof room_for_a_sample(@limiter, now, pulse.until, pulse.millivolts(now), pulse.peak_mv)
  @limiter.admit(now, pulse.millivolts(now))
}

// Does the work between one pulse and the next.
fn Driver.turn(edit self, now: Tick, coil_mv: Millivolts) {
  proved require @next_tick == now + 1 and @limiter.counted_to <= now and @mixer.has_reached(now)
  proved require @servo.detector.has_reached(now) and @pick.at < now
  proved require @servo.pulse.until <= now
    and @braking_counted_from() <= now
    and not @is_calibrating()

  claim @servo.has_listened(old @servo, now, coil_mv) and @servo.has_noted(old @servo, now, coil_mv)
  claim @is_ready_to_send(now)
  claim @has_kept_its_course(old self, now)
  claim @pick.at == now or @servo.pulse.until <= now
  claim if @pick.at == now {
    @is_pulse_for_pick() and @has_judged_stillness(old self, now)
  }

  claim if old @servo.stage is :woken { @pick.at == now and @pick.is_still }
  claim @braking_counted_from()
    == if @has_picked_a_strength(now) { now } else { old @braking_counted_from() }
  claim @has_mixed_or_not(old self, now)
  claim if now < old @servo.wait_until { @pick == old @pick }
  claim @limiter.counted_to <= now and @limiter.heat_at(now) == old @limiter.heat_at(now)
  claim every id: Int { @owed(id) == (old self).owed(id) }
  claim @servo.resonance.half_period == old @servo.resonance.half_period
    or (coil_mv.abs() > @motor.noise_mv and (old self).has_heard(-coil_mv))
  claim @mixer.can_follow(old @mixer, now)
  claim if (old self).has_nothing_to_play(now) { @has_nothing_to_play(now) }
  claim @has_only_heard(old self, coil_mv)

  @servo.sense(now, coil_mv)
  if @servo.is_pulse_due(now) { @begin_pulse(now) }
}

inline fn Driver.begin_pulse(edit self, now: Tick) {
  proved require @next_tick == now + 1 and @limiter.counted_to <= now and @mixer.has_reached(now)
  proved require @servo.is_pulse_due(now)
    and @braking_counted_from() <= now
    and not @is_calibrating()

  claim @pick.at == now and @has_mixed_or_not(old self, now)
  claim @has_judged_stillness(old self, now)
  claim if (old self).is_at_rest() { @pick.is_still }
  claim @is_pulse_for_pick() and @is_ready_to_send(now)
  claim @limiter.counted_to <= now and @limiter.heat_at(now) == old @limiter.heat_at(now)
  claim @mixer.ids() == (old @mixer).ids() and @mixer.can_follow(old @mixer, now)
  claim if (old self).has_nothing_to_play(now) { @has_nothing_to_play(now) }
  claim @servo.resonance.half_period == old @servo.resonance.half_period
  claim @servo.detector.latest == old @servo.detector.latest
  claim @servo.detector.side == 0 or @servo.detector.side == old @servo.detector.side
  claim @timed_side() == 0 or @timed_side() == (old self).timed_side()

  @limiter.cool_to(now)
  is_still = @servo.is_still(now)
  strength = @mixer.mix(now, is_still)

  // The servo only sleeps once every effect has ended.
  prove if strength is none { @mixer.has_ended() and @mixer.is_silent() }
  @servo.begin_pulse(now, strength, @limiter)
  @pick = proof_only(Pick { at: now, strength, is_still })
}

fn Driver.step_calibration(edit self, now: Tick, coil_mv: Millivolts) -> Drive {
  proved require @is_calibrating() and @next_tick == now + 1 and @limiter.counted_to <= now
  proved require @calibration_steps() <= now

  spec sent = result.millivolts()

  claim @has_measured(old self) and @has_left_the_effects(old self, now)
  claim sent.abs() <= @motor.max_mv and (@is_calibrating() or result is :float)
  claim @heat() >= old @limiter.heat_at(now) + sent * sent - @limiter.cooling
  claim @has_only_heard(old self, coil_mv)

  edit calibrator = @calibrator else never
  @limiter.cool_to(now)
  @calibration = match calibrator.step(coil_mv, @motor, @limiter) {
    :send(mv) => return @limiter.admit(now, i32(mv))
    :end(:limited) => :limited
    :end(:not_found) => :not_found
    :end(:found(motor)) => {
      // The limiter stays, since the coil is as hot as it was.
      (@motor, @servo) = (motor, Servo(motor))
      :calibrated
    }
  }

  @servo.take_over(now, calibrator.sighting(), is_calibrated: @calibration is :calibrated)
  @calibrator = none
  :float
}

// Ends the calibration that's running, and hands the weight to the servo if it was stirred.
fn Driver.interrupt(edit self) {
  proved require @is_calibrating()
  claim @calibration is :interrupted and @servo.resonance == old @servo.resonance
  claim @servo.timer == old @servo.timer
  claim if (old self).calibration_steps() == 0 {
    identical(@servo, old @servo)
  } else {
    not @is_at_rest() and @servo.detector.side == 0 and @braking_counted_from() == @next_tick - 1
  }

  claim @servo.pulse == Pulse.silent() and @has_only_heard(old self, 0)

  calibrator = @calibrator.take() else never
  @calibration = :interrupted
  if calibrator.steps > 0 {
    @servo.take_over(@next_tick - 1, calibrator.sighting(), is_calibrated: false)
  }
}
