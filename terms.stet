// The terms that the driver's claims are written in. None of this is built.

part of haptics

// How many reports are still to come for an id.
pub spec fn Driver.owed(self, id: Int) -> Int { @mixer.owed(id) }

pub spec fn Driver.heat(self) -> Int {
  claim 0 <= result <= @limiter.budget

  @limiter.heat_at(@next_tick)
}

pub spec fn Driver.has_heard(self, side: Int) -> Bool { @servo.detector.has_heard(side) }

// The motor is at rest, and each effect has either ended or expired.
pub spec fn Driver.has_nothing_to_play(self, now: Int) -> Bool {
  @servo.is_at_rest() and @mixer.is_spent(now)
}

// The latest sample at which a pulse was due, and the strength that it was to play.
data Pick { at: Int, strength: Strength? }

internal spec fn Driver.picked_at(self) -> Int { @pick.at }

internal spec fn Driver.picked_strength(self) -> Int { @pick.strength else 0 }

// A step at this time comes after more than a twentieth of a cycle was skipped.
internal spec fn Driver.is_stall(self, now: Int) -> Bool {
  (now - @next_tick) * subticks > @servo.resonance.half_period / 10
}

// What a step does with the effects, if the caller hasn't stalled: it mixes them or leaves them.
spec fn Driver.has_mixed_or_not(self, earlier: Driver, now: Int) -> Bool {
  if @pick.at == now {
    @mixer.is_after_mix(earlier.mixer, now) and earlier.mixer.calls_for(@pick.strength, now)
  } else {
    identical(@mixer, earlier.mixer) and @pick == earlier.pick
  }
}

// The limiter will pass the rest of the pulse, and any hold is the pulse's level top.
spec fn Driver.is_ready_to_send(self, tick: Int) -> Bool {
  (pulse, held) = (@servo.pulse, @limiter.held)
  @limiter.has_room(tick, pulse.until, pulse.peak_mv)
    and (held.until <= tick
      or (held.until == pulse.level_until()
        and pulse.is_level(held.from)
        and held.mv == pulse.millivolts(held.from)))
}

// The pulse is the push that the pick calls for, unless the coil's limits have weakened it. It ends
// within half a cycle of the pick.
internal spec fn Driver.is_pulse_for_pick(self) -> Bool {
  @limiter.can_weaken(@servo.wanted_push(@pick.strength), @servo.as_push(@servo.pulse.peak_mv))
    and @servo.pulse.until <= max(@pick.at + @servo.resonance.half_period / subticks, 0)
}

proof fn stays_ready(driver: Driver, from: Int, to: Int) {
  require from <= to and driver.limiter.has_reached(from) and driver.is_ready_to_send(from)
  claim driver.is_ready_to_send(to)

  room_lasts(driver.limiter, from, to, driver.servo.pulse.until, driver.servo.pulse.peak_mv)
}

// An effect wants the motor to move now. It hasn't expired or ended, and no such effect outranks
// it.
internal spec fn Driver.has_a_winner(self, now: Int) -> Bool {
  any voice in @mixer.voices {
    @mixer.gives_motor_to(voice, now) and voice.asks_for(now) > 0
  }
}

// The voltage is along the weight's motion, as the driver has it, so it isn't braking.
internal spec fn Driver.is_pushed_by(self, mv: Int) -> Bool { @servo.as_push(mv) > 0 }

// The pulse that's being played, if any, was picked at this tick and isn't a brake.
internal spec fn Driver.pushing_since(self) -> Int? {
  if @next_tick <= @servo.pulse.until and @is_pushed_by(@servo.pulse.peak_mv) {
    @pick.at
  } else {
    none
  }
}

internal spec fn Driver.last_played(self) -> Int { @servo.last_played }

// In subticks, when the spring is some percent quicker than its datasheet says.
spec fn half_period_at(motor: Motor, percent: Int) -> Int {
  motor.sample_rate * subticks / (2 * motor.resonance_hz) * 100 / max(100 + percent, 1)
}

// The samples in half a cycle, at the lowest frequency that `drift_percent` allows.
internal spec fn Driver.slowest_half_cycle(self) -> Int { @servo.resonance.longest / subticks }

// The effects will next be mixed within five of the slowest half cycles after this tick.
internal spec fn Driver.is_on_course(self, since: Int) -> Bool {
  claim if result { @next_tick <= since + @longest_lag() }

  if @servo.is_at_rest() { @next_tick <= since } else { @servo.is_on_course(since, @next_tick) }
}

internal spec fn Driver.longest_lag(self) -> Int { 5 * @servo.resonance.longest / subticks }

// Unless the effects were mixed, the next mix is no later than it was bound to be before any
// samples were lost.
spec fn Driver.has_kept_its_course(self, earlier: Driver, now: Int) -> Bool {
  if @pick.at == now { return true }
  if earlier.servo.is_at_rest() { return @is_idle() }
  not @servo.is_at_rest() and every since: Int {
    if earlier.servo.is_on_course(since, now - @servo.resonance.longest / 10 / subticks) {
      @servo.is_on_course(since, now + 1)
    }
  }
}

// Each effect with this id will have expired or run its course by a tick, if it hasn't ended.
internal spec fn Driver.is_due_by(self, id: Int, tick: Int) -> Bool {
  every voice in @mixer.voices {
    voice.effect.id != id
      or voice.effect.start_by + length_in_samples(voice.effect.envelope, @motor.sample_rate)
        <= tick
  }
}

internal spec fn Driver.has_ended(self, id: Int) -> Bool {
  every voice in @mixer.voices { voice.effect.id != id or voice.has_ended() }
}

internal spec fn Driver.is_waiting(self, id: Int) -> Bool {
  any voice in @mixer.voices { voice.effect.id == id and voice.state is :waiting }
}

// No other effect has this one's id. If it can still be reported as played, `sized_for` is enough
// for one sample of its envelope, or for the latest pulse's sample if that came first.
internal spec fn Driver.is_doing_justice(
  self,
  effect: Effect,
  began: Int,
  sample: Int,
  sized_for: Int,
) -> Bool {
  rate = @motor.sample_rate
  voices = @mixer.voices
  (every i, one in voices {
    every j, other in voices {
      i == j or one.effect.id != effect.id or other.effect.id != effect.id
    }
  })
    and every voice in voices {
      voice.effect.id != effect.id
        or (voice.effect == effect and match voice.progress() {
          :playing(started_at, is_whole) => started_at == began
            and (not is_whole
              or (began <= @pick.at
                and sized_for >= strength_at(
                  effect.envelope,
                  min(sample, @pick.at - began) * 1_000_000 / rate,
                )))
          :ended(:played) => began + sample < @next_tick
            and sized_for >= strength_at(effect.envelope, sample * 1_000_000 / rate)
          else => true
        })
    }
}

internal spec fn Driver.held(self) -> Int { @mixer.voices.size }

internal spec fn Driver.holds_only(self, effect: Effect, progress: effects.Progress) -> Bool {
  @held() == 1 and @mixer.voices[0].effect == effect and @mixer.voices[0].progress() == progress
}

internal spec fn Driver.is_at_rest(self) -> Bool { @servo.is_at_rest() }

internal spec fn Driver.timed_side(self) -> Int { @servo.timed_side() }

internal spec fn Driver.hears(self, now: Int, coil_mv: Int) -> Bool {
  not @is_stall(now) and @servo.hears(now, coil_mv)
}

internal spec fn Driver.hears_crossing(self, now: Tick, coil_mv: Millivolts) -> Bool {
  not @is_stall(now) and @servo.hears_crossing(now, coil_mv) and not @servo.is_long_silent(now)
}
