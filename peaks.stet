// Why no peak of an envelope is passed over. A Watch follows one sample of one effect through the
// driver's steps, for `passes_over_no_peak` in proved.stet. None of this is built.

part of haptics

// One sample of an effect's envelope, when the effect began, and the strength of the stronger of
// the pulses that have come on either side of that sample.
internal spec data Watch { effect: Effect, sample: Int, began: Int, sized_for: Int }

// Takes note of a step, from one state of the driver to the next.
internal spec fn Watch.after_step(self, earlier: Driver, later: Driver, now: Int) -> Watch {
  is_waiting = any voice in earlier.mixer.voices {
    voice.effect.id == @effect.id and voice.state is :waiting
  }

  began = if is_waiting { now } else { @began }
  strength = later.pick.strength else 0
  sized_for = if later.pick.at != now or earlier.pick.at > began + @sample {
    @sized_for
  } else if now <= began + @sample {
    strength
  } else {
    max(@sized_for, strength)
  }

  Watch { ..self, began, sized_for }
}

internal spec fn Driver.keeps_up_with(self, watch: Watch) -> Bool {
  every voice in @mixer.voices {
    voice.effect.id != watch.effect.id or keeps_up(voice, watch, @pick.at, @next_tick)
  }
}

// If the effect can still be reported as played, its pulses were enough for the watched sample, or
// for the latest pulse's own sample if that comes first.
spec fn keeps_up(voice: Voice, watch: Watch, pulse: Int, now: Int) -> Bool {
  (envelope, rate) = (watch.effect.envelope, voice.stopwatch.sample_rate)
  voice.effect == watch.effect
    and 0 <= watch.sample < length_in_samples(envelope, rate)
    and match voice.progress() {
      :playing(began, true, last_pulse) => began == watch.began
        and last_pulse == pulse
        and watch.sized_for >= strength_at_sample(envelope, rate, min(watch.sample, pulse - began))
      :ended(:played) => watch.began + watch.sample < now
        and watch.sized_for >= strength_at_sample(envelope, rate, watch.sample)
      else => true
    }
}

// An effect that would be reported as played if it were stopped has had its pulse.
internal proof fn is_played_out(driver: Driver, watch: Watch) {
  require driver.keeps_up_with(watch)
  claim every voice in driver.mixer.voices {
    if voice.effect.id == watch.effect.id
        and voice.outcome_if_stopped(driver.next_tick) is :played {
      watch.began + watch.sample < driver.next_tick
        and watch.sized_for
          >= strength_at_sample(watch.effect.envelope, driver.motor.sample_rate, watch.sample)
    }
  }
}

internal proof fn step_keeps_up(earlier: Driver, later: Driver, now: Int, watch: Watch) {
  require earlier.owed(watch.effect.id) <= 1 and earlier.keeps_up_with(watch)
  require earlier.next_tick <= now and later.next_tick == now + 1
  require later.has_mixed_or_not(earlier, now)
    or (later.mixer.is_after_stall(earlier.mixer, earlier.next_tick, now)
      and later.pick == earlier.pick)
  claim later.keeps_up_with(watch.after_step(earlier, later, now))

  next = watch.after_step(earlier, later, now)
  is_played_out(earlier, watch)
  prove every i, voice in earlier.mixer.voices {
    if voice.effect.id == watch.effect.id {
      keeps_up(later.mixer.voices[i], next, later.pick.at, now + 1)
    }
  } by {
    is_only_one(earlier.mixer, i)
    prove next.began == if voice.state is :waiting { now } else { watch.began }
    if later.pick.at == now {
      is_held_back = earlier.mixer.holds_back(voice, now, later.pick.is_still)
      prove later.mixer.voices[i].continues(voice, voice.after_mix(now, is_held_back))
      prove if voice.is_live(now) and not is_held_back {
        voice.asks_for(now) <= (later.pick.strength else 0)
      }

      prove keeps_up(voice, watch, earlier.pick.at, earlier.next_tick)
    }
  }
}

proof fn is_only_one(mixer: Mixer, index: Int) {
  require 0 <= index < mixer.voices.size and mixer.owed(mixer.voices[index].effect.id) <= 1
  claim every i, voice in mixer.voices {
    i == index or voice.effect.id != mixer.voices[index].effect.id
  }
}
