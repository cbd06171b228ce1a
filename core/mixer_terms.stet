// The terms that the mixer's claims are written in. None of this is built.

part of mixer

// The ids of the effects that are still owed a report.
pub spec fn Mixer.ids(self) -> [Int] { @voices.map(voice => voice.effect.id) }

pub spec fn Mixer.owed(self, id: Int) -> Int {
  claim (result == 0) == every voice in @voices { voice.effect.id != id }

  @ids().count(held => held == id)
}

pub spec fn reports_on(report: Report?, id: Int) -> Int {
  if report is some(given) and given.id == id { 1 } else { 0 }
}

// No effect that's playing began, or had a pulse, after this tick.
pub spec fn Mixer.has_reached(self, tick: Int) -> Bool {
  every voice in @voices { voice.has_reached(tick) }
}

pub spec fn Mixer.has_ended(self) -> Bool { @voices.all(voice => voice.has_ended()) }

// Each effect that had expired or run its course by this time has ended.
pub spec fn Mixer.has_caught_up(self, now: Int) -> Bool {
  every voice in @voices { voice.has_ended() or voice.is_in_time(now) }
}

pub spec fn Mixer.is_silent(self) -> Bool { @voices.all(voice => voice.state is not :playing(_)) }

// Each effect has either ended or expired.
pub spec fn Mixer.is_spent(self, now: Int) -> Bool {
  every voice in @voices { voice.has_ended() or voice.has_missed_its_turn(now) }
}

// No effect has come or gone, no expired one has begun, and no outcome has changed.
pub spec fn Mixer.can_follow(self, earlier: Mixer, now: Int) -> Bool {
  @voices.size == earlier.voices.size
    and every i in 0..@voices.size { @voices[i].can_follow(earlier.voices[i], now) }
}

pub spec fn Mixer.outranks(self, voice: Voice, now: Int) -> Bool {
  any other in @voices {
    other.is_live(now) and other.effect.priority > voice.effect.priority
  }
}

pub spec fn Mixer.gives_motor_to(self, voice: Voice, now: Int) -> Bool {
  voice.is_live(now) and not @outranks(voice, now)
}

// The weight is swinging, and each effect that has the motor asks for a still start and hasn't
// begun.
pub spec fn Mixer.brakes_first(self, now: Int, is_still: Bool) -> Bool {
  not is_still
    and (any voice in @voices { @gives_motor_to(voice, now) })
    and every voice in @voices {
      not @gives_motor_to(voice, now) or (voice.effect.still_start and voice.state is :waiting)
    }
}

// The effect gets no pulse now, and can't begin.
pub spec fn Mixer.holds_back(self, voice: Voice, now: Int, is_still: Bool) -> Bool {
  @outranks(voice, now) or @brakes_first(now, is_still)
}

// The strength is that of the strongest live effect that nothing outranks, or none if none is live.
// Braking for a still start is a rest.
pub spec fn Mixer.calls_for(self, strength: Strength?, now: Int, is_still: Bool) -> Bool {
  if @brakes_first(now, is_still) { return strength == 0 }
  felt = strength else return every voice in @voices { not voice.is_live(now) }
  (any voice in @voices { @gives_motor_to(voice, now) and voice.asks_for(now) == felt })
    and every voice in @voices {
      not @gives_motor_to(voice, now) or voice.asks_for(now) <= felt
    }
}

pub spec fn Mixer.is_after_mix(self, earlier: Mixer, now: Int, is_still: Bool) -> Bool {
  @voices.size == earlier.voices.size and every i, voice in earlier.voices {
    @voices[i].continues(voice, voice.after_mix(now, earlier.holds_back(voice, now, is_still)))
  }
}

spec fn Mixer.is_after_ranking(self, earlier: Mixer, now: Int) -> Bool {
  @voices.size == earlier.voices.size and every i, voice in earlier.voices {
    @voices[i].continues(voice, voice.after_ranking(now, earlier.outranks(voice, now)))
  }
}

pub spec fn Mixer.is_after_stall(self, earlier: Mixer, from: Int, now: Int) -> Bool {
  @voices.size == earlier.voices.size and every i, voice in earlier.voices {
    @voices[i].continues(voice, voice.after_stall(from, now))
  }
}

// The effect waits last in line. If there's a report, it's true of the one effect that's gone. A
// live effect only goes if all the others are live too, and none has a lower priority.
pub spec fn Mixer.is_after_adding(
  self,
  earlier: Mixer,
  effect: Effect,
  report: Report?,
  now: Int,
) -> Bool {
  all = earlier.voices + [Voice(effect, @stopwatch)]
  given = report else return @voices == all
  any i, gone in all {
    @voices == all.without(i)
      and given.id == gone.effect.id
      and given.outcome == gone.outcome_if_stopped(now)
      and (not gone.is_live(now) or every voice in all {
        voice.is_live(now) and voice.effect.priority >= gone.effect.priority
      })
  }
}

// The report is true of an effect that has ended, and only that one is gone.
pub spec fn Mixer.is_after_reporting(self, earlier: Mixer, report: Report?) -> Bool {
  given =
    report else return @voices == earlier.voices and @voices.all(voice => not voice.has_ended())
  any i, gone in earlier.voices {
    @voices == earlier.voices.without(i)
      and given.id == gone.effect.id
      and gone.state == :ended(given.outcome)
  }
}

pub spec fn Mixer.is_after_canceling(self, earlier: Mixer, id: Int, now: Int) -> Bool {
  @voices.size == earlier.voices.size and every i, voice in earlier.voices {
    @voices[i].continues(
      voice,
      if voice.effect.id == id { :ended(voice.outcome_if_stopped(now)) } else { voice.progress() },
    )
  }
}

// No review before `until` would change any effect's progress.
spec fn is_settled(voices: [Voice], top: Int, until: Int) -> Bool {
  is_top(voices, top)
    and (every voice in voices { until <= voice.due_at() })
    and (every voice in voices {
      voice.effect.priority >= top
        or voice.progress() is not :playing(_, true, _) | :playing(_, _, some(_))
    })
    and (every voice in voices { voice.state is not :waiting or voice.effect.priority < top })
}

// No effect that's left ranks higher than this, and unless none is left, one has this priority.
spec fn is_top(voices: [Voice], priority: Int) -> Bool {
  (every voice in voices { voice.has_ended() or voice.effect.priority <= priority })
    and (voices.all(voice => voice.has_ended())
      or any voice in voices { not voice.has_ended() and voice.effect.priority == priority })
}

// If nothing was playing, a stall makes no difference to the mix that follows at once.
pub proof fn stall_spares_silence(
  before: Mixer,
  stalled: Mixer,
  from: Int,
  now: Int,
  is_still: Bool,
) {
  require before.is_silent() and stalled.is_after_stall(before, from, now)
  claim every mixed: Mixer {
    if mixed.is_after_mix(stalled, now, is_still) { mixed.is_after_mix(before, now, is_still) }
  }

  claim every strength: Strength? {
    if stalled.calls_for(strength, now, is_still) { before.calls_for(strength, now, is_still) }
  }

  prove every i, voice in before.voices {
    stalled.outranks(stalled.voices[i], now) == before.outranks(voice, now)
  }
}
