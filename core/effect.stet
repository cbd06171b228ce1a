// The life of one effect: it waits, may play, and ends with an outcome.

import ./envelope { Envelope, Playhead, Strength, samples_in }
import ./envelope { is_within_envelope, length_in_samples, strength_at }
import ./stopwatch { Stopwatch }
import ./units { Tick, Span, never_tick }

pub data Effect {
  id: Int,           // The caller's name for the effect, which comes back in its report.
  priority: u8 = 0,  // The highest has the motor.
  start_by: Tick,    // The last sample at which it may begin.
  envelope: Envelope,
}

// An effect that began but lost some of its time is cut short. One that never began is dropped.
pub type Outcome = played | cut_short | dropped

pub data Report { id: Int, outcome: Outcome }

pub data Playback { started_at: Tick, playhead: Playhead, is_whole: Bool }

pub type State = waiting | playing(Playback) | ended(Outcome)

// An effect that the driver holds, from when it's given until it's reported.
pub type Voice {
  pub readonly effect: Effect,
  pub readonly state: State,
  pub readonly stopwatch: Stopwatch,
  samples: Span,
}
  claim @samples >= 1 and @samples == length_in_samples(@effect.envelope, @stopwatch.sample_rate)
  claim if @state is :playing(playback) {
    playback.started_at <= @effect.start_by and playback.playhead.is_in(@effect.envelope)
  }

pub fn Voice.new(take effect: Effect, stopwatch: Stopwatch) -> Voice {
  claim never panics
  claim result.effect == old effect and result.state is :waiting and result.stopwatch == stopwatch

  samples = samples_in(effect.envelope, stopwatch.sample_rate)
  Voice { effect, state: :waiting, stopwatch, samples }
}

pub fn Voice.has_ended(self) -> Bool { @state is :ended(_) }

// If the effect is playing, it began no later than this tick.
pub spec fn Voice.has_reached(self, tick: Int) -> Bool {
  if @state is :playing(playback) { playback.started_at <= tick }
}

// The effect hasn't ended, expired or run its course.
pub spec fn Voice.is_live(self, now: Int) -> Bool {
  match @state {
    :waiting => now <= @effect.start_by
    :playing(playback) => now < playback.started_at + @samples
    :ended(_) => false
  }
}

// The strength that the effect asks for. One that's waiting would begin now.
pub spec fn Voice.asks_for(self, now: Int) -> Int {
  samples = if @state is :playing(playback) { now - playback.started_at } else { 0 }
  strength_at(@effect.envelope, samples * 1_000_000 / @stopwatch.sample_rate)
}

// A State without its playhead: when the effect began, and whether it has had all of its time.
pub spec type Progress = waiting | playing(Int, Bool) | ended(Outcome)

pub spec fn Voice.progress(self) -> Progress {
  match @state {
    :waiting => :waiting
    :playing(playback) => :playing(playback.started_at, playback.is_whole)
    :ended(outcome) => :ended(outcome)
  }
}

// What becomes of the effect when a pulse is due. Nothing else begins one, or ends one as played.
pub spec fn Voice.after_mix(self, now: Int, is_outranked: Bool) -> Progress {
  match @progress() {
    :waiting if not @is_live(now) => :ended(:dropped)
    :waiting => if is_outranked { :waiting } else { :playing(now, true) }
    :playing(_, is_whole) if not @is_live(now) =>
      :ended(if is_whole { :played } else { :cut_short })
    :playing(began, is_whole) => :playing(began, is_whole and not is_outranked)
    :ended(outcome) => :ended(outcome)
  }
}

// What becomes of it when the caller has stalled from one tick until now.
pub spec fn Voice.after_stall(self, from: Int, now: Int) -> Progress {
  if @is_live(now) { @after_mix(now, true) } else { :ended(@outcome_if_stopped(from)) }
}

// Its outcome if it gets no samples from now on. That costs it nothing once its time is up.
pub spec fn Voice.outcome_if_stopped(self, now: Int) -> Outcome {
  match @progress() {
    :waiting => :dropped
    :playing(_, is_whole) => if is_whole and not @is_live(now) { :played } else { :cut_short }
    :ended(outcome) => outcome
  }
}

// This is the same effect as `earlier`, with the progress given.
pub spec fn Voice.continues(self, earlier: Voice, progress: Progress) -> Bool {
  @effect == earlier.effect
    and @stopwatch == earlier.stopwatch
    and @samples == earlier.samples
    and @progress() == progress
}

// The effect never began, and now it never may.
pub spec fn Voice.has_missed_its_turn(self, now: Int) -> Bool {
  @state is :ended(:dropped) or (@state is :waiting and now > @effect.start_by)
}

// Whether this can be what became of `earlier` at the time `now`.
pub spec fn Voice.can_follow(self, earlier: Voice, now: Int) -> Bool {
  @effect == earlier.effect
    and (not earlier.has_missed_its_turn(now) or @has_missed_its_turn(now))
    and (not earlier.has_ended() or @state == earlier.state)
}

// The first tick at which the effect has expired or run its course.
pub fn Voice.due_at(self) -> Int {
  match @state {
    :waiting => @effect.start_by + 1
    :playing(playback) => playback.started_at + @samples
    :ended(_) => never_tick
  }
}

// Ends the effect if that's due.
pub fn Voice.catch_up(edit self, now: Tick) {
  if now >= @due_at() { @stop(now) }
}

// Returns the strength of an effect that's playing, and isn't due to end.
pub inline fn Voice.advance(edit self, now: Tick) -> Strength? {
  proved require @has_reached(now) and now < @due_at()
  claim @continues(old self, (old self).progress())
  claim (result is not none) == (@state is :playing(_))
  claim if result is some(strength) { strength == @asks_for(now) }

  if edit @state is :playing(playback) {
    proof is_within_envelope(@effect.envelope, @stopwatch.sample_rate, now - playback.started_at)
    elapsed = @stopwatch.microseconds(now - playback.started_at)
    strength = playback.playhead.seek(@effect.envelope, elapsed) else never
    return strength
  }

  none
}

// Starts the effect, if it's waiting and hasn't expired.
pub fn Voice.start(edit self, now: Tick) {
  if @state is :waiting and now <= @effect.start_by {
    @state = :playing(Playback { started_at: now, playhead: Playhead(), is_whole: true })
  }
}

// Records that the effect, if it has begun, is losing some of its time.
pub fn Voice.interrupt(edit self) {
  if edit @state is :playing(playback) { playback.is_whole = false }
}

// What would be said of the effect if it got no samples from now on.
pub fn Voice.report(self, now: Size) -> Report {
  outcome: Outcome = match @state {
    :waiting => :dropped
    :playing(playback) => if playback.is_whole and now >= @due_at() { :played } else { :cut_short }
    :ended(final) => final
  }

  Report { id: @effect.id, outcome }
}

pub fn Voice.stop(edit self, now: Size) { @state = :ended(@report(now).outcome) }
