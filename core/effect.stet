// The life of one effect: it waits, may play, and ends with an outcome.

import ./envelope { Envelope, Playhead, Strength, samples_in }
import ./envelope { highest_between, length_in_samples, strength_at_sample, strength_for_pulse }
import ./stopwatch { Stopwatch }
import ./units { Tick, Span, never_tick }

pub data Effect {
  id: Int,           // The caller's name for the effect, which comes back in its report.
  priority: u8 = 0,  // The highest has the motor.
  start_by: Tick,    // The last sample at which it may begin.
  envelope: Envelope,
  still_start: Bool = false,  // Whether a swinging weight is braked before it begins.
}

// An effect that began but lost some of its time is cut short. One that never began is dropped.
pub type Outcome = played | cut_short | dropped

pub data Report { id: Int, outcome: Outcome }

pub data Playback {
  started_at: Tick,
  playhead: Playhead,
  is_whole: Bool,
  last_pulse: Tick?,  // The latest pulse, if it had the motor then and no stall has come since.
}

pub type State = waiting | playing(Playback) | ended(Outcome)

// An effect that the driver holds, from when it's given until it's reported.
pub type Voice {
  pub readonly effect: Effect,
  pub readonly state: State,
  pub readonly stopwatch: Stopwatch,
  samples: Span,
}
  claim @samples >= 1 and @samples == length_in_samples(@effect.envelope, @stopwatch.sample_rate)
  claim if @state is :playing(playback) {
    playback.started_at <= @effect.start_by and playback.playhead.is_in(@effect.envelope)
  }

  claim if @state is :playing(playback) and playback.last_pulse is some(pulse) {
    playback.started_at <= pulse
      and playback.playhead.has_reached(@stopwatch.sample_rate, pulse - playback.started_at)
  }

pub fn Voice.new(take effect: Effect, stopwatch: Stopwatch) -> Voice {
  claim never panics
  claim result.effect == old effect and result.state is :waiting and result.stopwatch == stopwatch

  samples = samples_in(effect.envelope, stopwatch.sample_rate)
  Voice { effect, state: :waiting, stopwatch, samples }
}

pub fn Voice.has_ended(self) -> Bool { @state is :ended(_) }

pub fn Voice.awaits_stillness(self) -> Bool { @effect.still_start and @state is :waiting }

// If the effect is playing, it began no later than this tick, and hasn't had a pulse after it.
pub spec fn Voice.has_reached(self, tick: Int) -> Bool {
  if @state is :playing(playback) { (playback.last_pulse else playback.started_at) <= tick }
}

// The effect hasn't ended, expired or run its course.
pub spec fn Voice.is_in_time(self, now: Int) -> Bool {
  match @state {
    :waiting => now <= @effect.start_by
    :playing(playback) => now < playback.started_at + @samples
    :ended(_) => false
  }
}

// Between its last pulse and its end, the envelope rises above where it stood at that pulse.
spec fn Voice.ends_with_a_peak(self) -> Bool {
  :playing(began, _, some(pulse)) = @progress() else return false
  highest_between(@effect.envelope, @stopwatch.sample_rate, pulse - began, @samples)
    > strength_at_sample(@effect.envelope, @stopwatch.sample_rate, pulse - began)
}

// The effect competes for the motor. Once its time is up, that's only for a peak that it's owed.
pub spec fn Voice.is_live(self, now: Int) -> Bool { @is_in_time(now) or @ends_with_a_peak() }

// The strength that the effect asks of a pulse that begins now. One that's waiting would begin too.
pub spec fn Voice.asks_for(self, now: Int) -> Int {
  (envelope, rate) = (@effect.envelope, @stopwatch.sample_rate)
  match @progress() {
    :playing(began, _, some(pulse)) =>
      strength_for_pulse(envelope, rate, pulse - began, now - began)
    :playing(began, _, none) => strength_at_sample(envelope, rate, now - began)
    :waiting | :ended(_) => strength_at_sample(envelope, rate, 0)
  }
}

// A State without its playhead: when the effect began, whether it has had all of its time, and its
// last pulse.
pub spec type Progress = waiting | playing(Int, Bool, Int?) | ended(Outcome)

pub spec fn Voice.progress(self) -> Progress {
  match @state {
    :waiting => :waiting
    :playing(playback) => :playing(playback.started_at, playback.is_whole, playback.last_pulse)
    :ended(outcome) => :ended(outcome)
  }
}

// What becomes of the effect when a pulse is due. Nothing else begins one, or gives it a last peak.
pub spec fn Voice.after_mix(self, now: Int, is_held_back: Bool) -> Progress {
  match @progress() {
    :waiting if not @is_live(now) => :ended(:dropped)
    :waiting => if is_held_back { :waiting } else { :playing(now, true, now) }
    :playing(_, is_whole, _) if not @is_in_time(now) =>
      :ended(if is_whole and not (is_held_back and @is_live(now)) { :played } else { :cut_short })
    :playing(began, is_whole, _) => if is_held_back {
      :playing(began, false, none)
    } else {
      :playing(began, is_whole, now)
    }
    :ended(outcome) => :ended(outcome)
  }
}

// What becomes of it when the effects that have no time left are ended.
pub spec fn Voice.after_catching_up(self, now: Int) -> Progress {
  if @is_live(now) { @progress() } else { :ended(@outcome_if_stopped(now)) }
}

// What has become of it partway through a mix, once the effects are ranked.
pub spec fn Voice.after_ranking(self, now: Int, is_outranked: Bool) -> Progress {
  match @progress() {
    _ if not @is_live(now) => :ended(@outcome_if_stopped(now))
    :waiting if not is_outranked => :playing(now, true, none)
    :playing(began, _, _) if is_outranked => :playing(began, false, none)
    unchanged => unchanged
  }
}

// What becomes of it when it's given a pulse.
pub spec fn Voice.after_pulse(self, now: Int) -> Progress {
  if @progress() is :playing(began, is_whole, _) {
    :playing(began, is_whole, now)
  } else {
    @progress()
  }
}

// What becomes of it when the caller has stalled from one tick until now.
pub spec fn Voice.after_stall(self, from: Int, now: Int) -> Progress {
  if @is_in_time(now) { @after_mix(now, true) } else { :ended(@outcome_if_stopped(from)) }
}

// Its outcome if it gets no samples from now on. That costs it nothing once it isn't live.
pub spec fn Voice.outcome_if_stopped(self, now: Int) -> Outcome {
  match @progress() {
    :waiting => :dropped
    :playing(_, is_whole, _) => if is_whole and not @is_live(now) { :played } else { :cut_short }
    :ended(outcome) => outcome
  }
}

// This is the same effect as `earlier`, with the progress given.
pub spec fn Voice.continues(self, earlier: Voice, progress: Progress) -> Bool {
  @effect == earlier.effect
    and @stopwatch == earlier.stopwatch
    and @samples == earlier.samples
    and @progress() == progress
}

// The effect never began, and now it never may.
pub spec fn Voice.has_missed_its_turn(self, now: Int) -> Bool {
  @state is :ended(:dropped) or (@state is :waiting and now > @effect.start_by)
}

// Whether this can be what became of `earlier` at the time `now`.
pub spec fn Voice.can_follow(self, earlier: Voice, now: Int) -> Bool {
  @effect == earlier.effect
    and (not earlier.has_missed_its_turn(now) or @has_missed_its_turn(now))
    and (not earlier.has_ended() or @state == earlier.state)
}

// The first tick at which the effect has expired or run its course.
pub fn Voice.due_at(self) -> Int {
  match @state {
    :waiting => @effect.start_by + 1
    :playing(playback) => playback.started_at + @samples
    :ended(_) => never_tick
  }
}

// An effect whose time is up still counts as having some, while it's owed a peak.
pub inline fn Voice.has_time_left(self, now: Size) -> Bool {
  claim result == @is_live(now)

  if now < @due_at() { return not @has_ended() }
  :playing(playback) = @state else return false
  pulse = playback.last_pulse else return false
  playback.playhead.rise(@effect.envelope, @stopwatch, pulse - playback.started_at, @samples) > 0
}

// Ends the effect if it has no time left.
pub fn Voice.catch_up(edit self, now: Tick) {
  if not @has_time_left(now) { @state = :ended(@outcome(is_over: true)) }
}

// Gives a pulse to the effect, if it's playing, and returns the strength that it asks for.
pub inline fn Voice.advance(edit self, now: Tick) -> Strength? {
  proved require @has_reached(now)
  claim @continues(old self, (old self).after_pulse(now))
  claim (result is not none) == (@state is :playing(_))
  claim if result is some(strength) { strength == (old self).asks_for(now) }

  if edit @state is :playing(playback) {
    to = now - playback.started_at
    strength = playback.playhead.glance(@effect.envelope, @stopwatch, to) else {
      from = (playback.last_pulse else now) - playback.started_at
      playback.playhead.sweep(@effect.envelope, @stopwatch, from, to)
    }

    playback.last_pulse = now
    return strength
  }

  none
}

// Starts the effect, if it's waiting and hasn't expired.
pub fn Voice.start(edit self, now: Tick) {
  if @state is :waiting and now <= @effect.start_by {
    @state =
      :playing(Playback { started_at: now, playhead: Playhead(), is_whole: true, last_pulse: none })
  }
}

// Records that the effect, if it has begun, is losing some of its time, which is never made up.
pub fn Voice.interrupt(edit self) {
  if edit @state is :playing(playback) {
    playback.is_whole = false
    playback.last_pulse = none
  }
}

// What would be said of the effect if it got no samples from now on.
pub fn Voice.report(self, now: Size) -> Report {
  Report { id: @effect.id, outcome: @outcome(is_over: not @has_time_left(now)) }
}

fn Voice.outcome(self, is_over: Bool) -> Outcome {
  match @state {
    :waiting => :dropped
    :playing(playback) => if playback.is_whole and is_over { :played } else { :cut_short }
    :ended(final) => final
  }
}

pub fn Voice.stop(edit self, now: Size) {
  claim @continues(old self, :ended((old self).outcome_if_stopped(now)))

  @state = :ended(@report(now).outcome)
}
