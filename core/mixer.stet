// Merges competing effects into one strength, and holds each until its report is handed over.
//
// An effect's time can run out between two mixes, so each call takes `now`, which is the first
// sample that hasn't been played.

part mixer_terms

import ./effect { Effect, Report, Voice }
import ./envelope { Strength }
import ./stopwatch { Stopwatch }
import ./units { SampleRate, Tick, never_tick }

pub type Mixer {
  pub readonly voices: List<Voice>,  // In the order that they were given.
  pub readonly capacity: Size,
  pub readonly stopwatch: Stopwatch,
  ended: Size = 0,  // Callers ask for reports far more often than there's one to give.

  // Until `review_at`, no effect begins or ends, and those of priority `top` have the motor.
  review_at: Int = 0,
  top: u8 = 0,
}
  claim @ended == @voices.count(voice => voice.has_ended())
  claim every voice in @voices { voice.stopwatch == @stopwatch }
  claim @review_at == 0 or is_settled(@voices, @top, @review_at)

pub fn Mixer.new(capacity: Size, sample_rate: SampleRate) -> Mixer {
  Mixer { voices: [], capacity, stopwatch: Stopwatch(sample_rate) }
}

// Adds an effect. If that's one too many, returns the report of the one that had to go.
pub fn Mixer.add(edit self, take effect: Effect, now: Size) -> Report? {
  claim (result is none) == old (@voices.size < @capacity)
  claim @is_after_adding(old self, old effect, result, now)
  claim every id: Int {
    @owed(id) + reports_on(result, id) == (old self).owed(id) + Int(id == old effect.id)
  }

  claim every tick: Int {
    if (old self).is_spent(tick) and old effect.start_by < tick { @is_spent(tick) }
  }

  @review_at = 0
  @voices.push(Voice(effect, @stopwatch))
  if @voices.size <= @capacity { return none }
  @remove(least_needed(@voices, now), now)
}

fn Mixer.remove(edit self, index: Size, now: Size) -> Report {
  proved require index < @voices.size and (@review_at == 0 or @voices[index].has_ended())

  voice = @voices.remove(index)
  @ended -= Int(voice.has_ended())
  voice.report(now)
}

// Finds an effect that has no time left, or else the newest of those with the lowest priority.
fn least_needed(voices: [Voice], now: Size) -> Size {
  require not voices.is_empty()
  claim result < voices.size
  claim not voices[result].is_live(now) or every voice in voices {
    voice.is_live(now) and voice.effect.priority >= voices[result].effect.priority
  }

  var lowest = 0
  for index, voice in voices {
    if not voice.has_time_left(now) { return index }
    if voice.effect.priority <= voices[lowest].effect.priority { lowest = index }
  }

  lowest
}

// Forgets an effect that has ended, and returns its report.
pub inline fn Mixer.next_report(edit self, now: Size) -> Report? {
  claim @is_after_reporting(old self, result)
  claim (result is not none) == (old @voices).any(voice => voice.has_ended())
  claim every id: Int { @owed(id) + reports_on(result, id) == (old self).owed(id) }
  claim every tick: Int {
    if (old self).is_spent(tick) { @is_spent(tick) }
  }

  if @ended == 0 { return none }
  @remove(@voices.find_where(voice => voice.has_ended()) else never, now)
}

pub fn Mixer.cancel(edit self, id: Int, now: Size) {
  claim @is_after_canceling(old self, id, now) and @ids() == (old self).ids()
  claim every tick: Int {
    if (old self).is_spent(tick) { @is_spent(tick) }
  }

  for edit voice in @voices {
    if voice.effect.id == id { voice.stop(now) }
  }

  @ended = @voices.count(voice => voice.has_ended())
  @review_at = 0
}

// Accounts for a stall from one tick until now, in which nothing could be played.
pub fn Mixer.stall(edit self, from: Size, now: Tick) {
  proved require from <= now
  claim @is_after_stall(old self, from, now)
  claim @ids() == (old self).ids() and @can_follow(old self, now)
  claim every tick: Int {
    if (old self).has_reached(tick) { @has_reached(tick) }
  }

  for edit voice in @voices {
    if voice.has_time_left(from) { voice.interrupt() }
  }

  prove every i, voice in old @voices {
    @voices[i].continues(
      voice,
      if voice.state is :playing(playback) and voice.is_live(from) {
        :playing(playback.started_at, false, none)
      } else {
        voice.progress()
      },
    )
  }

  if now >= @review_at { _ = @catch_up(now) }
}

// Returns the strength for a pulse that begins now, or none if no effect is left to play. The
// effects of the highest priority play together, and the strongest of them is felt. But if they all
// await stillness and the weight is swinging, the pulse is a rest.
pub inline fn Mixer.mix(edit self, now: Tick, is_still: Bool) -> Strength? {
  proved require @has_reached(now)
  claim @is_after_mix(old self, now, is_still) and (old self).calls_for(result, now, is_still)
  claim @ids() == (old self).ids() and @can_follow(old self, now) and @has_reached(now)
  claim if result is none { @has_ended() }

  if now >= @review_at and not @review(now, is_still) { return 0 }
  prove @is_after_ranking(old self, now)
  prove every i, voice in (old self).voices {
    (old self).gives_motor_to(voice, now)
      == (@voices[i].effect.priority == @top and @voices[i].state is :playing(_))
  }

  prove every i, voice in (old self).voices {
    not (old self).gives_motor_to(voice, now) or @voices[i].asks_for(now) == voice.asks_for(now)
  }

  strength = strongest(edit @voices, @top, now)
  prove (old self).calls_for(strength, now, is_still)

  // No peak is owed now, so all that's left of the mix is to end the effects whose time is up.
  prove every voice in @voices {
    if voice.progress() is :playing(_, _, some(pulse)) { pulse == now }
  }

  prove every voice in @voices { voice.is_live(now) == voice.is_in_time(now) }
  prove every i, voice in (old self).voices {
    voice.after_mix(now, (old self).outranks(voice, now)) == @voices[i].after_catching_up(now)
  }

  // An effect that was only kept for its last peak has now had it, or lost it.
  if now >= @review_at { _ = @catch_up(now) }
  strength
}

// Gives the motor to the highest priority, or returns false if the weight has to be braked first.
fn Mixer.review(edit self, now: Tick, is_still: Bool) -> Bool {
  proved require @has_reached(now)
  claim result == not (old self).brakes_first(now, is_still)
  claim if result {
    @is_after_ranking(old self, now) and is_settled(@voices, @top, @review_at)
  } else {
    @is_after_mix(old self, now, is_still) and @has_reached(now)
  }

  top = @catch_up(now)
  if not is_still and all_await_stillness(@voices, top) {
    @withhold_pulse(now)
    return false
  }

  due_at = give_motor_to(edit @voices, top, now)
  (@top, @review_at) = (top, due_at)
  true
}

// Gives this pulse to no effect, so one that was only kept for its last peak ends. The next pulse
// reviews them all again.
fn Mixer.withhold_pulse(edit self, now: Tick) {
  proved require @review_at == 0
  proved require every voice in @voices { voice.has_ended() or voice.is_live(now) }
  claim @voices.size == (old @voices).size
  claim every i, voice in old @voices { @voices[i].continues(voice, voice.after_mix(now, true)) }

  for edit voice in @voices { voice.interrupt() }
  prove every i, voice in old @voices {
    @voices[i].continues(voice, voice.after_ranking(now, true))
  }

  _ = @catch_up(now)
}

// Some effects of this priority are left, and each of them awaits stillness.
fn all_await_stillness(voices: [Voice], priority: u8) -> Bool {
  spec has_any = any voice in voices { voice.effect.priority == priority and not voice.has_ended() }

  claim result
    == (has_any and every voice in voices {
      voice.effect.priority != priority or voice.has_ended() or voice.awaits_stillness()
    })

  var has_found = false
  for voice in voices {
    if voice.effect.priority != priority or voice.has_ended() { continue }
    if not voice.awaits_stillness() { return false }
    has_found = true
  }

  has_found
}

// Ends the effects that have no time left, and returns the highest priority of the rest.
fn Mixer.catch_up(edit self, now: Tick) -> u8 {
  claim @voices.size == (old @voices).size and is_top(@voices, result)
  claim every i, voice in old @voices { @voices[i].continues(voice, voice.after_catching_up(now)) }

  var ended = 0, top: u8 = 0
  for index, edit voice in @voices {
    invariant top == 0 or any i in 0..index {
      not @voices[i].has_ended() and @voices[i].effect.priority == top
    }

    voice.catch_up(now)
    if voice.has_ended() { ended += 1 } else { top = max(top, voice.effect.priority) }
  }

  (@ended, @review_at) = (ended, 0)
  top
}

// Returns the first tick at which an effect is then due.
fn give_motor_to(edit voices: [Voice], priority: u8, now: Tick) -> Int {
  proved require every voice in voices { voice.has_ended() or voice.is_live(now) }
  claim every i, voice in old voices {
    voices[i].continues(voice, voice.after_ranking(now, voice.effect.priority < priority))
  }

  claim every voice in voices { result <= voice.due_at() }

  var due_at = never_tick
  for edit voice in voices {
    if voice.effect.priority < priority { voice.interrupt() } else { voice.start(now) }
    due_at = min(due_at, voice.due_at())
  }

  due_at
}

fn strongest(edit voices: [Voice], priority: u8, now: Tick) -> Strength? {
  proved require every voice in voices { voice.has_reached(now) }
  claim every voice in old voices {
    if voice.effect.priority == priority and voice.state is :playing(_) {
      result is some(strength) and voice.asks_for(now) <= strength
    }
  }

  claim if result is some(strength) {
    any voice in old voices {
      voice.effect.priority == priority
        and voice.state is :playing(_)
        and voice.asks_for(now) == strength
    }
  }

  claim every i, voice in old voices {
    voices[i].continues(
      voice,
      if voice.effect.priority == priority { voice.after_pulse(now) } else { voice.progress() },
    )
  }

  var found = -1
  for index, edit voice in voices {
    invariant every earlier in (old voices)[..index] {
      if earlier.effect.priority == priority and earlier.state is :playing(_) {
        found >= 0 and earlier.asks_for(now) <= found
      }
    }

    if voice.effect.priority == priority and voice.advance(now) is some(strength) {
      found = max(found, strength)
    }
  }

  Strength.of(found)
}
