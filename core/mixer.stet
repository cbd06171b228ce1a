// Merges competing effects into one strength, and holds each until its report is handed over.

import ./effect { Effect, Report, Voice }
import ./envelope { Strength }
import ./units { SampleRate, Tick }

pub type Mixer {
  pub readonly voices: List<Voice>,  // In the order that they were given.
  capacity: Size,
  sample_rate: SampleRate,
}

pub fn Mixer.new(capacity: Size, sample_rate: SampleRate) -> Mixer {
  Mixer { voices: [], capacity, sample_rate }
}

// Adds an effect. If that's one too many, returns the report of the one that had to go.
pub fn Mixer.add(edit self, take effect: Effect) -> Report? {
  @voices.push(Voice(effect))
  if @voices.size <= @capacity { return none }
  @voices.remove(least_needed(@voices)).report()
}

// Finds an effect that has ended, or else the newest of those with the lowest priority.
fn least_needed(voices: [Voice]) -> Size {
  require not voices.is_empty()
  claim result < voices.size

  var lowest = 0
  for index, voice in voices {
    if voice.has_ended() { return index }
    if voice.effect.priority <= voices[lowest].effect.priority { lowest = index }
  }

  lowest
}

// Forgets an effect that has ended, and returns its report.
pub fn Mixer.next_report(edit self) -> Report? {
  index = try @voices.find_where(voice => voice.has_ended())
  @voices.remove(index).report()
}

pub fn Mixer.cancel(edit self, id: Int) {
  for edit voice in @voices {
    if voice.effect.id == id { voice.stop() }
  }
}

// Accounts for a stretch of time, up to now, in which nothing could be played.
pub fn Mixer.skip_to(edit self, now: Tick) {
  for edit voice in @voices {
    voice.interrupt()
    voice.catch_up(now, @sample_rate)
  }
}

// Returns the strength for a pulse that begins now, or none if no effect is left to play. The
// effects of the highest priority play together, and the strongest of them is felt.
pub fn Mixer.mix(edit self, now: Tick) -> Strength? {
  var top_priority: u8 = 0
  for edit voice in @voices {
    voice.catch_up(now, @sample_rate)
    if not voice.has_ended() { top_priority = max(top_priority, voice.effect.priority) }
  }

  var strongest: Strength? = none
  for edit voice in @voices {
    if voice.effect.priority < top_priority {
      voice.interrupt()
    } else {
      voice.start(now)
      if voice.state is :playing(playback) { strongest = max(strongest else 0, playback.strength) }
    }
  }

  strongest
}
