// An effect's strength over time.

import ./units { SampleRate, Span }

// A percentage of the motor's full vibration.
pub type Strength = Int where 0 <= it <= 100

pub type Milliseconds = u32 where it >= 1
pub type Microseconds = Int where it >= 0

// A straight line from one strength to another.
pub data Segment { from: Strength, to: Strength, ms: Milliseconds }

pub type Envelope = List<Segment> where not it.is_empty()

// No tick comes this many milliseconds after another, so a longer envelope is no different.
const endless_ms = 1 << 52

// The samples from an envelope's start to the first at which it's over.
pub fn samples_in(envelope: [Segment], sample_rate: SampleRate) -> Span {
  var ms = 0
  for segment in envelope { ms = min(ms + segment.ms, endless_ms) }
  ms / 1000 * sample_rate + (ms % 1000 * sample_rate).ceil_div(1000)
}

// A place in an envelope, so that a long one isn't searched from its start each time.
pub type Playhead { index: Size, segment_start: Microseconds }

pub fn Playhead.new() -> Playhead { Playhead { index: 0, segment_start: 0 } }

// Moves to a time, and returns the strength there, or none if the envelope is over.
pub inline fn Playhead.seek(edit self, envelope: [Segment], elapsed: Microseconds) -> Strength? {
  if elapsed < @segment_start { self = Playhead() }

  while @index < envelope.size {
    segment = envelope[@index]
    length = Int(segment.ms) * 1000
    offset = elapsed - @segment_start
    if offset < length {
      return (segment.from * (length - offset) + segment.to * offset) / length
    }

    @index += 1
    @segment_start += length
  }

  none
}
