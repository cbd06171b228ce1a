// An effect's strength over time.

import ./units { SampleRate, Span }

// A percentage of the motor's full vibration.
pub type Strength = Int where 0 <= it <= 100

pub type Milliseconds = u32 where it >= 1
pub type Microseconds = Int where it >= 0

// A straight line from one strength to another.
pub data Segment { from: Strength, to: Strength, ms: Milliseconds }

pub type Envelope = List<Segment> where not it.is_empty()

// No tick comes this many milliseconds after another, so a longer envelope is no different.
const endless_ms = 1 << 52

pub spec fn length_ms(envelope: [Segment]) -> Int { envelope.sum(segment => segment.ms) }

pub spec fn length_in_samples(envelope: [Segment], sample_rate: Int) -> Int {
  (min(length_ms(envelope), endless_ms) * sample_rate).ceil_div(1000)
}

// The strength that an envelope asks for, some microseconds after its start.
pub spec fn strength_at(envelope: [Segment], elapsed: Int) -> Int {
  first = envelope.first() else return 0
  length = Int(first.ms) * 1000
  if elapsed >= length { return strength_at(envelope[1..], elapsed - length) }
  (first.from * (length - elapsed) + first.to * elapsed) / length
}

// The samples from an envelope's start to the first at which it's over.
pub fn samples_in(envelope: [Segment], sample_rate: SampleRate) -> Span {
  claim result == length_in_samples(envelope, sample_rate)
  claim envelope.is_empty() or result >= 1

  var ms = 0
  for index, segment in envelope {
    invariant ms == min(length_ms(envelope[..index]), endless_ms)

    ms = min(ms + segment.ms, endless_ms)
  }

  ms / 1000 * sample_rate + (ms % 1000 * sample_rate).ceil_div(1000)
}

// Until an envelope's samples are up, it has time left.
pub proof fn is_within_envelope(envelope: [Segment], sample_rate: SampleRate, samples: Int) {
  require 0 <= samples < length_in_samples(envelope, sample_rate)
  claim samples * 1_000_000 / sample_rate < 1000 * length_ms(envelope)
}

// A place in an envelope, so that a long one isn't searched from its start each time.
pub type Playhead { index: Size, segment_start: Microseconds }

pub fn Playhead.new() -> Playhead { Playhead { index: 0, segment_start: 0 } }

pub spec fn Playhead.is_in(self, envelope: [Segment]) -> Bool {
  @index <= envelope.size and @segment_start == 1000 * length_ms(envelope[..@index])
}

// Moves to a time, and returns the strength there, or none if the envelope is over.
pub inline fn Playhead.seek(edit self, envelope: [Segment], elapsed: Microseconds) -> Strength? {
  proved require @is_in(envelope)
  claim @is_in(envelope)
  claim (result is none) == (elapsed >= 1000 * length_ms(envelope))
  claim if result is some(strength) { strength == strength_at(envelope, elapsed) }

  if elapsed < @segment_start { self = Playhead() }

  while @index < envelope.size {
    segment = envelope[@index]
    length = Int(segment.ms) * 1000
    offset = elapsed - @segment_start
    if offset < length {
      proof skips_whole_segments(envelope, @index, elapsed)
      return (segment.from * (length - offset) + segment.to * offset) / length
    }

    @index += 1
    @segment_start += length
  }

  none
}

proof fn skips_whole_segments(envelope: [Segment], count: Int, elapsed: Int) {
  require 0 <= count <= envelope.size and elapsed >= 1000 * length_ms(envelope[..count])
  claim strength_at(envelope, elapsed)
    == strength_at(envelope[count..], elapsed - 1000 * length_ms(envelope[..count]))

  if count > 0 { skips_whole_segments(envelope, count - 1, elapsed) }
}
