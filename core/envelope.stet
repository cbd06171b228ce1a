// An effect's strength over time.

import ./stopwatch { Stopwatch }
import ./units { SampleRate, Span }

// A percentage of the motor's full vibration.
pub type Strength = Int where 0 <= it <= 100

pub type Milliseconds = u32 where it >= 1
pub type Microseconds = Int where it >= 0

// A straight line from one strength to another.
pub data Segment { from: Strength, to: Strength, ms: Milliseconds }

pub type Envelope = List<Segment> where not it.is_empty()

// No tick comes this many milliseconds after another, so a longer envelope is no different.
const endless_ms = 1 << 52

pub spec fn length_ms(envelope: [Segment]) -> Int { envelope.sum(segment => segment.ms) }

pub spec fn length_in_samples(envelope: [Segment], sample_rate: Int) -> Int {
  (min(length_ms(envelope), endless_ms) * sample_rate).ceil_div(1000)
}

// The strength that an envelope asks for, some microseconds after its start.
pub spec fn strength_at(envelope: [Segment], elapsed: Int) -> Int {
  claim elapsed < 0 or result >= 0

  first = envelope.first() else return 0
  length = Int(first.ms) * 1000
  if elapsed >= length { return strength_at(envelope[1..], elapsed - length) }
  (first.from * (length - elapsed) + first.to * elapsed) / length
}

pub spec fn strength_at_sample(envelope: [Segment], sample_rate: SampleRate, sample: Int) -> Int {
  strength_at(envelope, sample * 1_000_000 / sample_rate)
}

// The highest strength at the samples that lie between two, or 0 if none do.
pub spec fn highest_between(envelope: [Segment], rate: SampleRate, from: Int, to: Int) -> Int {
  claim result >= 0
  claim every sample in from + 1..to { strength_at_sample(envelope, rate, sample) <= result }
  claim result == 0
    or any sample in from + 1..to { strength_at_sample(envelope, rate, sample) == result }
  decreases to - from

  if to <= from + 1 { return 0 }
  max(highest_between(envelope, rate, from, to - 1), strength_at_sample(envelope, rate, to - 1))
}

// What's asked of a pulse at the sample `to`, after one at `from`. That's the envelope as it
// stands, unless it rose higher between them than it stood at either.
pub spec fn strength_for_pulse(envelope: [Segment], rate: SampleRate, from: Int, to: Int) -> Int {
  peak = highest_between(envelope, rate, from, to)
  standing = strength_at_sample(envelope, rate, to)
  if peak > standing and peak > strength_at_sample(envelope, rate, from) { peak } else { standing }
}

// The samples from an envelope's start to the first at which it's over.
pub fn samples_in(envelope: [Segment], sample_rate: SampleRate) -> Span {
  claim result == length_in_samples(envelope, sample_rate)
  claim envelope.is_empty() or result >= 1

  var ms = 0
  for index, segment in envelope {
    invariant ms == min(length_ms(envelope[..index]), endless_ms)

    ms = min(ms + segment.ms, endless_ms)
  }

  ms / 1000 * sample_rate + (ms % 1000 * sample_rate).ceil_div(1000)
}

inline fn Segment.strength_at(self, offset: Microseconds) -> Strength {
  require offset < Int(@ms) * 1000

  length = Int(@ms) * 1000
  (@from * (length - offset) + @to * offset) / length
}

// A place in an envelope, so that a long one isn't searched from its start each time.
pub type Playhead { index: Size, segment_start: Microseconds }

pub fn Playhead.new() -> Playhead { Playhead { index: 0, segment_start: 0 } }

pub spec fn Playhead.is_in(self, envelope: [Segment]) -> Bool {
  @index <= envelope.size and @segment_start == 1000 * length_ms(envelope[..@index])
}

// The playhead's segment began no later than this sample.
pub spec fn Playhead.has_reached(self, rate: SampleRate, sample: Int) -> Bool {
  @segment_start <= sample * 1_000_000 / rate
}

// The time is in the playhead's segment, or both are past the envelope's end.
spec fn Playhead.holds(self, envelope: [Segment], elapsed: Int) -> Bool {
  @segment_start <= elapsed
    and (@index == envelope.size or elapsed < @segment_start + 1000 * envelope[@index].ms)
}

// Moves to a time, and returns the strength there, or none if the envelope is over.
pub inline fn Playhead.seek(edit self, envelope: [Segment], elapsed: Microseconds) -> Strength? {
  proved require @is_in(envelope)
  claim @is_in(envelope)
  claim (result is none) == (elapsed >= 1000 * length_ms(envelope))
  claim (result else 0) == strength_at(envelope, elapsed) and @holds(envelope, elapsed)

  if elapsed < @segment_start { self = Playhead() }

  while @index < envelope.size {
    segment = envelope[@index]
    length = Int(segment.ms) * 1000
    offset = elapsed - @segment_start
    if offset < length {
      proof skips_whole_segments(envelope, @index, elapsed)
      return segment.strength_at(offset)
    }

    @index += 1
    @segment_start += length
  }

  proof skips_whole_segments(envelope, @index, elapsed)
  none
}

// The strength for a pulse at the sample `to`, if that's in the playhead's segment, as most are. A
// straight line has no peak, so it doesn't matter where in that segment the pulse before was.
pub inline fn Playhead.glance(
  self,
  envelope: [Segment],
  stopwatch: Stopwatch,
  to: Size,
) -> Strength? {
  spec rate = stopwatch.sample_rate

  proved require @is_in(envelope)
  claim if result is some(strength) {
    @has_reached(rate, to) and every from in 0..=to {
      if @has_reached(rate, from) { strength == strength_for_pulse(envelope, rate, from, to) }
    }
  }

  segment = try envelope.get(@index)
  offset = stopwatch.microseconds(to) - @segment_start
  if not (0 <= offset < Int(segment.ms) * 1000) { return none }

  proof skips_whole_segments(envelope, @index, @segment_start + offset)
  prove every from in 0..=to {
    if @has_reached(rate, from) {
      strength_for_pulse(envelope, rate, from, to) == strength_at_sample(envelope, rate, to)
    }
  } by {
    if @has_reached(rate, from) { is_highest_at_an_end(self, envelope, rate, from, to) }
  }

  segment.strength_at(offset)
}

// Moves to a pulse at the sample `to`, and returns its strength, given a pulse before it at `from`.
pub fn Playhead.sweep(
  edit self,
  envelope: [Segment],
  stopwatch: Stopwatch,
  from: Size,
  to: Size,
) -> Strength {
  proved require @is_in(envelope) and from <= to
  claim @is_in(envelope) and @has_reached(stopwatch.sample_rate, to)
  claim result == strength_for_pulse(envelope, stopwatch.sample_rate, from, to)

  peak = @rise(envelope, stopwatch, from, to)
  max(@seek(envelope, stopwatch.microseconds(to)) else 0, peak)
}

// The highest strength between two samples, if that's higher than at the first, and otherwise 0.
// It only reads the ends of each segment.
pub fn Playhead.rise(
  self,
  envelope: [Segment],
  stopwatch: Stopwatch,
  from: Size,
  to: Size,
) -> Strength {
  spec rate = stopwatch.sample_rate
  spec peak = highest_between(envelope, rate, from, to)

  proved require @is_in(envelope)
  claim result == if peak > strength_at_sample(envelope, rate, from) { peak } else { 0 }

  var playhead = self, highest: Strength = 0, sample = from + 1
  stood = playhead.seek(envelope, stopwatch.microseconds(from)) else 0
  while sample < to {
    invariant playhead.is_in(envelope) and from < sample and highest <= peak
    invariant every read in from + 1..sample { strength_at_sample(envelope, rate, read) <= highest }
    decreases to - sample

    first = playhead.seek(envelope, stopwatch.microseconds(sample)) else 0
    next = min(playhead.next_segment_at(envelope, stopwatch) else to, to)

    // The type shows that the loop ends to `stet add`, which doesn't read claims.
    rest: Size = next - sample - 1
    proof is_highest_at_an_end(playhead, envelope, rate, sample, sample + rest)
    last = playhead.seek(envelope, stopwatch.microseconds(sample + rest)) else 0
    highest = max(highest, max(first, last))
    sample += rest + 1
  }

  if highest > stood { highest } else { 0 }
}

// The first sample after the playhead's segment, or none if the envelope is over.
fn Playhead.next_segment_at(self, envelope: [Segment], stopwatch: Stopwatch) -> Int? {
  proved require @segment_start <= 125 << 56  // No sample is later, even at the lowest rate.

  segment = try envelope.get(@index)
  stopwatch.first_sample(@segment_start + Int(segment.ms) * 1000)
}

proof fn is_highest_at_an_end(
  playhead: Playhead,
  envelope: [Segment],
  rate: SampleRate,
  first: Int,
  last: Int,
) {
  require playhead.is_in(envelope) and 0 <= first <= last
  require playhead.has_reached(rate, first)
  require playhead.holds(envelope, last * 1_000_000 / rate)
  claim every sample in first..=last {
    strength_at_sample(envelope, rate, sample)
      <= max(strength_at_sample(envelope, rate, first), strength_at_sample(envelope, rate, last))
  } by {
    (start, middle, end) =
      (first * 1_000_000 / rate, sample * 1_000_000 / rate, last * 1_000_000 / rate)
    is_straight(playhead, envelope, start, middle, end)
  }
}

proof fn is_straight(playhead: Playhead, envelope: [Segment], start: Int, middle: Int, end: Int) {
  require playhead.is_in(envelope) and playhead.holds(envelope, end)
  require playhead.segment_start <= start <= middle <= end
  claim strength_at(envelope, middle)
    <= max(strength_at(envelope, start), strength_at(envelope, end))

  skips_whole_segments(envelope, playhead.index, start)
  skips_whole_segments(envelope, playhead.index, middle)
  skips_whole_segments(envelope, playhead.index, end)
  if envelope.get(playhead.index) is some(segment) {
    at = playhead.segment_start
    is_a_line(segment.from, segment.to, Int(segment.ms) * 1000, start - at, middle - at, end - at)
  }
}

proof fn is_a_line(from: Int, to: Int, length: Int, a: Int, b: Int, c: Int) {
  require 0 <= a <= b <= c < length and from >= 0 and to >= 0
  claim (from * (length - b) + to * b) / length
    <= max((from * (length - a) + to * a) / length, (from * (length - c) + to * c) / length)
}

proof fn skips_whole_segments(envelope: [Segment], count: Int, elapsed: Int) {
  require 0 <= count <= envelope.size and elapsed >= 1000 * length_ms(envelope[..count])
  claim strength_at(envelope, elapsed)
    == strength_at(envelope[count..], elapsed - 1000 * length_ms(envelope[..count]))

  if count > 0 { skips_whole_segments(envelope, count - 1, elapsed) }
}
