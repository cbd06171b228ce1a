test "a ramp runs from its first strength toward its last, and then the next segment begins" {
  envelope = [Segment { from: 0, to: 100, ms: 10 }, Segment { from: 60, to: 20, ms: 2 }]
  var playhead = Playhead()
  expect playhead.seek(envelope, 0) == 0
  expect playhead.seek(envelope, 2500) == 25
  expect playhead.seek(envelope, 9999) == 99
  expect playhead.seek(envelope, 10_000) == 60
  expect playhead.seek(envelope, 11_000) == 40
  expect playhead.seek(envelope, 12_000) is none
}

test "the longest segment is still exact" {
  var playhead = Playhead()
  envelope = [Segment { from: 100, to: 0, ms: u32.max_value() }]
  expect playhead.seek(envelope, Int(u32.max_value()) * 500) == 50
}

type ShortMs = u32 where 1 <= it <= 6

test "a playhead agrees with a table of every half millisecond" (
  parts: [(Strength, Strength, ShortMs)],
  halves: [u8],
) {
  envelope = parts.map(((from, to, ms)) => Segment { from, to, ms })
  var strengths = List<Int>()
  for (from, to, ms) in parts {
    count = 2 * Int(ms)
    for half in 0..count { strengths.push(from + ((to - from) * half).floor_div(count)) }
  }

  var playhead = Playhead()
  for half in halves {
    expect playhead.seek(envelope, Int(half) * 500) == strengths.get(half)
  }
}

test "an envelope is over at the first sample that's past its end" (
  envelope: Envelope,
  rate: SampleRate,
) {
  samples = samples_in(envelope, rate)
  var playhead = Playhead()
  for (sample, is_over) in [(samples - 1, false), (samples, true)] {
    elapsed = Int(i128(sample) * 1_000_000 / i128(rate))
    expect (playhead.seek(envelope, elapsed) is none) == is_over
  }
}

test "a peak between two pulses goes to the second, unless the first stood as high" {
  // At 8 samples a millisecond, the ramp's tip is at sample 23, and the tick takes samples 32
  // to 39.
  envelope = [
    Segment { from: 20, to: 20, ms: 2 },
    Segment { from: 0, to: 80, ms: 1 },
    Segment { from: 10, to: 10, ms: 1 },
    Segment { from: 60, to: 60, ms: 1 },
  ]

  (from, to, strength) = each(
    (0, 15, 20),
    (0, 16, 0),
    (0, 22, 60),
    (0, 24, 70),
    (22, 24, 70),
    (23, 24, 10),
    (22, 40, 70),
    (23, 40, 0),
    (31, 40, 60),
    (32, 40, 0),
    (31, 1 << 52, 60),
    (40, 40, 0),
  )

  var playhead = Playhead()
  expect playhead.sweep(envelope, Stopwatch(8000), from, to) == strength
}

test "a sweep agrees with reading every sample" (
  parts: [(Strength, Strength, ShortMs)],
  rate: SampleRate,
  gaps: [u8],
) {
  envelope = parts.map(((from, to, ms)) => Segment { from, to, ms })
  var playhead = Playhead(), reader = Playhead(), from = 0
  for gap in gaps {
    read = List.filled_by(Int(gap) + 1, at => {
      reader.seek(envelope, (from + at) * 1_000_000 / rate) else 0
    })

    highest = read.max() else 0
    expected = if highest > read[0] { highest } else { read[gap] }
    expect (playhead.glance(envelope, Stopwatch(rate), from + gap) else expected) == expected
    expect playhead.sweep(envelope, Stopwatch(rate), from, from + gap) == expected
    from += gap
  }
}

test "a glance only answers inside the playhead's segment" {
  envelope = [Segment { from: 20, to: 20, ms: 2 }, Segment { from: 0, to: 80, ms: 1 }]
  stopwatch = Stopwatch(8000)
  var playhead = Playhead()
  expect playhead.glance(envelope, stopwatch, 15) == 20
  expect playhead.glance(envelope, stopwatch, 16) is none

  _ = playhead.sweep(envelope, stopwatch, 15, 16)
  expect playhead.glance(envelope, stopwatch, 23) == 70
  expect playhead.glance(envelope, stopwatch, each(15, 24)) is none
}
