fn is_exact(rate: SampleRate, samples: Size) -> Bool {
  i128(Stopwatch(rate).microseconds(samples)) == i128(samples) * 1_000_000 / i128(rate)
}

test "a stopwatch agrees with division" (rate: SampleRate, samples: Size) {
  expect is_exact(rate, samples) and is_exact(rate, samples % exact_samples)
}

test "a stopwatch is exact for a whole second on each side of where it stops multiplying" {
  rate = each(8000, 24_000, 44_100, 191_999)
  for samples in exact_samples - rate..exact_samples + rate { expect is_exact(rate, samples) }
}

test "a time's first sample is the first that's reached it" (rate: SampleRate, samples: Size) {
  stopwatch = Stopwatch(rate)
  elapsed = stopwatch.microseconds(samples)
  expect stopwatch.first_sample(elapsed) == samples
  expect stopwatch.first_sample(elapsed + 1) == samples + 1
}
