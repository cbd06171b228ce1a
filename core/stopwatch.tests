fn is_exact(rate: SampleRate, samples: Tick) -> Bool {
  i128(Stopwatch(rate).microseconds(samples)) == i128(samples) * 1_000_000 / i128(rate)
}

test "a stopwatch agrees with division" (rate: SampleRate, samples: Tick) {
  expect is_exact(rate, samples) and is_exact(rate, samples % exact_samples)
}

test "it's exact for a whole second on each side of where it stops multiplying" {
  rate = each(8000, 24_000, 44_100, 191_999)
  for samples in exact_samples - rate..exact_samples + rate { expect is_exact(rate, samples) }
}
