// Turns a count of samples into microseconds, by multiplying instead of dividing.

import ./envelope { Microseconds }
import ./units { SampleRate }

// The period is less than 2^-56 microseconds too long. Until the product of the samples and the
// rate reaches 2^56, that can't carry the time over a whole microsecond. Any rate is under 2^18.
const exact_samples = 1 << 38

pub type Stopwatch { pub readonly sample_rate: SampleRate, period: u64 }
  claim 0 <= Int(@period) * @sample_rate - 1_000_000 * (1 << 56) < @sample_rate

pub fn Stopwatch.new(sample_rate: SampleRate) -> Stopwatch {
  // This is 1,000,000 * 2^56 / sample_rate, rounded up, in two steps that each fit an Int.
  high = (1_000_000 << 28) / sample_rate
  low = (((1_000_000 << 28) % sample_rate) << 28).ceil_div(sample_rate)
  Stopwatch { sample_rate, period: u64((high << 28) + low) }
}

// Rounds down.
pub inline fn Stopwatch.microseconds(self, samples: Size) -> Microseconds {
  claim result == samples * 1_000_000 / @sample_rate

  if samples < exact_samples {
    proof is_exact_enough(samples, @period, @sample_rate)
    return Int(u64(samples << 8).mul_high(@period))
  }

  samples / @sample_rate * 1_000_000 + samples % @sample_rate * 1_000_000 / @sample_rate
}

// The first sample at which this much time has passed.
pub fn Stopwatch.first_sample(self, elapsed: Microseconds) -> Int {
  claim (result - 1) * 1_000_000 < elapsed * @sample_rate <= result * 1_000_000

  elapsed / 1_000_000 * @sample_rate + (elapsed % 1_000_000 * @sample_rate).ceil_div(1_000_000)
}

proof fn is_exact_enough(samples: Int, period: Int, rate: SampleRate) {
  require 0 <= samples < exact_samples and 0 <= period * rate - 1_000_000 * (1 << 56) < rate
  claim samples * period / (1 << 56) == samples * 1_000_000 / rate

  prove 0 <= samples * (period * rate - 1_000_000 * (1 << 56)) < 1 << 56
}
