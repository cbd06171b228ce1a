// What the driver is told about its motor, mostly from the datasheet.

import ./units { SampleRate }

pub type Rating = Int where 1 <= it <= 32_767

// The defaults suit the simulator's default motor.
pub data Motor {
  sample_rate: SampleRate = 24_000,

  // The coil never gets more than this, in either direction.
  max_mv: Rating = 5000,

  // The heat budget. The coil can take `continuous_mv` (RMS) for ever, and on top of that, the heat
  // of `overdrive_ms` at `max_mv`.
  continuous_mv: Rating = 1200,
  overdrive_ms: u16 = 100,
}
