// What the driver is told about its motor, mostly from the datasheet.

import ./units { HalfPeriod, SampleRate, subticks }

pub type Rating = Int where 1 <= it <= 32_767
pub type Hertz = Int where 30 <= it <= 1000
pub type DriftPercent = Int where 0 <= it <= 50
pub type TimeConstant = Int where 1 <= it <= 65_535

// The defaults suit the simulator's default motor.
pub data Motor {
  sample_rate: SampleRate = 24_000,

  // Where the search for the resonance starts, and how far from there it may be found.
  resonance_hz: Hertz = 170,
  drift_percent: DriftPercent = 25,

  // The coil never gets more than this, in either direction.
  max_mv: Rating = 5000,

  // The heat budget. The coil can take `continuous_mv` (RMS) for ever, and on top of that, the heat
  // of `overdrive_ms` at `max_mv`.
  continuous_mv: Rating = 1200,
  overdrive_ms: u16 = 100,

  // Pulses that peak at `full_drive_mv` hold the motor at full strength, and the coil's own voltage
  // then peaks at `full_emf_mv`. From rest, they take `rise_ms` to get 63% of the way there.
  full_drive_mv: Rating = 1600,
  full_emf_mv: Rating = 750,
  rise_ms: TimeConstant = 20,

  // The sensor is believed once the coil has floated for `settle_us`, and only beyond `noise_mv`,
  // which has to cover its offset too.
  settle_us: u16 = 150,
  noise_mv: u16 = 4,
}

// Half a cycle at `resonance_hz`.
pub fn nominal_half_period(motor: Motor) -> HalfPeriod {
  motor.sample_rate * subticks / (2 * motor.resonance_hz)
}

pub fn settle_samples(motor: Motor) -> u16 {
  u16(max((motor.sample_rate * motor.settle_us).ceil_div(1_000_000), 1))
}
