// The quantities that pass between the driver, its caller and the coil.

// A time, as the number of a sample. At the highest rate, these last for 700 years.
pub type Tick = Int where 0 <= it <= 1 << 52

// A number of samples. The largest is longer than any driver runs.
pub type Span = Int where 0 <= it <= 1 << 61

pub const never_tick = Int.max_value()

// Crossings and pulses are timed more finely than that, in subticks.
pub const subticks = 256

// In subticks. There's room past the last tick, for a pulse that's planned but never played.
pub type Time = Int where 0 <= it <= (1 << 60) + (1 << 40)

// A pulse may be planned to start shortly after the last tick, and no later.
pub const last_start = (1 << 60) + (1 << 21)

// The first sample whose middle is after a time.
pub fn first_tick(time: Time) -> Int { (time + subticks / 2) / subticks }

// Half of a cycle of the spring, in subticks.
pub type HalfPeriod = Int where 512 <= it <= 1 << 21

// Samples per second.
pub type SampleRate = Int where 8_000 <= it <= 192_000

pub type Millivolts = Int where -32_768 <= it <= 32_767

// A voltage that can be sent in either direction.
pub type Push = Int where -32_767 <= it <= 32_767

// What the amplifier does for one sample: it disconnects the coil, or applies a voltage to it.
pub type Drive = float | apply(Millivolts)

pub fn Drive.millivolts(self) -> Millivolts {
  match self {
    :float => 0
    :apply(mv) => mv
  }
}

// The value is from 0 to the limit, which may be negative.
pub spec fn is_toward(value: Int, limit: Int) -> Bool { 0 <= value <= limit or limit <= value <= 0 }
