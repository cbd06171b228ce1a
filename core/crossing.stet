// Finds where a floating coil's own voltage crosses zero, which is where the weight turns around.

import ./units { HalfPeriod, Millivolts, Tick, subticks }

pub type Magnitude = Int where 1 <= it <= 32_768

// A sample that stood clear of the noise.
pub data Reading { at: Tick, mv: Magnitude }

// The readings so far on one side of zero.
pub data Lobe { is_positive: Bool, peak: Reading, latest: Reading }

// A lobe, and the first reading on the other side.
pub data Crossing { lobe: Lobe, beyond: Reading }

pub type Detector { pub readonly noise_mv: u16, pub readonly lobe: Lobe? }

pub fn Detector.new(noise_mv: u16) -> Detector { Detector { noise_mv, lobe: none } }

// The latest reading that was heard was on this side of zero, which is 1 or -1.
pub spec fn Detector.has_heard(self, side: Int) -> Bool {
  @lobe is some(lobe) and lobe.is_positive == (side > 0)
}

// Begins a new pause in the drive.
pub fn Detector.reset(edit self) { @lobe = none }

// Takes one sample. A crossing needs the voltage to be clear of the noise on both sides.
pub fn Detector.hear(edit self, now: Tick, coil_mv: Millivolts) -> Crossing? {
  if coil_mv.abs() <= @noise_mv { return none }

  is_positive = coil_mv > 0
  reading = Reading { at: now, mv: coil_mv.abs() }
  if edit @lobe is some(lobe) and lobe.is_positive == is_positive {
    lobe.latest = reading
    if reading.mv > lobe.peak.mv { lobe.peak = reading }
    return none
  }

  finished = try replace(edit @lobe, Lobe { is_positive, peak: reading, latest: reading })
  if is_dropout(finished.latest, reading, @noise_mv) { return none }
  Crossing { lobe: finished, beyond: reading }
}

// Whether readings on opposite sides are too loud for the silence between them. The sensor has then
// missed the crossing, which could have been anywhere in that silence.
fn is_dropout(before: Reading, after: Reading, noise_mv: u16) -> Bool {
  // On a line between them, the sample beside the louder one should be down near the noise.
  unexplained = max(before.mv, after.mv) - 3 * (Int(noise_mv) + 1)
  i128(unexplained) * i128(after.at - before.at) > before.mv + after.mv
}

pub fn Crossing.is_rising(self) -> Bool { not @lobe.is_positive }

// When the voltage was zero, in subticks, going by a line between the readings on either side.
pub fn Crossing.time(self) -> Int {
  latest = @lobe.latest
  share = latest.mv * subticks / (latest.mv + @beyond.mv)
  latest.at * (subticks - share) + @beyond.at * share
}

// The height of the sine wave that passes through the readings, which shows how hard the weight is
// swinging. Its top is usually hidden by the drive.
pub fn Crossing.swing_mv(self, half_period: HalfPeriod) -> Int {
  require @lobe.peak.at < @beyond.at

  time = @time()
  sines = sine(time - @lobe.peak.at * subticks, half_period)
    + sine(@beyond.at * subticks - time, half_period)
  (@lobe.peak.mv + @beyond.mv) * sine_peak / sines
}

const sine_peak = 1 << 16

// Bhaskara's approximation. A reading from more than a quarter cycle away counts as the peak.
fn sine(distance: Int, half_period: HalfPeriod) -> Int {
  x = min(distance.abs(), half_period / 2) * sine_peak / half_period
  parabola = x * (sine_peak - x) / sine_peak
  16 * parabola * sine_peak / (5 * sine_peak - 4 * parabola)
}
