// Finds where a floating coil's own voltage crosses zero, which is where the weight turns around.
// How far a crossing is believed is decided in crossing_trust.stet.

part crossing_trust

import ./units { HalfPeriod, Millivolts, Tick, Time, subticks }

pub type Magnitude = Int where 1 <= it <= 32_768

// A sample that stood clear of the noise.
pub data Reading { at: Tick, mv: Magnitude }

// Which side of zero the voltage was last heard on, or 0 if it hasn't been heard in this pause.
pub type Side = Int where -1 <= it <= 1

// `before` and `beyond` are the readings on either side, and `peak` is the highest that led to it.
pub data Crossing { is_rising: Bool, time: Time, peak: Reading, before: Reading, beyond: Reading }

pub type Detector {
  pub readonly noise_mv: u16,
  pub readonly side: Side = 0,
  peak: Reading = Reading { at: 0, mv: 1 },
  pub readonly latest: Reading = Reading { at: 0, mv: 1 },
}

pub fn Detector.new(noise_mv: u16) -> Detector { Detector { noise_mv } }

// The latest reading that was heard was on this side of zero, which is 1 or -1.
pub spec fn Detector.has_heard(self, side: Int) -> Bool {
  @side == if side > 0 { 1 } else { -1 }
}

// All that has been heard in this pause came before this tick.
pub spec fn Detector.has_reached(self, tick: Int) -> Bool {
  @side == 0 or (@peak.at < tick and @latest.at < tick)
}

// The reading is on the other side from the latest in this pause, and no dropout came between them.
pub spec fn Detector.finds_crossing(self, now: Tick, coil_mv: Millivolts) -> Bool {
  coil_mv.abs() > @noise_mv
    and @has_heard(-coil_mv)
    and not is_dropout(@latest, Reading { at: now, mv: coil_mv.abs() }, @noise_mv)
}

// Begins a new pause in the drive.
pub fn Detector.reset(edit self) { @side = 0 }

// Takes one sample, unless the voltage has changed sides. That one is left for `hear`.
pub inline fn Detector.absorb(edit self, now: Tick, coil_mv: Millivolts) -> Bool {
  mv = coil_mv * @side
  if mv > @noise_mv {
    @latest = Reading { at: now, mv }
    if mv > @peak.mv { @peak = Reading { at: now, mv } }
  } else if coil_mv.abs() > @noise_mv {
    if @side != 0 { return false }
    @begin_side(now, coil_mv)
  }

  true
}

// Takes one sample. A crossing needs the voltage to be clear of the noise on both sides.
pub inline fn Detector.hear(edit self, now: Tick, coil_mv: Millivolts) -> Crossing? {
  proved require @has_reached(now)
  claim @has_reached(now + 1)
  claim (result is not none) == (old self).finds_crossing(now, coil_mv)
  claim if result is some(crossing) {
    crossing.peak.at < crossing.beyond.at and crossing.time <= now * subticks
  }

  if @absorb(now, coil_mv) { return none }

  (peak, before) = (@peak, @latest)
  @begin_side(now, coil_mv)
  if is_dropout(before, @latest, @noise_mv) { return none }
  time = zero_between(before, @latest)
  Crossing { is_rising: coil_mv > 0, time, peak, before, beyond: @latest }
}

// Whether the voltage on this side has shown a swing of more than this. A stuck sensor shows none.
pub fn Detector.has_shown_more_than(self, swing_mv: Int, now: Tick) -> Bool {
  is_stuck = @peak.at < now and @latest == Reading { at: now, mv: @peak.mv }
  @side != 0 and @peak.mv - @noise_mv > swing_mv and not is_stuck
}

inline fn Detector.begin_side(edit self, now: Tick, coil_mv: Millivolts) {
  @side = if coil_mv > 0 { 1 } else { -1 }
  @latest = Reading { at: now, mv: coil_mv.abs() }
  @peak = @latest
}

// When the voltage was zero, going by a line between the readings on either side.
fn zero_between(before: Reading, after: Reading) -> Time {
  claim result <= max(before.at, after.at) * subticks

  share = before.mv * subticks / (before.mv + after.mv)
  before.at * (subticks - share) + after.at * share
}

// The height of the sine wave that passes through the readings, which shows how hard the weight is
// swinging. Its top is usually hidden by the drive.
pub fn Crossing.swing_mv(self, half_period: HalfPeriod) -> Int {
  require @peak.at < @beyond.at

  sines = sine(@time - @peak.at * subticks, half_period)
    + sine(@beyond.at * subticks - @time, half_period)
  (@peak.mv + @beyond.mv) * sine_peak / sines
}

const sine_peak = 1 << 16

// Bhaskara's approximation. A reading from more than a quarter cycle away counts as the peak.
inline fn sine(distance: Int, half_period: HalfPeriod) -> Int {
  x = min(distance.abs(), half_period / 2) * sine_peak / half_period
  parabola = x * (sine_peak - x) / sine_peak
  4 * parabola * sine_peak / (5 * sine_peak / 4 - parabola)
}
