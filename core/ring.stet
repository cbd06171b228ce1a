// Times a spring that rings with no drive, which is when it shows its natural frequency.

import ./crossing { faintest_timed_swing }
import ./response { Swing }
import ./units { HalfPeriod, Time }

// The half cycles since a first crossing.
pub type Ring { first: Time, latest: Time, halves: Size = 0, loudest: Swing = 0 }
  claim 512 * @halves <= @latest - @first <= (1 << 21) * @halves

pub fn Ring.new(crossed_at: Time) -> Ring { Ring { first: crossed_at, latest: crossed_at } }

// Takes the next crossing, and returns the mean half period. That's none if this half cycle is
// unlike the others, as it is if crossings were lost or made up.
pub fn Ring.note(edit self, crossed_at: Time, swing: Swing) -> HalfPeriod? {
  half = try HalfPeriod.of(crossed_at - @latest)
  if @halves > 0 and not is_about(half, (@latest - @first) / @halves) { return none }

  @latest = crossed_at
  @halves += 1
  @loudest = max(@loudest, swing)
  (@latest - @first) / @halves
}

// Whether the swing is down to a quarter, or will soon be too faint to time. Only whole cycles
// count, since a sensor's offset makes every other half cycle longer.
pub fn Ring.has_faded(self, swing: Swing, noise_mv: u16) -> Bool {
  @halves > 0 and @halves % 2 == 0 and swing <= max(@loudest / 4, faintest_timed_swing(noise_mv))
}

// Whether a half cycle could be this spring's. Noise, or a change of grip, moves it by far less.
pub fn is_about(half: Int, half_period: HalfPeriod) -> Bool {
  half_period - half_period / 4 <= half <= half_period + half_period / 4
}
