// How far a crossing is believed. A sensor that fails and comes back can change sides too, but that
// says nothing of when the weight turned, or how hard it's swinging.
//
//   What's wrong with it                                The servo          A calibration
//   A dropout: the silence's ends are too loud for it   never gets it      gives up
//   A jump: it's steeper than a sine                    ignores it         gives up
//   It lingers: the silence is too long for its peak    ignores it         goes by the other rows
//   It's blurred: the silence is too long to time       only follows it    gives up
//   It's faint: the swing is too near the noise         only follows it    stops timing the ring
//
// Otherwise it's timed. A calibration that's only stirring the weight takes any change of sides.

part of crossing

// An ignored crossing counts as missing. One that's followed sets the time, the direction and the
// size of the next pulse. One that's timed does that too, and can move the estimate.
pub type Trust = ignored | followed | timed

// Judges the crossing by its shape. `longest` is the slowest that the spring could be.
pub fn Crossing.trust(self, longest: HalfPeriod, noise_mv: u16) -> Trust {
  if @lingers(longest, noise_mv) or @is_jump(noise_mv) { return :ignored }
  if @is_blurred(longest) { :followed } else { :timed }
}

// The swing is only worked out for a crossing that isn't ignored, so it's judged afterwards.
pub fn Trust.for_swing(self, swing_mv: Int, noise_mv: u16) -> Trust {
  if self is :timed and swing_mv < faintest_timed_swing(noise_mv) { :followed } else { self }
}

// A calibration has its own checks on each half cycle's length, and on each swing that it measures.
pub fn Crossing.suits_a_calibration(self, longest: HalfPeriod, noise_mv: u16) -> Bool {
  not @is_blurred(longest) and not @is_jump(noise_mv)
}

// Whether readings on opposite sides are too loud for the silence between them. The sensor has then
// missed the crossing, which could have been anywhere in that silence.
fn is_dropout(before: Reading, after: Reading, noise_mv: u16) -> Bool {
  spec silent_samples = after.at - before.at - 1

  claim if silent_samples >= 2 and max(before.mv, after.mv) > 9 * (noise_mv + 1) { result }
  claim if silent_samples == 0 { not result }

  // On a line between them, the sample beside the louder one should be down near the noise.
  unexplained = max(before.mv, after.mv) - 3 * (Int(noise_mv) + 1)
  unexplained.saturating_mul(after.at - before.at) > before.mv + after.mv
}

// At zero, a sine is no more than 1.6 times as steep as on its whole way down from the peak. A
// sensor that was stuck comes back far more steeply.
fn Crossing.is_jump(self, noise_mv: u16) -> Bool {
  samples = @beyond.at - @before.at
  step_mv = @before.mv + @beyond.mv - 2 * (Int(noise_mv) + 1)
  step_mv.saturating_mul(@beyond.at - @peak.at)
    > samples.saturating_mul(3 * (@peak.mv + @beyond.mv))
}

// The higher a sine's peak, the sooner it's through the noise. A sample is allowed for rounding.
fn Crossing.lingers(self, longest: HalfPeriod, noise_mv: u16) -> Bool {
  silence = (@beyond.at - @before.at - 2) * subticks
  silence.saturating_mul(@peak.mv) > 2 * (Int(noise_mv) + 1) * longest
}

// The faintest swing that's timed is lost in the noise for a sixth of a half cycle at most.
fn Crossing.is_blurred(self, longest: HalfPeriod) -> Bool {
  @beyond.at - @before.at - 1 > longest / 5 / subticks
}

// In any swing that's fainter, noise moves a crossing too far for its time to be of use.
pub fn faintest_timed_swing(noise_mv: u16) -> Int { 8 * Int(noise_mv) }
