// Brakes after a calibration that didn't finish, when the motor's figures may be far out. A brake
// that's off the spring's beat, or over twice too strong, would drive the weight up. So the spring
// is timed first, and then a gentle brake shows how the motor answers.

import ./pulse { margin }
import ./resonance { Resonance }
import ./response { Swing }
import ./units { Millivolts, Push, subticks }

// A half period that leaves at least a sample between a crossing and its pulse.
pub type Beat = Int where 5 * subticks <= it <= 1 << 21

// A brake's voltage, in sixteenths of the swing.
type Leverage = Int where 0 <= it <= 1 << 21

// This would only drive up a motor that's over ten times as strong as a phone's.
const gentle = 16

// How strong the next brake may be, in millivolts.
pub type Allowance = up_to(Size) | unlimited

const no_brake: Allowance = :up_to(0)

pub type Caution {
  pub readonly beat: Beat? = none,
  pub readonly allowance: Allowance = no_brake,
  swing: Swing? = none,        // As it was last heard, just before a pulse.
  leverage: Leverage? = none,  // This is none until a gentle brake has been tried.
  has_heard_the_sensor: Bool = false,
}
  claim if @beat is none { @allowance == no_brake }

pub fn Caution.new() -> Caution { Caution {} }

// Takes a half cycle of free ringing, and keeps the first that pulses can follow. They're never
// slower than the drift allows, which keeps the promised times, and is near enough up to a point.
pub fn Caution.time(edit self, half_period: Int, resonance: Resonance) {
  if @beat is none and resonance.shortest / 2 <= half_period <= resonance.longest * 3 / 2 {
    @beat = Beat.of(min(half_period, resonance.longest))
  }
}

// Sizes the brake after a crossing. The reading was taken `late` subticks after the pulse was due,
// and `push` is the pulse before.
pub fn Caution.hear(edit self, coil_mv: Millivolts, late: Int, push: Push, noise_mv: u16) {
  proved require -subticks / 2 <= late <= 1 << 60

  (@allowance, @has_heard_the_sensor) = (no_brake, true)
  beat = @beat else return

  // The wave is nearly straight this far. Unlike the readings before a crossing, this one comes at
  // the same point after a pulse as after none, so the swings can be compared.
  swing = Swing.of(coil_mv.abs() * beat / 3 / (margin(beat) + late)) else return
  if push < 0 and @swing is some(before) { @learn(before, -push, swing, noise_mv) }
  @swing = swing
  @allowance = :up_to(swing * (@leverage else gentle) / 16)
}

// Sizes the brake when no crossing came. If the sensor has been silent since the calibration, the
// figures are all there is. Otherwise the weight may be off the beat, or have stopped.
pub fn Caution.miss(edit self, is_silent: Bool) {
  if not is_silent { @has_heard_the_sensor = true }
  @allowance = if @beat is none or @has_heard_the_sensor { no_brake } else { :unlimited }
}

// Weakens a brake, which is a negative push, to what's allowed.
pub fn Caution.hold_back(self, push: Int) -> Int {
  match @allowance {
    :up_to(most_mv) => max(push, -most_mv)
    :unlimited => push
  }
}

// The first brake shows what it takes to stop the weight. One that fails is the last.
fn Caution.learn(edit self, before: Swing, brake_mv: Push, after: Swing, noise_mv: u16) {
  proved require brake_mv > 0

  noise = 2 * Int(noise_mv) + 1
  if after >= before + noise {
    @leverage = 0
  } else if @leverage is none {
    // A spring loses about a sixteenth by itself. The coil's own voltage adds to the brake's.
    taken = max(before - before / 16 - after, 0) + noise
    @leverage = max(16 * (brake_mv + before) / taken - 16, gentle)
  }
}
