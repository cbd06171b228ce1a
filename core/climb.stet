// Follows the swing as equal pulses drive it up, to find where it levels off and how soon.
//
// Each half cycle closes a fixed share of the gap to that level. So the gaps add up to the first
// gap times the rise time, wherever the climb began, and no one noisy swing counts for much.

import ./response { Swing }

// The swing is averaged over a few half cycles while it rises, and over more once it's level.
const rising_window = 8
const level_window = 32

// A window that begins after this many rise times is within 1% of the level.
const rises_to_level = 5

// No climb has time for more half cycles than this.
pub type Halves = Int where 0 <= it <= 1 << 20

// The rise time is in hundredths of a half cycle.
pub data Plateau { swing: Swing, rise: Int } where 0 <= rise <= 1 << 48

pub type Climb {
  pub readonly from: Swing,
  pub readonly halves: Halves = 0,
  total: Int = 0,  // Of all the swings since `from`.
  is_level: Bool = false,
  in_window: Int = 0,
  window_total: Int = 0,
}
  claim 0 <= @in_window < level_window
  claim 0 <= @total <= @halves << 16 and 0 <= @window_total <= @in_window << 16

pub fn Climb.new(from: Swing) -> Climb { Climb { from } }

// Takes the swing after one more pulse. Returns the plateau once that has been measured.
pub fn Climb.note(edit self, swing: Swing) -> Plateau? {
  proved require @halves < 1 << 20

  @halves += 1
  @total += swing
  (size, window_total) = (@in_window + 1, @window_total + swing)
  if size < if @is_level { level_window } else { rising_window } {
    (@in_window, @window_total) = (size, window_total)
    return none
  }

  (@in_window, @window_total) = (0, 0)
  plateau = @plateau_at(window_total, size)
  if @is_level { return plateau }
  @is_level = 100 * (@halves - size) >= rises_to_level * plateau.rise
  none
}

// Takes the mean of the latest window for the level. While the swing is still rising, that makes
// the rise time over half of the time before the window. A swing that hasn't risen has none.
fn Climb.plateau_at(self, window_total: Int, size: Int) -> Plateau {
  proved require 1 <= size <= level_window and 0 <= window_total <= size << 16

  first_gap = window_total - size * @from
  gaps = @halves * window_total - size * @total

  // Half of the first gap counts too, as it does under a curve that's drawn through the swings.
  rise = if first_gap > 0 and gaps >= 0 { 100 * gaps / first_gap + 50 } else { 0 }
  Plateau { swing: window_total / size, rise }
}
