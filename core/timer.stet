// Times each half cycle of the spring, from one zero crossing to the next.

import ./crossing { Crossing }
import ./units { Time }

// What it takes to time a half cycle from a crossing.
pub data Mark { is_rising: Bool, time: Time }

pub type Timer { pub readonly previous: Mark? = none }

pub fn Timer.new() -> Timer { Timer {} }

// Takes a crossing, and returns the subticks since the previous one, if that went the other way.
pub fn Timer.lap(edit self, crossing: Crossing) -> Int? {
  // The first crossing after a missing one has nothing to be timed from.
  claim if old @previous is none { result is none }

  mark = Mark { is_rising: crossing.is_rising, time: crossing.time }
  previous = try replace(edit @previous, mark)
  if crossing.is_rising == previous.is_rising { none } else { crossing.time - previous.time }
}

// The next crossing won't be timed from the previous one.
pub fn Timer.lose_track(edit self) { @previous = none }
