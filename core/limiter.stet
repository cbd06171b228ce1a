// Keeps the coil within its voltage and its heat budget. Every voltage goes out through `admit`,
// or through `hold` if it lasts for many samples.
//
// The budget is a leaky bucket. A sample pours in the square of its voltage, and the square of the
// continuous rating leaks out. A floating coil needs no calls, since the leak is counted later.

import ./motor { Motor, Rating }
import ./units { Drive, Millivolts, Push, Tick }

// In square millivolts, summed over samples.
pub type Heat = Int where 0 <= it <= 1 << 54
pub type HeatPerSample = Int where 1 <= it <= 1 << 30

// No pulse is longer than the longest half cycle.
const longest_pulse = 1 << 13

pub type PulseSamples = Int where 1 <= it <= longest_pulse

// A steady voltage for a run of samples, and the heat that it began with.
pub data Hold { mv: Millivolts, from: Size, until: Size, heat: Heat }

spec fn Hold.heat_at(self, tick: Int, cooling: Int) -> Int {
  max(@heat + (tick - @from) * (@mv * @mv - cooling), 0)
}

pub type Limiter {
  pub readonly max_mv: Rating,
  pub readonly cooling: HeatPerSample,
  pub readonly budget: Heat,

  // The heat of all the samples before `counted_to`, which is in the future during a hold.
  pub readonly heat: Heat = 0,
  pub readonly counted_to: Size = 0,
  pub readonly held: Hold = Hold { mv: 0, from: 0, until: 0, heat: 0 },
}
  claim @heat <= @budget and @held.heat <= @budget
  claim @held.heat_at(@held.until, @cooling) <= @budget
  claim @held.from <= @held.until <= @counted_to and @held.mv.abs() <= @max_mv
  claim @held.until - @held.from <= longest_pulse + 1
  claim if @counted_to == @held.until { @heat == @held.heat_at(@held.until, @cooling) }

pub fn Limiter.new(motor: Motor) -> Limiter {
  overdrive_samples = Int(motor.overdrive_ms) * motor.sample_rate / 1000
  Limiter {
    max_mv: motor.max_mv,
    cooling: motor.continuous_mv * motor.continuous_mv,
    budget: motor.max_mv * motor.max_mv * overdrive_samples,
  }
}

// The heat of the samples before a tick.
pub spec fn Limiter.heat_at(self, tick: Int) -> Int {
  claim if @has_reached(tick) { 0 <= result <= @budget }

  if tick < @held.until {
    @held.heat_at(tick, @cooling)
  } else {
    max(@heat - (tick - @counted_to) * @cooling, 0)
  }
}

// Only a hold has been counted past this tick, and it has begun.
pub spec fn Limiter.has_reached(self, tick: Int) -> Bool {
  @held.from <= tick and (@counted_to <= tick or @counted_to == @held.until)
}

// Passes one sample's voltage to the coil if that's safe, and otherwise lets the coil float.
pub inline fn Limiter.admit(edit self, now: Tick, mv: i32) -> Drive {
  proved require now >= @counted_to

  spec sent = result.millivolts()
  spec is_safe = old (mv.abs() <= @max_mv and @heat_at(now) + mv * mv - @cooling <= @budget)

  claim sent == if is_safe { mv } else { 0 }
  claim @heat_at(now + 1) == max(old @heat_at(now) + sent * sent - @cooling, 0)

  if now != @counted_to { @cool_to(now) }

  heated = @heat + square(mv) - @cooling
  if not @is_in_range(mv) or heated > @budget { return :float }

  @heat = max(heated, 0)
  @counted_to = now + 1
  :apply(mv)
}

// Admits a voltage for all the samples up to `until` at once, if that's safe, and counts their
// heat.
pub inline fn Limiter.hold(edit self, now: Tick, until: Size, mv: i32) -> Bool {
  proved require @counted_to <= now <= until <= now + longest_pulse + 1

  if now != @counted_to { @cool_to(now) }
  if not @is_in_range(mv) { return false }

  heated = @heat + (until - now) * (square(mv) - @cooling)
  if heated > @budget { return false }

  @held = Hold { mv, from: now, until, heat: @heat }
  @heat = max(heated, 0)
  @counted_to = until
  true
}

inline fn Limiter.is_in_range(self, mv: i32) -> Bool { mv != 0 and Int(mv).abs() <= @max_mv }

inline fn square(mv: i32) -> Int { Int(mv) * Int(mv) }

pub fn Limiter.is_holding(self, now: Tick) -> Bool { now < @held.until }

// Ends a hold early, and gives back the heat of the samples that it didn't use.
pub fn Limiter.release(edit self, now: Tick) {
  proved require now >= @held.from

  if not @is_holding(now) { return }

  @heat = max(@held.heat + (now - @held.from) * (@held.mv * @held.mv - @cooling), 0)
  @held.until = now
  @counted_to = now
}

// Accounts for the samples in which the coil has floated.
pub fn Limiter.cool_to(edit self, now: Tick) {
  proved require now >= @counted_to
  claim @heat == old @heat_at(now)

  @heat = @heat - min((now - @counted_to).saturating_mul(@cooling), @heat)
  @counted_to = now
}

// Weakens a push until a whole pulse will be admitted, so that a hot coil gets weaker pulses and
// not broken ones. The last quarter of the budget is kept for braking, which is a negative push.
pub fn Limiter.affordable_push(self, wanted: Int, samples: PulseSamples) -> Push {
  claim result.abs() <= @max_mv
  claim @heat + samples * (result * result - @cooling) <= @budget

  ceiling = if wanted < 0 { @budget } else { @budget - @budget / 4 }
  spare = max(ceiling - @heat, 0)
  push = wanted.clamp(-@max_mv, @max_mv)
  if samples * (push * push - @cooling) <= spare { return push }

  limit = (@cooling + spare / samples).isqrt()
  if push < 0 { -limit } else { limit }
}
