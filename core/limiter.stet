// Keeps the coil within its voltage and its heat budget. Every voltage goes out through `admit`,
// or through `hold` if it lasts for many samples.
//
// The budget is a leaky bucket. A sample pours in the square of its voltage, and the square of the
// continuous rating leaks out. A floating coil needs no calls, since the leak is counted later.

import ./motor { Motor, Rating }
import ./units { Drive, Millivolts, Push, Tick, is_toward }

// In square millivolts, summed over samples.
pub type Heat = Int where 0 <= it <= 1 << 54
pub type HeatPerSample = Int where 1 <= it <= 1 << 30

// No pulse is longer than the longest half cycle.
const longest_pulse = 1 << 13

pub type PulseSamples = Int where 1 <= it <= longest_pulse

// A steady voltage for a run of samples, and the heat that it began with.
pub data Hold { mv: Millivolts, from: Tick, until: Size, heat: Heat }

spec fn Hold.heat_at(self, tick: Int, cooling: Int) -> Int {
  max(@heat + (tick - @from) * (@mv * @mv - cooling), 0)
}

pub type Limiter {
  pub readonly max_mv: Rating,
  pub readonly cooling: HeatPerSample,
  pub readonly budget: Heat,

  // The heat of all the samples before `counted_to`, which is in the future during a hold.
  pub readonly heat: Heat = 0,
  pub readonly counted_to: Size = 0,
  pub readonly held: Hold = Hold { mv: 0, from: 0, until: 0, heat: 0 },
}
  claim @heat <= @budget and @held.heat <= @budget
  claim @held.heat_at(@held.until, @cooling) <= @budget
  claim @held.from <= @held.until <= @counted_to and @held.mv.abs() <= @max_mv
  claim @held.until - @held.from <= longest_pulse + 1
  claim if @counted_to == @held.until { @heat == @held.heat_at(@held.until, @cooling) }

pub fn Limiter.new(motor: Motor) -> Limiter {
  overdrive_samples = Int(motor.overdrive_ms) * motor.sample_rate / 1000
  Limiter {
    max_mv: motor.max_mv,
    cooling: motor.continuous_mv * motor.continuous_mv,
    budget: motor.max_mv * motor.max_mv * overdrive_samples,
  }
}

// The heat of the samples before a tick.
pub spec fn Limiter.heat_at(self, tick: Int) -> Int {
  claim if @has_reached(tick) { 0 <= result <= @budget }

  if tick < @held.until {
    @held.heat_at(tick, @cooling)
  } else {
    max(@heat - (tick - @counted_to) * @cooling, 0)
  }
}

// Only a hold has been counted past this tick, and it has begun.
pub spec fn Limiter.has_reached(self, tick: Int) -> Bool {
  @held.from <= tick and (@counted_to <= tick or @counted_to == @held.until)
}

// No sample of a pulse with this peak will be refused, from one tick until another.
pub spec fn Limiter.has_room(self, from: Int, until: Int, peak_mv: Int) -> Bool {
  peak_mv.abs() <= @max_mv
    and (until <= from or @heat_at(from) + most_heat(until - from, peak_mv, @cooling) <= @budget)
}

// The most that a pulse can raise the heat by.
spec fn most_heat(samples: Int, peak_mv: Int, cooling: Int) -> Int {
  claim if samples >= 0 { result >= 0 }

  samples * max(peak_mv * peak_mv - cooling, 0)
}

// A push keeps its direction, and is never weakened to less than the coil can take for ever.
pub spec fn Limiter.can_weaken(self, wanted: Int, push: Int) -> Bool {
  is_toward(push, wanted)
    and (push == wanted or push.abs() == @max_mv or (push.abs() + 1) * (push.abs() + 1) > @cooling)
}

// Passes one sample's voltage to the coil if that's safe, and otherwise lets the coil float.
pub inline fn Limiter.admit(edit self, now: Tick, mv: i32) -> Drive {
  proved require now >= @counted_to

  spec sent = result.millivolts()
  spec is_safe = old (mv.abs() <= @max_mv and @heat_at(now) + mv * mv - @cooling <= @budget)

  claim sent == if is_safe { mv } else { 0 }
  claim @heat_at(now + 1) == max(old @heat_at(now) + sent * sent - @cooling, 0)

  if now != @counted_to { @cool_to(now) }

  heated = @heat + square(mv) - @cooling
  if not @is_in_range(mv) or heated > @budget { return :float }

  @heat = max(heated, 0)
  @counted_to = now + 1
  :apply(mv)
}

// Admits a voltage for all the samples up to `until` at once, if that's safe, and counts their
// heat.
pub inline fn Limiter.hold(edit self, now: Tick, until: Size, mv: i32) -> Bool {
  proved require @counted_to <= now <= until <= now + longest_pulse + 1
  claim @has_reached(now) and @heat_at(now) == old @heat_at(now)

  if now != @counted_to { @cool_to(now) }
  if not @is_in_range(mv) { return false }

  heated = @heat + (until - now) * (square(mv) - @cooling)
  if heated > @budget { return false }

  @held = Hold { mv, from: now, until, heat: @heat }
  @heat = max(heated, 0)
  @counted_to = until
  true
}

inline fn Limiter.is_in_range(self, mv: i32) -> Bool { mv != 0 and Int(mv).abs() <= @max_mv }

inline fn square(mv: i32) -> Int { Int(mv) * Int(mv) }

pub fn Limiter.is_holding(self, now: Tick) -> Bool { now < @held.until }

// Ends a hold early, and gives back the heat of the samples that it didn't use.
pub fn Limiter.release(edit self, now: Tick) {
  proved require now >= @held.from
  claim @heat_at(now) == old @heat_at(now) and @held.until <= now

  if not @is_holding(now) { return }

  @heat = max(@held.heat + (now - @held.from) * (@held.mv * @held.mv - @cooling), 0)
  @held.until = now
  @counted_to = now
}

// Accounts for the samples in which the coil has floated.
pub fn Limiter.cool_to(edit self, now: Tick) {
  proved require now >= @counted_to
  claim @heat == old @heat_at(now)

  @heat = @heat - min((now - @counted_to).saturating_mul(@cooling), @heat)
  @counted_to = now
}

// Weakens a push until a whole pulse will be admitted, so that a hot coil gets weaker pulses and
// not broken ones. The last quarter of the budget is kept for braking, which is a negative push.
pub fn Limiter.affordable_push(self, wanted: Int, samples: PulseSamples) -> Push {
  claim result.abs() <= @max_mv
  claim @heat + samples * (result * result - @cooling) <= @budget
  claim @can_weaken(wanted, result)

  // A push is only weakened if it would eat into the last quarter of the budget.
  spec strongest = min(wanted.abs(), @max_mv)

  claim if @heat + samples * (strongest * strongest - @cooling) <= @budget - @budget / 4 {
    result.abs() == strongest
  }

  ceiling = if wanted < 0 { @budget } else { @budget - @budget / 4 }
  spare = max(ceiling - @heat, 0)
  push = wanted.clamp(-@max_mv, @max_mv)
  if samples * (push * push - @cooling) <= spare { return push }

  limit = (@cooling + spare / samples).isqrt()
  if push < 0 { -limit } else { limit }
}

// A pulse that's affordable has room, if it's no longer than it was thought to be.
pub proof fn has_room_if_affordable(limiter: Limiter, until: Int, samples: Int, peak_mv: Int) {
  require peak_mv.abs() <= limiter.max_mv and until <= limiter.counted_to + samples
  require limiter.heat + samples * (peak_mv * peak_mv - limiter.cooling) <= limiter.budget
  claim limiter.has_room(limiter.counted_to, until, peak_mv)
}

// Room for a pulse lasts while the coil floats, or while it's held at no more than the peak.
pub proof fn room_lasts(limiter: Limiter, from: Int, to: Int, until: Int, peak_mv: Int) {
  require from <= to and limiter.has_reached(from) and limiter.has_room(from, until, peak_mv)
  require limiter.held.until <= from or limiter.held.mv.abs() <= peak_mv.abs()
  claim limiter.has_room(to, until, peak_mv)

  (held, cooling) = (limiter.held, limiter.cooling)
  if from < held.until {
    end = min(to, held.until)
    heats_no_more(end - from, held.mv, peak_mv, cooling)
  }
}

// With room for a pulse, one sample of it is safe, and leaves room for the rest.
pub proof fn room_for_a_sample(limiter: Limiter, now: Int, until: Int, mv: Int, peak_mv: Int) {
  require now < until and limiter.has_room(now, until, peak_mv) and mv.abs() <= peak_mv.abs()
  require limiter.has_reached(now)
  claim max(limiter.heat_at(now) + mv * mv - limiter.cooling, 0)
      + most_heat(until - now - 1, peak_mv, limiter.cooling)
    <= limiter.budget
}

proof fn heats_no_more(samples: Int, mv: Int, peak_mv: Int, cooling: Int) {
  require samples >= 0 and mv.abs() <= peak_mv.abs()
  claim samples * (mv * mv - cooling) <= most_heat(samples, peak_mv, cooling)
}
