// Keeps the drive in step with the weight. Each half cycle is a pulse and then a pause, in which
// the coil's zero crossing gives the time, the direction and the size of the next pulse.
//
// What's different just after a calibration is in servo_takeover.stet.

part servo_takeover, servo_terms

import ./caution { Caution }
import ./crossing { Crossing, Detector, Trust }
import ./envelope { Strength }
import ./limiter { Limiter, PulseSamples, has_room_if_affordable }
import ./motor { Motor, settle_samples }
import ./pulse { Pulse, margin }
import ./resonance { Resonance }
import ./response { Response, Swing }
import ./timer { Timer }
import ./units {
  HalfPeriod, Millivolts, Push, Tick, Time, first_tick, last_start, never_tick, subticks,
}

// What set the time of the next pulse. A crossing comes with the swing that was expected there.
pub type Cue = crossing(Swing) | no_crossing

pub type Stage = asleep | woken | awaiting_crossing | awaiting_pulse(Cue)

pub type Servo {
  settle_samples: u16,
  pub readonly longest_brake: u32,  // In samples.
  pub readonly resonance: Resonance,
  pub readonly response: Response,
  pub readonly detector: Detector,
  pub readonly timer: Timer = Timer(),
  pub readonly stage: Stage = :asleep,
  pub readonly wait_until: Int = never_tick,  // The stage has nothing to do before this tick.
  listen_until: Int = 0,  // After that, only a crossing can matter before this one.
  pub readonly pulse: Pulse = Pulse.silent(),
  push: Push = 0,           // The latest pulse's peak, which is negative if it braked.
  next_start: Time = 0,     // When the next pulse is due.
  is_forward: Bool = true,  // Which way the weight is moving in this half cycle.
  swing: Swing = 0,
  caution: Caution? = none,  // Only servo_takeover.stet works with this.

  // The braking time is counted from here. It's set by each pulse that's to move the weight, and by
  // a calibration's end, and then moved on by each gap.
  pub readonly braking_counted_from: Tick = 0,
}
  claim if @stage is :asleep | :woken { @swing == 0 and @pulse == Pulse.silent() }
  claim if @stage is :asleep | :woken { @timer.previous is none }
  claim @stage is :awaiting_crossing or @listen_until == 0
  claim @stage is :awaiting_crossing or @timer.previous is none or @timed_side() != 0
  claim if @stage is :woken { @wait_until == 0 }
  claim if @stage is :asleep { @caution is none }
  claim @stage is not :awaiting_crossing or @pulse.until == 0 or @pulse.until <= @wait_until
  claim if @stage is :awaiting_pulse(_) { @wait_until == first_tick(@next_start) }
  claim @settle_samples >= 1 and @beat() <= @resonance.longest
  claim @next_start <= last_start + @resonance.longest
  claim @pulse.until <= @braking_counted_from + @longest_brake + @resonance.longest / subticks

pub fn Servo.new(motor: Motor) -> Servo {
  resonance = Resonance(motor)
  Servo {
    settle_samples: settle_samples(motor),
    longest_brake: u32(3 * motor.rise_ms * motor.sample_rate / 1000),
    resonance,
    response: Response(motor, resonance.half_period),
    detector: Detector(motor.noise_mv),
  }
}

// Whether the coil settles in time for a reading before each crossing, at the highest frequency.
pub fn Servo.has_time_to_listen(self) -> Bool {
  (Int(@settle_samples) + 1) * subticks <= margin(@resonance.shortest)
}

pub fn Servo.is_at_rest(self) -> Bool { @stage is :asleep | :woken }

pub fn Servo.wake(edit self) {
  if @stage is :asleep {
    @stage = :woken
    @wait_until = 0
  }
}

// A gap is any samples that the caller skips. A few do no harm, but after a twentieth of a cycle
// the pulse or the pause is spoiled, and the gap is a stall.
pub fn Servo.is_stall(self, gap: Size) -> Bool {
  proved require gap <= 1 << 52

  twentieth_of_a_cycle = @resonance.half_period / 10
  gap * subticks > twentieth_of_a_cycle
}

// Nothing is braked in a gap, so it doesn't use up the braking time.
pub fn Servo.discount_gap(edit self, samples: Size) {
  proved require @braking_counted_from + samples <= 1 << 52
  claim identical(self, (old self).after_gap(samples))

  @braking_counted_from += samples
}

// Forgets where the weight was, after a stall, and listens before it drives again.
pub fn Servo.start_over(edit self, now: Tick) {
  if @is_at_rest() { return }

  @swing = 0
  @timer.lose_track()
  @schedule(now * subticks, 0)
  @wait_until = now + @settle_samples
}

// Takes a sample in which nothing much happens. Any other is left for `sense`.
pub inline fn Servo.absorb(edit self, now: Tick, coil_mv: Millivolts) -> Bool {
  now < @wait_until or (now < @listen_until and @detector.absorb(now, coil_mv))
}

// Takes one sample from the sensor.
pub fn Servo.sense(edit self, now: Tick, coil_mv: Millivolts) {
  proved require @detector.has_reached(now) and @has_time_to_listen()
  claim @has_listened(old self, now, coil_mv) and @has_noted(old self, now, coil_mv)
  claim @detector.has_reached(now + 1) and @is_at_rest() == (old self).is_at_rest()
  claim @is_cautious() == (old self).is_cautious()
  claim if @is_cautious() { @resonance == old @resonance }
  claim if now < old @wait_until or (old self).is_at_rest() { identical(self, old self) }
  claim if old @stage is :awaiting_pulse(_) {
    identical(self, Servo { ..old self, swing: @swing, caution: @caution })
  }

  claim identical(@pulse, old @pulse) or (@pulse.until == 0 and @pulse.peak_mv == 0)
  claim @detector.side == 0
    or @detector.side == old @detector.side
    or @detector.side * coil_mv > @detector.noise_mv
  claim if (old self).is_on_course(now + 1, now + 1) { @is_on_course(now + 1, now + 1) }
  claim if (old self).stage is :awaiting_crossing
      and @stage is :awaiting_pulse(_)
      and not (old self).hears_crossing(now, coil_mv) {
    @timed_side() == 0
  }

  claim every since: Int {
    if (old self).is_on_course(since, now - @longest_harmless_gap()) {
      @is_on_course(since, now + 1) or @is_pulse_due(now)
    }
  }

  if now < @wait_until { return }
  if @stage is :awaiting_crossing { @listen(now, coil_mv) }
  if now < @wait_until { return }

  // The pause is over, and this is the last reading before the pulse.
  :awaiting_pulse(cue) = @stage else return
  if cue is :crossing(expected) { @confirm_swing(coil_mv, expected) }
  @size_cautious_brake(now, coil_mv, cue)
}

inline fn Servo.listen(edit self, now: Tick, coil_mv: Millivolts) {
  proved require @stage is :awaiting_crossing and @detector.has_reached(now)

  side = @detector.side
  if @detector.hear(now, coil_mv) is some(crossing) {
    trust = crossing.trust(@resonance.longest, @detector.noise_mv)
    if trust is not :ignored {
      @follow(crossing, trust)
      return
    }
  }

  // The voltage has changed sides with no crossing, so one was lost while the sensor failed.
  if side * @detector.side < 0 { @timer.lose_track() }
  if now >= @listen_until { @go_on_blind(now) }
}

pub fn Servo.is_pulse_due(self, now: Tick) -> Bool {
  now >= @wait_until and @stage is :woken | :awaiting_pulse(_)
}

// Begins the pulse that's due. With no strength to play, it brakes, and then sleeps.
pub fn Servo.begin_pulse(edit self, now: Tick, strength: Strength?, limiter: Limiter) {
  proved require limiter.held.until <= limiter.counted_to == now
  proved require @has_time_to_listen() and @is_pulse_due(now) and @braking_counted_from <= now
  claim @is_on_course(now, now + 1) and @stage is not :woken
  claim if @stage is :asleep { strength is none }
  claim if @is_cautious() { (old self).is_cautious() and (strength else 0) == 0 }
  claim @braking_counted_from == if (strength else 0) > 0 { now } else { old @braking_counted_from }
  claim if (old self).is_at_rest() and strength is none { @stage is :asleep }
  claim @timed_side() == 0 or @timed_side() == (old self).timed_side()
  claim limiter.can_weaken(@wanted_push(strength), @as_push(@pulse.peak_mv))
  claim limiter.has_room(now, @pulse.until, @pulse.peak_mv)
  claim @pulse.until == 0 or now < @pulse.until <= now + @beat() / subticks

  if (strength else 0) > 0 {
    @braking_counted_from = now
    @end_caution()
  }

  if @has_braked_too_long(now) { @swing = 0 }

  is_still = @is_still(now)
  if strength is none and is_still {
    @sleep()
    return
  }

  target = (strength else 0) * @response.full_emf_mv / 100
  push = if target == 0 and is_still { 0 } else { @push_toward(target, limiter) }
  is_on_time = now == first_tick(@next_start)
  @schedule(if is_on_time { @next_start } else { now * subticks }, push)
  proof if push != 0 {
    has_room_if_affordable(limiter, @pulse.until, @pulse_samples(), @pulse.peak_mv)
  }
}

// Whether braking is over, or isn't needed.
pub fn Servo.is_still(self, now: Tick) -> Bool {
  @swing <= @still_mv() or @has_braked_too_long(now)
}

fn Servo.still_mv(self) -> Int { @response.full_emf_mv / 32 }

// Any real swing is gone in three rise times. Without this, a broken sensor could buzz for ever.
fn Servo.has_braked_too_long(self, now: Tick) -> Bool {
  now - @braking_counted_from > @longest_brake
}

fn Servo.sleep(edit self) {
  @end_caution()
  @stage = :asleep
  @wait_until = never_tick
  @listen_until = 0
  @pulse = Pulse.silent()
  @swing = 0
  @timer.lose_track()
}

fn Servo.push_toward(self, target: Swing, limiter: Limiter) -> Push {
  limiter.affordable_push(@allowed_push(@response.push_to_reach(@swing, target)), @pulse_samples())
}

fn Servo.pulse_samples(self) -> PulseSamples {
  half_period = @beat()
  (half_period - 2 * margin(half_period)).ceil_div(subticks)
}

// Sets up a pulse and the pause after it. With no push, the whole half cycle is a pause.
fn Servo.schedule(edit self, start: Time, push: Push) {
  proved require start <= last_start
  proved require push == 0
    or (@has_time_to_listen() and first_tick(start) <= @braking_counted_from + @longest_brake)

  half_period = @beat()
  @push = push
  @next_start = start + half_period
  @stage = :awaiting_crossing
  @listen_until = first_tick(@next_start)
  @detector.reset()
  if push == 0 {
    @pulse = Pulse.silent()
  } else {
    @pulse = Pulse(start, half_period, if @is_forward { push } else { -push })
    @wait_until = @pulse.until + @settle_samples
  }
}

fn Servo.follow(edit self, crossing: Crossing, trust: Trust) {
  proved require @stage is :awaiting_crossing
  proved require crossing.peak.at < crossing.beyond.at and crossing.time <= 1 << 60
  proved require @detector.has_heard(if crossing.is_rising { 1 } else { -1 })

  expected = @response.swing_after(@swing, @push)
  @swing = @swing_at(crossing, expected)

  // A brake shifts the crossing after it, so that half cycle says little about the spring.
  is_timed = trust.for_swing(@swing, @detector.noise_mv) is :timed
  if @push < 0 or not is_timed { @timer.lose_track() }
  if is_timed and @timer.lap(crossing) is some(measured) { @learn_half_period(measured) }

  // If the weight is turning the way that it was just pushed, it has already turned once, under the
  // pulse. The spring is far quicker than was thought, so it's timed over a half cycle of silence.
  was_one_hidden = @push > 0 and crossing.is_rising == @is_forward
  @is_forward = crossing.is_rising
  start = crossing.time + margin(@beat())
  if was_one_hidden { @schedule(start, 0) } else { @await_pulse(start, :crossing(expected)) }
}

// Readings are taken low on the wave, which magnifies their noise. So a surprise that noise could
// explain is only half believed, or a gentle effect would flutter.
fn Servo.swing_at(self, crossing: Crossing, expected: Swing) -> Swing {
  proved require crossing.peak.at < crossing.beyond.at

  measured = @response.believable(crossing.swing_mv(@beat()))
  could_be_noise = (measured - expected).abs() <= 4 * Int(@detector.noise_mv)
  if could_be_noise { (measured + expected) / 2 } else { measured }
}

// Noise or a fault can make a crossing look like any swing. But by the time that the pulse is due,
// the wave is back up to 59% of its height, which measures it again. If the two disagree, this
// takes the middle of them and the expected swing, so that none of the three is believed alone.
fn Servo.confirm_swing(edit self, coil_mv: Millivolts, expected: Swing) {
  proved require @stage is :awaiting_pulse(_)

  second = coil_mv.abs() * 17 / 10
  if (second - @swing).abs() > @swing / 4 {
    @swing = second.clamp(min(@swing, expected), max(@swing, expected))
  }
}

// The next pulse is due, and no crossing has come. If the coil has shown any motion, this waits as
// long as the slowest spring could take. Then it keeps the beat from the estimate alone.
fn Servo.go_on_blind(edit self, now: Tick) {
  proved require @stage is :awaiting_crossing
  claim @resonance.half_period == old @resonance.half_period
  claim @stage is :awaiting_crossing or @timer.previous is none

  half_period = @beat()
  silent_halves = if @detector.side == 0 { 0 } else { @resonance.longest / half_period }
  start = @next_start + silent_halves * half_period
  @listen_until = first_tick(start)
  if now < @listen_until { return }

  for half in 0..=silent_halves {
    @swing = @response.swing_after(@swing, if half == 0 { @push } else { 0 })
    @is_forward = not @is_forward
  }

  // The estimate alone can't end the braking while the sensor shows motion. A faint brake does no
  // harm whichever way the weight is going, and leaves another pause to listen in.
  if @detector.has_shown_more_than(@still_mv(), now) { @swing = max(@swing, @still_mv() + 1) }

  @timer.lose_track()
  @await_pulse(start, :no_crossing)
}

fn Servo.await_pulse(edit self, start: Time, cue: Cue) {
  proved require start <= last_start and (@timer.previous is none or @timed_side() != 0)

  @stage = :awaiting_pulse(cue)
  @listen_until = 0
  @next_start = start
  @wait_until = first_tick(start)
}
