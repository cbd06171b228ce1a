// Measures a motor, with pulses of its full drive.
//
// A few pulses stir the weight, whatever its spring. Then come trials. In each, the weight rings
// down freely, which gives the resonance, and is driven up again until it's level, which gives the
// voltage and the rise time. A fault of the sensor can spoil a trial unnoticed, so the figures are
// only believed when at least two in a row agree.

import ./climb { Climb }
import ./crossing { Crossing, Detector }
import ./limiter { Limiter }
import ./motor { Motor, nominal_half_period, settle_samples }
import ./pulse { Pulse, margin }
import ./response { Swing }
import ./ring { Ring, is_about }
import ./servo { Sighting }
import ./trial { Trials, is_measured, measured_motor }
import ./units { HalfPeriod, Millivolts, Tick, Time, first_tick, subticks }

const seconds_allowed = 2

type Steps = Int where 0 <= it <= seconds_allowed * 192_000

// Enough to lift the weakest motor clear of the noise, even if the first is against its motion.
const stirring_pulses = 4

pub type Verdict = found(Motor) | limited | not_found

// What a calibration does with one sample.
pub type Move = send(Millivolts) | end(Verdict)

type Phase = stirring(u8) | ringing(Ring) | faded | climbing(Climb)

// A calibration skips no samples, so its times count from its own first step.
pub type Calibrator {
  pub readonly steps: Steps = 0,
  phase: Phase = :stirring(stirring_pulses),
  half_period: HalfPeriod,
  is_timed: Bool = false,  // Until then, the half period is the old figure's.
  pulse: Pulse = Pulse.silent(),
  pub readonly detector: Detector,
  listen_from: Int = 0,
  listen_until: Int = 0,
  latest: Crossing? = none,     // The latest that could be trusted.
  is_pulse_next: Bool = false,  // That crossing is to be followed by a pulse, at `listen_until`.
  trials: Trials? = none,
}
  claim @detector.has_reached(@steps) and @climbed() <= @steps
  claim if @latest is some(crossing) {
    crossing.peak.at < crossing.beyond.at < @steps and crossing.time <= (@steps - 1) * subticks
  }

  claim if @is_pulse_next {
    @latest is some(crossing) and crossing.peak.at < @detector.latest.at
  }

spec fn Calibrator.climbed(self) -> Int {
  if @phase is :climbing(climb) { climb.halves } else { 0 }
}

// The voltage has been clear of the noise on this side of zero. A crossing takes both sides.
pub spec fn Calibrator.has_heard(self, side: Int) -> Bool {
  @detector.has_heard(side) or @latest is not none
}

pub fn Calibrator.new(motor: Motor) -> Calibrator {
  Calibrator { half_period: nominal_half_period(motor), detector: Detector(motor.noise_mv) }
}

// Takes the next sample from the sensor. The limiter has counted the heat of those before it.
pub fn Calibrator.step(edit self, coil_mv: Millivolts, motor: Motor, limiter: Limiter) -> Move {
  proved require @steps < 2 * motor.sample_rate
  claim @steps == old @steps + 1 and @detector.noise_mv == old @detector.noise_mv
  claim if result is :send(_) { @steps < 2 * motor.sample_rate }
  claim if result is :end(:found(measured)) {
    is_measured(measured, motor) and (old self).has_heard(1) and (old self).has_heard(-1)
  }

  claim every side: Int {
    if @has_heard(side) and (side == 1 or side == -1) {
      (old self).has_heard(side) or side * coil_mv > @detector.noise_mv
    }
  }

  now = @steps
  @steps += 1
  if @steps == seconds_allowed * motor.sample_rate { return :end(:not_found) }
  if now < @listen_from { return :send(@pulse.millivolts(now)) }

  match @listen(now, coil_mv, motor) {
    :wait => :send(0)
    :push(start) => @push(now, start, motor, limiter)
    :end(verdict) => :end(verdict)
  }
}

pub fn Calibrator.sighting(self) -> Sighting? {
  crossing = try @latest
  ago = (@steps - 1) * subticks - crossing.time
  half_period: HalfPeriod? = if @is_timed { @half_period } else { none }
  Sighting {
    ago,
    is_rising: crossing.is_rising,
    swing: crossing.swing_mv(@half_period),
    half_period,
  }
}

// What to do about a sample between two pulses.
type Next = wait | push(Time) | end(Verdict)

const give_up: Next = :end(:not_found)

fn Calibrator.listen(edit self, now: Tick, coil_mv: Millivolts, motor: Motor) -> Next {
  proved require @steps == now + 1 and @detector.has_reached(now) and @climbed() <= now
  claim if result is :push(start) { first_tick(start) == now }

  side = @detector.side
  heard = @detector.hear(now, coil_mv)
  has_turned = side * @detector.side < 0
  is_time_up = now >= @listen_until

  // A pulse that begins right at a crossing adds to the swing of any spring in the range.
  if @phase is :stirring(pulses) and pulses > 0 {
    if not has_turned and not is_time_up { return :wait }
    @phase = :stirring(pulses - 1)
    return :push(now * subticks)
  }

  if @is_pulse_next and @latest is some(crossing) {
    if has_turned { return give_up }
    return if is_time_up { @climb(now, crossing, motor) } else { :wait }
  }

  crossing = heard else return if has_turned or is_time_up { give_up } else { :wait }
  @follow(now, crossing, motor)
}

fn Calibrator.follow(edit self, now: Tick, crossing: Crossing, motor: Motor) -> Next {
  proved require crossing.peak.at < crossing.beyond.at == now and @steps == now + 1
  proved require crossing.time <= now * subticks and crossing.beyond == @detector.latest

  if not crossing.suits_a_calibration(2 * nominal_half_period(motor), motor.noise_mv) {
    return give_up
  }

  half = crossing.time - (@latest?.time else 0)
  match edit @phase {
    :stirring(_) => @phase = :ringing(Ring(crossing.time))
    :ringing(ring) => {
      @half_period = ring.note(crossing.time, crossing.peak.mv) else return give_up
      @is_timed = true
      if ring.has_faded(crossing.peak.mv, motor.noise_mv) { @phase = :faded }
    }
    :faded | :climbing(_) => if not is_about(half, @half_period) { return give_up }
  }

  @latest = crossing
  @is_pulse_next = @phase is not :ringing(_)
  @listen_until = if @is_pulse_next {
    first_tick(crossing.time + margin(@half_period))
  } else {
    now + patience(motor)
  }

  :wait
}

// Notes the swing when the pulse after a crossing is due. The wave has risen again by then, so the
// latest reading halves the noise.
fn Calibrator.climb(edit self, now: Tick, crossing: Crossing, motor: Motor) -> Next {
  proved require crossing.peak.at < @detector.latest.at and @climbed() <= now and @steps == now + 1
  proved require crossing.peak.at < crossing.beyond.at and crossing.time <= now * subticks

  widened = Crossing { ..crossing, beyond: @detector.latest }
  swing = Swing.of(widened.swing_mv(@half_period)) else return give_up

  // A spike or a stuck sensor makes the wave lopsided. If that came often, two trials that were
  // both wrong could agree.
  slack = swing / 8 + 6 * (Int(motor.noise_mv) + 1)
  if not (swing - slack <= crossing.swing_mv(@half_period) <= swing + slack) { return give_up }

  @is_pulse_next = false
  if edit @phase is :climbing(climb) {
    if climb.note(swing) is some(plateau) {
      trial = Trials.of(@half_period, climb.from, plateau)
      @phase = :ringing(Ring(crossing.time))
      @listen_until = now + patience(motor)
      return @record(trial, motor)
    }
  } else {
    @phase = :climbing(Climb(swing))
  }

  start = crossing.time + margin(@half_period)
  :push(if now == first_tick(start) { start } else { now * subticks })
}

fn Calibrator.record(edit self, trial: Trials?, motor: Motor) -> Next {
  latest = trial else return :wait
  trials = @trials?.followed_by(latest, motor.noise_mv) else latest
  @trials = trials
  if trials.count < trials.needed(motor.noise_mv) { return :wait }
  :end(:found(measured_motor(motor, trials) else return give_up))
}

// Begins a pulse along the weight's motion, unless the coil's limits would weaken it.
fn Calibrator.push(edit self, now: Tick, start: Time, motor: Motor, limiter: Limiter) -> Move {
  proved require first_tick(start) == now and now < @steps

  mv = motor.full_drive_mv
  @pulse = Pulse(start, @half_period, if @detector.side < 0 { -mv } else { mv })
  if limiter.affordable_push(mv, @pulse.until - now) != mv { return :end(:limited) }

  @detector.reset()
  @listen_from = @pulse.until + settle_samples(motor)
  @listen_until = @listen_from + patience(motor)
  :send(@pulse.millivolts(now))
}

// The samples to wait for a crossing, which is a quarter more than the slowest spring would take.
fn patience(motor: Motor) -> Int { 5 * nominal_half_period(motor) / 2 / subticks }
