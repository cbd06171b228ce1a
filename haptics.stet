// A driver for a phone's vibration motor. It finds the spring's resonance from the coil's own
// voltage, and overdrives and brakes the weight to make short, sharp clicks.
//
// This file has all that a caller uses. `step` comes last, since its claims are long, and its
// workings are in workings.stet. `stet doc haptics.stet --code` prints the file without the claims.

pub module

// No valid series of calls may stop a phone's driver. This covers core/ too.
must not panic

part peaks, terms, workings

import ./core/calibrator { Calibrator }
import ./core/effect as effects { Voice }
import ./core/envelope { length_in_samples, strength_at_sample }
import ./core/limiter { Limiter, room_for_a_sample, room_lasts }
import ./core/mixer { Mixer, reports_on, stall_spares_silence }
import ./core/motor as motors
import ./core/pulse { Pulse }
import ./core/servo { Servo }
import ./core/trial { is_measured }
import ./core/units { subticks }

pub type Drive = units.Drive
pub type Millivolts = units.Millivolts
pub type SampleRate = units.SampleRate
pub type Tick = units.Tick

pub type Motor = motors.Motor
pub type Hertz = motors.Hertz
pub type DriftPercent = motors.DriftPercent
pub type Rating = motors.Rating
pub type TimeConstant = motors.TimeConstant

pub type Strength = envelope.Strength
pub type Milliseconds = envelope.Milliseconds
pub type Segment = envelope.Segment
pub type Envelope = envelope.Envelope
pub type Effect = effects.Effect
pub type Outcome = effects.Outcome
pub type Report = effects.Report

// A steady strength. At 0 it's a rest, which begins by braking.
pub fn hold(strength: Strength, ms: Milliseconds) -> Segment { ramp(strength, strength, ms) }

pub fn ramp(from: Strength, to: Strength, ms: Milliseconds) -> Segment { Segment { from, to, ms } }

// With such a motor, no crossing could ever be timed.
pub data NoTimeToListen {}

pub NoTimeToListen is Shown {
  fn text(self) -> LogLine {
    "the coil can't settle before each zero crossing: raise sample_rate, or lower settle_us"
  }
}

// How the latest calibration stands. The last four cases are its endings.
pub type Calibration = none_yet | running | calibrated | interrupted | limited | not_found

pub data NotIdle {}

pub NotIdle is Shown {
  fn text(self) -> LogLine { "only an idle driver can calibrate: step it until `is_idle`" }
}

// It's unique, since a copy would report the same effects and spend the same heat again.
pub unique type Driver {
  pub readonly motor: Motor,
  pub readonly next_tick: Size = 0,  // The earliest sample that `step` can be given.
  pub readonly calibration: Calibration = :none_yet,
  calibrator: Calibrator? = none,
  mixer: Mixer,
  servo: Servo,
  limiter: Limiter,
  pick: ProofOnly<Pick> = proof_only(Pick { at: -1, strength: none, is_still: true }),
}
  // Each part works from the motor's figures.
  claim @servo.has_time_to_listen() and @servo.detector.noise_mv == @motor.noise_mv
  claim @servo.resonance.shortest == half_period_at(@motor, @motor.drift_percent)
  claim @servo.resonance.longest == half_period_at(@motor, -@motor.drift_percent)
  claim @servo.response.full_drive_mv == @motor.full_drive_mv
  claim @servo.response.full_emf_mv == @motor.full_emf_mv
  claim @servo.longest_brake == 3 * @motor.rise_ms * @motor.sample_rate / 1000
  claim @mixer.stopwatch.sample_rate == @motor.sample_rate
  claim @limiter.max_mv == @motor.max_mv
  claim @limiter.cooling == @motor.continuous_mv * @motor.continuous_mv
  claim @limiter.budget
    == @motor.max_mv * @motor.max_mv * (@motor.overdrive_ms * @motor.sample_rate / 1000)
  // No part is ahead of the driver's time.
  claim @limiter.has_reached(@next_tick) and @mixer.has_reached(@next_tick)
  claim @servo.detector.has_reached(@next_tick) and @pick.at < @next_tick
  claim @braking_counted_from() <= @next_tick
  // A pulse that's under way is the one that was picked, and the limiter will pass all of it.
  claim @servo.pulse.until < max(@next_tick, 1) or @is_pulse_for_pick()
  claim @limiter.held.until <= max(@next_tick, @servo.pulse.until)
  claim @is_ready_to_send(@next_tick)
  // No effect is forgotten: another mix is coming, unless they've all ended.
  claim @is_on_course(@next_tick)
  claim if @servo.stage is :asleep { @mixer.has_ended() }
  claim if @servo.is_at_rest() { @mixer.is_silent() }
  // A calibration has the motor to itself, and has time left.
  claim @is_calibrating() == (@calibrator is not none) and @next_tick <= (1 << 52) + 1
  claim if @is_calibrating() { @servo.stage is :woken and @mixer.has_ended() }
  claim @calibration_steps() < 2 * @motor.sample_rate and @calibration_steps() <= @next_tick
  claim if @calibrator is some(calibrator) { calibrator.detector.noise_mv == @motor.noise_mv }
  // Only the braking after an unfinished calibration is ever held back.
  claim if @servo.is_cautious() { @calibration is :interrupted | :limited | :not_found }
  claim every pub method { @has_kept_its_figures(old self) }

// The driver holds up to `max_effects` at once, which bounds the work of a sample.
pub fn Driver.new(motor: Motor, max_effects: Size = 16) -> Driver fails NoTimeToListen {
  claim if succeeds {
    result.motor == motor
      and result.mixer.capacity == max_effects
      and every id: Int { result.owed(id) == 0 }
  }

  claim if succeeds {
    result.has_nothing_to_play(0) and not result.has_heard(1) and not result.has_heard(-1)
  }

  claim if succeeds { result.calibration is :none_yet }

  servo = Servo(motor)
  if not servo.has_time_to_listen() { fail NoTimeToListen {} }
  Driver { motor, mixer: Mixer(max_effects, motor.sample_rate), servo, limiter: Limiter(motor) }
}

// Queues an effect. If the driver is full, one effect has to go, which may be this one. Its report
// is returned here, and won't come from `next_report`.
pub fn Driver.play(edit self, take effect: Effect) -> Report? {
  claim (result is none) == old (@held() < @mixer.capacity)
  claim @is_after_stopping(old self)
  claim @mixer.is_after_adding(old @mixer, old effect, result, @next_tick)
  claim every id: Int {
    @owed(id) + reports_on(result, id) == (old self).owed(id) + Int(id == old effect.id)
  }

  @stop_calibrating()
  @servo.wake()
  @mixer.add(effect, @next_tick)
}

// Ends the effects with this id, if they haven't ended. They're still reported.
pub fn Driver.cancel(edit self, id: Int) {
  claim @mixer.is_after_canceling(old @mixer, id, @next_tick)
  claim every other: Int { @owed(other) == (old self).owed(other) }

  @mixer.cancel(id, @next_tick)
}

// Hands over the report of an effect that has ended, if there is one.
pub fn Driver.next_report(edit self) -> Report? {
  claim @mixer.is_after_reporting(old @mixer, result)
  claim every id: Int { @owed(id) + reports_on(result, id) == (old self).owed(id) }

  @mixer.next_report(@next_tick)
}

// Whether there's nothing to play, measure or brake. The caller can then stop stepping until it
// plays.
pub fn Driver.is_idle(self) -> Bool {
  claim if result {
    @mixer.has_ended() and @servo.pulse.until == 0 and not @is_calibrating()
  }

  @servo.stage is :asleep
}

// The estimate of the spring's natural frequency.
pub fn Driver.resonance_millihertz(self) -> Int {
  @motor.sample_rate * subticks * 1000 / (2 * @servo.resonance.half_period)
}

// Begins to measure the motor's resonance, voltage and rise time. Step the driver until it's idle,
// and if `calibration` is then `:calibrated`, `motor` has the new figures.
pub fn Driver.calibrate(edit self) fails NotIdle {
  claim fails == not (old self).is_idle()
  claim if fails { identical(self, old self) }
  claim if succeeds { @is_calibrating() and @calibration_steps() == 0 }

  if not @is_idle() { fail NotIdle {} }

  // A servo that has been woken leaves every sample to the driver, so no other pays for this.
  @servo.wake()
  @calibrator = Calibrator(@motor)
  @calibration = :running
}

// Interrupts a calibration, if one is running.
pub fn Driver.stop_calibrating(edit self) {
  claim @is_after_stopping(old self)
  claim (old self).is_calibrating() or identical(self, old self)

  if @calibration is :running { @interrupt() }
}

// Takes the coil's voltage at the start of sample `now`, and returns the drive for that one sample.
// The coil has to float in any samples that the caller skips.
pub inline fn Driver.step(edit self, now: Tick, coil_mv: Millivolts) -> Drive {
  // As one comparison, this wouldn't merge with the test below, and would be a tenth slower.
  require now == @next_tick or now > @next_tick

  spec sent = result.millivolts()
  spec was_calibrating = (old self).is_calibrating()
  spec gap = now - old @next_tick

  claim @next_tick == now + 1
  claim sent.abs() <= @motor.max_mv
  claim @heat() >= old @heat() + sent * sent - (@next_tick - old @next_tick) * @limiter.cooling
  claim every id: Int { @owed(id) == (old self).owed(id) }

  // The estimate only moves when the voltage is heard to change sides.
  claim @servo.resonance.half_period == old @servo.resonance.half_period
    or (coil_mv.abs() > @motor.noise_mv and (old self).has_heard(-coil_mv))
    or (@has_just_calibrated(old self) and (old self).has_heard(1) and (old self).has_heard(-1))

  claim @has_only_heard(old self, coil_mv)

  // Nor does it move by a half cycle in which a crossing was lost, or the caller stalled.
  claim if was_calibrating {
    @timed_side() == 0
      and (@has_just_calibrated(old self)
        or @servo.resonance.half_period == old @servo.resonance.half_period)
  } else if (old self).is_stall(now) {
    @servo.resonance.half_period == old @servo.resonance.half_period
      and @timed_side() == 0
      and @servo.detector.latest == old @servo.detector.latest
  } else {
    @servo.has_listened(old @servo, now, coil_mv) and @servo.has_noted(old @servo, now, coil_mv)
  }

  // A calibration counts each sample from its first, and a gap interrupts it.
  claim if not was_calibrating {
    @calibration == old @calibration
  } else if now > old @next_tick and (old self).calibration_steps() > 0 {
    @calibration is :interrupted
  } else {
    @has_measured(old self) and (@is_calibrating() or sent == 0)
  }

  // Effects only begin, end and lose time when a pulse is due, or after a stall.
  claim if (old self).is_stall(now) and @pick.at != now {
    @mixer.is_after_stall(old @mixer, old @next_tick, now) and @pick == old @pick
  } else {
    @has_mixed_or_not(old self, now)
  }

  // One or the other comes soon, whatever the sensor says, unless the driver is idle.
  claim if @pick.at == now or (old self).is_stall(now) {
    @mixer.has_caught_up(now)
  } else {
    was_calibrating or every since: Int {
      @is_idle() or @is_on_course(since) or not (old self).is_on_course(since)
    }
  }

  // A resting motor starts on the very next sample, even for an effect that asks for a still start.
  claim if old @servo.stage is :woken and not was_calibrating { @pick.at == now and @pick.is_still }

  // A still start waits for just as long as the braking after an effect would last. Skipped samples
  // don't count toward either.
  claim if @pick.at == now and not was_calibrating { @has_judged_stillness(old self, now - gap) }

  // Outside a calibration, what's sent is the whole of a pulse that was sized for the mixer's pick,
  // and nothing else.
  claim @is_calibrating() or sent == @servo.pulse.millivolts(now)
  claim if @pick.at == now or (sent != 0 and not @is_calibrating()) { @is_pulse_for_pick() }
  claim if @pick.at != now and now < old @servo.pulse.until and not (old self).is_stall(now) {
    identical(@servo.pulse, old @servo.pulse)
  }

  // Only a calibration, or a pulse that was picked for a winner, pushes the weight.
  claim if @is_pushed_by(sent) and not @is_calibrating() {
    @pushing_since() is some(since) and now - since < @slowest_half_cycle()
  }

  claim if @pushing_since() is some(since) {
    if since == now { (old self).has_a_winner(now) } else { (old self).pushing_since() == since }
  }

  // With neither, even braking soon ends.
  claim sent == 0
    or @is_calibrating()
    or now < @braking_counted_from() + @servo.longest_brake + @slowest_half_cycle()
  claim @braking_counted_from() == old @braking_counted_from() + gap
    or (@braking_counted_from() == now
      and (old self).has_a_winner(now)
      and @has_picked_a_strength(now))
    or (was_calibrating and @braking_counted_from() <= now)

  // Nothing that has expired is played.
  claim @mixer.can_follow(old @mixer, now)
  claim if (old self).has_nothing_to_play(now) { sent == 0 and @has_nothing_to_play(now) }

  claim never allocates
  claim never frees
  claim terminates

  // Calling `step_on` twice is deliberate. With one call, the compiler also inlines `turn`, and the
  // caller's loop gets a sixth slower.
  if now == @next_tick { return @step_on(now, coil_mv) }

  // Even one skipped sample spoils a measurement, once that has begun.
  if @calibrator is some(calibrator) and calibrator.steps > 0 { @interrupt() }
  @pass_gap(now)
  proof if (old self).is_stall(now) and @servo.is_at_rest() {
    stall_spares_silence(old @mixer, @mixer, old @next_tick, now, true)
  }

  @step_on(now, coil_mv)
}
