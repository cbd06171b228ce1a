// The package's rules, as claims about any series of calls. Users can't import this file.
//
// Each `pub fn` is one rule. They're grouped as under "The proofs in detail" in README.md.

import ./core/envelope { length_in_samples, strength_at }
import ./haptics { Driver, Effect, Millivolts, Motor, Report, Tick, Watch }
import ./haptics { is_played_out, step_keeps_up }

pub type Call =
  | play(Effect)
  | cancel(Int)
  | next_report
  | step(Tick, Millivolts)
  | calibrate
  | stop_calibrating

// Makes a call, and returns the voltage that it put on the coil.
//
// `make_before_due` and `make_while_braking` repeat this match on purpose. Their claims are about
// every effect that's held, and take a few seconds to prove with each call in plain sight. Through
// `make`, they take a minute or fail. `passes_over_no_peak` has its own match to see the reports.
fn make(edit driver: Driver, call: Call) -> Millivolts {
  spec cooling = old driver.motor.continuous_mv * old driver.motor.continuous_mv

  claim result.abs() <= driver.motor.max_mv and driver.has_kept_its_figures(old driver)
  claim if driver.calibration is :none_yet { old driver.calibration is :none_yet }
  claim driver.heat() + (driver.next_tick - old driver.next_tick) * cooling
    >= (old driver).heat() + result * result

  match call {
    :play(effect) => _ = driver.play(effect)
    :cancel(id) => driver.cancel(id)
    :next_report => _ = driver.next_report()
    :step(now, coil_mv) => return driver.step(now, coil_mv).millivolts()
    :calibrate => driver.calibrate() catch _ {}
    :stop_calibrating => driver.stop_calibrating()
  }

  0
}

// ---- The coil is safe ----

// The driver may be in any state at first, so this covers every stretch of its life.
pub fn stays_within_budget(edit driver: Driver, calls: [Call]) -> List<Millivolts> {
  spec motor = old driver.motor
  spec cooling = motor.continuous_mv * motor.continuous_mv
  spec reserve = motor.max_mv * motor.max_mv * (motor.overdrive_ms * motor.sample_rate / 1000)

  claim every mv in result { mv.abs() <= motor.max_mv }
  claim result.sum(mv => mv * mv) <= reserve + (driver.next_tick - old driver.next_tick) * cooling

  var sent = List<Millivolts>()
  for call in calls {
    // The first line carries the voltage limit, and the second the heat budget.
    invariant driver.motor.max_mv == motor.max_mv and every mv in sent { mv.abs() <= motor.max_mv }
    invariant sent.sum(mv => mv * mv)
      <= driver.heat() + (driver.next_tick - old driver.next_tick) * cooling

    sent.push(make(edit driver, call))
  }

  sent
}

// ---- Every effect ends, with one true report ----

pub data Ledger { given: List<Int> = [], reported: List<Int> = [] }

// Each effect has either been reported once, or is still held for its one report.
pub fn reports_each_effect_once(edit driver: Driver, calls: [Call], id: Int) -> Ledger {
  claim times(result.reported, id) + driver.owed(id)
    == times(result.given, id) + (old driver).owed(id)

  var ledger = Ledger {}
  for call in calls {
    invariant times(ledger.reported, id) + driver.owed(id)
      == times(ledger.given, id) + (old driver).owed(id)

    match call {
      :play(effect) => {
        ledger.given.push(effect.id)
        if driver.play(effect) is some(report) { ledger.reported.push(report.id) }
      }
      :next_report => if driver.next_report() is some(report) { ledger.reported.push(report.id) }
      :cancel(_) | :step(_, _) | :calibrate | :stop_calibrating => _ = make(edit driver, call)
    }
  }

  ledger
}

spec fn times(ids: [Int], id: Int) -> Int { ids.count(other => other == id) }

// No effect is held for ever. Whatever the sensor says and whatever else is played, its report is
// ready five of the slowest half cycles after the latest time at which it could have finished.
pub fn ends_each_effect(edit driver: Driver, effect: Effect, calls: [Call]) {
  spec length = length_in_samples(effect.envelope, old driver.motor.sample_rate)
  spec due = max(effect.start_by + length, old driver.next_tick)

  proved require driver.owed(effect.id) == 0
  claim terminates
  claim if driver.next_tick > due + driver.longest_lag() { driver.owed(effect.id) == 0 }

  _ = driver.play(effect)
  for call in calls {
    invariant driver.is_due_by(effect.id, due)

    // A mix before `due` sets a new course that's still in time, and any later one ends the effect.
    invariant driver.has_ended(effect.id) or driver.is_on_course(due)

    if call is :play(other) and other.id == effect.id { continue }
    make_before_due(edit driver, call, effect.id, proof_only(due))
  }

  spec has_ended = driver.has_ended(effect.id)
  while driver.next_report() is not none {
    invariant not has_ended or driver.has_ended(effect.id)
    decreases driver.held()
  }
}

// One turn of the loop in `ends_each_effect`. See `make` for why this doesn't call it.
fn make_before_due(edit driver: Driver, call: Call, id: Int, due: ProofOnly<Int>) {
  proved require not (call is :play(effect) and effect.id == id)
  proved require driver.is_due_by(id, due)
  proved require driver.has_ended(id) or driver.is_on_course(due)
  claim driver.is_due_by(id, due)
  claim driver.has_ended(id) or driver.is_on_course(due)

  match call {
    :play(effect) => _ = driver.play(effect)
    :cancel(other) => driver.cancel(other)
    :next_report => _ = driver.next_report()
    :step(now, coil_mv) => _ = driver.step(now, coil_mv)
    :calibrate => driver.calibrate() catch _ {}
    :stop_calibrating => driver.stop_calibrating()
  }
}

// An effect that has a new driver to itself is reported as played, and not until its envelope is
// over, whatever the sensor says.
pub fn plays_a_lone_effect(motor: Motor, effect: Effect, readings: [Millivolts]) -> Report? {
  spec length = length_in_samples(effect.envelope, motor.sample_rate)

  claim if succeeds and result is some(report) {
    report == Report { id: effect.id, outcome: :played } and readings.size > length
  }

  claim if Driver(motor) returns fresh {
    succeeds and (result is not none or readings.size <= length + fresh.longest_lag())
  }

  var driver = Driver(motor)
  spec lag = driver.longest_lag()
  first_report = driver.play(effect)
  prove first_report is none  // A new driver has room.
  for now, coil_mv in readings {
    invariant driver.next_tick == now and not driver.is_calibrating()
    invariant driver.motor == motor and driver.longest_lag() == lag
    invariant (driver.holds_only(effect, :ended(:played)) and now > length)
      or (driver.is_on_course(length)
        and driver.holds_only(
          effect,
          if now == 0 { :waiting } else { :playing(0, true, driver.picked_at()) },
        ))
    invariant now > 0 or driver.is_at_rest()

    _ = driver.step(now, coil_mv)
  }

  driver.next_report()
}

// An effect is only reported as played if, for any sample of its envelope, the last pulse up to
// that sample or the first after it was sized for at least the strength there. So no peak is passed
// over, wherever the pulses fall, and a pulse for one tick can't stand in for a later one.
pub fn passes_over_no_peak(
  edit driver: Driver,
  effect: Effect,
  sample: Tick,
  calls: [Call],
) -> ProofOnly<Bool> {
  spec rate = old driver.motor.sample_rate
  spec wanted = strength_at(effect.envelope, sample * 1_000_000 / rate)

  proved require driver.owed(effect.id) == 0
  proved require sample < length_in_samples(effect.envelope, driver.motor.sample_rate)
  claim result

  spec var watch = Watch { effect, sample, began: 0, sized_for: 0 }
  first_report = driver.play(effect)
  spec var is_kept = not says_played(first_report, effect.id)
  for call in calls {
    invariant is_kept
    invariant watch.effect == effect and watch.sample == sample
    invariant driver.owed(effect.id) <= 1
    invariant driver.keeps_up_with(watch)

    proof is_played_out(driver, watch)
    spec is_felt = watch.sized_for >= wanted
    match call {
      :play(other) => if other.id != effect.id {
        report = driver.play(other)
        spec is_kept = is_kept and (is_felt or not says_played(report, effect.id))
      }
      :next_report => {
        report = driver.next_report()
        spec is_kept = is_kept and (is_felt or not says_played(report, effect.id))
      }
      :cancel(id) => driver.cancel(id)
      :calibrate => driver.calibrate() catch _ {}
      :stop_calibrating => driver.stop_calibrating()
      :step(now, coil_mv) => {
        spec before = driver
        _ = driver.step(now, coil_mv)
        proof step_keeps_up(before, driver, now, watch)
        spec watch = watch.after_step(before, driver, now)
      }
    }
  }

  proof_only(is_kept)
}

spec fn says_played(report: Report?, id: Int) -> Bool {
  report is some(given) and given.id == id and given.outcome is :played
}

// ---- What's sent is what the winning effect asks for ----

// A resting driver that's only given expired effects, and isn't calibrated, never touches the coil.
pub fn plays_nothing_late(edit driver: Driver, calls: [Call]) -> Bool {
  proved require driver.has_nothing_to_play(driver.next_tick)
  claim result

  for call in calls {
    invariant driver.has_nothing_to_play(driver.next_tick)

    if call is :play(effect) and effect.start_by >= driver.next_tick { continue }
    if call is :calibrate { continue }
    if make(edit driver, call) != 0 { return false }
  }

  true
}

// However busy the driver is, it only pushes within half a cycle of a sample at which some effect
// had the right to. So an expired click, or one that's outranked, is never the reason for a push.
// A calibration pushes too, but only while it's running, so it sends no push once it has ended.
pub fn pushes_only_for_a_winner(edit driver: Driver, calls: [Call]) -> ProofOnly<Bool> {
  proved require driver.is_idle()
  claim result

  spec var won_at: Int? = none
  spec var is_kept = true
  for call in calls {
    invariant is_kept
    invariant if driver.pushing_since() is some(since) { won_at is some(tick) and since <= tick }

    :step(now, coil_mv) = call else {
      _ = make(edit driver, call)
      continue
    }

    spec won_at = if driver.has_a_winner(now) { now } else { won_at }
    mv = driver.step(now, coil_mv).millivolts()
    spec is_won = won_at is some(tick) and now - tick < driver.slowest_half_cycle()
    spec is_kept = is_kept and (is_won or driver.is_calibrating() or not driver.is_pushed_by(mv))
  }

  proof_only(is_kept)
}

// Whatever the sensor says and the driver believes, the coil gets nothing once three rise times and
// half a cycle have been stepped with no calibration, and no effect that wants the motor to move.
// That includes a rest.
pub fn falls_silent_without_a_winner(edit driver: Driver, calls: [Call]) -> ProofOnly<Bool> {
  claim result

  spec var won_at: Int = driver.next_tick
  spec var is_kept = true
  for call in calls {
    invariant is_kept and driver.braking_counted_from() <= won_at <= driver.next_tick
    invariant driver.calibration_steps() == 0 or won_at >= driver.next_tick - 1

    :step(now, coil_mv) = call else {
      _ = make(edit driver, call)
      continue
    }

    spec is_won = driver.has_a_winner(now) or driver.is_calibrating()
    spec won_at = if is_won { now } else { won_at + now - driver.next_tick }
    mv = driver.step(now, coil_mv).millivolts()
    spec motor = driver.motor
    spec patience = 3 * motor.rise_ms * motor.sample_rate / 1000 + driver.slowest_half_cycle()
    spec is_kept = is_kept and (mv == 0 or now - won_at < patience)
  }

  proof_only(is_kept)
}

// ---- A still start's wait ends ----

// Whatever the sensor says, the braking for a still start ends. From any state, an effect that
// nothing outranks only waits for three rise times and any samples that are skipped, or until the
// caller's last stall if that's later, and then five of the slowest half cycles. It makes no
// difference how late it may begin.
pub fn ends_each_braking(
  edit driver: Driver,
  id: Int,
  priority: u8,
  calls: [Call],
) -> ProofOnly<Bool> {
  proved require driver.ranks_highest(id, priority)
  claim result

  spec lag = driver.longest_lag()
  spec var due = driver.next_tick + 3 * driver.motor.rise_ms * driver.motor.sample_rate / 1000 + 1
  for call in calls {
    invariant driver.ranks_highest(id, priority) and 0 <= due <= driver.next_tick + (1 << 32)
    invariant if driver.is_waiting(id) { driver.is_braked_by(due) and driver.longest_lag() == lag }

    if call is :play(other) and (other.id == id or other.priority > priority) { continue }
    spec later = put_off(due, driver, call)
    make_while_braking(edit driver, call, id, priority, proof_only(due))
    spec due = later
  }

  proof_only(not driver.is_waiting(id) or driver.next_tick <= due + lag)
}

// A gap puts off the end of the braking by its own length, and a stall to no sooner than its end.
spec fn put_off(due: Int, driver: Driver, call: Call) -> Int {
  :step(now, _) = call else return due
  later = due + now - driver.next_tick
  if driver.is_stall(now) { max(later, now + 1) } else { later }
}

// One turn of the loop in `ends_each_braking`. See `make` for why this doesn't call it.
fn make_while_braking(edit driver: Driver, call: Call, id: Int, priority: u8, due: ProofOnly<Int>) {
  proved require not (call is :play(other) and (other.id == id or other.priority > priority))
  proved require driver.ranks_highest(id, priority)
  proved require if driver.is_waiting(id) { driver.is_braked_by(due) }
  claim driver.ranks_highest(id, priority)
  claim if driver.is_waiting(id) {
    (old driver).is_waiting(id)
      and driver.is_braked_by(put_off(due, old driver, call))
      and driver.longest_lag() == (old driver).longest_lag()
  }

  match call {
    :play(effect) => _ = driver.play(effect)
    :cancel(other) => driver.cancel(other)
    :next_report => _ = driver.next_report()
    :step(now, coil_mv) => _ = driver.step(now, coil_mv)
    :calibrate => driver.calibrate() catch _ {}
    :stop_calibrating => driver.stop_calibrating()
  }
}

// ---- A calibration ends, and changes only what it should ----

// Whatever the sensor says and the caller does, a calibration is no longer running two seconds
// after its first step.
pub fn ends_each_calibration(edit driver: Driver, first: Tick, coil_mv: Millivolts, calls: [Call]) {
  proved require driver.is_idle() and first >= driver.next_tick
  claim succeeds and driver.calibration is not :none_yet
  claim driver.calibration is not :running
    or driver.next_tick - first < 2 * driver.motor.sample_rate

  driver.calibrate()
  _ = driver.step(first, coil_mv)
  for call in calls {
    invariant driver.calibration is not :none_yet
    invariant if driver.is_calibrating() {
      0 < driver.calibration_steps() == driver.next_tick - first
    }

    if call is :calibrate and driver.is_idle() { return }
    _ = make(edit driver, call)
  }
}

// No calls change any figure but those three, and those only when a calibration ends as calibrated.
pub fn keeps_its_other_figures(edit driver: Driver, calls: [Call]) -> Bool {
  claim driver.motor == Motor {
    ..old driver.motor,
    resonance_hz: driver.motor.resonance_hz,
    full_emf_mv: driver.motor.full_emf_mv,
    rise_ms: driver.motor.rise_ms,
  }

  claim result or driver.motor == old driver.motor

  var has_calibrated = false
  for call in calls {
    was_running = driver.calibration is :running
    _ = make(edit driver, call)
    has_calibrated = has_calibrated or (was_running and driver.calibration is :calibrated)
  }

  has_calibrated
}

// ---- A missing crossing leaves the estimate alone ----

// If the sensor never gets clear of the noise on one side of zero, the estimate doesn't move.
pub fn keeps_its_estimate_without_crossings(edit driver: Driver, calls: [Call], side: Int) {
  proved require (side == 1 or side == -1) and not driver.has_heard(side)
  claim driver.resonance_millihertz() == (old driver).resonance_millihertz()

  for call in calls {
    invariant not driver.has_heard(side)
    invariant driver.resonance_millihertz() == (old driver).resonance_millihertz()

    if call is :step(_, coil_mv) and side * coil_mv > driver.motor.noise_mv { return }
    _ = make(edit driver, call)
  }
}

// The estimate only moves at a crossing that's heard, with no long silence around it, and only if
// the voltage was heard on just one side since the last such crossing. One that's lost under a
// pulse or in a dropout puts it on the other. A calibration that succeeds also sets the estimate.
pub fn times_only_whole_half_cycles(edit driver: Driver, calls: [Call]) -> ProofOnly<Bool> {
  proved require driver.is_idle()
  claim result

  spec var side = 0
  spec var is_kept = true
  for call in calls {
    invariant is_kept and (driver.timed_side() == 0 or driver.timed_side() == side)

    spec before = driver
    _ = make(edit driver, call)
    spec has_moved = driver.resonance_millihertz() != before.resonance_millihertz()
      and not driver.has_just_calibrated(before)
    :step(now, coil_mv) = call else {
      spec is_kept = is_kept and not has_moved
      continue
    }

    spec is_crossing = before.hears_crossing(now, coil_mv)
    spec is_across = before.hears(now, coil_mv) and coil_mv.sign() == -side
    spec is_kept = is_kept and (not has_moved or (is_crossing and is_across))
    spec side = if is_crossing {
      coil_mv.sign()
    } else if is_across or before.is_stall(now) {
      0
    } else {
      side
    }
  }

  proof_only(is_kept)
}
