// A plain model of today's driver, which does everything in the most direct way. The real one has
// to give the same answers, so the two share no code, and only the types that callers see.
// To change what the driver does, change this first. The comments in core/ give the reasons.
//
// It can't calibrate. The rules for that are modeled in calibration_rules.tests.

import haptics { Drive, Effect, Millivolts, Motor, NoTimeToListen, Outcome, Rating, Report }
import haptics { SampleRate, Strength, Tick }

const subticks = 256

type HalfPeriod = Int where 512 <= it <= 1 << 21

pub type Driver {
  pub readonly motor: Motor,
  pub readonly next_tick: Int = 0,
  mixer: Mixer,
  servo: Servo,
  limiter: Limiter,
}

pub fn Driver.new(motor: Motor, max_effects: Size = 16) -> Driver fails NoTimeToListen {
  servo = Servo(motor)
  if not servo.has_time_to_listen() { fail NoTimeToListen {} }
  Driver { motor, mixer: Mixer(max_effects, motor.sample_rate), servo, limiter: Limiter(motor) }
}

pub fn Driver.play(edit self, take effect: Effect) -> Report? {
  @servo.wake()
  @mixer.add(effect, @next_tick)
}

pub fn Driver.cancel(edit self, id: Int) { @mixer.cancel(id, @next_tick) }

pub fn Driver.next_report(edit self) -> Report? { @mixer.next_report() }

pub fn Driver.step(edit self, now: Tick, coil_mv: Millivolts) -> Drive {
  require now >= @next_tick

  if now > @next_tick { @skip_to(now) }
  @next_tick = now + 1
  @servo.unplayed_steps += 1
  @servo.sense(now, coil_mv)
  if @servo.is_pulse_due(now) {
    @servo.begin_pulse(now, @mixer.mix(now, @servo.would_brake()), @limiter)
  }

  @limiter.admit(@servo.millivolts(now))
}

fn Driver.skip_to(edit self, now: Tick) {
  require now > @next_tick

  skipped = now - @next_tick
  @limiter.cool(skipped)
  if skipped * subticks > @servo.resonance.half_period / 10 {
    @mixer.skip(@next_tick, now)
    @servo.start_over(now)
  }
}

pub fn Driver.is_idle(self) -> Bool { @servo.stage is :asleep }

pub fn Driver.resonance_millihertz(self) -> Int {
  @motor.sample_rate * subticks * 1000 / (2 * @servo.resonance.half_period)
}

type Mixer { voices: List<Voice>, capacity: Size, sample_rate: SampleRate }

fn Mixer.new(capacity: Size, sample_rate: SampleRate) -> Mixer {
  Mixer { voices: [], capacity, sample_rate }
}

fn Mixer.add(edit self, take effect: Effect, now: Int) -> Report? {
  @voices.push(Voice(effect))
  if @voices.size <= @capacity { return none }

  var caught_up = copy @voices
  for edit voice in caught_up { voice.catch_up(now, @sample_rate) }
  index = least_needed(caught_up)
  _ = @voices.remove(index)
  caught_up[index].report()
}

fn least_needed(voices: [Voice]) -> Size {
  require not voices.is_empty()

  var lowest = 0
  for index, voice in voices {
    if voice.has_ended() { return index }
    if voice.effect.priority <= voices[lowest].effect.priority { lowest = index }
  }

  lowest
}

fn Mixer.next_report(edit self) -> Report? {
  index = try @voices.find_where(voice => voice.has_ended())
  @voices.remove(index).report()
}

fn Mixer.cancel(edit self, id: Int, now: Int) {
  for edit voice in @voices {
    if voice.effect.id == id {
      voice.catch_up(now, @sample_rate)
      voice.stop()
    }
  }
}

fn Mixer.skip(edit self, from: Int, now: Tick) {
  @catch_up(from)
  for edit voice in @voices { voice.interrupt() }
  @catch_up(now)
}

fn Mixer.mix(edit self, now: Tick, is_swinging: Bool) -> Strength? {
  @catch_up(now)
  priority = top_priority(@voices)
  @give_motor_to(priority, now, is_swinging)
  strength = strongest(@voices, priority)
  @catch_up(now)
  strength
}

fn Mixer.catch_up(edit self, now: Tick) {
  for edit voice in @voices { voice.catch_up(now, @sample_rate) }
}

fn Mixer.give_motor_to(edit self, priority: u8, now: Tick, is_swinging: Bool) {
  does_an_equal_play = @voices.any(voice => {
    voice.effect.priority == priority
      and (voice.state is :playing(_) or (voice.state is :waiting and not voice.effect.still_start))
  })

  for edit voice in @voices {
    if voice.effect.priority < priority {
      voice.interrupt()
    } else if does_an_equal_play or not is_swinging {
      voice.play(now, @sample_rate)
    }
  }
}

fn top_priority(voices: [Voice]) -> u8 {
  var top: u8 = 0
  for voice in voices {
    if not voice.has_ended() { top = max(top, voice.effect.priority) }
  }

  top
}

fn strongest(voices: [Voice], priority: u8) -> Strength? {
  var found: Strength? = none
  for voice in voices {
    if voice.effect.priority == priority and voice.state is :playing(playback) {
      found = max(found else 0, playback.strength)
    }

    // One that's waiting for the brake holds the motor as a rest does.
    if voice.effect.priority == priority and voice.state is :waiting { found = found else 0 }
  }

  found
}

data Playback {
  started_at: Tick,
  strength: Strength = 0,
  is_whole: Bool = true,
  pulse_before: Tick? = none,
}

type State = waiting | playing(Playback) | ended(Outcome)

type Voice { effect: Effect, state: State }

fn Voice.new(take effect: Effect) -> Voice { Voice { effect, state: :waiting } }

fn Voice.has_ended(self) -> Bool { @state is :ended(_) }

fn Voice.catch_up(edit self, now: Int, sample_rate: SampleRate) {
  if @state is :waiting and now > @effect.start_by { @state = :ended(:dropped) }

  if @state is :playing(playback)
      and @strength_at(now - playback.started_at, sample_rate) is none
      and @owed_peak(playback, now, sample_rate) is none {
    @state = :ended(if playback.is_whole { :played } else { :cut_short })
  }
}

// This is none once the envelope is over.
fn Voice.strength_at(self, sample: Int, sample_rate: SampleRate) -> Strength? {
  var offset = microseconds(sample, sample_rate)
  for segment in @effect.envelope {
    length = Int(segment.ms) * 1000
    if offset < length {
      return (segment.from * (length - offset) + segment.to * offset) / length
    }

    offset -= length
  }

  none
}

fn Voice.owed_peak(self, playback: Playback, now: Int, sample_rate: SampleRate) -> Strength? {
  first = (try playback.pulse_before) - playback.started_at
  last = now - playback.started_at
  ends = max(@strength_at(first, sample_rate) else 0, @strength_at(last, sample_rate) else 0)

  var peak: Strength = 0
  for sample in first + 1..last {
    peak = max(peak, @strength_at(sample, sample_rate) else break)
  }

  if peak > ends { peak } else { none }
}

fn microseconds(samples: Int, sample_rate: SampleRate) -> Microseconds {
  samples / sample_rate * 1_000_000 + samples % sample_rate * 1_000_000 / sample_rate
}

fn Voice.play(edit self, now: Tick, sample_rate: SampleRate) {
  if @state is :waiting and now <= @effect.start_by {
    @state = :playing(Playback { started_at: now })
  }

  :playing(playback) = @state else return
  strength = @owed_peak(playback, now, sample_rate)
    else @strength_at(now - playback.started_at, sample_rate)
    else 0
  @state = :playing(Playback { ..playback, strength, pulse_before: now })
}

fn Voice.interrupt(edit self) {
  if edit @state is :playing(playback) {
    playback.is_whole = false
    playback.pulse_before = none
  }
}

fn Voice.report(self) -> Report {
  outcome: Outcome = match @state {
    :waiting => :dropped
    :playing(_) => :cut_short
    :ended(final) => final
  }

  Report { id: @effect.id, outcome }
}

fn Voice.stop(edit self) { @state = :ended(@report().outcome) }

type Microseconds = Int where it >= 0

type Stage = asleep | woken | awaiting_crossing | awaiting_pulse

type Servo {
  motor: Motor,
  settle_samples: Int,
  resonance: Resonance,
  detector: Detector,
  stage: Stage = :asleep,
  wait_until: Int = 0,
  pulse: Pulse = Pulse.silent(),
  push: Millivolts = 0,
  next_start: Int = 0,
  is_forward: Bool = true,
  swing: Swing = 0,
  expected: Swing? = none,
  unplayed_steps: Int = 0,
}

fn Servo.new(motor: Motor) -> Servo {
  Servo {
    motor,
    settle_samples: max((motor.sample_rate * motor.settle_us).ceil_div(1_000_000), 1),
    resonance: Resonance(motor),
    detector: Detector(motor.noise_mv),
  }
}

fn Servo.has_time_to_listen(self) -> Bool {
  (@settle_samples + 1) * subticks <= margin(@resonance.shortest)
}

fn Servo.is_at_rest(self) -> Bool { @stage is :asleep | :woken }

fn Servo.wake(edit self) {
  if @stage is :asleep { @stage = :woken }
}

fn Servo.start_over(edit self, now: Tick) {
  if @is_at_rest() { return }

  @swing = 0
  @resonance.lose_track()
  @schedule(now * subticks, 0)
  @wait_until = now + @settle_samples
}

fn Servo.sense(edit self, now: Tick, coil_mv: Millivolts) {
  @listen(now, coil_mv)
  if @stage is :awaiting_pulse and now >= @wait_until and @expected is some(expected) {
    second = coil_mv.abs() * 17 / 10
    if 4 * (second - @swing).abs() > @swing { @swing = [@swing, second, expected].sorted()[1] }
  }
}

fn Servo.listen(edit self, now: Tick, coil_mv: Millivolts) {
  if now < @wait_until or @stage is not :awaiting_crossing { return }

  was_positive = @detector.lobe?.is_positive
  if @detector.hear(now, coil_mv) is some(crossing)
      and crossing.is_possible(@resonance.longest, @motor.noise_mv) {
    @follow(crossing)
    return
  }

  if was_positive is not none and was_positive != @detector.lobe?.is_positive {
    @resonance.lose_track()
  }

  if now >= first_tick(@next_start) { @go_on_blind(now) }
}

fn Servo.is_pulse_due(self, now: Tick) -> Bool {
  now >= @wait_until and @stage is :woken | :awaiting_pulse
}

fn Servo.millivolts(self, now: Tick) -> Millivolts { @pulse.millivolts(now) }

fn Servo.begin_pulse(edit self, now: Tick, strength: Strength?, limiter: Limiter) {
  if strength is some(level) and level > 0 { @unplayed_steps = 0 }
  if @has_braked_too_long() { @swing = 0 }

  is_still = @swing <= @motor.full_emf_mv / 32
  if strength is none and is_still {
    @sleep()
    return
  }

  target = (strength else 0) * @motor.full_emf_mv / 100
  push = if target == 0 and is_still { 0 } else { @push_toward(target, limiter) }
  is_on_time = now == first_tick(@next_start)
  @schedule(if is_on_time { @next_start } else { now * subticks }, push)
}

fn Servo.would_brake(self) -> Bool {
  @swing > @motor.full_emf_mv / 32 and not @has_braked_too_long()
}

fn Servo.has_braked_too_long(self) -> Bool {
  @unplayed_steps > 3 * @motor.rise_ms * @motor.sample_rate / 1000
}

fn Servo.sleep(edit self) {
  @stage = :asleep
  @pulse = Pulse.silent()
  @swing = 0
  @resonance.lose_track()
}

fn Servo.push_toward(self, target: Swing, limiter: Limiter) -> Millivolts {
  half_period = @resonance.half_period
  wanted = @response().push_to_reach(@swing, target)
  samples = (half_period - 2 * margin(half_period)).ceil_div(subticks)
  limit = limiter.affordable_mv(samples, wanted < 0)
  wanted.clamp(-limit, limit)
}

fn Servo.schedule(edit self, start: Int, push: Millivolts) {
  @push = push
  @expected = none
  @pulse = Pulse(start, @resonance.half_period, if @is_forward { push } else { -push })
  @next_start = start + @resonance.half_period
  @stage = :awaiting_crossing
  @detector.reset()
  if push != 0 { @wait_until = first_tick(@pulse.end) + @settle_samples }
}

fn Servo.follow(edit self, crossing: Crossing) {
  @expected = @response().swing_after(@swing, @push)
  @swing = @swing_at(crossing)

  is_faint = @swing < 8 * Int(@motor.noise_mv)
  is_clear = not is_faint and crossing.is_smooth(@resonance.longest, @motor.noise_mv)
  if @push < 0 or not is_clear { @resonance.lose_track() }
  if is_clear { @resonance.observe(crossing) }

  was_one_hidden = @push > 0 and crossing.is_rising() == @is_forward
  @is_forward = crossing.is_rising()
  start = crossing.time() + margin(@resonance.half_period)
  if was_one_hidden { @schedule(start, 0) } else { @await_pulse(start) }
}

fn Servo.swing_at(self, crossing: Crossing) -> Swing {
  model = @response()
  measured = model.believable(crossing.swing_mv(@resonance.half_period))
  expected = model.swing_after(@swing, @push)
  could_be_noise = (measured - expected).abs() <= 4 * Int(@motor.noise_mv)
  if could_be_noise { (measured + expected) / 2 } else { measured }
}

fn Servo.go_on_blind(edit self, now: Tick) {
  half_period = @resonance.half_period
  silent_halves = if @detector.lobe is none { 0 } else { @resonance.longest / half_period }
  start = @next_start + silent_halves * half_period
  if now < first_tick(start) { return }

  for half in 0..=silent_halves {
    @swing = @response().swing_after(@swing, if half == 0 { @push } else { 0 })
    @is_forward = not @is_forward
  }

  still_mv = @motor.full_emf_mv / 32
  if @detector.lobe is some(lobe) and lobe.peak.mv > still_mv + @motor.noise_mv {
    is_stuck = lobe.latest.at == now and lobe.peak.at != now and lobe.latest.mv == lobe.peak.mv
    if not is_stuck and @swing <= still_mv { @swing = still_mv + 1 }
  }

  @resonance.lose_track()
  @await_pulse(start)
}

fn Servo.await_pulse(edit self, start: Int) {
  @stage = :awaiting_pulse
  @next_start = start
  @wait_until = first_tick(start)
}

fn Servo.response(self) -> Response { Response(@motor, @resonance.half_period) }

fn first_tick(time: Int) -> Int { (time + subticks / 2) / subticks }

type Magnitude = Int where 1 <= it <= 32_768

data Reading { at: Tick, mv: Magnitude }

data Lobe { is_positive: Bool, peak: Reading, latest: Reading }

data Crossing { lobe: Lobe, beyond: Reading }

type Detector { noise_mv: u16, lobe: Lobe? }

fn Detector.new(noise_mv: u16) -> Detector { Detector { noise_mv, lobe: none } }

fn Detector.reset(edit self) { @lobe = none }

fn Detector.hear(edit self, now: Tick, coil_mv: Millivolts) -> Crossing? {
  if coil_mv.abs() <= @noise_mv { return none }

  is_positive = coil_mv > 0
  reading = Reading { at: now, mv: coil_mv.abs() }
  if edit @lobe is some(lobe) and lobe.is_positive == is_positive {
    lobe.latest = reading
    if reading.mv > lobe.peak.mv { lobe.peak = reading }
    return none
  }

  finished = try replace(edit @lobe, Lobe { is_positive, peak: reading, latest: reading })
  if is_dropout(finished.latest, reading, @noise_mv) { return none }
  Crossing { lobe: finished, beyond: reading }
}

fn is_dropout(before: Reading, after: Reading, noise_mv: u16) -> Bool {
  unexplained = max(before.mv, after.mv) - 3 * (Int(noise_mv) + 1)
  i128(unexplained) * i128(after.at - before.at) > before.mv + after.mv
}

fn Crossing.is_rising(self) -> Bool { not @lobe.is_positive }

fn Crossing.time(self) -> Int {
  latest = @lobe.latest
  share = latest.mv * subticks / (latest.mv + @beyond.mv)
  latest.at * (subticks - share) + @beyond.at * share
}

fn Crossing.silent_samples(self) -> i128 { i128(@beyond.at - @lobe.latest.at - 1) }

fn Crossing.is_possible(self, longest: HalfPeriod, noise_mv: u16) -> Bool {
  (@silent_samples() - 1) * subticks * @lobe.peak.mv <= 2 * (Int(noise_mv) + 1) * longest
    and @is_gradual(noise_mv)
}

fn Crossing.is_smooth(self, longest: HalfPeriod, noise_mv: u16) -> Bool {
  5 * @silent_samples() * subticks <= longest and @is_gradual(noise_mv)
}

fn Crossing.is_gradual(self, noise_mv: u16) -> Bool {
  (peak, latest) = (@lobe.peak, @lobe.latest)
  samples = i128(@beyond.at - latest.at)
  step_mv = i128(latest.mv + @beyond.mv - 2 * (Int(noise_mv) + 1))
  step_mv * (@beyond.at - peak.at) <= 3 * samples * (peak.mv + @beyond.mv)
}

fn Crossing.swing_mv(self, half_period: HalfPeriod) -> Int {
  require @lobe.peak.at < @beyond.at

  time = @time()
  sines = sine(time - @lobe.peak.at * subticks, half_period)
    + sine(@beyond.at * subticks - time, half_period)
  (@lobe.peak.mv + @beyond.mv) * sine_peak / sines
}

const sine_peak = 1 << 16

fn sine(distance: Int, half_period: HalfPeriod) -> Int {
  x = min(distance.abs(), half_period / 2) * sine_peak / half_period
  parabola = x * (sine_peak - x) / sine_peak
  16 * parabola * sine_peak / (5 * sine_peak - 4 * parabola)
}

type Resonance {
  half_period: HalfPeriod,
  shortest: HalfPeriod,
  longest: HalfPeriod,
  previous: Crossing? = none,
}

fn Resonance.new(motor: Motor) -> Resonance {
  nominal = motor.sample_rate * subticks / (2 * motor.resonance_hz)
  Resonance {
    half_period: nominal,
    shortest: nominal * 100 / (100 + motor.drift_percent),
    longest: nominal * 100 / (100 - motor.drift_percent),
  }
}

fn Resonance.observe(edit self, crossing: Crossing) {
  previous = replace(edit @previous, crossing) else return
  measured = crossing.time() - previous.time()
  if crossing.is_rising() != previous.is_rising() and @shortest <= measured <= @longest {
    @half_period = (@half_period + measured) / 2
  }
}

fn Resonance.lose_track(edit self) { @previous = none }

const whole = 1 << 20

type Swing = Int where 0 <= it <= 1 << 16
type Share = Int where 1 <= it <= whole

type Response { share: Share, full_drive_mv: Rating, full_emf_mv: Rating }

fn Response.new(motor: Motor, half_period: HalfPeriod) -> Response {
  rise = motor.rise_ms * motor.sample_rate * subticks / 1000

  share = min((2 * half_period * whole).ceil_div(2 * rise + half_period), whole)
  Response { share, full_drive_mv: motor.full_drive_mv, full_emf_mv: motor.full_emf_mv }
}

fn Response.push_to_reach(self, swing: Swing, target: Swing) -> Int {
  (swing + (target - swing) * whole / @share) * @full_drive_mv / @full_emf_mv
}

fn Response.swing_after(self, swing: Swing, push: Millivolts) -> Swing {
  held = push * @full_emf_mv / @full_drive_mv
  @believable((swing * (whole - @share) + held * @share) / whole)
}

fn Response.believable(self, swing: Int) -> Swing { swing.clamp(0, 2 * @full_emf_mv) }

const gain_scale = 1 << 32

type Pulse { start: Int, end: Int, edge: Int, gain: Int }

fn margin(half_period: HalfPeriod) -> Int { half_period / 5 }

fn Pulse.new(start: Int, half_period: HalfPeriod, peak_mv: Millivolts) -> Pulse {
  edge = half_period / 10
  end = start + half_period - 2 * margin(half_period)
  Pulse { start, end, edge, gain: peak_mv * gain_scale / edge }
}

fn Pulse.silent() -> Pulse { Pulse { start: 0, end: 0, edge: 0, gain: 0 } }

fn Pulse.millivolts(self, now: Tick) -> Millivolts {
  middle = now * subticks + subticks / 2
  depth = min(middle - @start, @end - middle).clamp(0, @edge)
  depth * @gain / gain_scale
}

type Heat = Int where 0 <= it <= 1 << 54
type HeatPerSample = Int where 1 <= it <= 1 << 30

type Limiter { max_mv: Rating, cooling: HeatPerSample, budget: Heat, heat: Heat = 0 }

fn Limiter.new(motor: Motor) -> Limiter {
  overdrive_samples = Int(motor.overdrive_ms) * motor.sample_rate / 1000
  Limiter {
    max_mv: motor.max_mv,
    cooling: motor.continuous_mv * motor.continuous_mv,
    budget: motor.max_mv * motor.max_mv * overdrive_samples,
  }
}

fn Limiter.admit(edit self, mv: Millivolts) -> Drive {
  heated = @heat + mv * mv - @cooling
  if mv == 0 or mv.abs() > @max_mv or heated > @budget {
    @heat = max(@heat - @cooling, 0)
    return :float
  }

  @heat = max(heated, 0)
  :apply(mv)
}

fn Limiter.cool(edit self, samples: Tick) {
  @heat = Int(max(i128(@heat) - i128(samples) * i128(@cooling), 0))
}

fn Limiter.affordable_mv(self, samples: Int, is_braking: Bool) -> Millivolts {
  require samples >= 1

  ceiling = if is_braking { @budget } else { @budget - @budget / 4 }
  spare = max(ceiling - @heat, 0)
  per_sample = @cooling + spare / samples
  if per_sample >= @max_mv * @max_mv { @max_mv } else { per_sample.isqrt() }
}
