// How the servo takes the weight over from a calibration, and brakes it.
//
// If the calibration didn't finish, the figures may be far out. So until an effect pushes or the
// servo sleeps, a Caution stands in for them. It learns the half period in the estimate's place,
// sets the beat, and holds back each brake.

part of servo

// What a calibration last heard of the weight: a crossing, some subticks before its last sample.
// There's a half period if it had timed the spring.
pub data Sighting { ago: Time, is_rising: Bool, swing: Int, half_period: HalfPeriod? }

// Takes the weight as a calibration has left it after this sample, and listens before it drives.
// If no crossing comes, it carries on the beat from the sighting.
pub fn Servo.take_over(edit self, last: Tick, sighting: Sighting?, is_calibrated: Bool) {
  proved require @is_at_rest() and (is_calibrated or @stage is :woken) and @has_time_to_listen()
  claim @is_on_course(last + 1, last + 1)
    and @stage is :awaiting_crossing
    and @wait_until > last + 1
  claim @pulse == Pulse.silent() and @braking_counted_from == last
  claim @resonance == old @resonance and @timer == old @timer and @detector.side == 0

  if not is_calibrated { @begin_caution(sighting) }

  // The beat is of the pulses that would have followed the sighting.
  half_period = @beat()
  since_beat = if sighting is some(seen) { seen.ago - margin(half_period) } else { 0 }
  @braking_counted_from = last
  @schedule(last * subticks + (-since_beat).floor_mod(half_period), 0)
  @wait_until = last + 1 + @settle_samples

  seen = sighting else return
  halves = since_beat.ceil_div(half_period)
  @is_forward = seen.is_rising == (halves % 2 == 0)
  @swing = @response.believable(seen.swing)
  for _ in 0..halves { @swing = @response.swing_after(@swing, 0) }
}

fn Servo.begin_caution(edit self, sighting: Sighting?) {
  proved require @stage is :woken

  var caution = Caution()
  if sighting is some(seen) and seen.half_period is some(timed) { caution.time(timed, @resonance) }
  @caution = caution
}

fn Servo.end_caution(edit self) { @caution = none }

// Takes a half cycle that has been timed. The estimate is left alone while there's a caution.
fn Servo.learn_half_period(edit self, measured: Int) {
  if edit @caution is some(caution) {
    caution.time(measured, @resonance)
  } else {
    @resonance.observe(measured)
    @response.retune(@resonance.half_period)
  }
}

// The half period that pulses keep to.
pub fn Servo.beat(self) -> HalfPeriod {
  if @caution is some(caution) and caution.beat is some(beat) {
    beat
  } else {
    @resonance.half_period
  }
}

// Takes the last reading before a pulse.
inline fn Servo.size_cautious_brake(edit self, now: Tick, coil_mv: Millivolts, cue: Cue) {
  proved require @stage is :awaiting_pulse(_) and now >= @wait_until

  edit caution = @caution else return
  match cue {
    :crossing(_) => caution.hear(coil_mv, now * subticks - @next_start, @push, @detector.noise_mv)
    :no_crossing => caution.miss(is_silent: @detector.side == 0)
  }
}

fn Servo.allowed_push(self, wanted: Int) -> Int {
  if @caution is some(caution) { caution.hold_back(wanted) } else { wanted }
}
