// A driver that's wired to a simulated phone, and a record of what it did.

import haptics { Driver, Effect, Millivolts, Motor, Outcome, Strength, Tick, hold }
import ../simulator { Phone, Physics }

pub const rate = 24_000

// From one sample to another, both included, the sensor reads `mv`, or else sticks.
pub data Fault { from: Int, to: Int, mv: Millivolts? = none }

pub const no_fault = Fault { from: -1, to: -1 }

pub data Rig {
  driver: Driver,
  phone: Phone,
  // The swing that counts as 100%. This is the default phone's full strength.
  full_mv: F64 = 753.0,
  fault: Fault = no_fault,
  now: Tick = 0,
  coil_mv: Millivolts = 0,
  sent: List<Millivolts> = [],
  reports: List<(Int, Outcome)> = [],
}

pub fn Rig.new(take phone: Phone = Phone(rate), motor: Motor = Motor {}) -> Rig {
  Rig { driver: Driver(motor), phone }
}

pub fn Rig.with_room_for(max_effects: Size) -> Rig {
  Rig { driver: Driver(Motor {}, max_effects), phone: Phone(rate) }
}

// This answers a pulse four times as much as the default figures say.
pub const strong_motor = Physics { newtons_per_amp: 1.6, quality_factor: 40.0 }

// The strong motor with its own figures. Left alone, it rings for far longer than its braking time
// of 27 ms.
pub fn Rig.strong() -> Rig {
  var rig = Rig(Phone(rate, strong_motor), Motor { full_emf_mv: 1390, rise_ms: 9 })
  rig.full_mv = 1390.0
  rig
}

pub fn Rig.samples(self, ms: Int) -> Int { ms * @driver.motor.sample_rate / 1000 }

pub fn Rig.play(edit self, take effect: Effect) {
  if @driver.play(effect) is some(report) { @reports.push((report.id, report.outcome)) }
}

// Plays a steady effect, which expires in 20 ms.
pub fn Rig.buzz(edit self, id: Int, ms: u32 = 10, strength: Strength = 100, priority: u8 = 0) {
  @play(Effect { id, priority, start_by: @now + @samples(20), envelope: [hold(strength, ms)] })
}

// Begins a fault at the next sample.
pub fn Rig.fail_sensor(edit self, samples: Int, mv: Millivolts?) {
  @fault = Fault { from: @now, to: @now + samples - 1, mv }
}

pub fn Rig.is_sensor_failing(self) -> Bool { @fault.from <= @now <= @fault.to }

pub fn Rig.step(edit self) {
  if @is_sensor_failing() {
    // A sensor that sticks keeps the first reading of its fault.
    @coil_mv = @fault.mv else @coil_mv
    @fault.mv = @coil_mv
  }

  drive = @driver.step(@now, @coil_mv)
  @coil_mv = @phone.step(drive)
  @sent.push(drive.millivolts())
  @now += 1
  while @driver.next_report() is some(report) { @reports.push((report.id, report.outcome)) }
}

pub fn Rig.run(edit self, ms: Int) { @run_with_sensor(ms, mv => mv) }

// Runs with a sensor that may lie about the coil's voltage.
pub fn Rig.run_with_sensor(edit self, ms: Int, sensor: fn(Millivolts) -> Millivolts) {
  for _ in 0..@samples(ms) {
    @coil_mv = sensor(@coil_mv)
    @step()
  }
}

pub fn Rig.run_to(edit self, tick: Int) {
  while @now < tick { @step() }
}

pub fn Rig.run_until_idle(edit self) {
  while not @driver.is_idle() { @step() }
}

// Begins a calibration, and steps it for some samples or until it ends.
pub fn Rig.calibrate_for(edit self, samples: Int) {
  @driver.calibrate()
  until = @now + samples
  while @now < until and @driver.calibration is :running { @step() }
}

pub fn Rig.calibrate_until_it_ends(edit self) { @calibrate_for(@samples(2000)) }

// The step is prime to the half cycle, so these fall all over a pulse and a pause, in every phase.
pub fn Rig.calibrate_to_each_moment(edit self) { @calibrate_for(1 + 37 * each(0..340)) }

// Calibrates, and brakes after it.
pub fn Rig.calibrate(edit self) {
  @driver.calibrate()
  @run_until_idle()
}

// Lets samples go by without the driver.
pub fn Rig.skip(edit self, samples: Int) {
  for _ in 0..samples {
    @coil_mv = @phone.step(:float)
    @sent.push(0)
    @now += 1
  }
}

pub fn Rig.percent(self, mv: F64) -> F64 { 100.0 * mv / @full_mv }

pub fn Rig.vibration(self) -> F64 { @percent(@phone.swing_mv()) }

// The vibration over some steps. `rise` is the most that it climbed above an earlier low.
pub data Extremes { lowest: F64, highest: F64, rise: F64 }

// Runs, and notes the vibration after each step.
pub fn Rig.watch_until(edit self, is_done: fn(Rig) -> Bool) -> Extremes {
  var lowest = F64.infinity(), highest = 0.0, rise = 0.0
  at_first = @vibration()
  while not is_done(self) {
    @step()
    vibration = @vibration()
    (lowest, highest) = (min(lowest, vibration), max(highest, vibration))
    rise = max(rise, vibration - min(lowest, at_first))
  }

  Extremes { lowest, highest, rise }
}

pub fn Rig.watch_to(edit self, tick: Int) -> Extremes { @watch_until(rig => rig.now >= tick) }

pub fn Rig.watch(edit self, ms: Int) -> Extremes { @watch_to(@now + @samples(ms)) }

pub fn Rig.watch_until_idle(edit self) -> Extremes { @watch_until(rig => rig.driver.is_idle()) }

pub fn Rig.watch_until_reported(edit self, id: Int) -> Extremes {
  @watch_until(rig => rig.has_report(id))
}

pub fn Rig.is_silent_since(self, tick: Int) -> Bool { @sent[tick..].all(mv => mv == 0) }

pub fn Rig.has_report(self, id: Int) -> Bool { @reports.any(((other, _)) => other == id) }

pub fn Rig.frequency_error(self) -> F64 {
  (F64(@driver.resonance_millihertz()) / 1000.0 / @phone.resonance_hz() - 1.0).abs()
}
