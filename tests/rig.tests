// A driver that's wired to a simulated phone, and a record of what it did.

import haptics { Driver, Effect, Millivolts, Motor, Outcome, Strength, Tick, hold }
import ../simulator { Phone }

pub const rate = 24_000

pub data Rig {
  driver: Driver,
  phone: Phone,
  now: Tick = 0,
  coil_mv: Millivolts = 0,
  sent: List<Millivolts> = [],
  reports: List<(Int, Outcome)> = [],
}

pub fn Rig.new(take phone: Phone = Phone(rate), motor: Motor = Motor {}) -> Rig {
  Rig { driver: Driver(motor), phone }
}

pub fn Rig.samples(self, ms: Int) -> Int { ms * @driver.motor.sample_rate / 1000 }

pub fn Rig.play(edit self, take effect: Effect) {
  if @driver.play(effect) is some(report) { @reports.push((report.id, report.outcome)) }
}

// Plays a steady effect, which expires in 20 ms.
pub fn Rig.buzz(edit self, id: Int, ms: u32 = 10, strength: Strength = 100, priority: u8 = 0) {
  @play(Effect { id, priority, start_by: @now + @samples(20), envelope: [hold(strength, ms)] })
}

pub fn Rig.step(edit self) {
  drive = @driver.step(@now, @coil_mv)
  @coil_mv = @phone.step(drive)
  @sent.push(drive.millivolts())
  @now += 1
  while @driver.next_report() is some(report) { @reports.push((report.id, report.outcome)) }
}

pub fn Rig.run(edit self, ms: Int) { @run_with_sensor(ms, mv => mv) }

// Runs with a sensor that may lie about the coil's voltage.
pub fn Rig.run_with_sensor(edit self, ms: Int, sensor: fn(Millivolts) -> Millivolts) {
  for _ in 0..@samples(ms) {
    @coil_mv = sensor(@coil_mv)
    @step()
  }
}

pub fn Rig.run_until_idle(edit self) {
  while not @driver.is_idle() { @step() }
}

// Calibrates, and brakes after it.
pub fn Rig.calibrate(edit self) {
  @driver.calibrate()
  @run_until_idle()
}

// Lets samples go by without the driver.
pub fn Rig.skip(edit self, samples: Int) {
  for _ in 0..samples {
    @coil_mv = @phone.step(:float)
    @sent.push(0)
    @now += 1
  }
}

// As a percentage of full strength.
pub fn Rig.vibration(self) -> F64 { 100.0 * @phone.swing_mv() / F64(@driver.motor.full_emf_mv) }

pub fn Rig.frequency_error(self) -> F64 {
  (F64(@driver.resonance_millihertz()) / 1000.0 / @phone.resonance_hz() - 1.0).abs()
}
