// A simulated vibration motor: a weight on a spring, pushed by a coil. It works in floats and SI
// units, and shares no arithmetic with the driver.

pub module

import math { tau }
import random
import ./core/units

pub type Millivolts = units.Millivolts

pub type Drive = units.Drive

pub type SampleRate = units.SampleRate

pub type Positive = F64 where it > 0.0 and it.is_finite()

// From 0 for a phone that lies loose, to 1 for one in a tight fist.
pub type Grip = F64 where 0.0 <= it <= 1.0

// The defaults are those of a typical phone's motor.
pub data Physics {
  resonance_hz: Positive = 170.0,  // This and the next two are for a loose phone at 25 °C.
  quality_factor: Positive = 20.0,
  ohms: Positive = 8.0,
  henries: Positive = 0.00012,
  kilograms: Positive = 0.0015,
  newtons_per_amp: Positive = 0.8,
  joules_per_kelvin: Positive = 0.05,
  kelvins_per_watt: Positive = 150.0,
  sensor_noise_mv: u16 = 2,
}

const room_celsius = 25.0
const copper_gain_per_kelvin = 0.0039
const frequency_loss_per_kelvin = 0.0015
const frequency_gain_in_fist = 0.08
const steps_per_sample = 8

pub type Phone {
  pub grip: Grip = 0.0,
  pub air_celsius: F64,
  pub readonly coil_celsius: F64,
  physics: Physics,
  step_seconds: F64,
  position: F64 = 0.0,
  velocity: F64 = 0.0,
  amps: F64 = 0.0,
  noise: random.Rng,
}

pub fn Phone.new(
  sample_rate: SampleRate,
  physics: Physics = Physics {},
  celsius: F64 = room_celsius,
) -> Phone {
  Phone {
    air_celsius: celsius,
    coil_celsius: celsius,
    physics,
    step_seconds: 1.0 / F64(sample_rate * steps_per_sample),
    noise: random.new(1),
  }
}

// The true natural frequency. Heat softens the spring, and a hand stiffens its mounting.
pub fn Phone.resonance_hz(self) -> F64 {
  softening = 1.0 - frequency_loss_per_kelvin * (@coil_celsius - room_celsius)
  @physics.resonance_hz * softening * (1.0 + frequency_gain_in_fist * @grip)
}

// The voltage that the weight's motion induces in the coil.
pub fn Phone.emf_mv(self) -> F64 { 1000.0 * @physics.newtons_per_amp * @velocity }

// How hard the weight is vibrating, as the peak that `emf_mv` would reach with no losses.
pub fn Phone.swing_mv(self) -> F64 {
  stored = tau * @resonance_hz() * @position
  1000.0 * @physics.newtons_per_amp * (@velocity * @velocity + stored * stored).sqrt()
}

// Runs for one sample, and returns what a sensor across the coil reads at its end.
pub fn Phone.step(edit self, drive: Drive) -> Millivolts {
  volts = F64(drive.millivolts()) / 1000.0
  ohms = @physics.ohms * (1.0 + copper_gain_per_kelvin * (@coil_celsius - room_celsius))
  omega = tau * @resonance_hz()
  friction = omega / @physics.quality_factor * (1.0 + @grip)
  current_kept = (-@step_seconds * ohms / @physics.henries).exp()

  for _ in 0..steps_per_sample {
    settled_amps = if drive is :float { 0.0 } else { (volts - @emf_mv() / 1000.0) / ohms }
    @amps = settled_amps + (@amps - settled_amps) * current_kept

    push = @physics.newtons_per_amp * @amps / @physics.kilograms
    @velocity += (push - friction * @velocity - omega * omega * @position) * @step_seconds
    @position += @velocity * @step_seconds

    watts = @amps * @amps * ohms - (@coil_celsius - @air_celsius) / @physics.kelvins_per_watt
    @coil_celsius += watts * @step_seconds / @physics.joules_per_kelvin
  }

  // A coil that has just been disconnected kicks back until its current has died away.
  true_mv = if drive is :float { @emf_mv() - 1000.0 * @amps * ohms } else { 1000.0 * volts }
  spread = Int(@physics.sensor_noise_mv)
  noisy_mv = true_mv.round() + F64(@noise.between(-spread, spread))
  noisy_mv.to_int_clamped(-32_768, 32_767)  // The sensor saturates.
}
