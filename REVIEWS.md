# Reviews

## 2027-01-09, at 60d4abf
Two bugs, both seen on the simulator through a caller that isn't committed. Unless it says
otherwise, a case has `Driver(Motor {})` and the default `Phone(24_000)`, both stepped from sample
0. A *swing* is `phone.swing_mv()`. The *tap* is `hold(60, 10)` at priority 5, with `still_start`.

### Bug 1: the brake after an unfinished calibration can drive the weight up
**Input.** README's own example, `Physics { resonance_hz: 300.0 }`. Call `calibrate()`, step for
47 ms, call `stop_calibrating()`, and step until idle. Skipping one sample there does the same.

**Right answer.** The swing only falls. A calibration "begins no push after it has ended" (NOTES.md,
rule 13), and README.md says that the phone "is then braked". The sensor is sound, and the spring is
in the promised range. Left alone, the swing would fall from 48 mV to under 3.

**What it did.** It sent pulses of up to 4,999 mV, and the swing rose from 48 mV to 279, which is
half of this motor's full strength. It went idle 62 ms after the stop, with the swing at 267.

- Stopping at each whole millisecond of that calibration, all 374 went idle at over 5% of 750 mV,
  and 76 rose by over 30 mV. Springs of 280 to 339 Hz do the same, and those of 120 to 260 Hz don't.
- If the tap interrupts it at 47 ms, with 200 ms to begin, the phone buzzes through the "braking",
  and the tap is reported as played after 73 ms. On the default spring that takes 20 ms.
- It also happens with no interruption. A 400 Hz spring ends as `:not_found` at 435 mV, and goes
  idle 63 ms later at 465, where left alone it would be at 8. A 510 Hz spring rises from 177 to 473.
- Slow springs are let go too soon. At 100 Hz, stopped at 200 ms, it goes idle at 204 mV (21% of
  that motor's full strength). If the tap interrupts instead, it begins on that swing.

### Bug 2: with a sound but noisier sensor, a still start goes on braking a still weight
**Input.** `Physics { sensor_noise_mv: 6 }` and `Motor { noise_mv: 6 }`, so that the figure covers
the noise, as core/motor.stet asks. Play `hold(60, 500)` at priority 1. At 130 ms, give the tap with
30 ms to begin, which is twice what README.md says it usually takes.

**Right answer.** The tap is played. The weight is under 3% from 6.4 ms after it's given, braking
"ends at about 3% of full strength" (NOTES.md), and README.md warns only of a broken sensor.

**What it did.** It kept sending pulses of up to 939 mV, with the vibration never over 3%, and
reported the tap as dropped at 31 ms. Given at each millisecond from 100 to 399, 21 taps of 300 were
dropped. So were 21 with both figures at 5, and one with both at 4, the default `noise_mv`. With
200 ms to begin, the report took up to 73 ms, where it's 24 with the default noise. None was dropped
with noise of 6 and a `noise_mv` of 8.

### Named gaps that could hurt, for the owner to decide
- **A long stall uses up a still start's braking.** Calibrate `Physics { newtons_per_amp: 1.6,
  quality_factor: 40.0 }`, play a buzz of 100 for 200 ms, give the tap, and skip 28 ms. The
  vibration stays between 59 and 61%, so the tap can't be felt, and it's reported as played. The
  default motor, after 62 ms, only gets down to 18%. NOTES.md says both that a stall counts toward
  the braking time, and that it "only makes it wait longer".
- **So does a short stall, if the sensor then reads 0.** With 1 ms skipped while braking a buzz of
  60, the vibration never fell under 5% in 44% of the timings, and at worst stayed over 54%.
- **A tap that expires during the braking** is dropped, so the user feels only a hole in the buzz.
  Over a buzz of 100, that was 61 timings of 141 with 10 ms to begin, and none with 15 ms.
- **Skips that are too short to be stalls don't change a report.** With 7 samples in 8 skipped, a
  buzz of 100 reaches 19% and is played. With 8 skipped after every 24, the driver still wasn't idle
  after 10 seconds.

### Tried, and found sound
- About 27,000 still starts over random buzzes, from -20 to 85 °C and at any grip: at 16 to 192 kHz,
  and on 27 calibrated motors. All got down to 5%. So did those with a stall of up to 12 ms, a hot
  coil, no reserve, a small offset or one spike. A 3 ms dropout left 8% at worst.
- 4,000 calibrations against figures worked out from the physics, at 12 to 96 kHz, with three drives
  and small offsets. One failed, and none gave a wrong figure. Springs out of range weren't found.
- Taps at the edges of `drift_percent`, and after a sudden change of heat and grip. Steady strengths
  from 1 to 100. Times just under the last tick. README's three examples, in a new project.
