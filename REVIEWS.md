# Reviews
Bugs 1 to 4 below have since been fixed, and so have two of the gaps: the long stall that used up a
still start's braking, and the spike that changed a tap's strength.

## 2027-01-09, at 60d4abf
Two bugs, both seen on the simulator through a caller that isn't committed. Unless it says
otherwise, a case has `Driver(Motor {})` and the default `Phone(24_000)`, both stepped from sample
0. A *swing* is `phone.swing_mv()`. The *tap* is `hold(60, 10)` at priority 5, with `still_start`.

### Bug 1: the brake after an unfinished calibration can drive the weight up
**Input.** README's own example, `Physics { resonance_hz: 300.0 }`. Call `calibrate()`, step for
47 ms, call `stop_calibrating()`, and step until idle. Skipping one sample there does the same.

**Right answer.** The swing only falls. A calibration "begins no push after it has ended" (NOTES.md,
rule 13), and README.md says that the phone "is then braked". The sensor is sound, and the spring is
in the promised range. Left alone, the swing would fall from 48 mV to under 3.

**What it did.** It sent pulses of up to 4,999 mV, and the swing rose from 48 mV to 279, which is
half of this motor's full strength. It went idle 62 ms after the stop, with the swing at 267.

- Stopping at each whole millisecond of that calibration, all 374 went idle at over 5% of 750 mV,
  and 76 rose by over 30 mV. Springs of 280 to 339 Hz do the same, and those of 120 to 260 Hz don't.
- If the tap interrupts it at 47 ms, with 200 ms to begin, the phone buzzes through the "braking",
  and the tap is reported as played after 73 ms. On the default spring that takes 20 ms.
- It also happens with no interruption. A 400 Hz spring ends as `:not_found` at 435 mV, and goes
  idle 63 ms later at 465, where left alone it would be at 8. A 510 Hz spring rises from 177 to 473.
- Slow springs are let go too soon. At 100 Hz, stopped at 200 ms, it goes idle at 204 mV (21% of
  that motor's full strength). If the tap interrupts instead, it begins on that swing.

### Bug 2: with a sound but noisier sensor, a still start goes on braking a still weight
**Input.** `Physics { sensor_noise_mv: 6 }` and `Motor { noise_mv: 6 }`, so that the figure covers
the noise, as core/motor.stet asks. Play `hold(60, 500)` at priority 1. At 130 ms, give the tap with
30 ms to begin, which is twice what README.md says it usually takes.

**Right answer.** The tap is played. The weight is under 3% from 6.4 ms after it's given, braking
"ends at about 3% of full strength" (NOTES.md), and README.md warns only of a broken sensor.

**What it did.** It kept sending pulses of up to 939 mV, with the vibration never over 3%, and
reported the tap as dropped at 31 ms. Given at each millisecond from 100 to 399, 21 taps of 300 were
dropped. So were 21 with both figures at 5, and one with both at 4, the default `noise_mv`. With
200 ms to begin, the report took up to 73 ms, where it's 24 with the default noise. None was dropped
with noise of 6 and a `noise_mv` of 8.

### Named gaps that could hurt, for the owner to decide
- **A long stall uses up a still start's braking.** Calibrate `Physics { newtons_per_amp: 1.6,
  quality_factor: 40.0 }`, play a buzz of 100 for 200 ms, give the tap, and skip 28 ms. The
  vibration stays between 59 and 61%, so the tap can't be felt, and it's reported as played. The
  default motor, after 62 ms, only gets down to 18%. NOTES.md says both that a stall counts toward
  the braking time, and that it "only makes it wait longer".
- **So does a short stall, if the sensor then reads 0.** With 1 ms skipped while braking a buzz of
  60, the vibration never fell under 5% in 44% of the timings, and at worst stayed over 54%.
- **A tap that expires during the braking** is dropped, so the user feels only a hole in the buzz.
  Over a buzz of 100, that was 61 timings of 141 with 10 ms to begin, and none with 15 ms.
- **Skips that are too short to be stalls don't change a report.** With 7 samples in 8 skipped, a
  buzz of 100 reaches 19% and is played. With 8 skipped after every 24, the driver still wasn't idle
  after 10 seconds.

### Tried, and found sound
- About 27,000 still starts over random buzzes, from -20 to 85 °C and at any grip: at 16 to 192 kHz,
  and on 27 calibrated motors. All got down to 5%. So did those with a stall of up to 12 ms, a hot
  coil, no reserve, a small offset or one spike. A 3 ms dropout left 8% at worst.
- 4,000 calibrations against figures worked out from the physics, at 12 to 96 kHz, with three drives
  and small offsets. One failed, and none gave a wrong figure. Springs out of range weren't found.
- Taps at the edges of `drift_percent`, and after a sudden change of heat and grip. Steady strengths
  from 1 to 100. Times just under the last tick. README's three examples, in a new project.

## 2027-01-09, second review, at b74152c
The code is as above, so those two bugs stand. This one looked at ordinary effects, and found two
more, both when the sensor fails for a few milliseconds and comes back. Unless it says otherwise, a
case has the default driver and phone, as `Rig()` in tests/rig.tests makes them. A *tap of N* is
`hold(N, 10)`, given at sample 0 with no still start. A sensor that *sticks* for samples A to B gives
each of those steps the reading for A. Percentages are of 753 mV.

### Bug 3: a sensor that sticks and comes back makes a gentle tap up to five times as strong
**Input.** A tap of 10. The sensor sticks for samples 26 to 121, which is 4 ms from within a pulse.

**Right answer.** About 10%. "With no crossings, the driver plays and brakes by its last estimate",
and the jump from a stuck sensor isn't timed as a crossing (NOTES.md). README.md lists recovery
from broken sensors as tested. The tap peaks at 10% with a sound sensor, and 11% if it stays stuck.

**What it did.** It sent 4,999 mV, where this tap needs 1,165 at most, and the swing reached 388 mV
(52%). It was reported as played. Sticking for just 1 ms, from 26 to 49, gave 35%. Of the 57,600
sticks that begin in the tap and last up to 10 ms, 22% more than doubled it, and 13% more than
tripled it. A tap of 100, stuck from 127 to 196, reached 130%.

### Bug 4: if the sensor comes back right at a crossing, a tap isn't braked at all
**Input.** A tap of 60. The sensor sticks for samples 198 to 337, and is sound from then on.

**Right answer.** It's braked: "a click stops sharply" (NOTES.md, rule 7), and braking only ends at
about 3% or after three rise times. It's under 5% by 21 ms with a sound sensor, and also with one
that stays stuck.

**What it did.** It sent no brake. At 14.7 ms it reported the tap as played and went idle, with the
swing at 415 mV (55%) and the sensor reading -233 mV. The weight rang at over 5% until 104 ms.

This is rare. Of the same 57,600 sticks, 2 left a tap of 60 at over half its strength, 11 a tap of
20 and 52 a tap of 10. A dropout does it too: a tap of 10 that reads 0 from 270 to 333 goes idle at
72 mV, of its 78.

### Gaps that could hurt, for the owner to decide
- **With a dead sensor, the brake can drive the weight up.** NOTES.md says that it brakes by its last
  estimate, which only works if the spring hasn't shifted. With `grip = 1.0` and a sensor that always
  reads 0, the brake takes `hold(100, 100)` from 42% to 61%, and the driver goes idle there. At -20 °C
  as well, it's from 31% to 80%. Both are played, and nothing tells the caller of the dead sensor.
- **A spike changes the strength, and not just the estimate.** One reading of -10 mV, at sample 47,
  takes a tap of 10 to 36%. The estimate kept to NOTES.md's 8%, though a spike late in a tap leaves it
  that far out until the next effect.
- **Gentle effects on a weak motor never find the resonance, and flutter.** Calibrate
  `Physics { resonance_hz: 300.0, quality_factor: 10.0, newtons_per_amp: 0.5 }`, which gives 142 mV,
  set `grip = 1.0`, and play `hold(20, 1000)`. The swing wanders from 9 to 23 mV where 28 is asked
  for, and the estimate stays 7% out. No page says that it takes a swing of 8 × `noise_mv` to follow
  the spring. The default motor is steady from a strength of 8.
- **A calibration can run out of time well above README's "about 25 × `noise_mv`".** The default
  motor is `:not_found` at 31 × (`noise_mv: 24`), and one of 100 Hz, quality 40 and 0.5 newtons an
  amp at 46 × (`noise_mv: 19`).
- **Expired clicks can end a ringtone,** as NOTES.md allows. Play `hold(60, 1000)` for 100 ms, skip
  100 ms, and give 16 taps of higher priority that expired meanwhile. The last 800 ms of the ringtone
  are lost, and all 16 taps are dropped.

### Tried, and found sound
- 40,000 first taps and buzzes, on the default motor and across the promised range, from -20 to
  85 °C and at three grips. All went idle at under 6% of their motor's full strength.
- 40,000 random mixes of ramps, rests, priorities, still starts, cancels and changes of grip. Each
  effect was reported once, and all went idle at under 5%.
- 120,000 effects with one spike, stall or short skip. All went idle at under 5%. No stuck sensor
  moved the estimate by over 2.4%.
- Braking at 8 to 192 kHz, and with other `settle_us`, `max_mv` and `overdrive_ms`. Much noise, an
  offset of 20 mV, a very heavy weight or a spring 38% slow (with the drift to allow it) left up to 11%.
- 20,000 calibrations in heat and cold, with a change of grip partway, or with more noise or offset.
  None gave a wrong figure, and nor did a sensor that clips. The demo builds and runs.
