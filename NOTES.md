# Notes

## Rules that must always hold
1. The coil never gets more than its highest voltage, or more heat than its budget over any stretch
   of time. That covers effects and calibrations together, however many there are, and calibrating
   never makes a hot coil count as cool.
2. A missing zero crossing leaves the frequency estimate unchanged.
3. Every effect is reported exactly once, as played, cut short or dropped. If it's reported as
   played, then for each peak of its envelope a pulse was sized for at least that strength, before
   the coil's limits.
4. An expired effect is never begun, and no effect is felt over one of higher priority, even to make
   up a peak.
5. A click stops sharply, however warm the phone is and however it is held. README.md gives the
   limits for a sensor that has failed.
6. No valid series of calls panics.
7. Only a calibration that ends as calibrated changes any figure, and it changes only the
   resonance, the coil's own voltage at full strength and the rise time.
8. Whatever the sensor says, a calibration ends within 2 seconds of its first step, and begins no
   push after it has ended.
9. No effect is braked for unless it asks for a still start.
10. Whatever the sensor says, braking ends if the caller keeps stepping. A caller that stalls before
    every pulse doesn't count as one that keeps stepping.
11. With a sound sensor, the braking after a calibration never drives the weight up, however the
    calibration ended. That includes the braking for a still start that interrupted it, but not an
    effect's own brake, which goes by the old figures from the effect's first pulse above 0.

## Other rules
- Effects begin, change strength, give way and end only at the start of a pulse, so their times are
  rounded to half cycles. A resting motor starts on the next sample.
- An effect that's owed a peak when its time is up ends at the start of the pulse that makes it up.
  A cancel or a stall during that pulse doesn't change its report.
- An effect that hasn't begun waits behind higher priorities until it expires. One that begins in
  time may finish after its `start_by`.
- An effect that's outranked or stalled after it began keeps to its own clock, and plays whatever is
  left, so a tap doesn't kill a ringtone.
- Whether to brake for a still start is decided at each pulse, and the effect hasn't begun
  meanwhile. What it silenced is cut short even if it's then dropped. A stall or a higher priority
  only makes it wait longer.
- A still start begins at once beside an equal even if that's in a rest, is only owed a last peak,
  or had a still start itself. It brakes after one that ends at that pulse.
- Of the effects with the lowest priority, a full driver gives up the newest. The effect that goes
  may be the one just given.
- `play` isn't told the time. So in a full driver, a click that expired during a sleep or a stall,
  or that will before the next pulse, can still push out an effect of lower priority, and then be
  dropped.
- Effects may share an id. Each gets its own report, and `cancel` ends them all.
- The coil has to float in skipped samples, even in mid-pulse, so an amplifier that holds its last
  voltage needs its own watchdog.
- The last quarter of the heat reserve is kept for braking. A calibration is limited as soon as one
  of its pulses would be weakened, so it can be just after a storm of clicks. A new driver takes the
  coil to be cool.
- A crossing counts as missing if the voltage jumps across zero, as it does from a sensor that was
  stuck, or lingers there for longer than a swing of its height could. Sticking for a few samples
  looks like noise, and can move the estimate by a few percent.
- A small spike on the wrong side of zero, early in a pause, can move the estimate by 8% for a few
  half cycles.
- With no crossings, the driver plays and brakes by its last estimate. That doesn't end the braking
  while the sensor shows more than a still weight would, unless its reading is stuck.
- While effects play, a spring that's further than `drift_percent` from `resonance_hz` isn't found,
  and nothing says so.
- Any effect interrupts a calibration, even one that has expired or finds no room. `cancel` doesn't.
- A calibration that's stopped before its first step sends nothing, and the driver is idle after the
  next step.
- A calibration that ends in mid-pulse drops the rest of that pulse. The driver listens for a
  crossing before it brakes or plays. If none comes, it goes by the last that the calibration heard.
- The braking after an unfinished calibration doesn't move the estimate.
- The measured figures are rounded to whole hertz, millivolts and milliseconds, and the estimate
  starts from the rounded resonance. A rise time under 2.5 ms can be over 20% out by rounding alone.
