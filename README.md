# haptics
This package drives a phone's vibration motor so that a tap feels short and sharp.

Such a motor is a weight on a spring, pushed by a coil. Left alone, the weight rings for over 100 ms
after a tap, which feels mushy. This driver sends one pulse in each half cycle of the spring, and
between pulses it listens to the coil's own voltage. That voltage crosses zero when the weight turns
around, so the driver learns the spring's frequency and how hard the weight is swinging. It then
pushes hard to start the weight, and brakes to stop it.

On the simulated motor that comes with the package, a tap is at full strength in 9 ms and has
stopped by 18 ms. The driver has never run on a real motor.

## Playing a tap
Add the package to your project with `stet add PATH phone/haptics`, where PATH is this folder. Give
the driver an effect, and then step it once for each sample until it's idle. Each step takes the
coil's voltage, and returns what the amplifier should do.

```stet
import phone/haptics { Driver, Effect, Millivolts, Motor, hold }
import phone/haptics/simulator { Phone }

fn main() {
  motor = Motor {}  // The default figures suit the simulator, at 24 samples a millisecond.
  var driver = Driver(motor), phone = Phone(motor.sample_rate)

  // Full strength for 10 ms. It's dropped if it can't begin by sample 480, which is at 20 ms.
  tap = Effect { id: 1, start_by: 480, envelope: [hold(100, 10)] }
  if driver.play(tap) is some(report) { Console.print("No room for effect {report.id}") }

  var now = 0, coil_mv: Millivolts = 0
  while not driver.is_idle() {
    drive = driver.step(now, coil_mv)
    coil_mv = phone.step(drive)  // On hardware, set the amplifier and read the sensor.
    now += 1
  }

  while driver.next_report() is some(report) {
    Console.print("Effect {report.id} was {report.outcome}.")
  }

  Console.print("The driver was idle after {now / 24} ms.")
}
```

It prints:

```text
Effect 1 was played.
The driver was idle after 20 ms.
```

For a real motor, you must set the *figures* in `Motor`, which [core/motor.stet](core/motor.stet)
explains. `stet build demo/main.stet -o tmp/demo && tmp/demo` draws a tap, and shows effects
competing.

## What's proved, and what's only tested
These are proved for any motor, any sensor readings and any series of calls.
[The proofs in detail](#the-proofs-in-detail) has the exact bounds.

- The coil never gets more than its highest voltage, or more heat than its budget.
- Every effect is reported exactly once, as played, cut short or dropped.
- An effect that has expired never begins, and no pulse is sized for an effect that's outranked.
- The estimate of the frequency stays as it is when the driver misses a zero crossing. Noticing that
  a stuck sensor has hidden one is only tested.
- Once nothing is left to play, the driver soon stops braking.
- A calibration, which measures the motor, ends within 2 seconds of its first step.
- No call panics, as long as `now` rises.

**The proofs are about what the driver sends, and not about how the weight moves.** So these are
only tested, on the simulator:

- Taps are strong and stop sharply, from -20 to 85 °C and however the phone is held.
- The spring's frequency is found to within 1%, and the vibration follows an effect's envelope.
- Braking really does stop the weight, and the driver then goes idle.
- A calibration finds the right figures.
- The driver recovers from a faulty sensor, and from samples that you skip.

## Limits
- With a dead sensor and a spring that heat or grip has shifted, the brake can drive the weight up.
  After a buzz in a tight fist, the vibration goes from 42% to 61%. Nothing tells you that the
  sensor has failed. A brake that goes by wrong figures can drive the weight up too.
- The *swing* is the peak of the coil's own voltage, and `noise_mv` is your figure for the sensor's
  noise. The spring is only followed in a swing of 8 × `noise_mv` or more, so gentle effects on a
  weak motor flutter. `noise_mv` has to cover the sensor's offset too.
- A calibration can run out of time with a full swing of 31 × `noise_mv` on the default motor, and
  of 46 × `noise_mv` on one that's slow to rise.
- You *stall* when you skip more than a twentieth of a cycle, which is 8 samples or more by default.
  The driver then listens afresh. So a caller that stalls again before every pulse gets no pulses,
  and the driver doesn't go idle until the stalls let up.

## The finer points
A half cycle is 3 ms by default. A *slow half cycle* is one at the lowest frequency that
`drift_percent` allows, which is 3.9 ms by default.

| Call | What it does |
|-|-|
| `Driver(motor, max_effects: 16)` | Makes a driver. It fails if the figures leave no time to hear a crossing. |
| `hold(strength, ms)`, `ramp(from, to, ms)` | Make the segments of an envelope. A strength is from 0 to 100, and a hold at 0 is a *rest*. |
| `play(effect)` | Queues an effect, and the highest `priority` has the motor. If the driver is full, it returns the report of the effect that had to go. |
| `step(now, coil_mv)` | Returns `:apply(mv)` or `:float`, for that one sample only. `now` counts samples, and must rise with each call. |
| `next_report()` | Hands over the report of an effect that has ended. |
| `cancel(id)` | Ends an effect early. |
| `is_idle()` | Says that you can stop stepping until the next `play` or `calibrate`. Keep counting `now` meanwhile. |
| `resonance_millihertz()` | Returns the estimate of the spring's frequency. |
| `calibrate()` | Begins to measure the motor. It fails with `NotIdle`, and changes nothing, unless the driver is idle. |
| `stop_calibrating()` | Interrupts a calibration, if one is running. |
| `calibration`, `motor` | Say how the latest calibration stands, and which figures are in use. |

A busy motor usually begins an effect within a cycle. If it can't hear a crossing, as under a faint
effect, it can take five slow half cycles (20 ms by default), so set `start_by` that far ahead.

### Starting from stillness
A tap of 60 can't be felt over a buzz of 60. If you give it `still_start: true`, the driver brakes
the weight first, and then plays the whole envelope. On a quiet phone, it isn't delayed at all.

- Leave time for the braking in `start_by`, since an effect that expires meanwhile is dropped. It
  usually begins within 15 ms on the default motor, but a broken sensor can make that 80 ms.
- The braking holds the motor against lower priorities, as a rest does. Nothing is braked while the
  effect waits behind a higher one.
- If an effect of the same priority is playing or begins, it joins that one at once. Equals that all
  ask for a still start wait together.
- Only its start is affected. If it's outranked later, it comes back as any effect does.

### Short ticks
Each pulse is sized for the envelope as it stands, but no peak is passed over. If the envelope rose
between two pulses above where it stood at both, the second is *owed* that peak. This goes by whole
samples, and an envelope stands at 0 after its end.

- A tick that's shorter than a half cycle gets one pulse, so it only reaches about 44% on the
  default motor. Ticks between the same two pulses share one, and a short rest may be passed over.
- A peak at an effect's very end competes for the next pulse, at the effect's priority. Until then,
  the effect is cut short if it's canceled, stalled, outranked or pushed out.
- A peak is only owed if the effect has the motor at both pulses, with no stall between them. What's
  lost to a higher priority, a stall or a cancel is never made up.

### Calibrating
Taps are only sharp if `resonance_hz`, `full_emf_mv` and `rise_ms` are right. To measure them, call
`calibrate()`, and step the driver until it's idle. The phone buzzes at `full_drive_mv` a few times,
for about half a second on the default motor, and is then braked. There's no report. Instead,
`calibration` goes from `:none_yet` or its last ending to `:running`, and then to one of these:

| Ending | What happened |
|-|-|
| `:calibrated` | The estimate, the allowed drift and the braking time now go by the three figures. Store `driver.motor`, and give it to your next driver. |
| `:interrupted` | You stopped it, gave an effect, or skipped a sample after its first step. The effect begins as on a busy motor, and plays and stops by the old figures. |
| `:limited` | The coil's voltage or heat limit didn't allow the full drive. A coil that's only hot may allow it later. |
| `:not_found` | The spring isn't from half to twice `resonance_hz`, a crossing was lost, the trials didn't agree in time, or a new driver would refuse the figures. |

Calibrate a phone as it's usually held. A tight fist takes the default motor from 170 Hz and 753 mV
to 184 Hz and 468 mV.

After any ending but `:calibrated`, the figures may be far out. So the brake keeps to the spring's
own beat, and its first pulse is a gentle one that sizes the rest. That takes up to 19 ms on the
default motor, and a still start waits for it too. In these cases the weight is left to ring down,
and may still be moving when the driver goes idle or an effect begins:

- The spring is over twice as quick as `drift_percent` allows, or under two thirds as quick as the
  slowest that it allows. By default, that's over 425 Hz or under 85.
- The spring hasn't been timed, because the sensor failed first or the swing is under
  8 × `noise_mv`.
- A brake made the swing grow, so no more are sent.
- A crossing is missed, which costs one pulse. But if the sensor has read nothing since the
  calibration, the driver brakes on the beat that it timed, as hard as the old figures say.

### When the sensor fails
The driver has three measures of the swing: the slope of the crossing, the reading just before the
next pulse, and what the last pulse should have done. If the first two are over a quarter apart, it
takes the middle one of the three. A crossing that no spring could make counts as missing.

On the default motor, a stray reading, or a sensor that sticks or reads 0 for up to 10 ms, leaves an
effect less than a quarter stronger. It's braked to about 5% if the sensor is back in time. Noise
that `noise_mv` covers doesn't keep the braking going.

Two of the three measures have to be right, so a false level that looks like a crossing and lasts
until the pulse can still make a thump. If heat or grip has shifted the spring, a fault can now and
then leave an effect two thirds stronger, or the weight ringing.

### Speed
Most samples take a few integer comparisons, and those on a pulse's edges take two multiplications
too. Mixing and dividing happen once in a half cycle. bench/main.stet replays ten busy minutes of a
phone, at about 2.3 ns a sample on a shared AMD EPYC, and bench/odd.stet times unusual loads. A
driver takes about 780 bytes, and 120 more for each effect that it holds, besides its envelope.

## The proofs in detail
The claims are in [proved.stet](proved.stet), haptics.stet and core/. Here "push", "brake", "still"
and a pulse's size go by the driver's own belief about the motion. The rules marked † are proved for
an effect that doesn't share its id with another.

**It never stops.** `step` has no endless loop, and never allocates or frees memory. `play` and
`next_report` may, and running out of memory isn't covered. `step` requires that `now` is at least
the driver's `next_tick`, and each argument has to be in its type's range. Where your compiler can't
prove those, it tests them at your call, and a failed test panics. Your own `stet prove` checks
again that nothing else does, which takes about half a minute the first time.

**The coil is safe,** over effects and calibrations together. The drive never exceeds `max_mv`. Over
any stretch of time, its squared voltage adds up to no more than that of `continuous_mv` throughout,
plus `overdrive_ms` at `max_mv`. This counts the coil as floating in skipped samples.

**Every effect ends, with one true report.**
- Each has either been reported once, or is still held for its one report.
- If you keep stepping, the report is ready within five slow half cycles of `start_by` plus the
  effect's length, or of when you gave it if that's later.† An idle driver's effects have all ended.
- It says `:dropped` if the effect never began, because it expired, was canceled or had to make
  room. It says `:played` if the envelope's time passed and any last peak had its pulse, without
  the effect being outranked at a pulse, stalled, canceled or pushed out. Otherwise it says
  `:cut_short`. A hot coil, or skips too short to be stalls, can leave a played effect much weaker.
- If it says `:played`, then for every sample of the envelope, the pulse before or the pulse after
  was sized for at least the strength there, before the coil's limits.†
- An effect that has a new driver to itself, with no samples skipped, is played.
- `play` only gives an effect up when the driver is full. It picks one that has ended, expired or
  had all its time and is owed no peak, going by the last `step`, or else one of the lowest
  priority.

**What's sent is what the winning effect asks for,** whenever no calibration is running.
- No effect begins after its `start_by`.
- Each pulse is sized for the strongest of the effects that nothing outranks, at that sample or at
  the peak that it's owed. With no effect left, in a rest with no peak owed, or before a still
  start, the pulse is a brake or nothing.
- `step` sends each sample of that pulse and nothing else, until a stall. The coil's limits may
  weaken a pulse, but not reverse it, or take it below `continuous_mv` (or `max_mv`, if that's
  less).
- The driver only pushes within a slow half cycle of a sample at which some effect had the right
  to. An idle driver that's given only expired effects, and isn't asked to calibrate, sends nothing.
- Once no effect has asked for any strength or been owed a peak, and no calibration has run, for
  three times `rise_ms` and a slow half cycle, the braking has stopped too. Skipped samples don't
  count toward that time.

**A still start's wait ends.**
- The driver brakes for a still start exactly when the weight doesn't count as still, and every
  effect that has the motor asks for one and hasn't begun. Nothing begins then, and whatever was
  playing is outranked.
- The weight counts as still at about 3% of full strength or less, and on a driver that was idle. It
  also does once three times `rise_ms` have been stepped with no calibration and no pulse for a
  strength above 0.
- Once nothing outranks an effect, it has begun or been dropped within three times `rise_ms` and
  five slow half cycles, or five slow half cycles after your last stall if that's later. Both times
  grow by any samples that you skip meanwhile.†

**A calibration ends, and changes only what it should.**
- It's refused exactly when the driver isn't idle. While it's running, the driver isn't idle, and
  its figures and its estimate stay as they were.
- It has ended within 2 seconds of its first step. From then on the driver only brakes, unless an
  effect plays.
- It ends as `:interrupted` if you stop it, give an effect, or skip a sample after its first step,
  and a step with no such gap never ends it that way.
- No figure changes unless it ends as `:calibrated`. Then only those three do, the resonance is from
  half (rounded down) to twice the old figure and becomes the estimate, and a new driver would
  accept them.

**A missing crossing leaves the estimate alone.**
- A calibration can't end as `:calibrated` unless the voltage was heard on both sides of zero.
- Otherwise the estimate only moves at a crossing that's heard: the voltage is beyond `noise_mv` on
  both sides, between the same two pulses, with no dropout. Two silent samples beside a reading of
  more than 9 × (`noise_mv` + 1) are always a dropout, and so is any silence of over a fifth of a
  slow half cycle.
- Even then it doesn't move if, since the crossing before, the voltage got to the other side under a
  pulse or in a dropout, the driver gave up waiting, or you stalled.
- It stays within `drift_percent` of `resonance_hz`, give or take rounding.

Two crossings that are both lost in one pulse or one silence leave no trace, and a spike can pass
for a crossing.

## The tests in detail
These are tested too, and not proved:
- The weight really is still before a still start, even after a stall or with 10 mV of noise.
- A calibration finds the resonance within 2%, the voltage within 10% and the rise time within 20%,
  for springs from 100 to 300 Hz, quality factors from 10 to 40 and 0.5 to 1.6 newtons an amp. A
  faulty sensor doesn't skew it, and it ends as `:limited` or `:not_found` when it should.
- With a sound sensor, the braking after a calibration never takes the swing over 20 mV above where
  it was. That covers springs from 50 to 700 Hz, motors up to four times as strong as their figures
  say, every ending and lost samples.
- A short tick has the strength that's given above, and a brief fault of the sensor does no more
  harm than is said there.
- A pulse has the right size, timing and edges, and the coil floats in between. The claims count
  `:apply(0)` as sending nothing too.
- An expired, outranked or weaker tap changes no sample that's sent, if the driver has room.
- Every drive, report and estimate is exactly that of the plain model in
  [tests/plain.tests](tests/plain.tests), as long as the driver isn't asked to calibrate. That
  covers the order of the reports, and which of the lowest effects a full driver gives up.
