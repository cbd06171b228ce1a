# haptics
A driver for a phone's vibration motor, which makes short, sharp clicks. It pauses the drive around
each zero crossing of the coil's own voltage. From the crossing it learns the spring's resonance and
how hard the weight is swinging, and sizes the next pulse to match: far above the steady voltage to
start, and in opposite phase to stop.

On the simulated motor that comes with it, a tap is at full strength in 9 ms and has stopped by
18 ms. Without the brake, it rings for over 100 ms.

## Using it
Add the package with `stet add PATH phone/haptics`, where PATH is this folder.

```stet
import phone/haptics { Driver, Effect, Millivolts, Motor, hold }
import phone/haptics/simulator { Phone }

fn main() {
  motor = Motor {}  // The defaults suit the simulator, at 24 samples a millisecond.
  var driver = Driver(motor), phone = Phone(motor.sample_rate)
  phone.grip = 1.0

  // Full strength for 10 ms, unless it can't begin in the first 20 ms.
  tap = Effect { id: 1, priority: 5, start_by: 480, envelope: [hold(100, 10)] }
  if driver.play(tap) is some(report) { Console.print("{report.id} was {report.outcome}") }

  var now = 0, coil_mv: Millivolts = 0
  while not driver.is_idle() {
    drive = driver.step(now, coil_mv)
    coil_mv = phone.step(drive)  // On hardware, set the amplifier and read the sensor.
    now += 1
  }

  while driver.next_report() is some(report) { Console.print("{report.id} was {report.outcome}") }
  Console.print("resonance: about {driver.resonance_millihertz() / 1000} Hz")
}
```

| Call | What it does |
|-|-|
| `Driver(motor, max_effects: 16)` | Makes a driver. [core/motor.stet](core/motor.stet) explains the figures, which you must set for a real motor. It can [measure](#calibrating) three of them. It fails if they leave no time to hear a crossing. |
| `hold(strength, ms)`, `ramp(from, to, ms)` | Make the segments of an envelope. A strength is from 0 to 100. |
| `play(effect)` | Queues an effect. If the driver is full, it returns the report of the effect that had to go. A busy motor usually begins it within a cycle. If it can't hear a crossing, as under a faint effect, it can take five slow half cycles (20 ms by default), so set `start_by` that far ahead. |
| `step(now, coil_mv)` | Returns `:apply(mv)` or `:float`, for that one sample only. `now` counts samples, and must rise with each call. |
| `next_report()` | Hands over an effect that has ended, as `:played`, `:cut_short` or `:dropped`. |
| `cancel(id)` | Ends an effect early. |
| `is_idle()` | Says that you can stop stepping until the next `play` or `calibrate`. Keep counting `now` meanwhile. |
| `resonance_millihertz()` | Returns the estimate of the resonance. |
| `calibrate()` | Begins to measure the motor. It fails with `NotIdle`, and changes nothing, unless the driver is idle. |
| `stop_calibrating()` | Interrupts a calibration, if one is running. |
| `calibration` | Is how the latest one stands: `:none_yet`, `:running` or one of the endings below. |
| `motor` | Has the figures in use. |

`stet build demo/main.stet -o tmp/demo && tmp/demo` draws a click, follows the resonance through
heat and grip, and lets effects compete.

## Starting from stillness
A tap of 60 can't be felt over a buzz of 60. Set `still_start`, and if the weight is swinging when
the effect gets the motor, the driver brakes first and then plays the whole envelope. On a quiet
phone, it isn't delayed at all.

```stet
// It has 100 ms to begin.
start_by = now + 2400
key = Effect { id: 2, priority: 5, start_by, envelope: [hold(60, 10)], still_start: true }
```

- **Leave time for the braking in `start_by`,** since an effect that expires meanwhile is dropped,
  as is one that you cancel. On the default motor, the effect usually begins within 15 ms. With a
  broken sensor, it can take three times `rise_ms` and five slow half cycles (80 ms by default). Any
  samples that you skip add to that.
- The braking holds the motor against lower priorities, as a rest does. Nothing is braked while the
  effect waits behind a higher one.
- If an effect of the same priority is playing or begins, it joins that one at once. Equals that all
  ask for a still start wait together.
- Only its start is affected. If it's outranked later, it comes back as any effect does.

## Calibrating
Clicks are only sharp if `resonance_hz`, `full_emf_mv` and `rise_ms` are right, and an idle driver
can measure those. Ask it to, and step it as usual. The phone buzzes at `full_drive_mv` a few times,
for about half a second on the default motor and never for more than two, and is then braked.

```stet
import phone/haptics { Driver, Millivolts, Motor }
import phone/haptics/simulator { Phone, Physics }

fn main() {
  var driver = Driver(Motor {}), phone = Phone(24_000, Physics { resonance_hz: 300.0 })
  driver.calibrate()

  var now = 0, coil_mv: Millivolts = 0
  while not driver.is_idle() {
    coil_mv = phone.step(driver.step(now, coil_mv))
    now += 1
  }

  if driver.calibration is :calibrated {
    // Store these, and give them to the next `Driver(Motor { … })`.
    Motor { resonance_hz, full_emf_mv, rise_ms, .. } = driver.motor
    Console.print("{resonance_hz} Hz, {full_emf_mv} mV, {rise_ms} ms")
  } else {
    Console.print("the figures are as they were: {driver.calibration}")
  }
}
```

**The figures are those of the grip and the temperature at the time.** A tight fist takes the
default motor from 170 Hz and 753 mV to 184 Hz and 468 mV, so calibrate a phone as it's usually
held.

| Ending | What happened |
|-|-|
| `:calibrated` | The driver now uses the three figures. Its estimate, the allowed drift and the braking time go by them. |
| `:interrupted` | You stopped it, gave an effect, or skipped a sample after its first step. The effect begins as on a busy motor. |
| `:limited` | The coil's voltage or heat limit didn't allow the full drive. A coil that's only hot may allow it later. |
| `:not_found` | The spring isn't from half to twice `resonance_hz`, the sensor gave nothing to trust, or a new driver would refuse the figures. |

A calibration isn't an effect, and has no report. It lets the weight ring down to time the spring,
and drives it up again to find the voltage and the rise time. It does that until two such trials
agree, or more for a weak motor, so a full swing under about 25 × `noise_mv` runs out of time. A
lost crossing ends it at once.

After any ending but `:calibrated`, the figures may be far out, so the brake goes by what it hears.
It keeps to the spring's own beat, and its first pulse is a gentle one that sizes the rest. That
takes up to 19 ms on the default motor, and a still start waits for it too. **The weight is left to
ring down** in these cases, and may still be moving when the driver goes idle or an effect begins:
- The spring is over twice as quick as `drift_percent` allows, or under two thirds as quick as the
  slowest that it allows. By default, that's over 425 Hz or under 85.
- The spring hasn't been timed, because the sensor failed first or the swing is under
  8 × `noise_mv`.
- A brake made the swing grow. No more are sent.
- A crossing is missed, which costs one pulse. But if the sensor has read nothing since the
  calibration, the driver brakes on the beat that it timed, as hard as the old figures say.

An effect that interrupts a calibration plays and stops by the old figures, so it's only sharp if
they're about right.

## When the sensor fails
**No one measure of the swing is believed alone.** There are three in each half cycle: the slope of
the crossing, the reading just before the next pulse, and what the last pulse should have done. If
the first two are over a quarter apart, the driver takes the middle one of the three. A crossing
that no spring could make, such as a jump across zero, counts as missing, and the driver goes by its
estimate until the next.

On the default motor, a stray reading, or a stick or dropout of up to 10 ms, leaves an effect less
than a quarter stronger, and it's braked to about 5% if the sensor is back in time. Noise that
`noise_mv` covers doesn't keep the braking going.

**The limit is that two of the three have to be right.** A false level that looks like a crossing
and lasts until the pulse is believed, and can still make a thump. And the estimate is only as good
as the figures, so if heat or grip has shifted the spring, a fault can now and then leave an effect
two thirds stronger, or the weight ringing. Nothing tells you that the sensor has failed.

## Short ticks
A pulse comes once in a half cycle (3 ms by default), and an effect asks it for the envelope as it
stands. But no peak is passed over. If since the pulse before, the envelope rose above where it
stood at both pulses, the effect asks for the highest strength that it reached. That goes by whole
samples, and an envelope stands at 0 after its end.

- **A tick that's shorter than a half cycle gets one pulse, so it's weaker than a longer tap:**
  about 44% on the default motor. Ticks that come between the same two pulses share one, and a short
  rest may be passed over.
- A peak at an effect's very end competes for the next pulse, at the effect's priority. Until then
  the effect counts as having time left, so it's cut short if it's canceled, stalled, outranked or
  pushed out.
- A peak is only owed if the effect has the motor at both pulses, with no stall between. What's lost
  to a higher priority, a stall or a cancel is never made up.

## Speed
Most samples take a few integer comparisons, inlined into your loop, and those on a pulse's edges
take two multiplications too. Mixing and dividing happen once in a half cycle, and the effects are
only ranked again when one comes, goes or expires, or is being braked for. A peak is only looked for
when an envelope has moved on to another segment or ended. `play` adds up the envelope's length.

`stet build bench/main.stet -o tmp/bench && tmp/bench` replays ten busy minutes of a phone 30 times.
On a shared AMD EPYC that took about 1 s, or 2.3 ns a sample. bench/odd.stet times a single tap,
broken sensors, lost samples, 500 effects at once and a segment every millisecond.

A driver takes about 870 bytes, and 120 more for each effect that it holds, besides its envelope.

## What's proved
These hold for any motor, sensor readings and series of calls ([proved.stet](proved.stet), and the
claims in haptics.stet and core/). A *slow half cycle* is one at the lowest frequency that
`drift_percent` allows, which is 3.9 ms by default. A *stall* is when you skip more than a twentieth
of a cycle, which is 8 samples or more by default.

**The proofs are about what the driver sends, and not how the weight moves.** "Push", "brake",
"still" and a pulse's size all go by the driver's own belief about the motion. That the belief is
right, and that a pulse has the right size, timing and edges, is only tested. With wrong figures, a
pulse that's meant to brake an effect can drive the weight up.

The rules marked † are proved for an effect that doesn't share its id with another.

**It never stops.** No call panics, as long as `now` rises. `step` has no endless loop, and never
allocates or frees memory. `play` and `next_report` may, and running out of it isn't covered. Your
own `stet prove` checks again that nothing panics, which takes about half a minute the first time.

**The coil is safe,** over effects and calibrations together.
- The drive never exceeds `max_mv`.
- Over any stretch of time, its squared voltage adds up to no more than that of `continuous_mv`
  throughout, plus `overdrive_ms` at `max_mv`. This counts the coil as floating in skipped samples.

**Every effect ends, with one true report.**
- Each has either been reported once, or is still held for its one report.
- If you keep stepping, that report is ready within five slow half cycles of `start_by` plus the
  effect's length, or of when you gave it if that's later.† An idle driver holds no effect that
  hasn't ended.
- It says `:dropped` if the effect never began, which only happens if it expired, was canceled or
  had to make room. It says `:played` if the effect began and its envelope's time passed, and any
  last peak had its pulse, without its being outranked at a pulse, stalled, canceled or pushed out.
  Otherwise it says `:cut_short`. A hot coil, or skips too short to be stalls, can leave an effect
  much weaker and still `:played`.
- If it says `:played`, then for every sample of the envelope, the pulse before or the pulse after
  was sized for at least the strength there, before the coil's limits.†
- An effect that has a new driver to itself, with no samples skipped, is played.
- `play` only gives an effect up when the driver is full. It picks one that has ended, expired or
  had all its time and is owed no peak, going by the last `step`, or else one of the lowest
  priority.

**What's sent is what the winning effect asks for,** whenever no calibration is running.
- No effect begins after its `start_by`.
- Each pulse is sized for the strongest of the effects that nothing outranks, as its envelope stands
  at that sample or at the peak that it's owed. Effects that have expired or ended don't count. With
  none left, in a rest with no peak owed, or before a still start, the pulse is a brake or nothing.
- `step` sends each sample of that pulse and nothing else, until a stall. The coil's limits may
  weaken a pulse, but not reverse it, or take it below `continuous_mv` (or `max_mv`, if that's
  less).
- So however busy the driver is, it only pushes within a slow half cycle of a sample at which some
  effect had the right to. An idle driver that's given only expired effects, and isn't asked to
  calibrate, sends nothing at all.
- Once no effect has asked for any strength or been owed a peak, and no calibration has run, for
  three times `rise_ms` and a slow half cycle, it has stopped braking too, even in a rest and
  whatever the sensor says. Skipped samples don't count toward that time.

**A still start waits until the weight counts as still, and that wait ends.**
- The driver brakes for a still start exactly when the weight doesn't count as still, and every
  effect that has the motor asks for one and hasn't begun. Nothing begins then, and whatever was
  playing is outranked. So no effect is braked for unless it asks.
- The weight counts as still when the driver believes that it's at about 3% of full strength or
  less, and always on a driver that was idle. It also does once three times `rise_ms` have passed
  with no calibration and no pulse for a strength above 0. Skipped samples don't count toward that
  time.
- Whatever the sensor says, once nothing outranks an effect, it has begun or been dropped within
  three times `rise_ms` and five slow half cycles. If you stall, it may take until five slow half
  cycles after the stall. Both times grow by any samples that you skip meanwhile.†

**A calibration ends, and changes only what it should.**
- It's refused exactly when the driver isn't idle, and then nothing changes. While it's running, the
  driver isn't idle, and its figures and its estimate stay as they were.
- It has ended within 2 seconds of its first step. From then on, the driver only brakes, unless an
  effect plays. That this slows the weight, and never drives it up, is only tested.
- It ends as `:interrupted` if you stop it, give an effect, or skip a sample after its first step,
  and a step with no such gap never ends it that way.
- No figure ever changes unless a calibration ends as `:calibrated`. Then only those three do, the
  resonance is from half (rounded down) to twice the old figure and becomes the estimate, and a new
  driver would accept them. That the figures are right is only tested.

**A missing crossing leaves the estimate alone.**
- A calibration can't end as `:calibrated` unless the voltage was heard on both sides of zero. That
  it gives up at a lost crossing is only tested.
- Otherwise the estimate only moves at a crossing that's heard: the voltage is clear of the noise on
  both sides, in one pause, with no dropout between. Two silent samples beside a reading of more
  than 9 × (`noise_mv` + 1) are always a dropout, and so is any silence of over a fifth of a slow
  half cycle.
- Even then it doesn't move if, since the crossing before, the voltage got to the other side under a
  pulse or in a dropout, the driver gave up waiting, or the caller stalled.
- It stays within `drift_percent` of `resonance_hz`, give or take rounding.

The driver can only go by what it hears. Two crossings that are both lost in one pulse or one
silence leave no trace, and a spike can pass for a crossing. That a sensor which sticks across a
crossing leaves the estimate alone is only tested.

## What's only tested
- How it feels, on the simulator: sharp clicks from -20 to 85 °C at any grip, the resonance found to
  1%, envelopes followed, and the strength of a short tick. It has never run on a real motor.
- That the weight really is still before a still start, and how soon, on the simulator, even after
  a stall or with up to 10 mV of noise.
- That the braking after a calibration never takes the swing over 20 mV above where it was, with a
  sound sensor: for springs from 50 to 700 Hz, on motors up to four times as strong as their figures
  say, however it ended, and with lost samples. Also when the weight is left to ring down.
- What the driver believes [when the sensor fails](#when-the-sensor-fails), and the harm that a
  brief fault can do on the default motor.
- What a calibration finds, on the simulator: springs from 100 to 300 Hz, quality factors from 10 to
  40 and 0.5 to 1.6 newtons an amp, with the resonance within 2%, the voltage within 10% and the
  rise time within 20%. Also that dropouts, spikes and a stuck sensor don't skew it, when it ends as
  `:limited` or `:not_found`, and how well the weight is braked afterwards.
- That the estimate does move, and by the right amount, that the driver goes idle, and recovery
  from broken sensors and from stalls.
- That an expired, outranked or weaker click changes no sample that's sent, if the driver has room.
- Which of the lowest effects a full driver gives up, and the order of the reports.
- The pulse's shape, against a plain version, and that the coil floats in between. The claims count
  `:apply(0)` as sending nothing too.
- That every drive, report and estimate is exactly that of the untuned driver in
  [tests/plain.tests](tests/plain.tests), on the busy phone and for random motors and calls, as long
  as the driver isn't asked to calibrate.

## What's checked at run time
`step` requires that `now` is at least the driver's `next_tick`, and each argument has to be in its
type's range. Where your compiler can't prove those, it tests them at your call, and a failed test
panics.
