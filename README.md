# haptics
A driver for a phone's vibration motor, which makes short, sharp clicks. It pauses the drive around
each zero crossing of the coil's own voltage. From the crossing it learns the spring's resonance and
how hard the weight is swinging, and sizes the next pulse to match: far above the steady voltage to
start, and in opposite phase to stop.

On the simulated motor that comes with it, a tap is at full strength in 9 ms and has stopped by
18 ms. Without the brake, it rings for over 100 ms.

## Using it
Add the package with `stet add PATH phone/haptics`, where PATH is this folder.

```stet
import phone/haptics { Driver, Effect, Millivolts, Motor, hold }
import phone/haptics/simulator { Phone }

fn main() {
  motor = Motor {}  // The defaults suit the simulator, at 24 samples a millisecond.
  var driver = Driver(motor), phone = Phone(motor.sample_rate)
  phone.grip = 1.0

  // Full strength for 10 ms, unless it can't begin in the first 20 ms.
  tap = Effect { id: 1, priority: 5, start_by: 480, envelope: [hold(100, 10)] }
  if driver.play(tap) is some(report) { Console.print("{report.id} was {report.outcome}") }

  var now = 0, coil_mv: Millivolts = 0
  while not driver.is_idle() {
    drive = driver.step(now, coil_mv)
    coil_mv = phone.step(drive)  // On hardware, set the amplifier and read the sensor.
    now += 1
  }

  while driver.next_report() is some(report) { Console.print("{report.id} was {report.outcome}") }
  Console.print("resonance: about {driver.resonance_millihertz() / 1000} Hz")
}
```

| Call | What it does |
|-|-|
| `Driver(motor, max_effects: 16)` | Makes a driver. [core/motor.stet](core/motor.stet) explains the figures, which you must set for a real motor. It fails if they leave no time to hear a crossing. |
| `hold(strength, ms)`, `ramp(from, to, ms)` | Make the segments of an envelope. A strength is from 0 to 100. |
| `play(effect)` | Queues an effect. If the driver is full, it returns the report of the effect that had to go. A busy motor can take a cycle to begin, so set `start_by` at least that far ahead. |
| `step(now, coil_mv)` | Returns `:apply(mv)` or `:float`, for that one sample only. `now` counts samples, and must rise with each call. |
| `next_report()` | Hands over an effect that has ended, as `:played`, `:cut_short` or `:dropped`. |
| `cancel(id)` | Ends an effect early. |
| `is_idle()` | Says that you can stop stepping until the next `play`. Keep counting `now` meanwhile. |
| `resonance_millihertz()` | Returns the estimate of the resonance. |

`stet build demo/main.stet -o tmp/demo && tmp/demo` draws a click, follows the resonance through heat
and grip, and lets effects compete.

## Speed
Most samples take a few integer comparisons, inlined into your loop, and those on a pulse's edges
take two multiplications too. Mixing and dividing happen once in a half cycle, and the effects are
only ranked again when one comes, goes or expires. `play` adds up the envelope's length.

`stet build bench/main.stet -o tmp/bench && tmp/bench` replays ten busy minutes of a phone 30 times.
On a shared 2 GHz Xeon that took 1.5 s, or about 3.4 ns a sample. bench/odd.stet times a single tap,
broken sensors, lost samples and 500 effects at once.

A driver takes about 440 bytes, and 2 KB more to hold sixteen effects, besides their envelopes.

## What's proved
These hold for any motor, sensor readings and series of calls ([proved.stet](proved.stet), and the
claims in haptics.stet and core/):
- The drive never exceeds `max_mv`.
- Over any stretch of time, its squared voltage adds up to no more than that of `continuous_mv`
  throughout, plus `overdrive_ms` at `max_mv`. This counts the coil as floating in skipped samples.
- The frequency estimate only moves when the voltage is heard to change sides, clear of the noise.
- Every effect has either been reported once, or is still held for its one report. That each one
  does end, and with the right outcome, is only tested.
- No effect begins after its `start_by`, and a resting driver that has only expired effects never
  drives the coil.
- The strength that the mixer picks is that of a playing effect which nothing outranks.
- `step` has no endless loop, and never allocates or frees memory. `play` and `next_report` may.

## What's only tested
- How it feels, on the simulator: sharp clicks from -20 to 85 °C at any grip, the resonance found to
  1%, and envelopes followed. It has never run on a real motor.
- That a crossing lost under a pulse or in a sensor dropout doesn't spoil the next one's timing, and
  recovery from broken sensors and from stalls.
- The mixer, the envelope and the pulse's shape, each against a plain version.
- That every drive, report and estimate is exactly that of the untuned driver in
  [tests/plain.tests](tests/plain.tests), on the busy phone and for random motors and calls.

That `now` rises is checked at run time, as is some of the arithmetic for overflow. A failed check
panics.
