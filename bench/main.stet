// Times the driver alone, by replaying the sensor's readings from ten busy minutes of a phone.
// The argument is the number of replays, which is 30 by default.

import haptics { Drive, Driver, Millivolts, Report, Tick }
import ../simulator { Phone }
import ./load { Cue, minute, motor, samples_per_ms }

const length_ms = 10 * minute

// What came out of the driver. The checksums change with any drive or report, or with its time.
data Summary { drives: Int = 0, reports: Int = 0, outcomes: [Int; 3] = [0; 3] }

fn Summary.note(edit self, report: Report, ms: Int) {
  @reports = @reports *% 31 +% (3 * report.id + Int(report.outcome)) *% ms
  @outcomes[Int(report.outcome)] += 1
}

// Runs a new driver through the cues. `sensor` gives the reading after each drive.
fn run(cues: [Cue], sensor: fn(Tick, Drive) -> Millivolts) -> Summary {
  var driver = Driver(motor), summary = Summary {}, next_cue = 0
  var coil_mv: Millivolts = 0, total_mv = 0, checksum = 0
  for ms in 0..length_ms {
    while next_cue < cues.size and cues[next_cue].ms == ms {
      match cues[next_cue].request {
        :play(effect) => if driver.play(effect) is some(report) { summary.note(report, ms) }
        :cancel(id) => driver.cancel(id)
      }

      next_cue += 1
    }

    for now in ms * samples_per_ms..(ms + 1) * samples_per_ms {
      drive = driver.step(now, coil_mv)
      coil_mv = sensor(now, drive)
      total_mv = total_mv +% drive.millivolts()
      checksum = checksum +% total_mv
    }

    while driver.next_report() is some(report) { summary.note(report, ms) }
  }

  Summary { ..summary, drives: checksum }
}

fn main() {
  replays = Env.args().first()?.to_int() else 30
  cues = load.cues()

  var phone = Phone(motor.sample_rate), readings = List.filled(length_ms * samples_per_ms, i16(0))
  recorded = run(cues, (now, drive) => {
    if now % samples_per_ms == 0 { load.handle(edit phone, now / samples_per_ms) }
    coil_mv = phone.step(drive)
    readings[now] = i16(coil_mv)
    coil_mv
  })

  [played, cut_short, dropped] = recorded.outcomes
  Console.print("{played} played, {cut_short} cut short, {dropped} dropped")
  Console.print("checksums: {recorded.drives} {recorded.reports}")

  var times = List<Duration>(), total = 0s
  for _ in 0..replays {
    start = Clock.monotonic()
    replayed = run(cues, (now, _) => readings[now])
    elapsed = Clock.monotonic() - start
    if replayed != recorded { panic("a replay differed from the recording") }
    times.push(elapsed)
    total += elapsed
  }

  best = times.min() else return
  nanoseconds = best.float_seconds() * 1e9 / F64(readings.size)
  Log.line(
    "{replays} replays in {total.ms()} ms, and at best {nanoseconds.to_fixed(2)} ns a sample"
  )
}
