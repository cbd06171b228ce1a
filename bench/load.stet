// Ten busy minutes of a phone: four of typing, four of a game, and two of a ringtone with taps.

import haptics { Effect, Motor, Segment, hold, ramp }
import random { Rng }
import ../simulator { Grip, Phone }

pub const motor = Motor {}
pub const samples_per_ms = motor.sample_rate / 1000
pub const minute = 60_000

pub type Request = play(Effect) | cancel(Int)

// What the phone asks of its driver at the start of a millisecond.
pub data Cue { ms: Int, request: Request }

// The cues in order. Tests pass a smaller `tenth`, for the same load in miniature.
pub fn cues(tenth: Int = minute) -> List<Cue> {
  var script = Script { rng: random.new(1) }
  script.tap_keys(0, 4 * tenth, 125)
  script.play_game(4 * tenth, 8 * tenth)
  script.ring(8 * tenth, 2 * tenth)
  script.tap_keys(8 * tenth, 10 * tenth, 500)
  script.cues.sort_by_int(cue => cue.ms)
  take script.cues
}

// The grip shifts every few seconds, and the air warms from 15 to 45 °C.
pub fn handle(edit phone: Phone, ms: Int, tenth: Int = minute) {
  phone.grip = Grip.of(0.5 + 0.5 * (F64(ms) / 1500.0).sin()) else panic("a sine is within 1")
  phone.air_celsius = 15.0 + 3.0 * F64(ms) / F64(tenth)
}

type Script { rng: Rng, cues: List<Cue> = [] }

// Returns the effect's id.
fn Script.play(
  edit self,
  ms: Int,
  priority: u8,
  patience_ms: Int,
  take envelope: List<Segment>,
) -> Int {
  id = @cues.size
  effect = Effect { id, priority, start_by: (ms + patience_ms) * samples_per_ms, envelope }
  @cues.push(Cue { ms, request: :play(effect) })
  id
}

// One tap in each period, and not on a steady beat.
fn Script.tap_keys(edit self, from_ms: Int, to_ms: Int, period_ms: Int) {
  for ms in from_ms..to_ms by period_ms {
    _ = @play(ms + @rng.below(period_ms / 2), 5, 20, [hold(100, 10)])
  }
}

// The higher a game's effect ranks, the rarer and shorter it is.
table Kind | priority: u8 | percent: F64 | shortest_ms: Int | longest_ms: Int {
  rumble   | 0            | 64.0         | 300              | 500
  scrape   | 1            | 18.0         | 50               | 300
  blast    | 2            | 10.0         | 20               | 150
  impact   | 3            | 8.0          | 10               | 40
}

// Thirty effects a second, which keeps 4 to 16 held for over 99% of the time. One in ten is
// canceled, and some expire behind a higher priority.
fn Script.play_game(edit self, from_ms: Int, to_ms: Int) {
  shares = Kind.all.map(kind => kind.percent)
  for count in 0..(to_ms - from_ms) * 30 / 1000 {
    ms = from_ms + count * 1000 / 30
    kind = Kind.all[@rng.weighted(shares) else panic("the shares are positive")]
    length_ms = @rng.between(kind.shortest_ms, kind.longest_ms)
    envelope = @envelope(@rng.between(1, 8), length_ms)
    id = @play(ms, kind.priority, @rng.between(100, 400), envelope)
    if @rng.chance(0.1) {
      @cues.push(Cue { ms: ms + @rng.below(length_ms), request: :cancel(id) })
    }
  }
}

fn Script.ring(edit self, ms: Int, length_ms: Int) {
  _ = @play(ms, 4, 20, @envelope(200, length_ms))
}

// Holds and ramps, about as many of each, that share a length between them.
fn Script.envelope(edit self, segments: Int, length_ms: Int) -> List<Segment> {
  List.filled_by(segments, index => {
    ms = u32((index + 1) * length_ms / segments - index * length_ms / segments)
    from = @rng.between(0, 100)
    if @rng.chance(0.5) { hold(from, ms) } else { ramp(from, @rng.between(0, 100), ms) }
  })
}
