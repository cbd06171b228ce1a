import ./envelope { Segment }

const rate = 8000

// This lasts for 80 samples.
fn fade(start_by: Tick) -> Voice {
  envelope = [Segment { from: 100, to: 0, ms: 10 }]
  Voice(Effect { id: 7, start_by, envelope }, Stopwatch(rate))
}

test "an effect that starts on its deadline is played from its beginning to its end" {
  var voice = fade(500)
  voice.catch_up(500)
  voice.start(500)
  expect voice.advance(500) == 100
  voice.catch_up(579)
  expect voice.advance(579) == 1
  voice.catch_up(each(580, 1 << 52))
  expect voice.has_ended() and voice.report(580) == Report { id: 7, outcome: :played }
}

test "an effect that is one sample late is dropped" {
  var voice = fade(500)
  voice.start(501)
  voice.catch_up(501)
  expect voice.state == :ended(:dropped)
}

test "an interruption only counts once the effect has begun" {
  var voice = fade(0)
  voice.interrupt()
  voice.start(0)
  is_interrupted = each(false, true)
  if is_interrupted { voice.interrupt() }
  voice.catch_up(80)
  expect voice.state == :ended(if is_interrupted { :cut_short } else { :played })
}

test "stopping drops a waiting effect, cuts a playing one short, and leaves a played one" {
  (steps, outcome) = each((0, Outcome.dropped), (1, Outcome.cut_short), (2, Outcome.played))
  var voice = fade(0)
  if steps >= 1 { voice.start(0) }
  if steps >= 2 and each(false, true) { voice.catch_up(80) }
  voice.stop(if steps >= 2 { 80 } else { 79 })
  expect voice.state == :ended(outcome)
}
