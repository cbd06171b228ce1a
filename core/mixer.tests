import ./effect { Outcome }
import ./envelope { Segment }

const rate = 8000
const ms = 8

fn buzz(id: Int, priority: u8, start_by_ms: Int, strength: Strength, length_ms: u32) -> Effect {
  segment = Segment { from: strength, to: strength, ms: length_ms }
  Effect { id, priority, start_by: start_by_ms * ms, envelope: [segment] }
}

fn Mixer.reports(edit self, now: Size) -> List<(Int, Outcome)> {
  var reports = List<(Int, Outcome)>()
  while @next_report(now) is some(report) { reports.push((report.id, report.outcome)) }
  reports
}

test "a tap takes over from a stronger rumble, which then comes back" {
  var mixer = Mixer(8, rate)
  expect mixer.add(buzz(1, 0, 0, 90, 100), 0) is none
  expect mixer.mix(0, is_still: false) == 90
  expect mixer.add(buzz(2, 5, 20, 30, 10), 1) is none
  expect mixer.mix(10 * ms, is_still: false) == 30
  expect mixer.mix(20 * ms, is_still: false) == 90
  expect mixer.mix(100 * ms, is_still: false) is none
  expect mixer.reports(100 * ms) == [(1, :cut_short), (2, :played)]
}

test "taps wait behind an alarm until they expire" {
  var mixer = Mixer(8, rate)
  for effect in [buzz(1, 0, 49, 100, 10), buzz(2, 0, 50, 70, 10), buzz(3, 9, 0, 40, 50)] {
    expect mixer.add(effect, 0) is none
  }

  expect mixer.mix(0, is_still: false) == 40
  expect mixer.mix(50 * ms, is_still: false) == 70
  expect mixer.mix(60 * ms, is_still: false) is none
  expect mixer.reports(60 * ms) == [(1, :dropped), (2, :played), (3, :played)]
}

test "a full mixer turns away an equal, and makes room for a higher priority" {
  var mixer = Mixer(1, rate)
  expect mixer.add(buzz(1, 0, 9, 10, 10), 0) is none
  expect mixer.mix(0, is_still: false) == 10
  expect mixer.add(buzz(2, 0, 9, 20, 10), 1) == Report { id: 2, outcome: :dropped }
  expect mixer.add(buzz(3, 1, 9, 30, 10), 1) == Report { id: 1, outcome: :cut_short }
  expect mixer.mix(1, is_still: false) == 30
}

// A rest of 1 ms, and then a tick that takes samples 8 to 15.
fn late_tick(id: Int, priority: u8, strength: Strength) -> Effect {
  tick = Segment { from: strength, to: strength, ms: 1 }
  Effect { id, priority, start_by: 0, envelope: [Segment { from: 0, to: 0, ms: 1 }, tick] }
}

// Its time is up at sample 16, and its tick has had no pulse.
fn owing_a_tick(capacity: Size) -> Mixer {
  var mixer = Mixer(capacity, rate)
  expect mixer.add(late_tick(1, 5, 70), 0) is none
  expect mixer.mix(0, is_still: false) == 0
  mixer
}

test "a last tick competes for one pulse at its own priority" {
  (priority, strength, felt, outcome) = each(
    (4, 100, 70, Outcome.played),
    (5, 30, 70, Outcome.played),
    (5, 90, 90, Outcome.played),
    (6, 10, 10, Outcome.cut_short),
  )

  var mixer = owing_a_tick(8)
  expect mixer.add(buzz(2, u8(priority), 9, strength, 10), 20) is none
  expect mixer.mix(24, is_still: false) == felt and mixer.reports(25) == [(1, outcome)]
  expect mixer.mix(48, is_still: false) == strength
}

test "until its last tick has a pulse, an effect has time left to lose" {
  var mixer = owing_a_tick(1)
  expect mixer.add(buzz(2, 5, 9, 10, 10), 20) == Report { id: 2, outcome: :dropped }
  match each("cancel", "stall", "rival") {
    "cancel" => mixer.cancel(1, 20)
    "stall" => mixer.stall(20, 24)
    else => {
      expect mixer.add(buzz(3, 6, 9, 10, 10), 20) == Report { id: 1, outcome: :cut_short }
      return
    }
  }

  expect mixer.mix(24, is_still: false) is none and mixer.reports(25) == [(1, :cut_short)]
}

test "a tick that a pulse has read doesn't get another" {
  var mixer = owing_a_tick(8)
  expect mixer.mix(each(8, 15), is_still: false) == 70
  if each(false, true) { mixer.cancel(1, 16) }
  expect mixer.mix(24, is_still: false) is none and mixer.reports(25) == [(1, :played)]
}

test "an expired effect isn't begun for its peak" {
  var mixer = Mixer(8, rate)
  expect mixer.add(late_tick(1, 5, 70), 0) is none
  expect mixer.mix(each(1, 12, 24), is_still: false) is none
    and mixer.reports(25) == [(1, :dropped)]
}

test "an effect that comes back is only owed the peaks after its first pulse" {
  var mixer = Mixer(8, rate)
  levels = [0, 0, 0, 90, 0, 0, 40, 0, 0, 0]
  envelope = List<Segment>.filled_by(10, at => Segment { from: levels[at], to: levels[at], ms: 1 })
  expect mixer.add(Effect { id: 1, start_by: 0, envelope }, 0) is none
  expect mixer.mix(0, is_still: false) == 0
  if each(false, true) {
    mixer.stall(1, 2 * ms)
  } else {
    expect mixer.add(buzz(2, 1, 2, 10, 1), 1) is none
    expect mixer.mix(2 * ms, is_still: false) == 10
  }

  expect mixer.mix(5 * ms, is_still: false) == 0
  expect mixer.mix(8 * ms, is_still: false) == 40
  expect mixer.mix(10 * ms, is_still: false) is none and mixer.reports(10 * ms).has((1, :cut_short))
}

// It lasts 10 ms, and has 50 to begin.
fn still_tap(id: Int, strength: Strength) -> Effect {
  Effect { ..buzz(id, 5, 50, strength, 10), still_start: true }
}

// A tap of 60 has been braked for at 3 ms, over a rumble of 90 that lasts for 100.
fn braking() -> Mixer {
  var mixer = Mixer(8, rate)
  expect mixer.add(buzz(1, 0, 0, 90, 100), 0) is none
  expect mixer.mix(0, is_still: true) == 90
  expect mixer.add(still_tap(2, 60), 1) is none
  expect mixer.mix(3 * ms, is_still: false) == 0
  mixer
}

test "a still start holds the motor until the weight is still, and then has all of its time" {
  var mixer = braking()
  expect mixer.add(buzz(3, 4, 50, 100, 10), 4 * ms) is none
  expect mixer.mix(20 * ms, is_still: false) == 0
  expect mixer.mix(30 * ms, is_still: true) == 60
  expect mixer.mix(39 * ms, is_still: false) == 60
  expect mixer.mix(40 * ms, is_still: false) == 100
  expect mixer.mix(50 * ms, is_still: false) == 90
  expect mixer.mix(100 * ms, is_still: false) is none
  expect mixer.reports(100 * ms) == [(1, :cut_short), (2, :played), (3, :played)]
}

test "a still start may begin on its deadline, and no later" {
  var mixer = braking()
  is_late = each(false, true)
  now = 50 * ms + Int(is_late)
  expect mixer.mix(now, is_still: true) == if is_late { 90 } else { 60 }
  expect mixer.reports(now) == if is_late { [(2, :dropped)] } else { [] }
}

test "an equal that begins ends a still start's wait, unless it asks for one too" {
  var mixer = braking()
  still_start = each(false, true)
  expect mixer.add(Effect { ..still_tap(3, 30), still_start }, 4 * ms) is none
  expect mixer.mix(6 * ms, is_still: false) == if still_start { 0 } else { 60 }
  expect mixer.mix(9 * ms, is_still: true) == 60
  expect mixer.mix(19 * ms, is_still: false) == 90
  expect mixer.reports(19 * ms) == [(2, :played), (3, :played)]
}

test "an equal that has expired doesn't end a still start's wait" {
  var mixer = braking()
  expect mixer.add(buzz(3, 5, 5, 30, 10), 4 * ms) is none
  expect mixer.mix(6 * ms, is_still: false) == 0 and mixer.reports(6 * ms) == [(3, :dropped)]
}

test "a still start joins an equal that had one, but brakes after an equal whose time is up" {
  var mixer = braking()
  expect mixer.mix(6 * ms, is_still: true) == 60
  expect mixer.add(still_tap(3, 80), 7 * ms) is none
  (now, felt) = each((16 * ms - 1, 80), (16 * ms, 0))
  expect mixer.mix(now, is_still: false) == felt
}

test "a still start joins an equal's last tick, and cuts off a lower one's" {
  (priority, felt, outcome) = each((5, 70, Outcome.played), (6, 0, Outcome.cut_short))
  var mixer = owing_a_tick(8)
  expect mixer.add(Effect { ..still_tap(2, 60), priority: u8(priority) }, 20) is none
  expect mixer.mix(24, is_still: false) == felt and mixer.reports(25) == [(1, outcome)]
}

test "once a higher priority is over, a still start is only braked for if it hadn't begun" {
  var mixer = braking()
  had_begun = each(false, true)
  expect mixer.mix(6 * ms, is_still: had_begun) == if had_begun { 60 } else { 0 }
  expect mixer.add(buzz(3, 9, 9, 100, 3), 7 * ms) is none
  expect mixer.mix(9 * ms, is_still: false) == 100
  expect mixer.mix(12 * ms, is_still: false) == if had_begun { 60 } else { 0 }
  expect mixer.mix(15 * ms, is_still: true) == 60
  expect mixer.mix(25 * ms, is_still: false) == 90
  expect mixer.reports(25 * ms).has((2, if had_begun { :cut_short } else { :played }))
}

// The model keeps a history of every effect, in milliseconds, and works out the rest from that.
type Few = u8 where it <= 3
data Wish { priority: Few, patience: Few, extra_ms: Few, strength: Strength }
type Call = add(Wish) | wait(Few) | mix(Few) | stall(Few) | cancel(Few) | collect

data History {
  id: Int,
  wish: Wish,
  deadline: Int,
  began: Int? = none,
  lost_time: Bool = false,
  is_over: Bool = false,
}

fn History.report(self) -> Report {
  outcome: Outcome = if @began is none {
    :dropped
  } else if @lost_time {
    :cut_short
  } else {
    :played
  }

  Report { id: @id, outcome }
}

fn History.has_time_left(self, now: Int) -> Bool {
  last = if @began is some(began) { began + @wish.extra_ms } else { @deadline }
  not @is_over and now <= last
}

fn History.lose_time(edit self, now: Int) {
  if @has_time_left(now) and @began is not none { @lost_time = true }
}

fn History.age(edit self, now: Int) { @is_over = not @has_time_left(now) }

fn model_mix(edit held: List<History>, now: Int) -> Strength? {
  for edit history in held { history.age(now) }
  live = held.filter(history => not history.is_over)
  winners = live.filter(one => live.all(other => other.wish.priority <= one.wish.priority))
  for edit history in held {
    if winners.any(winner => winner.id == history.id) {
      history.began = history.began else now
    } else {
      history.lose_time(now)
    }
  }

  winners.map(winner => winner.wish.strength).max()
}

fn model_evict(edit held: List<History>, now: Int) -> Report? {
  index = try (held.find_where(history => not history.has_time_left(now))
    else held.find_min_by(history => (history.wish.priority, -history.id)))
  held[index].lose_time(now)
  held.remove(index).report()
}

test "the mixer agrees with a plain model" (capacity: Few, calls: [Call]) {
  var mixer = Mixer(capacity, rate), held = List<History>(), now = 0, id = 0
  for call in calls {
    match call {
      :add(wish) => {
        id += 1
        deadline = now + wish.patience
        held.push(History { id, wish, deadline })
        evicted = if held.size > capacity { model_evict(edit held, now) } else { none }
        effect = buzz(id, wish.priority, deadline, wish.strength, 1 + wish.extra_ms)
        expect mixer.add(effect, now * ms) == evicted
      }
      :wait(wait) => now += wait
      :mix(wait) => {
        now += wait
        expect mixer.mix(now * ms, is_still: false) == model_mix(edit held, now)
      }
      :stall(wait) => {
        mixer.stall(now * ms, (now + wait) * ms)
        for edit history in held {
          history.lose_time(now)
          history.age(now + wait)
        }

        now += wait
      }
      :cancel(age) => {
        mixer.cancel(id - age, now * ms)
        for edit history in held {
          if history.id == id - age {
            history.lose_time(now)
            history.is_over = true
          }
        }
      }
      :collect => {
        ended = held.filter(history => history.is_over)
        expect mixer.reports(now * ms)
          == ended.map(history => (history.id, history.report().outcome))
        held.retain(history => not history.is_over)
      }
    }

    expect mixer.voices.map(voice => (voice.effect.id, voice.has_ended()))
      == held.map(history => (history.id, history.is_over))
  }
}
