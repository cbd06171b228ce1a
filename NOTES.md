# Notes

## Open questions
- **What does "merged by priority" do to the loser?** Here the highest priority has the motor, and
  equals play together at the strongest of their strengths. An effect that is outranked after it
  began runs on in silence and comes back if it has time left, so a tap doesn't kill a ringtone.
  It is reported as cut short, since part of it was lost.
- **What is the heat budget?** SPEC.md gives no figures. Here it is a voltage that the coil can
  take for ever, plus a reserve for overdrive, and the caller gives both.
- **When does a click expire?** Here the caller gives each effect the last sample at which it may
  begin. One that begins in time may finish after that.

## Rules that must always hold
1. The coil never gets more than its highest voltage.
2. The coil never gets more heat than its budget, over any stretch of time.
3. A missing zero crossing leaves the frequency estimate unchanged.
4. Every effect is reported exactly once, as played, cut short or dropped.
5. An expired click is never played late.
6. An effect is never felt over one of higher priority.
7. A click stops sharply, however warm the phone is and however it is held.
