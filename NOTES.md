# Notes

## Open questions
- **Does a doubtful substitution freeze the whole lineup?** We hold only that substitution, and any
  that depend on it. Other substitutions go on, so that one doubt doesn't make the rest wrong too.
- **Do baskets and substitutions in restored time stay, as fouls do?** We keep them. A rewind
  changes the clock and nothing else.
- **Should the referee be able to strike a basket or a foul?** The spec gives no way to, so there's
  none, and one that's entered by mistake stays in the record.

## What must always hold
1. An event counts once, however often I resend it, and once it's acknowledged it's never lost.
2. If my console skips a number, it's asked for that number, and none of its later events apply first.
3. A rewind corrects the clock, and every recorded foul stays, even one in the restored time.
4. Only the referee puts time back on the clock, and an event that arrives late never undoes that.
5. A doubtful substitution leaves the lineup as it was, until the referee rules on it.
6. Once its starters are named, a team has five different players on court.
7. A play that two scorers report counts once, and two plays that one scorer reports count twice.
