# Notes

## Open questions
- **Does a doubtful substitution freeze the whole lineup?** We hold only that substitution, and any
  that depend on it or overlap it. Others go on, so that one doubt doesn't make the rest wrong too.
- **Should a substitution be judged by the lineup at its own time?** We use the lineup when it arrives.
  So a late `SUB 12 13` stamped 9:00 is made, even if 12 only came on at 8:00. A ruling is judged that
  way too, so it's refused if its departing player left before the account that names them arrived.
- **Is a substitution doubtful if consoles disagree about who entered?** The spec names only who left.
  We make the first report, and hold the second, whose departing player is then off court.
- **Do baskets and substitutions in restored time stay, as fouls do?** We keep them. A rewind
  changes the clock and nothing else.
- **Should the referee be able to strike a basket or a foul?** The spec gives no way to, so there's
  none, and one that's entered by mistake stays in the record.
- **Should a stop that gives back a lot of time need the referee?** The server can't tell a stop that
  was delayed from one with a wrong time, so it trusts the stamp, and records no rewind (rule 4).
- **Should the referee be able to go back to the last period?** We don't allow it. Any console's
  `PERIOD` that's stamped 0:00 ends a running period for good, whatever the server's clock shows.
- **Should a rewind win over a scorer's stop that arrives just before it?** We refuse the rewind as
  `stale`, and the referee has to send another. Otherwise a delayed rewind could undo real play.
- **Should the referee judge a play from a console that missed a rewind?** We take its old version to
  mean the first run through the restored time. So a play from the second run counts twice if another
  console reports it, or is lost in a like one from the first. That goes for the referee's console too.
- **May a console with a valid token be hostile?** We take it not to be. One that has thousands of
  plays wait behind a skipped number, all stamped with one time, stalls every console when they apply:
  for 30 s if four others have done the same. A limit on waiting events would shorten that.

## What must always hold
1. An event counts once, however often I resend it, and once it's acknowledged it's never lost.
2. If my console skips a number, it's asked for that number, and none of its later events apply first.
3. A rewind corrects the clock, and every recorded foul stays, even one in the restored time.
4. Within a period, only the referee's rewind sets the clock to more than it had at its latest start
   or stop, and every rewind is in the record. A stop keeps its own time, so any console's stop can
   give back time that has run since the latest start, even once the clock shows 0:00. No clock
   event that a scorer stamped before a rewind changes the clock after it.
5. A doubtful substitution leaves the lineup as it was, until the referee rules on it. No scorer can
   make it by entering it again.
6. Once its starters are named, a team has five different players on court.
7. A play that two scorers report counts once, and two plays that one scorer reports count twice.

## Other rules
- Two substitutions overlap if both take the same player off, or bring the same one on.
- A substitution that fits is made on its first report. If another console then disagrees about who
  left, it's taken back and held. So is each later one, even a ruled one, that no longer fits, or
  overlaps either account or another that's taken back.
- A substitution is also held if its entering player is already on court, or the team has no starters.
- One that overlaps any account of a held one is held as `player_in_doubt`, even a scorer's correction
  of its own slip. Each needs its own ruling.
- Neither a third scorer nor a later change of lineup settles a held substitution.
- A ruling may name any two players, and has to fit the lineup as it is when the ruling arrives.
- After a ruling, an account of that substitution that differs from the ruling and from every earlier
  report is a new substitution.
- When scorers differ on a basket's player or its worth, the first report counts. The record has both.
- A report that could be several plays joins one with the same details, or else the oldest.
- Baskets and fouls count whoever is on court, and the foul counts are for the whole game.
- A team's first starters stand. A wrong one is corrected by a substitution.
- The referee's console can send anything that a scorer's can, and its rewind can be stale too.
- A running clock counts from when its start reached the server, so a late start leaves it behind
  until the next stop. It follows the machine's clock, and runs on while the server is down.
- A console may have several connections at once, which share its numbers.
