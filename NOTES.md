# Notes

## Open questions
- **Does a doubtful substitution freeze the whole lineup?** We hold only that substitution, and any
  that depend on it. Other substitutions go on, so that one doubt doesn't make the rest wrong too.
- **Do baskets and substitutions in restored time stay, as fouls do?** We keep them. A rewind
  changes the clock and nothing else.
- **Should the referee be able to strike a basket or a foul?** The spec gives no way to, so there's
  none, and one that's entered by mistake stays in the record.
- **Should a stop that gives back a lot of time need the referee?** The server can't tell a stop that
  was delayed from one with a wrong time, so it trusts the stamp, and records no rewind (rule 4).

## What must always hold
1. An event counts once, however often I resend it, and once it's acknowledged it's never lost.
2. If my console skips a number, it's asked for that number, and none of its later events apply first.
3. A rewind corrects the clock, and every recorded foul stays, even one in the restored time.
4. Within a period, only the referee's rewind sets the clock to more than it had at its latest start
   or stop, and every rewind is in the record. A stop keeps its own time, so any console's stop can
   give back time that has run since the latest start, even once the clock shows 0:00. No clock
   event that a scorer stamped before a rewind changes the clock after it.
5. A doubtful substitution leaves the lineup as it was, until the referee rules on it.
6. Once its starters are named, a team has five different players on court.
7. A play that two scorers report counts once, and two plays that one scorer reports count twice.

## Other rules
- A substitution that fits is made on its first report. If another console then disagrees about who
  left, it's taken back and held, along with any later one that no longer fits or that overlaps one
  of those, even a ruled one.
- A substitution is also held if its entering player is already on court, or the team has no starters.
- It's held as `player_in_doubt` if it overlaps any account of a held one: both take the same player
  off, or bring the same one on. So a scorer who enters a held substitution again gets another held one.
- Neither a third scorer nor a later change of lineup settles a held substitution.
- A ruling may name any two players, and has to fit the lineup as it is when the ruling arrives.
- After a ruling, an account of that substitution that the referee hadn't seen is a new substitution.
- When scorers differ on a basket's player or its worth, the first report counts. The record has both.
- A report that could be several plays joins one with the same details, or else the oldest.
- Baskets and fouls count whoever is on court, and the foul counts are for the whole game.
- A team's first starters stand. A wrong one is corrected by a substitution.
- The referee's console can send anything that a scorer's can, and its rewind can be stale too.
- A running clock counts from when its start reached the server, so a late start leaves it behind
  until the next stop. It follows the machine's clock, and runs on while the server is down.
- A scorer who misses a rewind stamps plays with the old version. In the restored time, those aren't
  merged with other scorers' reports of the second run through it.
- A console may have several connections at once, which share its numbers.
