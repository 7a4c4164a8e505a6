# Notes

## Open questions
- Should a ruling still draw late reports once it has been taken back? A dispute of an earlier
  substitution can hold a ruled one again, and its ruling is then forgotten, as an earlier `CORRECT` is.
  Rule 14 is taken to mean a ruling or a `CORRECT` that still stands. So a late report of the forgotten
  ruling is a new substitution if the first report named another entering player.

## What must always hold
1. An event counts once, however often I resend it, and once it's acknowledged it's never lost.
2. If my console skips a number, it's asked for that number, and none of its later events apply first.
3. A rewind corrects the clock. Even one into the period before changes no play, score or lineup, so
   every recorded foul stays, and the rewind is in the record for good.
4. Within a period, only the referee's rewind sets the clock to more than it had at its latest start
   or stop. A stop keeps its own time, so any console's stop can give back time that has run since
   the latest start, even once the clock shows 0:00. No clock event that a scorer stamped before a
   rewind changes the clock after it.
5. A doubtful substitution leaves the lineup as it was, until the referee rules on it. No scorer can
   make it by entering it again.
6. Once its starters are named, a team has five different players on court.
7. A play that two scorers report counts once, and two plays that one scorer reports count twice,
   unless the referee strikes one.
8. Only the referee's rewind takes the game back a period, and never once the later period's clock
   has been started.
9. The score and the fouls are always the sums of the plays as they count now, and the sheet adds up
   to them, by player and by period.
10. Only the referee's correction changes what a recorded basket or foul counts for, or clears its
    query. A rewind never does, and nor does a report that joins it.
11. A correction loses no report, touches no lineup, clock or other play, and is in the record for good.
12. No new substitution and no ruling brings on a player who has fouled out, which is one for whom five
    or more fouls count when that event applies. Later fouls never undo a substitution. Such a player is
    back in the lineup if the substitution that took them off is taken back.
13. The `OUT` lines name just the players who have five or more fouls on the sheet, with the same counts.
14. My console's first report at a play's moment, if it's just what the referee ruled or corrected, never
    adds a play.
15. No new substitution is made that overlaps a made one at the same moment, unless its console has
    reported that one.

## Other rules
- A doubt doesn't freeze the whole lineup. Only that substitution is held, with any that depend on it
  or overlap it.
- Whether a substitution or a ruling fits goes by the lineup when it arrives. So a late `SUB 12 13`
  stamped 9:00 is made, even if 12 only came on at 8:00.
- When consoles differ on who entered, the first report is made, and the second is held, however late
  it arrives. A ruling can still make the second as well, if it fits.
- Two substitutions overlap if both take the same player off, or bring the same one on.
- A substitution that fits is made on its first report. If another console then disagrees about who
  left, it's taken back and held. So is each later one, even a ruled one, that no longer fits, or
  overlaps either account or another that's taken back.
- A substitution is also held if its entering player is already on court, or the team has no starters.
- One that overlaps any account of a held one is held as `player_in_doubt`, even a scorer's correction
  of its own slip. Each needs its own ruling.
- Neither a third scorer, a later change of lineup nor a correction settles a held substitution. One
  that's held as `fouled_out` keeps that reason when a foul is struck, though a ruling can then make it.
- A ruling may name any two players, and has to fit the lineup as it is when the ruling arrives. It
  can't bring on one who has fouled out, even to confirm a substitution from before the fifth foul.
- A report that joins a substitution isn't a new one, so it's never held for the entering player's fouls.
- After a ruling, an account of that substitution that differs from the ruling and from every earlier
  report is a new substitution.
- When scorers differ on a basket's player or its worth, the first report counts until the referee
  corrects it. The record has both.
- When a report could be several plays, the details that it goes by include the team. A dismissal gives no
  details, so a dismissed substitution stands as it was first reported.
- Baskets and fouls count whoever is on court, and the foul counts are for the whole game.
- A strike doesn't forget the play's latest `CORRECT`, so late reports still join it that way. An
  earlier `CORRECT` is forgotten, except in the record.
- A struck play is queried too if a report with new details joins it, and it stays struck.
- A `CORRECT` may make a free throw a field goal, or the reverse, and may name any player.
- A correction's stamp is only recorded. It's never checked, and never moves a play to another period.
- Baskets and substitutions in restored time stay, as fouls do.
- A stop's stamp is trusted, and the time that a stop gives back isn't recorded as a rewind.
- A stamp with just a rewind's time and version is at the same moment as nearby stamps from either run.
- A console that missed a rewind, even the referee's, is taken to mean the first run through that time.
- A console with a valid token is taken not to be hostile.
- A team's first starters stand. A wrong one is corrected by a substitution.
- The referee's console can send anything that a scorer's can, and its rewind can be stale too.
- After going back a period, the referee can't go back another, since that one has been started.
- A play that's stamped in a period that was set up keeps that stamp when the game goes back. Another
  console's report can still join it, even after the period is set up afresh.
- A game that was saved before a rewind could name its period can't go back one until its next
  `PERIOD`. That's refused as `range`. If its latest change was a stop with no time run off, a rewind
  that crosses that stop is refused as `stale`, and not as `range`.
- In a game that an older build saved, the rewinds and periods that it set stand for no second time, and
  its reports stay in the run that it gave them.
- A running clock counts from when its start reached the server, so a late start leaves it behind
  until the next stop. It follows the machine's clock, and runs on while the server is down.
- A console may have several connections at once, which share its numbers.
