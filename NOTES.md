# Notes

README.md gives the protocol and most of the game's rules, and explains the words that are used here.

## What must always hold
1. An event counts once, however often I resend it, and once it's acknowledged it's never lost.
2. If my console skips a number, it's asked for that number, and none of its later events apply first.
3. A rewind corrects the clock, and is in the record for good. Even one into the period before changes no
   play, score or lineup, so every foul, basket and substitution in the restored time stays. No clock event
   that a scorer stamped before a rewind changes the clock after it.
4. Only the referee's rewind sets the clock to more than it had at its latest start or stop in that
   period, or takes the game back a period. Once a period's clock has been started, the game is never in
   an earlier one again.
5. Once its starters are named, a team has five different players on court.
6. A doubtful substitution leaves the lineup as it was, until the referee rules on it, and no scorer can
   make it by entering it again. No new substitution is made that overlaps a made one at the same moment,
   unless its console has reported that one.
7. A play that two scorers report counts once, and two plays that one scorer reports count twice, unless
   the referee strikes one. My console's first report at a play's moment never adds a play if it's just
   what the referee said, in a ruling or a `CORRECT` that still stands.
8. The score and the fouls are always the sums of the plays as they count now, and the sheet adds up to
   them, by player and by period.
9. Only the referee's correction changes what a recorded basket or foul counts for, or clears its query. A
   correction loses no report, touches no lineup, clock or other play, and is in the record for good.
10. No new substitution and no ruling brings on a player who has fouled out, which is one for whom five or
    more fouls count when that event applies. Later fouls never undo a substitution. Such a player is back
    in the lineup if the substitution that took them off is taken back.
11. The `OUT` lines name just the players who have five or more fouls on the sheet, with the same counts.

## Other rules

**Consoles**
- A console may have several connections at once, which share its numbers.
- The referee's console can send anything that a scorer's can.

**The clock**
- A running clock counts from when its start reached the server, so a late start leaves it behind until
  the next stop. It follows the machine's clock, and runs on while the server is down.
- A stamp with just a rewind's time and version is at the same moment as nearby stamps from either run.
- A play that's stamped in a period that was only set up keeps that stamp when the game goes back. Another
  console's report can still join it, even after the period is set up afresh.

**Baskets and fouls**
- They count whoever is on court, and a team's fouls are counted over the whole game.
- When a report could be several plays, the details that it goes by include the team.
- A struck play is queried too if a report with new details joins it, and it stays struck.
- A `CORRECT` may make a free throw a field goal, or the reverse, and may name any player. It replaces any
  earlier one, which is forgotten except in the record. Its stamp never moves the play to another period.

**Substitutions**
- Whether a substitution or a ruling fits goes by the lineup when it arrives. So a late `SUB 12 13` stamped
  9:00 is made, even if 12 only came on at 8:00.
- Each held substitution needs its own ruling, even a scorer's correction of its own slip. One that's held
  as `fouled_out` keeps that reason when a foul is struck, though a ruling can then make it.
- A report that joins a substitution isn't a new one, so it's never held for the entering player's fouls.
- A ruling may name any two players, and can make an `other_account` as well as the substitution that it
  overlaps. It can't bring on one who has fouled out, even to confirm a substitution from before the fifth
  foul.
- A dispute can take back a later substitution that was ruled, and that ruling is then forgotten. So a late
  report of it is a new substitution, if the first report named another entering player.
- A dismissal gives no details, so a report that could be several plays goes by how the dismissed one was
  first reported.
- A wrong starter is put right by a substitution.

**Games that older builds saved**
- One that was saved before a rewind could name its period can't go back one until its next `PERIOD`.
  That's refused as `range`. If its latest change was a stop with no time run off, a rewind that crosses
  that stop is refused as `stale`, and not as `range`.
- In one that was saved before a stamp could stand for two times, the rewinds and periods that were set
  then stand for no second time, and its reports stay in the run that they were given.
