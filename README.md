# Courtside

Courtside keeps the record of a basketball game while several people score it at once. Each scorer and the
referee has a console, which connects to this server over TCP and reports what happens as lines of text.
The server merges those reports into one record, so that a play counts once however many scorers saw it,
and it sends every console the clock, the score and the players on court.

When the scorers disagree about a substitution, the server holds it until the referee rules. The referee
can also rewind the clock to restore time that ran off by mistake, and can correct baskets and fouls.

This page shows [how to run it](#running-it), [a short game](#a-short-game) and
[what you can rely on](#what-you-can-rely-on). After those come [the protocol](#the-protocol),
[the finer rules](#the-finer-rules), [the limits](#limits), [the proofs and tests in
full](#whats-proved-in-full) and [a map of the code](#where-the-code-is).

## Running it

Build the server, and start it with a token for each console:

    stet build
    export TOKENS=referee:referee-0123456789abcdef,ann:ann-0123456789abcdef,bo:bo-0123456789abcdef
    DATA=data tmp/main --listen 127.0.0.1:9000

TOKENS gives each console a name, of letters and digits, and a token. The one named `referee` is the
referee's. Make real tokens from 16 random bytes, and use a network that you trust, since nothing is
encrypted. DATA is the folder for one game, so use a new one for the next. A game that an older build
saved opens in this one, but that build may refuse it afterwards, so keep a copy if you may need to go back.

## A short game

Here ann and bo keep score, and the referee has a third console. Give each its own terminal, connect it with
`nc 127.0.0.1 9000` when its turn comes, and send its `HELLO` within ten seconds. Type what follows `ann>` in
ann's terminal, and so on. The lines below each are the answer there. The other consoles are also sent each
new `STATE` and `HELD` line.

ann signs in, names the home team's starters and sets up the first period. Each of her events begins with its
number, and then what her clock showed: the period, the time left and the clock's version.

    ann> HELLO ann-0123456789abcdef
    WELCOME ann next 1
    STATE p0 0:00.0 v0 stopped score 0-0 fouls 0-0 home - away - held 0
    ann> 1 p0 0:00 v0 STARTERS home 4,5,6,7,8
    ACK 1 done
    STATE p0 0:00.0 v0 stopped score 0-0 fouls 0-0 home 4,5,6,7,8 away - held 0
    ann> 2 p0 0:00 v0 PERIOD 10:00
    ACK 2 done
    STATE p1 10:00.0 v1 stopped score 0-0 fouls 0-0 home 4,5,6,7,8 away - held 0

She starts the clock, and stops it at 9:40. Say that the start, her event 3, is lost on the way. The server
asks for it, and then applies both in order.

    ann> 4 p1 9:40 v1 STOP
    WAIT 4
    RESEND 3
    ann> 3 p1 10:00 v1 START
    ACK 3 done
    ACK 4 done
    STATE p1 9:40.0 v3 stopped score 0-0 fouls 0-0 home 4,5,6,7,8 away - held 0

Both scorers report a foul by home's number 4, a second apart. It counts once, as play 1.

    ann> 5 p1 9:40 v3 FOUL home 4
    ACK 5 recorded 1
    STATE p1 9:40.0 v3 stopped score 0-0 fouls 1-0 home 4,5,6,7,8 away - held 0
    bo> HELLO bo-0123456789abcdef
    WELCOME bo next 1
    STATE p1 9:40.0 v3 stopped score 0-0 fouls 1-0 home 4,5,6,7,8 away - held 0
    bo> 1 p1 9:41 v3 FOUL home 4
    ACK 1 merged 1
    STATE p1 9:40.0 v3 stopped score 0-0 fouls 1-0 home 4,5,6,7,8 away - held 0

The clock should have stopped five seconds sooner, so the referee rewinds it. The foul stays.

    referee> HELLO referee-0123456789abcdef
    WELCOME referee next 1
    STATE p1 9:40.0 v3 stopped score 0-0 fouls 1-0 home 4,5,6,7,8 away - held 0
    referee> 1 p1 9:40 v3 REWIND 9:45
    ACK 1 done
    STATE p1 9:45.0 v4 stopped score 0-0 fouls 1-0 home 4,5,6,7,8 away - held 0

Number 12 comes on. ann says that 4 left, and bo says that it was 5. So the lineup goes back to what it was,
and play 2 is held.

    ann> 6 p1 9:45 v4 SUB home 4 12
    ACK 6 recorded 2
    STATE p1 9:45.0 v4 stopped score 0-0 fouls 1-0 home 12,5,6,7,8 away - held 0
    bo> 2 p1 9:45 v4 SUB home 5 12
    ACK 2 held 2
    STATE p1 9:45.0 v4 stopped score 0-0 fouls 1-0 home 4,5,6,7,8 away - held 1
    HELD 2 home held disagreement | ann p1 9:45.0 v4 SUB 4 12 | bo p1 9:45.0 v4 SUB 5 12

The referee rules that 5 left, and then reads the record.

    referee> 2 p1 9:45 v4 RULE 2 5 12
    ACK 2 done
    STATE p1 9:45.0 v4 stopped score 0-0 fouls 1-0 home 4,12,6,7,8 away - held 0
    referee> RECORD
    PLAY 1 home counted | ann p1 9:40.0 v3 FOUL 4 | bo p1 9:41.0 v3 FOUL 4
    PLAY 2 home ruled 5 12 | ann p1 9:45.0 v4 SUB 4 12 | bo p1 9:45.0 v4 SUB 5 12
    REWIND p1 9:45.0 v4 from 9:40.0
    END

## What you can rely on

These are the main things that are proved, for any events that the consoles send:
- A resent event counts once. If a console skips a number, its later events wait until that one arrives.
- Only the referee can rewind the clock, and a rewind changes no play, score or lineup.
- A report joins a recorded play if [the rule for the same play](#the-same-play) says so, and is otherwise a
  new play. No report is refused or dropped from the record.
- The score and the fouls are the sums of the recorded plays. Only the referee can change what a recorded
  basket or foul counts for.
- A team with starters has five different players on court. A new substitution is held if its departing
  player isn't on court, and so is one with no ruling whose reports disagree about who left. A held one
  doesn't count toward the lineup, and only the referee can release it.
- No new substitution and no ruling brings on a player who has five fouls.
- A connection reads nothing of the game until its token has been accepted.

These are only tested:
- The protocol's lines are read and written correctly, and every console is sent the scoreboard.
- The rule for the same play recovers the game that was really played. [The limits](#limits) say when it
  doesn't.
- An acknowledged event survives a crash or a disk fault, and games that older builds saved still open.

`stet prove --thorough` checks the proofs, and `stet test --thorough --scripts` runs the tests.

## The protocol

Each message is a line. A console sends `HELLO token` within ten seconds, and after that `RECORD`,
`SHEET` or events. An event is `number stamp action`, as in `12 p2 4:58.3 v17 FOUL home 23`.

- The **number** counts that console's events, from 1 to 5,000.
- The **stamp** is what the console's clock showed when the event happened: the period, the time
  left, and the clock's version from the latest `STATE`. A resent event keeps its stamp.
- A team is `home` or `away`, and a player is a shirt number of one or two digits.

| Action | Meaning |
|-|-|
| `PERIOD length` | The next period is ready to start. This one has to have run out, by the stamp if the clock wasn't stopped. |
| `START`, `STOP` | The clock starts, or stops at the stamp's time, but at no more than it started from. |
| `STARTERS team a,b,c,d,e` | These five start the game. |
| `BASKET team player points` | The player scored 1, 2 or 3. |
| `FOUL team player` | The player fouled. |
| `SUB team leaving entering` | One player replaces another. |
| `REWIND time` | Referee only. The clock goes back to that time in this period, and stops. |
| `REWIND period time` | The same, as in `REWIND p1 0:01.5`, in this period or the one before. |
| `RULE play leaving entering` | Referee only. This is what the held substitution was. |
| `DISMISS play` | Referee only. The held substitution didn't happen. |
| `STRIKE play` | Referee only. The basket or foul counts for nothing. |
| `CORRECT play BASKET team player points`, `CORRECT play FOUL team player` | Referee only. It counts as that instead. This can also confirm a play, or bring back a struck one. |

| The server sends | Meaning |
|-|-|
| `WELCOME name next n` | The console is signed in, and should resend its events from n on. |
| `ACK n outcome` | Event n is applied and saved. A resent event gets the same answer. |
| `WAIT n` | Event n is saved, but follows a skipped number. Its `ACK` is sent on the connection that fills the gap. |
| `RESEND n` | Number n was skipped. |
| `CONFLICT n` | That number was used for a different event, which stands. |
| `STATE …` | The scoreboard. It's sent when an event applies, and each second while the clock runs. |
| `HELD play team status \| report \| …` | One follows `STATE` for each held substitution, up to the oldest 20. |
| `QUERY play team status \| report \| …` | One follows those for each queried basket or foul, by play number, up to the first 20. |
| `OUT home 4 fouls 5 on_court` | One follows those for each player who has fouled out, in the sheet's order. It ends in `off_court` unless that `STATE` has the player in the team's lineup. |
| `PLAY …`, `REWIND …`, `CORRECTION play stamp status`, `END` | The answer to `RECORD`: every play with its reports, then every rewind, and then every correction, oldest first. |
| `PLAYER home 4 points 7 fouls 2`, `PERIOD p1 score 10-8 fouls 3-2`, `END` | The answer to `SHEET`: the baskets and fouls as they count now, for each player and then each period that has any. Home comes first, and shirts go 0, 00, 4, 12. |
| `ERR word` | The connection closes. The word is `syntax`, `token`, `busy`, or `down` if the disk failed. Reconnect and resend after the last two. |

An outcome is `done`, `recorded play` for a new play, `merged play` for one that another console has
reported, `held play`, or `refused reason`. `Refusal` in src/event.stet explains each reason. A
refused event uses up its number.

## The finer rules

NOTES.md has the rules that must always hold, and a few rarer ones.

### The same play

**Two reports are at the same moment** if they're within three seconds on the game clock, in one period
and one run through restored time. A stamp at just a rewind's time, with a later version than the
rewind's, is in the second run.

**A stamp can stand for two times.** One with just the period, time and version that a `REWIND` or a
`PERIOD` set also stands for the time when the clock had last stopped running, if ever, with the version
that it ran under. Reports are at the same moment if they are by either reading of each stamp, whichever
arrives first. That goes for joining, queries and holds. The record keeps stamps as they were sent, and a
play stays in its first report's period.

**Two reports are the same play** if they come from different consoles, are for the same team, and are at
the same moment. They also have to be two field goals, two free throws, two fouls by the same player, or
two substitutions that bring on the same player. A report joins a play if it's the same as that play either
as first reported or as its latest `CORRECT` gave it, even once it's struck. A report of just what the
referee ruled joins that substitution, whoever its first report brought on. The play's stamp stays that of
its first report, and joining never changes what a basket or a foul counts for.

**There are two exceptions.** A report never joins a play that its own console has reported. And it joins a
ruled or dismissed substitution only if it also repeats the ruling or an earlier report.

**A report that could be several plays** prefers one whose details are just its own as they now stand: as
its latest `CORRECT` or its ruling gives them, or else as first reported. Next comes one that was first
reported so, and then any. Within each, the oldest wins. A strike makes no difference.

### Corrections and queries

**The referee can correct any period's baskets and fouls,** and the latest correction stands. One is
never stale, and is only refused as `not_referee`, `no_play` or `wrong_kind`, in that order. The `PLAY`
line keeps its first team and every report, and its status becomes `struck` or, for example,
`corrected away BASKET 20 3`. A report for the other team is shown with its team, as in
`bo p1 9:00.0 v2 away BASKET 20 2`.

**A basket or a foul is queried** if a report joins it with a team, player and points that neither an
earlier report nor its latest `CORRECT` gave. A new one is queried if, with teams and foulers ignored,
it could have joined a play that isn't struck. It counts as it otherwise would, and only its next
`STRIKE` or `CORRECT` clears the query.

### Substitutions

A substitution *fits* if its departing player is on court and its entering player isn't. Two *overlap* if
they take the same player off, or bring the same one on.

**A new substitution is made on its first report,** unless there's a reason to hold it. Its `HELD` line gives
the first of these that applies. Other substitutions go on while it waits.

| Reason | Meaning |
|-|-|
| `player_in_doubt` | It overlaps any report of a held substitution. |
| `not_on_court` | The departing player isn't on court, or the team has no starters. |
| `already_on_court` | The entering player is on court. |
| `fouled_out` | The entering player has fouled out. |
| `other_account` | It overlaps one that's now counted or ruled, is for the same team and at the same moment, and hasn't been reported by this console. A ruled one goes by its ruling. The earlier one stays made. |

**A substitution is held as a `disagreement`** if it has had no ruling, and a report joins it that differs on
who left. If it had been made, it's taken back. So is each later one that no longer fits, or that overlaps
either report or another that's taken back.

**A player has fouled out** while five or more fouls count for them, over the whole game, as `SHEET`
counts them. The limit is always five. A fifth foul takes nobody off by itself, so the scorers enter the
substitution as usual, and the player's further baskets and fouls still count. But a new substitution
that would bring the player on is held as `fouled_out`, and a `RULE` that would is refused as
`fouled_out`, if no other reason but `other_account` applies. Both go by the fouls that count when the
event applies, whatever the stamps say, so a correction that leaves fewer than five lets the player come
on again. Later fouls never undo a substitution, and `STARTERS` isn't checked.

### The clock

**A clock event is refused as `stale`** if another console has changed the clock since the version
in its stamp. So when two scorers stop the clock, the first to arrive sets the time. But a rewind
isn't stale if the only change since its stamp was a `STOP`, and the clock stopped within three seconds
of that stamp, either way. It's then judged, and recorded, from the time at which the clock stopped.

**The referee can go back to the period before,** until the clock is started after the latest `PERIOD`.
The time has to be more than 0:00, and at most that period's own length. Anything else, including
period 0, is refused as `range`. The record lists the rewind under that period, `from 0:00.0`. Every
play stays, and once the time has run out again, `PERIOD` sets the next period up afresh.

## Limits

- **A stop's stamp is trusted.** The server can't tell a stop that was delayed from one with a wrong
  time. So any scorer's stop can give back all of the time since the latest start, even once the clock
  shows 0:00, with no rewind in the record. One that's stamped too low takes time off.
- **A console that missed a rewind is taken to mean the first run through that time.** So its report of
  a play from the second run counts twice if another console reports it too, or is lost in a like play
  from the first run. A basket or a foul that counts twice this way isn't queried, but can be struck.
- **A stamp's second time is a guess.** The server can't tell a play that's entered late from a new one
  before the restart. So if only one scorer enters a foul at the buzzer, and only another enters a second
  by that player once the next period is set up, they're merged, with no query. The same goes for other
  plays, and for a rewind. The guess ends at the restart, so a play from before that's stamped with a
  later scoreboard counts twice.
- **Not every slip is queried.** A free throw that one scorer enters as a field goal, a basket as a foul,
  or a play that's stamped more than three seconds out counts as a second play, with no query. The
  referee has to find it in the sheet or the record, and strike it. A slip in the player can also add a
  basket, when two baskets are close together.
- **A struck or dismissed play can swallow a real one.** If another console then reports a like play at
  the same moment, its report joins that one, and counts for nothing.
- **A substitution for the wrong team can be made for both,** if one scorer names each team and it fits
  both lineups. Nothing is held.
- **Some mistakes can't be changed.** They are a ruling, a team's starters, an event that was sent under a
  mistyped number, and a first period that was set too short.
- **Shirts and stamps are taken as they're sent.** 4 and 04 are different players. A play's stamp is never
  checked, so a basket counts even if it's stamped in a period that hasn't been played.
- **A dispute can put a player who has fouled out back in the lineup.** If the substitution that took
  them off is taken back, they're `on_court` again. No scorer can take them off until the referee has
  ruled on it.
- **Nothing tells a console that the game is new.** With a new DATA folder it's asked for its events from
  1 on, and any that it resends from the last game count in this one.
- **A journal that's cut short opens as an earlier game.** If the end of a file in DATA is lost, the server
  can start without the events that were there.
- **A console with a valid token is taken not to be hostile.** One that is can enter false plays, and
  run the clock. If it has thousands of plays wait behind a skipped number, all stamped with one time,
  it stalls every console when they apply. After four others had done the same, a fifth console's 5,000 fouls
  took about 15 s if all five reported the same fouls, and 50 s if each had its own. With a stamp that stands
  for two times, they took about 20 s and 75 s.

## What's proved, in full

Most of these are claims on `Game.apply` in src/game.stet, which lists them by topic.

**Numbers** (src/state.stet)
- The first event under a number is kept as it was sent. Sending that number again changes nothing,
  and gets the event's saved outcome, `WAIT`, or `CONFLICT` if the event differs.
- An event that follows a skipped number doesn't touch the game. While any waits, the reply to each
  new event asks for the first missing number. When that arrives, all of the events up to the next
  gap apply, and each is acknowledged.
- Each event reaches the game once, in its console's order and as it was sent, and its `ACK` has the
  outcome that the game gave it. An event that's refused changes nothing in the game.

**The clock** (src/clock.stet and src/game/spec/clock_history.stet)
- A clock event is `done` just when it isn't stale and makes sense for the clock as it is. A `START`, for
  example, needs a stopped clock with time left. One that's `done` changes the clock as the table says.
- Only the referee can rewind. A rewind stops the clock at the referee's time, in the period that it
  names or else the current one, and is added to the record for good.
- Just after a `PERIOD`, the referee can go back to any time in the period that it ended. Nothing but
  the referee's rewind takes the game back a period, and once a period's clock has been started, the
  game is never in an earlier one again.
- If a scorer stops the clock and the referee rewinds it at one stoppage, the referee's time stands,
  whichever arrives first. Each has to be acceptable by itself, and the referee has to have seen every
  earlier change. The stop has to be within three seconds of the rewind's stamp, and leave less time
  than the rewind gives.
- Within a period, only the referee's rewind sets the clock to more than it had at its latest start
  or stop. A stop sets it to the stamp's time, up to that limit, so a scorer's stop can give back
  time that has run since the latest start.
- The clock refuses an event as `running`, `stopped` or `expired` only if that's true. That the `ACK`
  gives the clock's reason is only tested.
- No console changes the clock with a stamp that's older than another console's change, except by a
  rewind that missed just one stop. So nothing that a scorer stamped before a rewind changes it after.
- No clock event, including a rewind, touches a play, the score or a lineup.

**Plays** (src/play/spec/same_play.stet and src/game/spec/filing.stet)
- No report of a play is refused. It joins a recorded play if any is the same play by the rule above and
  its two exceptions, choosing among them in the order above. Otherwise it's a new play. Which second time
  a stamp stands for is only tested.
- A console that hasn't reported a play adds none by reporting, at that play's moment, just what its
  ruling or its latest `CORRECT` gives.
- A recorded play keeps its first team and all of its reports.
- A team's score and foul count are always the sums of its plays as they count now. A new basket or
  foul is recorded as it was reported, and adds just that to its team's total.

**Corrections, queries and the sheet** (src/game/spec/score.stet, src/game/spec/filing.stet and src/sheet.stet)
- A correction is `done`, whatever its stamp, unless one of its three refusals applies, and then it
  gets the first. The play is then struck, or counts as the referee said, and isn't queried.
- It changes no report, lineup, clock or other play, and is added to the record for good.
- Nothing but the referee's correction of a play changes what it counts for, or clears its query.
- A query is raised in just the two cases above, and only on the play that the report is filed under.
- The sheet has a player's or a period's totals just when it has a basket or a foul that counts, and
  they're the sums of those plays. They add up to the score and the fouls, by player and by period.

**Lineups** (src/court.stet, src/game/spec/lineups.stet and src/game/spec/holds.stet)
- A team with starters has five different players on court. They're its starters, changed once by each
  counted or ruled substitution in the record, and by no held or dismissed one.
- A new substitution is made if it fits, its entering player hasn't fouled out, it overlaps no report of
  a held one, and it isn't another account of a made one. Otherwise it's held, and no lineup changes.
- No new substitution is made that overlaps a made one at the same moment, unless its console has
  reported that one. It's held as `other_account` just when that's the only thing against it.
- If a report of a held substitution fits, no new play stops it from fitting.
- When a report joins a substitution that has had no ruling, and disagrees about who left, the
  substitution is held. If it had been made, it's taken back, however late: the player that it took off
  is on court again, and the one that it brought on isn't. If nothing came between the two reports, the
  lineup is just as it was before the first.
- When a disputed one is taken back, each later one is taken back and held too if it no longer fits, or
  if it overlaps either of the two reports or another that's taken back.
- Nothing that a scorer sends releases a held substitution. The referee's ruling on one is accepted
  just when it fits and brings on nobody who has fouled out. It settles that play alone, and makes just
  the substitution that it names, or none for a dismissal.

**Fouling out** (src/game/spec/lineups.stet, src/game/spec/holds.stet and src/sheet.stet)
- No new substitution and no ruling brings on a player who has five or more fouls on the sheet when it
  applies. It's held or refused as `fouled_out` just when nothing else but `other_account` is against it.
- No foul and no correction changes a lineup. A dispute ignores fouls, so it can put such a player back.
- The players who are found to be out are just those with five or more fouls on the sheet, with the same
  counts. Writing them as `OUT` lines is only tested.

**Connections** (src/talk.stet)
- A connection reads nothing of the game until its token has been accepted. Its events are saved as
  they were parsed, in the name of that token's owner. An event's replies are ready only once it's
  saved. Sending them is only tested.

### Where the proofs stop

- They begin at a parsed event, and end at the saved state and the list of replies. They're about
  calls that return, so they don't rule out a panic, which would save nothing.
- They take the store's word for its tables, its indexes and its disk, and the library's for tokens.
- Several, such as those about numbers, lineups and sums, start from a valid state. A new game's is proved
  valid, and every change is proved to keep it so, but a data folder isn't checked when it's opened.
- They trust a console's stamp, and follow the rule above for what's the same play. Two reports of one
  real play that don't meet that rule count twice. So if they're stamped more than three seconds apart, a
  late one can make a substitution a second time.

## What's also checked at run time

A change isn't saved if it alters a receipt, applies a number out of order, loses a report, alters a
rewind or a correction, or moves a tally by more or less than its plays. These are `State.rules`, and
are proved too.

## What's only tested, in full

- Reading and writing the protocol's lines, including that `STATE`, `HELD`, `QUERY` and `RECORD` show
  what's saved, that `SHEET` shows the sheet's totals in order, and that `WELCOME` asks again for a
  skipped number.
- That each player who is out gets an `OUT` line, in the sheet's order and with the right ending.
- That the rule for the same play recovers the real game. Generated games have two scorers,
  substitutions, disagreements, rewinds, resends and skipped numbers.
- That every stamp of one stoppage is the same moment, across rewinds and periods, and that fouls from
  before a rewind and after its restart both count. Generated histories of the clock check both.
- That one scorer's slip in the team, the player, or two points for three is queried, and that a referee
  who only answers the queries ends up with the real sheet. Those generated plays are ten seconds apart.
- That a late scorer who is right adds nothing to a stoppage whose plays the referee has put right,
  however alike they are.
- That a timekeeper who was offline can catch the clock up, and which reason a refusal or a hold gives,
  apart from those above.
- That a late disagreement about a substitution that was made holds the same plays as a prompt one.
- Sending the scoreboard to every console, and each second while the clock runs.
- That every wrong token gets the same reply.
- That games saved by older builds open, and take corrections, and a rewind that crosses their latest stop,
  and that their fouls count toward the five. That their records are unchanged, and late reports join them.
- Consoles that send at the same time, the largest game, and surviving crashes and disk faults.
- That the short game above runs as it's shown.

## Where the code is

| Path | What's there |
|-|-|
| src/main.stet, src/talk.stet | These start the server, and handle each connection. |
| src/protocol.stet, src/output.stet | These read and write the protocol's lines. |
| src/event.stet | It has the types for what a console can say. |
| src/state.stet | It saves each console's events, and gives them to the game once each, in order. |
| src/game.stet, src/game/ | `Game.apply` passes each event to the part for its job, such as filing a report. |
| src/report.stet, src/play.stet, src/play/ | These have one play and its reports, and the rule for the same play. |
| src/clock.stet, src/court.stet, src/sheet.stet | These are the clock, one team's lineup, and the scoresheet. |
| src/game/spec/, src/play/spec/ | These say what the claims mean, and none of it runs. A function named `spec_f` is what `f` is checked against. |
| test/ | These scripts run the built server, through harness.py. The other tests are in src/, beside their modules. |
