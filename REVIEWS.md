# Reviews

## 2027-01-07, at 05a894e

Two bugs were found, and in both a late report leaves the wrong player on court with nothing held.

Event numbers are left out. Each case is a new game in which cy has sent `p0 0:00 v0 STARTERS home 4,5,6,7,8`,
`p0 0:00 v0 PERIOD 10:00`, `p1 10:00 v1 START` and `p1 4:00 v2 STOP`. All were run on the built server.

### Bugs

**1. A ruled substitution is made a second time by a late report that agrees with the ruling.** Here ann
mistypes who came on, and the referee mends it. bo was offline, and then sends two correct reports.

    ann      p1 9:00 v2 SUB home 5 6     held 1
    referee  p1 9:00 v2 RULE 1 5 13      done
    ann      p1 7:00 v2 SUB home 13 5    recorded 2
    bo       p1 9:00 v2 SUB home 5 13    recorded 3
    bo       p1 7:00 v2 SUB home 13 5    merged 2

- Right: the lineup ends as `4,5,6,7,8`, since both scorers say that 13 left at 7:00. bo's first report has
  play 1's stamp, and is just what the referee said that it was. By NOTES.md, a play that two scorers report
  counts once (rule 7), and an account is new if it "differs from the ruling and from every earlier report".
- Seen: `home 4,13,6,7,8 away - held 0`, and the record has 5 for 13 twice, as plays 1 and 3.
- It happens when the ruling names another entering player than the first report did, as in the ticket's
  case 2, where it also shows. If ann's slip is `SUB home 9 13`, bo's report is `merged 1`, and all is well.
  README.md's rule for the same play doesn't mention rulings.

**2. When scorers differ on who entered, a late second report is made, and isn't held.**

    ann      p1 9:00 v2 SUB home 4 12    recorded 1
    ann      p1 7:00 v2 SUB home 12 4    recorded 2
    bo       p1 9:00 v2 SUB home 4 13    recorded 3
    bo       p1 7:00 v2 SUB home 12 4    merged 2

- Right: `held 3`, and the lineup `4,5,6,7,8`. NOTES.md says that "when consoles differ on who entered, the
  first report is made, and the second is held". Both scorers say that 4 came back at 7:00.
- Seen: `home 13,5,6,7,8 away - held 0`, so 4 left twice at 9:00, and the referee is asked nothing.
- If bo's first report arrives before ann's second, it's held, and the lineup is right. NOTES.md also says
  that substitutions are judged by the lineup when they arrive, so its two lines clash here.

### For the owner to decide

Each of these was seen, and could hurt a user, but is documented or could be wanted. The stamp is
`p1 4:00 v3` unless one is given.

1. **A dispute puts a player who has fouled out back on court** (NOTES.md's open question). With five fouls on 4,
   ann's `SUB home 4 12` and bo's `SUB home 5 12` give `OUT home 4 fouls 5 on_court`. NOTES.md says that another
   substitution can take 4 off, but `SUB home 4 13` is held as `player_in_doubt`. The referee has to rule first.
2. **The true ruling can be refused.** 12 comes on, fouls out and leaves, and then bo disputes who left for 12.
   `RULE 1 4 12` is refused as `fouled_out`. The lineup can be mended, but the record no longer has 12 coming on.
3. **A late dispute erases a ruling.** Play 2, `SUB home 9 14`, is ruled `12 13`, and then the substitution that
   brought 12 on is disputed. Play 2 is held again, and neither `HELD` nor `RECORD` shows what was ruled. Once 12 is
   back, a scorer's `SUB home 12 13` is made as a new play, while play 2 still waits.
4. **A dismissed substitution swallows a real one at the same stoppage.** ann's `SUB home 4 12` is held as
   `fouled_out`, and the referee dismisses it and strikes a foul. bo's `SUB home 4 12` is then `merged`, and 12
   stays off with nothing held.
5. **A late dispute of a held substitution takes nothing back.** After ann's `SUB home 9 12` (held) and her later
   `SUB home 5 13`, bo's late `SUB home 5 12` leaves 13 on, and `RULE 1 5 12` is refused as `not_on_court`.
6. **`04` isn't `4`.** With 4 fouled out and off court, `SUB home 5 04` is made. Only a comment in the code says
   that they're different players.
7. **Two reports either side of a clock change count twice, with no query.** One foul that's stamped `p1 0:00` by ann
   and `p2 10:00` by bo is two, and so is one that's stamped 4:00 and, after a rewind, 4:10. Both count toward the
   five. A disagreement about who left that straddles a `PERIOD` leaves the first report made.
8. **A play's stamp is never checked.** In period 1, a basket that's stamped `p77 99:59.9 v999` counts.
9. **A journal that's cut short still opens.** With state.1 cut to half of its content, a score of 100-0 opened as
   30-0, with only a log line about 16 bytes. An empty or a missing state.1 is refused, with exit code 4.
10. **README.md's other limits are as it says.** A scorer's stop gave back time after 0:00, with no rewind in the
    record. A basket from a console that missed a rewind counted twice, as did a free throw that was entered as a
    field goal. With four consoles' 5,000 fouls at one stamp, the last console's took 25 s to apply.

### What else was tried, with no bug

- 14,400 random plays, rulings and corrections from four consoles, with a kill every 200. `STATE`, `HELD`, `OUT` and
  the sheet's `PLAYER` lines matched a separate count from `RECORD`, and no new substitution or ruling brought on a
  player who was out. A third of those games were begun by the build from before the ticket.
- Full quotas from four consoles at once, out of order, on a doubled connection, and killed twice while busy. Nothing
  that was acknowledged was lost, and everything counted once.
- Strangers and wrong tokens, a line that's sent a byte at a time, one that's cut off, CRLF, tabs, bad UTF-8, long
  lines, and the largest play numbers and periods.
- A second server on the same folder, directly and through a link, and the folder removed while in use (`ERR down`).

## 2027-01-07, second review, at 1d1cd81

Two more bugs were found. One adds a point that wasn't scored, and the other loses a foul. Neither raises a query.
The code hasn't changed since the first review, so its two bugs are still open.

Games begin as in the first review, and the stamp is `p1 4:00 v3` unless one is given. Each case was run on the
built server.

### Bugs

**1. A corrected play counts twice when a late scorer reports it just as the referee gave it.** Home 4 scores, is
fouled, and makes the free throw. ann enters both as two points, so her plays are identical, and the referee
corrects one. bo was offline, and then sends two correct reports.

    ann      BASKET home 4 2              recorded 1
    ann      BASKET home 4 2              recorded 2
    referee  CORRECT 1 BASKET home 4 1    done
    bo       BASKET home 4 2              merged 1
    bo       BASKET home 4 1              recorded 3

- Right: two plays, and `score 3-0`. bo's reports are just the two plays as they count. A play that two scorers
  report counts once (NOTES.md, rule 7), and the ticket for corrections (eef55a0) says that "a scorer who was
  offline mustn't add a play again".
- Seen: three plays, `score 4-0` and `PLAYER home 4 points 4`, with no `QUERY`. Each step follows NOTES.md's line
  about a report that could be several plays, so that line and rule 7 clash here.
- If the referee corrects play 2 instead, the score is 3-0.
- Fouls do it too, though with a query. With three fouls on 5, ann enters `FOUL home 4` twice, the referee corrects
  the first to `FOUL home 5`, and bo sends `FOUL home 4` and `FOUL home 5`. There's then
  `OUT home 5 fouls 5 on_court`, for a player with four.

**2. A foul at the start of restored time is lost in one from the first run.** Each is entered by one scorer.
bo has seen the rewind and the restart, and stamps with the `STATE p1 4:02.0 v5 running` that the restart sent.

    ann      p1 4:01 v2 FOUL home 4    recorded 1
    referee  p1 4:00 v3 REWIND 4:02    done
    cy       p1 4:02 v4 START          done
    bo       p1 4:02 v5 FOUL home 4    merged 1

- Right: `recorded 2`, and `fouls 2-0`. README.md says that reports "from different runs through restored time"
  aren't the same play, and its limit is only for a console that missed the rewind.
- Seen: one play, and `fouls 1-0`, with no `QUERY`.
- Stamped `p1 4:01.9 v5`, bo's foul is `recorded 2`. But the next `STATE` is a second away, so a console that shows
  just what it's sent has 4:02.0 for all of that second.

### For the owner to decide

Each of these was seen, and could hurt a user, but is documented or could be wanted.

1. **One slip in the player can add a basket, with no query,** if two baskets are close. ann has `BASKET home 4 2` at
   9:00 and `BASKET home 5 2` at 8:56, and bo has `BASKET home 5 2` at both 8:58 and 8:55. The score is 6-0.
   README.md's list of slips that aren't queried doesn't have this one.
2. **A substitution for the wrong team is made for both,** if both have that shirt on court. ann's `SUB away 4 12` and
   bo's `SUB home 4 12` are both `recorded`, with nothing held, and `DISMISS 1` is refused as `not_held`.
3. **A mistyped number can't be withdrawn.** ann sends a basket as event 10, and then as event 1, which she meant.
   When she reaches 9, the basket counts again, and her real event 10 gets `CONFLICT`.
4. **Nothing tells a console that the game is a new one.** On a new DATA folder it gets `WELCOME ann next 1`, which
   README.md says means to resend from 1. A basket that's stamped `p4 0:10 v90` then counts, before tip-off.
5. **A late rewind only restores time down to its own stamp.** The clock has run to 9:52 when the referee's
   `p1 9:58 v2 REWIND 10:00` arrives, and the record says `from 9:58.0`. bo's `p1 9:53 v4 FOUL home 4`, from the second
   run, is merged into ann's at `p1 9:53 v2`, from the first.
6. **A struck play swallows a real one at the same stoppage.** ann's `BASKET home 4 1` is struck, and only bo enters
   the next free throw. It's `merged`, and the score is 0-0, with no query.
7. **A first period that's set too short can't be set again.** After `PERIOD 1:00` for 10:00, `REWIND 10:00` and
   `REWIND p0 0:01` are refused as `range`, and another `PERIOD` as `time_left`.
8. **A mistyped ruling can't be changed.** After `RULE 2 6 13` for `7 13`, the right one is refused as `not_held`, as
   is a `RULE` after a `DISMISS`. A correction, in contrast, can be replaced.
9. **The referee isn't told when scorers differ on the starters.** The second gets `refused other_starters`, nothing
   is held, and the referee's own `STARTERS` is refused too.

### What else was tried, with no bug

- 30,000 random events from five consoles, with restarts, against a separate model of README.md's and NOTES.md's
  rules. It covered the clock, rewinds, joining and queries, which the first review's check didn't. Every `ACK`
  matched, and so did the scoreboard, `RECORD` and `SHEET` after every tenth event, apart from a running clock's time.
- In that model, 60,000 short games in which scorers lag, one slips on who left, and the referee rules truly. None
  ended with the wrong lineup.
- 36 random games that were begun by three older builds (7edb177, 5c709bf and 7ac1661). Each kept its record, gave the
  same answers to resent events, and played on. The older builds then refuse the folder, with exit code 4.
- A flipped bit or a zeroed block at about 85 places in the journal. Each was refused or changed nothing, except that
  after a kill, zeroing its end lost the last few events, as in the first review's item 9. A failed write gave
  `ERR down`, and the resent event counted once when the disk had room again.
- A console that's silent for 75 s, one that only listens, one that never reads, a half-closed connection, a bad line
  in the middle of a backlog, names such as `ann` and `anna`, and odd `TOKENS`.
- 5,000 substitutions, 5,000 rewinds, 5,000 fouls, and then a dispute of the first substitution. No console's quota
  took more than 7 s, and the server stayed under 20 MB.
