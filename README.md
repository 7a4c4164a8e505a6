# Courtside

A TCP server that merges numbered events from basketball scorers' consoles into one game record, and
sends every console the clock, the score and the players on court. The referee can rewind the clock,
and rules on doubtful substitutions. NOTES.md has the open questions and the finer rules.

## Running it

    stet build
    TOKENS=referee:referee-0123456789abcdef,ann:ann-0123456789abcdef DATA=data \
      tmp/main --listen 127.0.0.1:9000

TOKENS gives each console a name, of letters and digits, and a token. The one named `referee` is the
referee's. Make real tokens from 16 random bytes, and use a network that you trust, since nothing is
encrypted. DATA is the folder for one game, so use a new one for the next.

Connect, as with `nc 127.0.0.1 9000`, and type the lines that are marked `>`:

    > HELLO ann-0123456789abcdef
    WELCOME ann next 1
    STATE p0 0:00.0 v0 stopped score 0-0 fouls 0-0 home - away - held 0
    > 1 p0 0:00 v0 STARTERS home 4,5,6,7,8
    ACK 1 done
    STATE p0 0:00.0 v0 stopped score 0-0 fouls 0-0 home 4,5,6,7,8 away - held 0
    > 3 p1 10:00 v1 SUB home 9 12
    WAIT 3
    RESEND 2
    > 2 p0 0:00 v0 PERIOD 10:00
    ACK 2 done
    ACK 3 held 1
    STATE p1 10:00.0 v1 stopped score 0-0 fouls 0-0 home 4,5,6,7,8 away - held 1
    HELD 1 home held not_on_court | ann p1 10:00.0 v1 SUB 9 12

## The protocol

Each message is a line. A console sends `HELLO token` within ten seconds, and after that `RECORD` or
events. An event is `number stamp action`, as in `12 p2 4:58.3 v17 FOUL home 23`.

- The **number** counts that console's events, from 1 to 5,000.
- The **stamp** is what the console's clock showed when the event happened: the period, the time
  left, and the clock's version from the latest `STATE`. A resent event keeps its stamp.
- A team is `home` or `away`, and a player is a shirt number of one or two digits.

| Action | Meaning |
|-|-|
| `PERIOD length` | The next period is ready to start. This one has to have run out. |
| `START`, `STOP` | The clock starts, or stops at the stamp's time. |
| `STARTERS team a,b,c,d,e` | These five start the game. |
| `BASKET team player points` | The player scored 1, 2 or 3. |
| `FOUL team player` | The player fouled. |
| `SUB team leaving entering` | One player replaces another. |
| `REWIND time` | Referee only. The clock goes back to that time in this period, and stops. |
| `RULE play leaving entering` | Referee only. This is what the held substitution was. |
| `DISMISS play` | Referee only. The held substitution didn't happen. |

| The server sends | Meaning |
|-|-|
| `WELCOME name next n` | The console is signed in, and should resend its events from n on. |
| `ACK n outcome` | Event n is applied and saved. A resent event gets the same answer. |
| `WAIT n` | Event n is saved, but follows a skipped number. Its `ACK` is sent on the connection that fills the gap. |
| `RESEND n` | Number n was skipped. |
| `CONFLICT n` | That number was used for a different event, which stands. |
| `STATE …` | The scoreboard. It's sent when an event applies, and each second while the clock runs. |
| `HELD play team status \| report \| …` | One follows `STATE` for each held substitution, up to the oldest 20. |
| `PLAY …`, `REWIND …`, `END` | The answer to `RECORD`: every play with its reports, and then every rewind. |
| `ERR word` | The connection closes. The word is `syntax`, `token`, `busy`, or `down` if the disk failed. Reconnect and resend after the last two. |

An outcome is `done`, `recorded play` for a new play, `merged play` for one that another console has
reported, `held play`, or `refused reason`. `Refusal` in src/event.stet explains each reason. A
refused event uses up its number.

**Two reports are the same play** if they come from different consoles, are for the same team, are
within three seconds on the game clock, and aren't from different runs through restored time. They
also have to be two field goals, two free throws, two fouls by the same player, or two substitutions
that bring on the same player.

**A clock event is refused as `stale`** if another console has changed the clock since the version
in its stamp. So when two scorers stop the clock, the first to arrive sets the time.

## What's proved

- Resending an applied event changes nothing, and an event that follows a skipped number doesn't
  touch the game. A console's numbers are marked as applied in order, and stay so.
- A recorded play is never removed or replaced, and the score and the foul counts change by just the
  plays that are added. No clock event, including a rewind, touches a play, the score or a lineup.
- A rewind that's accepted stops the clock at the referee's time. Within a period, no scorer sets
  the clock to more than it was last set to. No console changes the clock with a stamp that's older
  than another console's change.
- A team with starters always has five different players on court.
- A new substitution is held unless its departing player is on court, and holding it changes no
  lineup. Nothing that a scorer sends releases a held one.
- No report of a play is refused. A report that's `merged` adds nothing to the score, and only joins
  a play that its console hadn't reported. A substitution is only `merged` with an identical one, or
  one that the referee has ruled on.

## What's only tested

- That each event is passed once to the rules above, and each clock event to the clock.
- Asking for a skipped number, and applying the events that waited for it.
- Finding the play that a report belongs to.
- Putting the lineup back after a disagreement, and the effect of a ruling.
- The running clock, the protocol's lines, signing in, and surviving crashes and disk faults.
