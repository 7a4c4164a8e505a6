// What a console can say about the game.

// A console's quota. A busy game takes about a fifth of it.
pub const max_events = 5_000

// A player has fouled out while this many fouls count for them, or more.
pub const foul_limit = 5

// The referee's console has this name. Any other is a scorer's.
pub const referee = "referee"

// Each console numbers its own events, from 1.
pub type Number = Int where 1 <= it <= max_events

pub type Team = home | away

// A shirt number. It's text because 0 and 00 are different players.
pub type Player = Text where 1 <= it.size <= 2 and it.bytes.all(byte => byte is '0'..='9')

// Period 0 is the time before the game.
pub type Period = Int where 0 <= it <= 99

// Time left in a period, up to 99:59.9.
pub type Tenths = Int where 0 <= it < 60_000

// What a console's clock showed when an event happened. The server gives the clock a new version
// each time that it's changed.
pub data Stamp { period: Period, left: Tenths, version: Size }

pub type Points = Int where 1 <= it <= 3

pub type Lineup = List<Player> where are_five_players(it)

pub fn are_five_players(players: [Player]) -> Bool {
  players.size == 5 and every i in 0..5 {
    every j in 0..i { players[i] != players[j] }
  }
}

pub data Swap { leaving: Player, entering: Player }

// Whether both take the same player off, or bring the same one on. Once either has been made, the
// other doesn't fit.
pub fn Swap.overlaps(self, other: Swap) -> Bool {
  @leaving == other.leaving or @entering == other.entering
}

// What a console saw a team do.
pub type Call = basket(Player, Points) | foul(Player) | substitution(Swap)

// One version of a basket or a foul: whose it was, and what it was.
pub data Details { team: Team, call: Call } where call is not :substitution(_)

// A rewind has two forms, since an event is saved as it was sent, and a resent one has to be the
// same.
pub type ClockChange =
  | start
  | stop
  | next_period(length: Tenths)
  | rewind(to: Tenths)  // in the current period
  | rewind_in(period: Int, to: Tenths)

pub fn ClockChange.is_rewind(self) -> Bool { self is :rewind(_) | :rewind_in(..) }

// The time that a rewind sets, or none for any other change. The claims use this in place of
// `is_rewind`, so that they check it too.
pub spec fn ClockChange.rewind_time(self) -> Tenths? {
  if self is :rewind(to) | :rewind_in(_, to) { to } else { none }
}

// Plays are numbered from 1, in the order that they reach the server.
pub type PlayId = Int

// The referee either says what a held substitution really was, or drops it.
pub type Ruling = make(Swap) | dismiss

// The referee says that a basket or a foul counts for nothing, or what it counts as.
pub type Correction = strike | count_as(Details)

pub type Action =
  | clock(ClockChange)
  | play(Team, Call)
  | starters(Team, Lineup)
  | rule(PlayId, Ruling)
  | correct(PlayId, Correction)

pub data Event { stamp: Stamp, action: Action }

// Why an event had no effect. It still uses up its number, so that later events can apply.
pub type Refusal =
  | not_referee       // Only the referee may do that.
  | stale             // The console hadn't seen the clock's latest change.
  | running           // The clock is already running.
  | stopped           // The clock is already stopped.
  | expired           // The period has no time left.
  | time_left         // The period isn't over.
  | range             // The time or the period is out of range.
  | other_starters    // The team's starters have been named, and they're different.
  | not_held          // That play isn't waiting for a ruling.
  | not_on_court      // The ruling's departing player isn't on court.
  | already_on_court  // Its entering player is.
  | no_play           // No play has that number.
  | wrong_kind        // It's a substitution, or a basket would become a foul, or the reverse.
  | fouled_out        // The ruling's entering player has five fouls, or more.
