// The saved state. It takes each console's events once each, in the order of their numbers.
import server/saved_state
import server/store
import ./event { Event, max_events, Number, Team }
import ./game { Game, Outcome }

// A console's name, and its number for an event.
type EventKey = (Text, Int)

// The outcome is kept so that a resent event gets the same answer.
data Receipt { event: Event, outcome: Outcome }

pub type State {
  pub readonly game: Game = Game.new(),
  applied: store.Table<EventKey, Receipt> = store.Table(),
  waiting: store.Table<EventKey, Event> = store.Table(),  // These came after a skipped number.
}

pub State is store.Tables

pub const database = saved_state.Database<State>.new()

pub State is saved_state.Stored {
  // This runs after every change, and nothing is saved if a rule is broken.
  fn rules(before: State, after: State, edit tx: saved_state.Tx) {
    applied_once = after.applied.all_old_rows(before.applied, _ => false)
    kept_applied_once = tx.keeps_rule("an event is applied only once", applied_once)
    proved require kept_applied_once

    in_order = after.applied.all_changes(
      before.applied,
      (key, _, _) => key.1 == 1 or (key.1 > 1 and after.applied.has((key.0, key.1 - 1))),
    )
    kept_in_order = tx.keeps_rule("an event is applied only after the one before it", in_order)
    proved require kept_in_order

    plays_stay = after.game.plays.all_changes(before.game.plays, (_, was, now) => {
      earlier = was else return true
      now is some(play) and play.continues(earlier)
    })

    kept_plays_stay = tx.keeps_rule("a recorded play keeps all of its reports", plays_stay)
    proved require kept_plays_stay

    rewinds_stay = after.game.rewinds.all_old_rows(before.game.rewinds, _ => false)
    kept_rewinds_stay = tx.keeps_rule("a recorded rewind is never changed", rewinds_stay)
    proved require kept_rewinds_stay

    corrections_stay = after.game.corrections.all_old_rows(before.game.corrections, _ => false)
    kept_corrections_stay =
      tx.keeps_rule("a recorded correction is never changed", corrections_stay)
    proved require kept_corrections_stay

    tallies_add_up = tally_adds_up(before.game, after.game, :home)
      and tally_adds_up(before.game, after.game, :away)
    kept_tallies_add_up =
      tx.keeps_rule("the score and the fouls are the sums of the plays", tallies_add_up)
    proved require kept_tallies_add_up

    // This is about rows that a change doesn't read, so it's proved and isn't checked here.
    if not tx.skips_proof {
      proved require if before.is_valid() { after.is_valid() }
    }
  }
}

spec fn State.applied_count(self, console: Str) -> Int { @applied.count_in(:under(console)) }

// A console's applied events are its first so many. No event waits unless a number is missing.
spec fn State.is_numbered(self, console: Str) -> Bool {
  count = @applied_count(console)
  every number: Int {
    (@applied.row((console, number)) is not none) == (1 <= number <= count)
      and if @waiting.row((console, number)) is not none { count + 1 < number <= max_events }
  }
}

spec fn State.is_valid(self) -> Bool {
  @game.is_valid() and @game.adds_up() and every console: Text { @is_numbered(console) }
}

// The event that's saved under a key, whether it has been applied or waits.
spec fn State.saved(self, key: EventKey) -> Event? {
  @applied.row(key)?.event else @waiting.row(key)
}

spec fn State.has_waiting(self, console: Str) -> Bool {
  any number: Int { @waiting.row((console, number)) is not none }
}

pub proof fn new_state_is_valid() { claim State {}.is_valid() }

fn tally_adds_up(before: Game, after: Game, team: Team) -> Bool {
  claim if after.tally_follows_plays(before, team) { result }

  (was, now) = if team is :home { (before.home, after.home) } else { (before.away, after.away) }
  points = after.plays.total_change(before.plays, play => play.points_for(team))
  fouls = after.plays.total_change(before.plays, play => play.fouls_by(team))
  points == i128(now.points) - was.points and fouls == i128(now.fouls) - was.fouls
}

pub type Reply =
  | ack(Int, Outcome)  // The event has been applied, either now or earlier.
  | wait(Int)          // The event is saved, and will be applied after those before it.
  | resend(Int)        // This number was skipped.
  | conflict(Int)      // The console has already used this number for a different event.

// This goes up whenever the game may have changed.
pub fn State.revision(self) -> Int { @applied.size() }

// The number of the next event to apply from this console.
pub fn State.next_number(self, console: Str) -> Int {
  claim if @is_valid() {
    result >= 1
      and @saved((console, result)) is none
      and every number in 1..result { @applied.row((console, number)) is not none }
  }

  @applied.count_under(console) + 1
}

// Asks for the first number that this console skipped, if there is one.
pub fn State.ask_for_skipped(self, console: Str) -> List<Reply> {
  claim result == if @has_waiting(console) { [:resend(@next_number(console))] } else { [] }

  if @waiting.count_under(console) == 0 { [] } else { [:resend(@next_number(console))] }
}

spec fn State.follows_applied(self, console: Str, number: Int) -> Bool {
  number == 1 or (number > 1 and @applied.row((console, number - 1)) is not none)
}

// Since `was`, no receipt has changed, and each new one follows the one before it.
spec fn State.has_applied_in_order(self, was: State) -> Bool {
  every key: EventKey {
    match was.applied.row(key) {
      some(receipt) => @applied.row(key) is some(kept) and identical(kept, receipt)
      none => @applied.row(key) is none or @follows_applied(key.0, key.1)
    }
  }
}

// Only claims call this, since they can't edit a game.
fn after_event(game: Game, console: Str, event: Event, now: Moment) -> (Game, Outcome) {
  var next = copy game
  outcome = next.apply(console, event, now)
  (next, outcome)
}

// The game `start` after each of these events in turn, or none if an outcome isn't its receipt's.
spec fn replayed(start: Game, console: Str, receipts: [Receipt?], now: Moment) -> Game? {
  last = receipts.last() else return start
  receipt = try last
  game = try replayed(start, console, receipts[..receipts.size - 1], now)
  (next, outcome) = after_event(game, console, receipt.event, now)
  if outcome == receipt.outcome { next } else { none }
}

spec fn State.receipt(self, console: Str, number: Int) -> Receipt? {
  if 1 <= number <= max_events { @applied.row((console, number)) } else { none }
}

// Since `was`, the game has had each of the console's newly applied events once, in the order of
// their numbers, and nothing else.
spec fn State.has_played(
  self,
  was: State,
  console: Str,
  first: Int,
  count: Int,
  now: Moment,
) -> Bool {
  receipts = range_list(first, first + count).map(number => @receipt(console, number))
  replayed(was.game, console, receipts, now) is some(game) and identical(game, @game)
}

// A repeated event gets no `:resend`. Otherwise a console that answers each one would never stop.
pub fn State.receive(
  edit self,
  console: Str,
  number: Number,
  event: Event,
  now: Moment,
) -> List<Reply> {
  spec was_applied = (old @applied).row((console, number)) is not none
  spec is_early = number > 1 and (old @applied).row((console, number - 1)) is none

  // A resent event changes nothing, and one that follows a skipped number doesn't touch the game.
  claim if was_applied { identical(self, old self) }
  claim if is_early { identical(@game, old @game) }

  // Any other new event is applied at once.
  claim if not is_early and (old @waiting).row((console, number)) is none {
    @applied.row((console, number)) is not none
  }

  claim @has_applied_in_order(old self) and @game.tallies_follow_plays(old @game)
  claim @game.keeps_record_of(old @game)
  claim if (old self).is_valid() { @is_valid() }

  // The first event that's sent under a number is saved as it was sent, and nothing replaces it.
  claim if (old self).is_valid() {
    every key: EventKey {
      if key == (console, number) and (old self).saved(key) is none {
        @saved(key) == event
      } else {
        @saved(key) == (old self).saved(key)
      }
    }
  }

  // A number that has been used changes nothing, and the reply says what became of its event.
  claim if (old self).saved((console, number)) is some(earlier) {
    identical(self, old self)
      and result == [
        if earlier != event {
          :conflict(number)
        } else if @applied.row((console, number)) is some(receipt) {
          :ack(number, receipt.outcome)
        } else {
          :wait(number)
        },
      ]
  }

  // A new event releases every one that has no number missing before it, and each is acknowledged.
  // If any still waits, the last reply asks for the first missing number.
  claim if (old self).is_valid() and (old self).saved((console, number)) is none {
    released = @applied_count(console) - (old self).applied_count(console)
    answers = result[..max(released, 1)]
    result == answers + @ask_for_skipped(console)
      and if is_early {
        released == 0 and answers == [:wait(number)]
      } else {
        released > 0 and @acknowledges(answers, console, number)
      }
  }

  // Each event that's released reaches the game once, as it was sent, and its outcome is the
  // game's.
  claim @has_played(
    old self,
    console,
    number,
    @applied_count(console) - (old self).applied_count(console),
    now,
  )

  // So a new rewind that's acknowledged as `:done` has stopped the clock at its time, unless later
  // events were waiting for it.
  claim if (old self).is_valid()
      and not was_applied
      and event.action is :clock(change)
      and change.rewind_time() is some(to) {
    if result == [:ack(number, :done)] { @game.clock.is_stopped_at(to) }
  }

  if @applied.get((console, number)) is some(earlier) {
    return [if earlier.event == event { :ack(number, earlier.outcome) } else { :conflict(number) }]
  }

  if @waiting.get((console, number)) is some(earlier) {
    return [if earlier == event { :wait(number) } else { :conflict(number) }]
  }

  @waiting.insert((console, number), event)
  is_next = number == 1 or @applied.has((console, number - 1))
  replies: List<Reply> = if is_next { @apply_from(console, number, now) } else { [:wait(number)] }
  replies + @ask_for_skipped(console)
}

// Since `was`, just these events have moved from `waiting` to `applied`.
spec fn State.has_released(self, was: State, console: Str, first: Int, count: Int) -> Bool {
  (every key: EventKey {
    if key.0 == console and first <= key.1 < first + count {
      @waiting.row(key) is none
        and @applied.row(key) is some(receipt)
        and was.waiting.row(key) == receipt.event
    } else {
      @waiting.row(key) == was.waiting.row(key) and @applied.row(key) == was.applied.row(key)
    }
  })
    and every name: Text {
      @applied_count(name) == was.applied_count(name) + (if name == console { count } else { 0 })
    }
}

// Whether the replies are the saved outcomes of the console's events from `first` on, in order.
spec fn State.acknowledges(self, replies: [Reply], console: Str, first: Int) -> Bool {
  every i, reply in replies {
    reply is :ack(number, outcome)
      and number == first + i
      and @applied.row((console, number))?.outcome == outcome
  }
}

// Applies a console's waiting events, from `first` until the next skipped number.
fn State.apply_from(edit self, console: Str, first: Number, now: Moment) -> List<Reply> {
  proved require @follows_applied(console, first) and @waiting.row((console, first)) is not none
  claim @applied.row((console, first)) is not none
  claim @has_released(old self, console, first, result.size)
  claim @waiting.row((console, first + result.size)) is none or first + result.size > max_events
  claim @acknowledges(result, console, first)
  claim @has_played(old self, console, first, result.size, now)
  claim @has_applied_in_order(old self) and @game.tallies_follow_plays(old @game)
  claim @game.keeps_record_of(old @game)
  claim if (old @game).is_valid() { @game.is_valid() }

  var replies = List<Reply>()
  for number in first..max_events + 1 {
    // Each event before this one has been applied, acknowledged and played, in order.
    invariant @follows_applied(console, number)
    invariant replies.size == number - first
      and @has_released(old self, console, first, replies.size)
    invariant @acknowledges(replies, console, first)
    invariant @has_played(old self, console, first, replies.size, now)
    invariant if number == first {
      @waiting.row((console, first)) is not none
    } else {
      @applied.row((console, first)) is not none
    }

    invariant @has_applied_in_order(old self) and @game.tallies_follow_plays(old @game)
    invariant @game.keeps_record_of(old @game)
    invariant if (old @game).is_valid() { @game.is_valid() }

    event = @waiting.get((console, number)) else break
    @waiting.remove((console, number))
    outcome = @game.apply(console, event, now)
    @applied.insert((console, number), Receipt { event, outcome })
    replies.push(:ack(number, outcome))
  }

  replies
}
