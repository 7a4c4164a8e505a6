// The saved state. It takes each console's events once each, in the order of their numbers.
import server/saved_state
import server/store
import ./event { Event, Number }

// A console's name, and its number for an event.
type EventKey = (Text, Int)

pub type State { applied: store.Table<EventKey, Event> = store.Table() }
pub State is store.Tables

pub const database = saved_state.Database<State>.new()

pub State is saved_state.Stored {
  // This runs after every change, and nothing is saved if a rule is broken.
  fn rules(before: State, after: State, edit tx: saved_state.Tx) {
    applied_once = after.applied.all_old_rows(before.applied, _ => false)
    tx.guard_rule("an event is applied only once", applied_once)

    in_order = after.applied.all_changes(
      before.applied,
      (key, _, _) => key.1 == 1 or (key.1 > 1 and after.applied.has((key.0, key.1 - 1))),
    )
    tx.guard_rule("an event is applied only after the one before it", in_order)
  }
}

pub type Reply =
  | ack(Int)       // The event has been applied, either now or earlier.
  | resend(Int)    // This number was skipped.
  | conflict(Int)  // The console has already used this number for a different event.

// The number of the next event to apply from this console.
pub fn State.next_number(self, console: Str) -> Int { @applied.count_under(console) + 1 }

pub fn State.receive(edit self, console: Str, number: Number, event: Event) -> Reply {
  if @applied.get((console, number)) is some(earlier) {
    return if earlier == event { :ack(number) } else { :conflict(number) }
  }

  if number > 1 and not @applied.has((console, number - 1)) {
    return :resend(@next_number(console))
  }

  @applied.insert((console, number), event)
  :ack(number)
}
