// One line of the game record: a play, and who reported it.
import ./event { Call, Correction, Details, Player, PlayId, Ruling, Swap, Team }
import ./report { Reading, Report }

part play/same_play, play/sums, play/spec/play, play/spec/same_play

// Why a substitution is held for the referee.
pub type Doubt =
  | disagreement      // Consoles disagree about who left.
  | not_on_court      // The departing player isn't on court.
  | already_on_court  // The entering player is.
  | player_in_doubt   // A held substitution takes the same player off, or brings the same one on.
  | fouled_out        // The entering player had five fouls, or more, when it was first reported.
  | other_account     // It overlaps one that was made at the same moment, on another's report.

// Only a substitution can be anything but `:counted`. No status changes what a play is worth.
pub type Status = counted | held(Doubt) | ruled(Ruling)

pub data Play {
  team: Team,  // as it was first reported
  first: Report,
  others: List<Report> = [],
  status: Status = :counted,
  corrected: Details? = none,  // What the referee last said that it was. A strike leaves this.
  is_struck: Bool = false,
  is_queried: Bool = false,  // Whether the referee is asked to check it.
}

// The basket or the foul that this play counts as now, if any.
pub fn Play.counts_as(self) -> Details? {
  if @is_struck { return none }
  if @corrected is some(details) { return details }
  if @first.call is :substitution(_) { none } else { Details { team: @team, call: @first.call } }
}

pub fn Play.can_take(self, correction: Correction) -> Bool {
  match (@first.call, correction) {
    (:substitution(_), _) => false
    (_, :strike) => true
    (:basket(..), :count_as(details)) => details.call is :basket(..)
    (:foul(_), :count_as(details)) => details.call is :foul(_)
  }
}

pub fn Play.after(self, correction: Correction) -> Play {
  match correction {
    :strike => Play { ..self, is_struck: true, is_queried: false }
    :count_as(details) => Play { ..self, is_struck: false, corrected: details, is_queried: false }
  }
}

// What each console says that this substitution was, if it's held.
fn Play.held_accounts(self) -> List<Swap> {
  claim every swap: Swap {
    result.has(swap) == (@status is :held(_) and @has_account(swap))
  }

  if @status is not :held(_) { return [] }
  ([@first] + @others).filter_map(report => {
    :substitution(swap) = report.call else return none
    swap
  })
}

// The players whom a held substitution may have taken off, each with the team's name.
pub fn Play.held_leaving(self) -> List<(Text, Text)> {
  claim every key: (Text, Text) {
    result.has(key)
      == (@status is :held(_)
        and key.0 == @team.name
        and any swap: Swap { @has_account(swap) and swap.leaving == key.1 })
  }

  @held_accounts().map(swap => (@team.name, swap.leaving))
}

// Those whom it may have brought on.
pub fn Play.held_entering(self) -> List<(Text, Text)> {
  claim every key: (Text, Text) {
    result.has(key)
      == (@status is :held(_)
        and key.0 == @team.name
        and any swap: Swap { @has_account(swap) and swap.entering == key.1 })
  }

  @held_accounts().map(swap => (@team.name, swap.entering))
}

// Whether this is the play `was`, with every report that it had.
pub fn Play.continues(self, was: Play) -> Bool {
  @team == was.team
    and @first == was.first
    and was.others.size <= @others.size
    and every i, report in was.others { @others[i] == report }
}
