// One line of the game record: a play, and who reported it.
import ./event {
  Call, Correction, Details, Period, Player, PlayId, Ruling, Stamp, Swap, Team, Tenths,
}

// How far apart two scorers' times for the same play may be, in tenths of a second.
pub const same_play_window = 30

pub data Report {
  console: Text,
  stamp: Stamp,
  call: Call,
  // If it's in time that a rewind had restored, that rewind's version, or else 0.
  replayed_since: Size,
  other_team: Team? = none,  // The team that it names, if it has joined a play of the other's.
  // If the stamp is just what a rewind or a new period set, where the clock had last stopped
  // running.
  whistle: Reading? = none,
}

// A moment that a report's stamp may stand for.
pub data Reading { stamp: Stamp, replayed_since: Size }

// Restored time is played twice, so the same time on the clock can mean two different moments.
fn Reading.is_simultaneous_with(self, other: Reading) -> Bool {
  @stamp.period == other.stamp.period
    and (@stamp.left - other.stamp.left).abs() <= same_play_window
    and @stamp.version >= other.replayed_since
    and other.stamp.version >= @replayed_since
}

fn Report.as_sent(self) -> Reading { Reading { stamp: @stamp, replayed_since: @replayed_since } }

fn Report.may_be_at(self, moment: Reading) -> Bool {
  @as_sent().is_simultaneous_with(moment)
    or (@whistle is some(whistle) and whistle.is_simultaneous_with(moment))
}

fn Report.is_simultaneous_with(self, other: Report) -> Bool {
  @may_be_at(other.as_sent()) or (other.whistle is some(whistle) and @may_be_at(whistle))
}

// Why a substitution is held for the referee.
pub type Doubt =
  | disagreement      // Consoles disagree about who left.
  | not_on_court      // The departing player isn't on court.
  | already_on_court  // The entering player is.
  | player_in_doubt   // A held substitution takes the same player off, or brings the same one on.
  | fouled_out        // The entering player had five fouls, or more, when it was first reported.
  | other_account     // It overlaps one that was made at the same moment, on another's report.

// Only a substitution can be anything but `:counted`. No status changes what a play is worth.
pub type Status = counted | held(Doubt) | ruled(Ruling)

pub data Play {
  team: Team,  // as it was first reported
  first: Report,
  others: List<Report> = [],
  status: Status = :counted,
  corrected: Details? = none,  // What the referee last said that it was. A strike leaves this.
  is_struck: Bool = false,
  is_queried: Bool = false,  // Whether the referee is asked to check it.
}

// The basket or the foul that this play counts as now, if any.
pub fn Play.counts_as(self) -> Details? {
  if @is_struck { return none }
  if @corrected is some(details) { return details }
  if @first.call is :substitution(_) { none } else { Details { team: @team, call: @first.call } }
}

pub fn Play.can_take(self, correction: Correction) -> Bool {
  match (@first.call, correction) {
    (:substitution(_), _) => false
    (_, :strike) => true
    (:basket(..), :count_as(details)) => details.call is :basket(..)
    (:foul(_), :count_as(details)) => details.call is :foul(_)
  }
}

pub fn Play.after(self, correction: Correction) -> Play {
  match correction {
    :strike => Play { ..self, is_struck: true, is_queried: false }
    :count_as(details) => Play { ..self, is_struck: false, corrected: details, is_queried: false }
  }
}

// The substitution that this play stands for, unless it's held or dismissed.
pub spec fn Play.settled_swap(self) -> Swap? {
  match (@status, @first.call) {
    (:counted, :substitution(swap)) | (:ruled(:make(swap)), _) => swap
    else => none
  }
}

// A basket or a foul counts unless it's struck, and stays a basket or a foul. A substitution is
// never corrected or queried, and one that's in dispute never counts as reported.
pub spec fn Play.is_valid(self) -> Bool {
  if @first.call is :substitution(_) {
    not @is_struck
      and @corrected is none
      and not @is_queried
      and (@status is not :counted or every report in @others { report.call == @first.call })
  } else {
    @status is :counted
      and if @corrected is some(details) {
        (@first.call, details.call) is (:basket(..), :basket(..)) | (:foul(_), :foul(_))
      }
  }
}

// Whether some console says that this play was that substitution.
pub spec fn Play.has_account(self, swap: Swap) -> Bool {
  @first.call == :substitution(swap) or any report in @others { report.call == :substitution(swap) }
}

// What each console says that this substitution was, if it's held.
fn Play.held_accounts(self) -> List<Swap> {
  claim every swap: Swap {
    result.has(swap) == (@status is :held(_) and @has_account(swap))
  }

  if @status is not :held(_) { return [] }
  ([@first] + @others).filter_map(report => {
    :substitution(swap) = report.call else return none
    swap
  })
}

// The players whom a held substitution may have taken off, each with the team's name.
pub fn Play.held_leaving(self) -> List<(Text, Text)> {
  claim every key: (Text, Text) {
    result.has(key)
      == (@status is :held(_)
        and key.0 == @team.name
        and any swap: Swap { @has_account(swap) and swap.leaving == key.1 })
  }

  @held_accounts().map(swap => (@team.name, swap.leaving))
}

// Those whom it may have brought on.
pub fn Play.held_entering(self) -> List<(Text, Text)> {
  claim every key: (Text, Text) {
    result.has(key)
      == (@status is :held(_)
        and key.0 == @team.name
        and any swap: Swap { @has_account(swap) and swap.entering == key.1 })
  }

  @held_accounts().map(swap => (@team.name, swap.entering))
}

pub fn Play.is_reported_by(self, console: Str) -> Bool {
  @first.console == console or @others.any(report => report.console == console)
}

fn Play.is_within_reach_of(self, report: Report) -> Bool {
  report.is_simultaneous_with(@first) and not @is_reported_by(report.console)
}

// Whether a report is from a console that hasn't reported this play, and about the same moment.
pub spec fn Play.is_open_to(self, report: Report) -> Bool {
  one = Reading { stamp: @first.stamp, replayed_since: @first.replayed_since }
  other = Reading { stamp: report.stamp, replayed_since: report.replayed_since }
  is_new_console = report.console != @first.console
    and every earlier in @others { earlier.console != report.console }
  is_new_console
    and (are_same_moment(one, other)
      or are_same_moment(one, report.whistle)
      or are_same_moment(@first.whistle, other)
      or are_same_moment(@first.whistle, report.whistle))
}

spec fn are_same_moment(first: Reading?, second: Reading?) -> Bool {
  first is some(one)
    and second is some(other)
    and one.stamp.period == other.stamp.period
    and -30 <= one.stamp.left - other.stamp.left <= 30
    and one.stamp.version >= other.replayed_since
    and other.stamp.version >= one.replayed_since
}

// Whether either reading of its first report is in this period, at a time from `low` to `high`.
pub spec fn Play.is_between(self, period: Int, low: Int, high: Int) -> Bool {
  (@first.stamp.period == period and low <= @first.stamp.left <= high)
    or (@first.whistle is some(whistle)
      and whistle.stamp.period == period
      and low <= whistle.stamp.left <= high)
}

// README.md's rule for when two reports are the same play. It's for the claims, so it shares no
// code or constant with `could_be`.
pub spec fn Play.matches(self, team: Team, report: Report) -> Bool {
  is_like_either = (team == @team and are_same_kind(@first.call, report.call))
    or (@corrected is some(details)
      and team == details.team
      and are_same_kind(details.call, report.call))
  is_known = report.call == @first.call or any earlier in @others { earlier.call == report.call }
  is_ruling =
    @status is :ruled(:make(swap)) and team == @team and report.call == :substitution(swap)
  @is_open_to(report) and (is_ruling or (is_like_either and (@status is not :ruled(_) or is_known)))
}

// Whether a basket or a foul would match this play if teams and foulers were ignored, and the play
// isn't struck.
pub spec fn Play.nearly_matches(self, report: Report) -> Bool {
  is_like_either = are_nearly_same_kind(@first.call, report.call)
    or (@corrected is some(details) and are_nearly_same_kind(details.call, report.call))
  not @is_struck and @is_open_to(report) and is_like_either
}

// Whether this is a counted or ruled substitution that a new one would be another account of.
pub spec fn Play.clashes_with(self, team: Team, report: Report) -> Bool {
  @is_open_to(report)
    and team == @team
    and @settled_swap() is some(made)
    and report.call is :substitution(swap)
    and (made.leaving == swap.leaving or made.entering == swap.entering)
}

spec fn are_nearly_same_kind(one: Call, other: Call) -> Bool {
  (one is :foul(_) and other is :foul(_)) or (one is :basket(..) and are_same_kind(one, other))
}

// Whether a report of this play, or its latest `CORRECT`, has given just these details.
pub spec fn Play.knows_of(self, team: Team, call: Call) -> Bool {
  (team == @team and call == @first.call)
    or (@corrected is some(details) and team == details.team and call == details.call)
    or any report in @others {
      (report.other_team else @team) == team and report.call == call
    }
}

spec fn are_same_kind(one: Call, other: Call) -> Bool {
  match (one, other) {
    (:basket(_, 1), :basket(_, 1)) | (:basket(_, 2 | 3), :basket(_, 2 | 3)) => true
    (:foul(player), :foul(other_player)) => player == other_player
    (:substitution(swap), :substitution(other_swap)) => swap.entering == other_swap.entering
    else => false
  }
}

// Whether its ruling, or its latest `CORRECT`, gives just these details.
pub spec fn Play.is_settled_as(self, team: Team, call: Call) -> Bool {
  (@status is :ruled(:make(swap)) and team == @team and call == :substitution(swap))
    or (@corrected is some(details) and team == details.team and call == details.call)
}

// README.md's order of preference, for the claims. The lowest comes first.
pub spec fn Play.preference(self, team: Team, call: Call) -> Int {
  is_as_reported = team == @team and call == @first.call
  is_unchanged = @corrected is none and @status is not :ruled(:make(_))
  if @is_settled_as(team, call) or (is_unchanged and is_as_reported) { return 0 }
  if is_as_reported { 1 } else { 2 }
}

// Whether a report could be another console's account of this play. No console reports a play
// twice, so two free throws at the same time stay two.
pub fn Play.could_be(self, team: Team, report: Report) -> Bool {
  claim result == @matches(team, report)

  is_alike = (team == @team and are_alike(report.call, @first.call))
    or (@corrected is some(details)
      and team == details.team
      and are_alike(report.call, details.call))
  (is_alike or @was_ruled_to_be(team, report.call))
    and @is_within_reach_of(report)
    and not @is_news_to_referee(team, report.call)
}

fn Play.was_first_reported_as(self, team: Team, call: Call) -> Bool {
  team == @team and call == @first.call
}

fn Play.was_corrected_to(self, team: Team, call: Call) -> Bool {
  @corrected is some(details) and team == details.team and call == details.call
}

fn Play.was_ruled_to_be(self, team: Team, call: Call) -> Bool {
  @status is :ruled(:make(swap)) and team == @team and call == :substitution(swap)
}

// It's 0 if the play now stands with just these details, 1 if it was only first reported so, and
// otherwise 2.
pub fn Play.rank_for(self, team: Team, call: Call) -> Int {
  claim result == @preference(team, call)

  if @was_corrected_to(team, call) or @was_ruled_to_be(team, call) { return 0 }
  if not @was_first_reported_as(team, call) { return 2 }
  if @corrected is not none or @status is :ruled(:make(_)) { 1 } else { 0 }
}

// Whether a report could be of this play, if one of the scorers had the wrong team or fouler.
pub fn Play.looks_like(self, report: Report) -> Bool {
  claim result == @nearly_matches(report)

  is_alike = look_alike(report.call, @first.call)
    or (@corrected is some(details) and look_alike(report.call, details.call))
  is_alike and not @is_struck and @is_within_reach_of(report)
}

// Whether this substitution has been made, and a console that hasn't reported it has one of its
// players leaving, or entering, at the same moment.
pub fn Play.is_overlapped_by(self, team: Team, report: Report) -> Bool {
  claim result == @clashes_with(team, report)

  :substitution(swap) = report.call else return false
  overlaps = match (@status, @first.call) {
    (:counted, :substitution(made)) | (:ruled(:make(made)), _) => made.overlaps(swap)
    else => false
  }

  overlaps and team == @team and @is_within_reach_of(report)
}

// This play, with another console's report of it for that team. New details of a basket or a foul
// raise a query.
pub fn Play.joined_by(self, team: Team, report: Report) -> Play {
  other_team: Team? = if team == @team { none } else { team }
  is_known = @was_first_reported_as(team, report.call)
    or @was_corrected_to(team, report.call)
    or @others.any(
      earlier => (earlier.other_team else @team) == team and earlier.call == report.call
    )
  Play {
    ..self,
    others: @others + [Report { ..report, other_team }],
    is_queried: @is_queried or (report.call is not :substitution(_) and not is_known),
  }
}

// A ruling only covers the accounts that the referee knew of. Any other has to stand by itself, or
// it would be dropped without anyone having looked at it.
fn Play.is_news_to_referee(self, team: Team, call: Call) -> Bool {
  if @status is not :ruled(_) or @was_ruled_to_be(team, call) { return false }
  call != @first.call and @others.all(report => report.call != call)
}

// Scorers may differ on who scored, on whether it was a three, or on who left the court. But two
// players can foul at once.
table are_alike(one: Call, other: Call) -> Bool {
  :basket(_, points)  | :basket(_, other_points)  => (points == 1) == (other_points == 1)
  :foul(player)       | :foul(other_player)       => player == other_player
  :substitution(swap) | :substitution(other_swap) => swap.entering == other_swap.entering
  _                   | _                         => false
}

table look_alike(one: Call, other: Call) -> Bool {
  :basket(..) | :basket(..) => are_alike(one, other)
  :foul(_)    | :foul(_)    => true
  _           | _           => false
}

// Whether this is the play `was`, with every report that it had.
pub fn Play.continues(self, was: Play) -> Bool {
  @team == was.team
    and @first == was.first
    and was.others.size <= @others.size
    and every i, report in was.others { @others[i] == report }
}

// These two are what the tallies are checked against, so the code that keeps them mustn't call
// them.
pub fn Play.points_for(self, team: Team) -> Int {
  if @is_struck or (@corrected?.team else @team) != team { return 0 }
  if (@corrected?.call else @first.call) is :basket(_, points) { points } else { 0 }
}

pub fn Play.fouls_by(self, team: Team) -> Int {
  if @is_struck or (@corrected?.team else @team) != team { return 0 }
  if (@corrected?.call else @first.call) is :foul(_) { 1 } else { 0 }
}

pub spec fn points_in(plays: [(PlayId, Play)], team: Team) -> Int {
  plays.sum(((_, play)) => play.points_for(team))
}

pub spec fn fouls_in(plays: [(PlayId, Play)], team: Team) -> Int {
  plays.sum(((_, play)) => play.fouls_by(team))
}

pub spec fn Play.is_by(self, player: Player) -> Bool {
  (@corrected?.call else @first.call) is :basket(named, _) | :foul(named) and named == player
}

// A player's fouls, as the sheet counts them.
pub spec fn fouls_on(plays: [(PlayId, Play)], team: Team, player: Player) -> Int {
  plays.sum(((_, play)) => if play.is_by(player) { play.fouls_by(team) } else { 0 })
}
