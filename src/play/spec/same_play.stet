// README.md's rule for the same play, for the claims. None of this runs. Each `spec_f` checks the
// `f` in ../same_play.stet, so it mustn't share code or a constant with it.
part of play

// Whether a report is of this play, and so may join it.
pub spec fn Play.spec_could_be(self, team: Team, report: Report) -> Bool {
  is_like_either = (team == @team and spec_are_alike(@first.call, report.call))
    or (@corrected is some(details)
      and team == details.team
      and spec_are_alike(details.call, report.call))
  is_known = report.call == @first.call or any earlier in @others { earlier.call == report.call }
  is_ruling =
    @status is :ruled(:make(swap)) and team == @team and report.call == :substitution(swap)
  @spec_is_open_to(report)
    and (is_ruling or (is_like_either and (@status is not :ruled(_) or is_known)))
}

// Whether a report is from a console that hasn't reported this play, and about the same moment.
pub spec fn Play.spec_is_open_to(self, report: Report) -> Bool {
  is_new_console = report.console != @first.console
    and every earlier in @others { earlier.console != report.console }
  is_new_console
    and (are_same_moment(@first.sent, report.sent)
      or are_same_moment(@first.sent, report.last_stop)
      or are_same_moment(@first.last_stop, report.sent)
      or are_same_moment(@first.last_stop, report.last_stop))
}

spec fn are_same_moment(first: Reading?, second: Reading?) -> Bool {
  first is some(one)
    and second is some(other)
    and one.stamp.period == other.stamp.period
    and -30 <= one.stamp.left - other.stamp.left <= 30
    and one.stamp.version >= other.replayed_since
    and other.stamp.version >= one.replayed_since
}

spec fn spec_are_alike(one: Call, other: Call) -> Bool {
  match (one, other) {
    (:basket(_, 1), :basket(_, 1)) | (:basket(_, 2 | 3), :basket(_, 2 | 3)) => true
    (:foul(player), :foul(other_player)) => player == other_player
    (:substitution(swap), :substitution(other_swap)) => swap.entering == other_swap.entering
    else => false
  }
}

// The order of preference. The lowest comes first.
pub spec fn Play.spec_rank_for(self, team: Team, call: Call) -> Int {
  is_as_reported = team == @team and call == @first.call
  is_unchanged = @corrected is none and @status is not :ruled(:make(_))
  if @is_settled_as(team, call) or (is_unchanged and is_as_reported) { return 0 }
  if is_as_reported { 1 } else { 2 }
}

// Whether its ruling, or its latest `CORRECT`, gives just these details.
pub spec fn Play.is_settled_as(self, team: Team, call: Call) -> Bool {
  (@status is :ruled(:make(swap)) and team == @team and call == :substitution(swap))
    or (@corrected is some(details) and team == details.team and call == details.call)
}

// Whether a report of this play, or its latest `CORRECT`, has given just these details.
pub spec fn Play.spec_knows_of(self, team: Team, call: Call) -> Bool {
  (team == @team and call == @first.call)
    or (@corrected is some(details) and team == details.team and call == details.call)
    or any report in @others {
      (report.other_team else @team) == team and report.call == call
    }
}

// ## Near misses

// Whether a basket or a foul could be this play if teams and foulers were ignored, and the play
// isn't struck.
pub spec fn Play.spec_looks_like(self, report: Report) -> Bool {
  is_like_either = spec_look_alike(@first.call, report.call)
    or (@corrected is some(details) and spec_look_alike(details.call, report.call))
  not @is_struck and @spec_is_open_to(report) and is_like_either
}

spec fn spec_look_alike(one: Call, other: Call) -> Bool {
  (one is :foul(_) and other is :foul(_)) or (one is :basket(..) and spec_are_alike(one, other))
}

// Whether this is a counted or ruled substitution that a new one would be another account of.
pub spec fn Play.spec_is_overlapped_by(self, team: Team, report: Report) -> Bool {
  @spec_is_open_to(report)
    and team == @team
    and @settled_swap() is some(made)
    and report.call is :substitution(swap)
    and (made.leaving == swap.leaving or made.entering == swap.entering)
}
