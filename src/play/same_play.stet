// The rule for when a report is of a recorded play, and for which play it prefers. A function here
// that's called `f` is proved to agree with `spec_f`, if spec/same_play.stet has one.
part of play

// Whether a report could be another console's account of this play. No console reports a play
// twice, so two free throws at the same time stay two.
pub fn Play.could_be(self, team: Team, report: Report) -> Bool {
  claim result == @spec_could_be(team, report)

  is_alike = (team == @team and are_alike(report.call, @first.call))
    or (@corrected is some(details)
      and team == details.team
      and are_alike(report.call, details.call))
  (is_alike or @was_ruled_to_be(team, report.call))
    and @is_open_to(report)
    and not @is_news_to_referee(team, report.call)
}

// Whether a report is about the same moment, and from a console that hasn't reported this play.
fn Play.is_open_to(self, report: Report) -> Bool {
  claim result == @spec_is_open_to(report)

  report.is_simultaneous_with(@first) and not @is_reported_by(report.console)
}

fn Play.is_reported_by(self, console: Str) -> Bool {
  @first.console == console or @others.any(report => report.console == console)
}

// Scorers may differ on who scored, on whether it was a three, or on who left the court. But two
// players can foul at once.
table are_alike(one: Call, other: Call) -> Bool {
  :basket(_, points)  | :basket(_, other_points)  => (points == 1) == (other_points == 1)
  :foul(player)       | :foul(other_player)       => player == other_player
  :substitution(swap) | :substitution(other_swap) => swap.entering == other_swap.entering
  _                   | _                         => false
}

// A ruling only covers the accounts that the referee knew of. Any other has to stand by itself, or
// it would be dropped without anyone having looked at it.
fn Play.is_news_to_referee(self, team: Team, call: Call) -> Bool {
  if @status is not :ruled(_) or @was_ruled_to_be(team, call) { return false }
  call != @first.call and @others.all(report => report.call != call)
}

// It's 0 if the play now stands with just these details, 1 if it was only first reported so, and
// otherwise 2.
pub fn Play.rank_for(self, team: Team, call: Call) -> Int {
  claim result == @spec_rank_for(team, call)

  if @was_corrected_to(team, call) or @was_ruled_to_be(team, call) { return 0 }
  if not @was_first_reported_as(team, call) { return 2 }
  if @corrected is not none or @status is :ruled(:make(_)) { 1 } else { 0 }
}

// This play, with another console's report of it for that team. New details of a basket or a foul
// raise a query.
pub fn Play.joined_by(self, team: Team, report: Report) -> Play {
  other_team: Team? = if team == @team { none } else { team }
  is_news = report.call is not :substitution(_) and not @knows_of(team, report.call)
  Play {
    ..self,
    others: @others + [Report { ..report, other_team }],
    is_queried: @is_queried or is_news,
  }
}

// Whether a report of this play, or its latest `CORRECT`, has given just these details.
fn Play.knows_of(self, team: Team, call: Call) -> Bool {
  claim result == @spec_knows_of(team, call)

  @was_first_reported_as(team, call)
    or @was_corrected_to(team, call)
    or @others.any(earlier => (earlier.other_team else @team) == team and earlier.call == call)
}

fn Play.was_first_reported_as(self, team: Team, call: Call) -> Bool {
  team == @team and call == @first.call
}

fn Play.was_corrected_to(self, team: Team, call: Call) -> Bool {
  @corrected is some(details) and team == details.team and call == details.call
}

fn Play.was_ruled_to_be(self, team: Team, call: Call) -> Bool {
  @status is :ruled(:make(swap)) and team == @team and call == :substitution(swap)
}

// ## Near misses, which raise a query or a hold

// Whether a report could be of this play, if one of the scorers had the wrong team or fouler.
pub fn Play.looks_like(self, report: Report) -> Bool {
  claim result == @spec_looks_like(report)

  is_alike = look_alike(report.call, @first.call)
    or (@corrected is some(details) and look_alike(report.call, details.call))
  is_alike and not @is_struck and @is_open_to(report)
}

table look_alike(one: Call, other: Call) -> Bool {
  :basket(..) | :basket(..) => are_alike(one, other)
  :foul(_)    | :foul(_)    => true
  _           | _           => false
}

// Whether this substitution has been made, and a console that hasn't reported it has one of its
// players leaving, or entering, at the same moment.
pub fn Play.is_overlapped_by(self, team: Team, report: Report) -> Bool {
  claim result == @spec_is_overlapped_by(team, report)

  :substitution(swap) = report.call else return false
  overlaps = match (@status, @first.call) {
    (:counted, :substitution(made)) | (:ruled(:make(made)), _) => made.overlaps(swap)
    else => false
  }

  overlaps and team == @team and @is_open_to(report)
}
