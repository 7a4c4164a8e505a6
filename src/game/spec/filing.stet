// What the claims say about filing a report, and about queries. None of this runs.
part of game

// Each report is filed under exactly one play, which the outcome names.
spec fn Game.files_each_report_once(
  self,
  step: Step,
  as_report: Report?,
  outcome: Outcome,
) -> Bool {
  Step { was, event, .. } = step
  if event.action is :play(team, _) {
    as_report is some(report)
      and outcome is :recorded(id) | :merged(id) | :held(id)
      and @has_filed(was, id, team, report)
  } else {
    every id: PlayId { @plays.row(id)?.others == was.plays.row(id)?.others }
  }
}

// No report of a play is refused, and a new play is recorded just as it was reported.
spec fn Game.records_new_play_as_reported(self, step: Step, outcome: Outcome) -> Bool {
  Step { was, event, .. } = step
  :play(team, call) = event.action else return true
  outcome is :merged(_)
    or outcome is :held(_)
    or (outcome is :recorded(id)
      and was.plays.row(id) is none
      and @plays.row(id) is some(play)
      and play.team == team
      and play.first.call == call)
}

// A report that's merged adds nothing, and the play came from another console.
spec fn Game.adds_nothing_by_merging(self, step: Step, outcome: Outcome) -> Bool {
  Step { was, console, .. } = step
  :merged(id) = outcome else return true
  @home == was.home
    and @away == was.away
    and identical(@courts, was.courts)
    and was.plays.row(id) is some(play)
    and play.first.console != console
    and every report in play.others { report.console != console }
}

// A console that hasn't reported a play adds none by saying, at that play's moment, just what the
// referee ruled or corrected.
spec fn Step.adds_no_play_that_referee_gave(self, as_report: Report?, outcome: Outcome) -> Bool {
  Step { was, event, .. } = self
  :play(team, call) = event.action else return true
  report = as_report else return false
  if was.is_valid() {
    every id: PlayId {
      if was.plays.row(id) is some(play)
          and play.spec_is_open_to(report)
          and play.is_settled_as(team, call) {
        outcome is :merged(joined) | :held(joined) and was.plays.row(joined) is not none
      }
    }
  }
}

// A substitution is never merged with one that names someone else, unless the referee has ruled.
spec fn Game.merges_no_rival_substitution(self, step: Step, outcome: Outcome) -> Bool {
  Step { event, .. } = step
  if event.action is :play(_, call) and call is :substitution(_) and outcome is :merged(id) {
    @plays.row(id) is some(play) and (play.first.call == call or play.status is :ruled(_))
  }
}

// A basket's or a foul's report raises a query on its own play, in just two cases. Nothing else
// raises one.
spec fn Game.raises_only_due_queries(
  self,
  step: Step,
  as_report: Report?,
  outcome: Outcome,
) -> Bool {
  Step { was, event, .. } = step
  every id: PlayId {
    if event.action is :play(team, call)
        and call is not :substitution(_)
        and outcome is :recorded(filed) | :merged(filed) | :held(filed)
        and filed == id {
      as_report is some(report)
        and @is_queried(id) == match was.plays.row(id) {
          some(earlier) => earlier.is_queried or not earlier.spec_knows_of(team, call)
          none => was.spec_has_lookalike(report)
        }
    } else {
      if @is_queried(id) { was.is_queried(id) }
    }
  }
}

// ## The terms that those rules use

spec fn Game.has_match(self, id: PlayId, team: Team, report: Report) -> Bool {
  @plays.row(id) is some(play) and play.spec_could_be(team, report)
}

spec fn Game.has_near_match(self, id: PlayId, report: Report) -> Bool {
  @plays.row(id) is some(play) and play.spec_looks_like(report)
}

spec fn Game.spec_has_lookalike(self, report: Report) -> Bool {
  any id: PlayId { @has_near_match(id, report) }
}

spec fn Game.has_clash(self, id: PlayId, team: Team, report: Report) -> Bool {
  @plays.row(id) is some(play) and play.spec_is_overlapped_by(team, report)
}

spec fn Game.spec_has_other_account(self, team: Team, report: Report) -> Bool {
  any id: PlayId { @has_clash(id, team, report) }
}

spec fn Game.is_queried(self, id: PlayId) -> Bool {
  @plays.row(id) is some(play) and play.is_queried
}

// Of the plays that match a report, the best is the oldest of those that it prefers most.
spec fn Game.is_best_match(self, id: PlayId, team: Team, report: Report) -> Bool {
  best = @plays.row(id) else return false
  best.spec_could_be(team, report) and every other: PlayId {
    if @plays.row(other) is some(play) and play.spec_could_be(team, report) {
      (best.spec_rank_for(team, report.call), id) <= (play.spec_rank_for(team, report.call), other)
    }
  }
}

// Since `was`, the report has joined the play `id` if any play matched it, or else has become that
// play. No other play has been added, or has gained a report.
spec fn Game.has_filed(self, was: Game, id: PlayId, team: Team, report: Report) -> Bool {
  play = @plays.row(id) else return false
  other_team: Team? = if team == play.team { none } else { team }
  is_filed = match was.plays.row(id) {
    some(earlier) => was.is_best_match(id, team, report)
      and play.others == earlier.others + [Report { ..report, other_team }]
    none => (every other: PlayId { not was.has_match(other, team, report) })
      and play.team == team
      and play.first == report
      and play.others.is_empty()
  }

  is_filed and every other: PlayId {
    other == id or @plays.row(other)?.others == was.plays.row(other)?.others
  }
}
