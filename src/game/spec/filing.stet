// What the claims say about filing a report, and about queries. None of this runs.
part of game

spec fn Game.has_match(self, id: PlayId, team: Team, report: Report) -> Bool {
  @plays.row(id) is some(play) and play.spec_could_be(team, report)
}

spec fn Game.has_near_match(self, id: PlayId, report: Report) -> Bool {
  @plays.row(id) is some(play) and play.spec_looks_like(report)
}

spec fn Game.spec_has_lookalike(self, report: Report) -> Bool {
  any id: PlayId { @has_near_match(id, report) }
}

spec fn Game.has_clash(self, id: PlayId, team: Team, report: Report) -> Bool {
  @plays.row(id) is some(play) and play.spec_is_overlapped_by(team, report)
}

spec fn Game.spec_has_other_account(self, team: Team, report: Report) -> Bool {
  any id: PlayId { @has_clash(id, team, report) }
}

spec fn Game.is_queried(self, id: PlayId) -> Bool {
  @plays.row(id) is some(play) and play.is_queried
}

// Of the plays that match a report, the best is the oldest of those that it prefers most.
spec fn Game.is_best_match(self, id: PlayId, team: Team, report: Report) -> Bool {
  best = @plays.row(id) else return false
  best.spec_could_be(team, report) and every other: PlayId {
    if @plays.row(other) is some(play) and play.spec_could_be(team, report) {
      (best.spec_rank_for(team, report.call), id) <= (play.spec_rank_for(team, report.call), other)
    }
  }
}

// Since `was`, the report has joined the play `id` if any play matched it, or else has become that
// play. No other play has been added, or has gained a report.
spec fn Game.has_filed(self, was: Game, id: PlayId, team: Team, report: Report) -> Bool {
  play = @plays.row(id) else return false
  other_team: Team? = if team == play.team { none } else { team }
  is_filed = match was.plays.row(id) {
    some(earlier) => was.is_best_match(id, team, report)
      and play.others == earlier.others + [Report { ..report, other_team }]
    none => (every other: PlayId { not was.has_match(other, team, report) })
      and play.team == team
      and play.first == report
      and play.others.is_empty()
  }

  is_filed and every other: PlayId {
    other == id or @plays.row(other)?.others == was.plays.row(other)?.others
  }
}
