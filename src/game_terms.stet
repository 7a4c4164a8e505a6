// The terms that the claims about a game use. None of this runs.
part of game

spec fn Game.is_held(self, id: PlayId) -> Bool {
  @plays.row(id) is some(play) and play.status is :held(_)
}

// Whether the team's play `id` is held, and some console says that it was this substitution.
spec fn Game.holds_account(self, id: PlayId, team: Team, swap: Swap) -> Bool {
  @plays.row(id) is some(play)
    and play.status is :held(_)
    and play.team == team
    and play.has_account(swap)
}

// Whether a held substitution may already have taken the same player off, or brought the same one
// on.
spec fn Game.is_in_doubt(self, team: Team, swap: Swap) -> Bool {
  any id: PlayId, held: Swap {
    @holds_account(id, team, held)
      and (held.leaving == swap.leaving or held.entering == swap.entering)
  }
}

// Since `was`, the team's tally has changed by just as much as the plays that it adds up.
pub spec fn Game.tally_follows_plays(self, was: Game, team: Team) -> Bool {
  (earlier, tally) = if team is :home { (was.home, @home) } else { (was.away, @away) }
  @plays.sum_change(was.plays, play => play.points_for(team)) == tally.points - earlier.points
    and @plays.sum_change(was.plays, play => play.fouls_by(team)) == tally.fouls - earlier.fouls
    and @tally_error(team) == was.tally_error(team)
}

// How far the team's points and fouls are from the sums of its plays. The sheet's proof needs sums
// over a list, which the prover doesn't relate to the store's `sum_change`.
spec fn Game.tally_error(self, team: Team) -> (Int, Int) {
  tally = if team is :home { @home } else { @away }
  (tally.points - points_in(@plays.entries(), team), tally.fouls - fouls_in(@plays.entries(), team))
}

// The score and the fouls are the sums of the plays as they count now.
pub spec fn Game.adds_up(self) -> Bool {
  @tally_error(:home) == (0, 0) and @tally_error(:away) == (0, 0)
}

pub spec fn Game.tallies_follow_plays(self, was: Game) -> Bool {
  @tally_follows_plays(was, :home) and @tally_follows_plays(was, :away)
}

// Since `was`, no play has lost a report, and no rewind or correction has changed.
pub spec fn Game.keeps_record_of(self, was: Game) -> Bool {
  (every id: PlayId {
    if was.plays.row(id) is some(earlier) {
      @plays.row(id) is some(play) and play.continues(earlier)
    }
  })
    and (every version: Size {
      if was.rewinds.row(version) is some(rewind) { @rewinds.row(version) == rewind }
    })
    and every number: Int {
      if was.corrections.row(number) is some(entry) { @corrections.row(number) == entry }
    }
}

spec fn Game.has_match(self, id: PlayId, team: Team, report: Report) -> Bool {
  @plays.row(id) is some(play) and play.matches(team, report)
}

spec fn Game.has_near_match(self, id: PlayId, report: Report) -> Bool {
  @plays.row(id) is some(play) and play.nearly_matches(report)
}

spec fn Game.has_lookalike(self, report: Report) -> Bool {
  any id: PlayId { @has_near_match(id, report) }
}

spec fn Game.has_clash(self, id: PlayId, team: Team, report: Report) -> Bool {
  @plays.row(id) is some(play) and play.clashes_with(team, report)
}

spec fn Game.is_other_account(self, team: Team, report: Report) -> Bool {
  any id: PlayId { @has_clash(id, team, report) }
}

spec fn Game.is_queried(self, id: PlayId) -> Bool {
  @plays.row(id) is some(play) and play.is_queried
}

// Of the plays that match a report, the best is the oldest of those that it prefers most.
spec fn Game.is_best_match(self, id: PlayId, team: Team, report: Report) -> Bool {
  best = @plays.row(id) else return false
  best.matches(team, report) and every other: PlayId {
    if @plays.row(other) is some(play) and play.matches(team, report) {
      (best.preference(team, report.call), id) <= (play.preference(team, report.call), other)
    }
  }
}

// Since `was`, the report has joined the play `id` if any play matched it, or else has become that
// play. No other play has been added, or has gained a report.
spec fn Game.has_filed(self, was: Game, id: PlayId, team: Team, report: Report) -> Bool {
  play = @plays.row(id) else return false
  other_team: Team? = if team == play.team { none } else { team }
  is_filed = match was.plays.row(id) {
    some(earlier) => was.is_best_match(id, team, report)
      and play.others == earlier.others + [Report { ..report, other_team }]
    none => (every other: PlayId { not was.has_match(other, team, report) })
      and play.team == team
      and play.first == report
      and play.others.is_empty()
  }

  is_filed and every other: PlayId {
    other == id or @plays.row(other)?.others == was.plays.row(other)?.others
  }
}

// The substitutions that have been made for a team, in the order that they were made.
spec fn Game.made_for(self, team: Team) -> [Substitution] {
  if @courts.row(team.name) is some(court) { court.made } else { [] }
}

// A team's players are its starters after the record's settled substitutions, each made once, and
// after no others.
spec fn Game.lineup_follows_record(self, team: Team) -> Bool {
  (if @courts.row(team.name) is some(court) { court.is_valid() })
    and (every made in @made_for(team) {
      @plays.row(made.play) is some(play) and play.team == team and play.settled_swap() == made.swap
    })
    and every id: PlayId {
      if @plays.row(id) is some(play) and play.team == team and play.settled_swap() is not none {
        includes(@made_for(team), id)
      }
    }
}

spec fn Game.lineups_follow_record(self) -> Bool {
  @lineup_follows_record(:home) and @lineup_follows_record(:away)
}

// This is true of a new game, and every event keeps it true.
pub spec fn Game.is_valid(self) -> Bool {
  @lineups_follow_record() and every id: PlayId {
    if @plays.row(id) is some(play) { play.is_valid() }
  }
}

// Since `was`, this play has been held, and nothing else about it has changed.
spec fn Game.has_only_held(self, was: Game, id: PlayId) -> Bool {
  was.plays.row(id) is some(earlier)
    and @plays.row(id) is some(play)
    and play.status is :held(_)
    and identical(play, Play { ..earlier, status: play.status })
}

// Since `was`, the team's substitutions have become what they'd be if this play had been held from
// the start. The only other plays to change are those that depended on it, which are held too.
spec fn Game.has_taken_back(self, was: Game, team: Team, id: PlayId, rival: Swap) -> Bool {
  is_undone = match was.courts.row(team.name) {
    none => identical(@courts, was.courts)
    some(earlier) => @courts.differs_only_at(was.courts, team.name)
      and @courts.row(team.name) is some(court)
      and court.starters == earlier.starters
      and court.made == replay(earlier.starters, earlier.made, id, rival).kept
  }

  is_undone and every other: PlayId {
    other == id
      or identical(@plays.row(other), was.plays.row(other))
      or (@has_only_held(was, other) and includes(was.made_for(team), other))
  }
}

spec fn Game.has_room_for(self, team: Team, swap: Swap) -> Bool {
  @courts.row(team.name) is some(court) and fits(court.players, swap)
}

spec fn Game.is_on_court(self, team: Team, player: Player) -> Bool {
  @courts.row(team.name) is some(court) and court.players.has(player)
}

// This is README.md's limit, so it doesn't share the code's constant.
spec fn Game.has_fouled_out(self, team: Team, player: Player) -> Bool {
  fouls_on(@plays.entries(), team, player) >= 5
}

spec fn Game.allows(self, team: Team, swap: Swap) -> Bool {
  @has_room_for(team, swap) and not @has_fouled_out(team, swap.entering)
}

// If just a player's fouls are found, there are as many as the sheet counts.
proof fn Game.counts_each_foul(self, team: Team, player: Player, found: SpecMap<PlayId, Play>) {
  require every id: PlayId {
    found.has(id)
      == (@plays.row(id) is some(play) and play.is_by(player) and play.fouls_by(team) == 1)
  }

  claim found.size() == fouls_on(@plays.entries(), team, player)

  spec fouls =
    @plays.entries().filter(((_, play)) => play.is_by(player) and play.fouls_by(team) == 1)
  pigeonhole(fouls, ((id, _)) => id, found.keys())
  pigeonhole(found.keys(), id => id, fouls.map(((id, _)) => id))
}

// Since `was`, this is the only substitution that has been made, and none has been taken back.
spec fn Game.has_made(self, was: Game, team: Team, made: Substitution) -> Bool {
  @courts.differs_only_at(was.courts, team.name)
    and was.courts.row(team.name) is some(earlier)
    and @courts.row(team.name) is some(court)
    and court.starters == earlier.starters
    and court.made == earlier.made + [made]
    and court.players == swapped(earlier.players, made.swap)
}

// Since `was`, no play that it had has changed its status.
spec fn Game.keeps_statuses_of(self, was: Game) -> Bool {
  every id: PlayId {
    if was.plays.row(id) is some(earlier) { @plays.row(id)?.status == earlier.status }
  }
}

// Whether `rival` names another departing player for a substitution that has had no ruling.
spec fn Game.is_disputed_by(self, id: PlayId, rival: Swap) -> Bool {
  @plays.row(id) is some(play)
    and play.status is not :ruled(_)
    and play.first.call is :substitution(first)
    and first.leaving != rival.leaving
}

spec fn Game.accepts_ruling(self, console: Str, id: PlayId, ruling: Ruling) -> Bool {
  console == referee
    and @plays.row(id) is some(play)
    and play.status is :held(_)
    and if ruling is :make(swap) { @allows(play.team, swap) }
}

spec fn Game.outcome_of_correction(
  self,
  console: Str,
  id: PlayId,
  correction: Correction,
) -> Outcome {
  if console != referee { return :refused(:not_referee) }
  play = @plays.row(id) else return :refused(:no_play)
  call = if correction is :count_as(details) { details.call } else { play.first.call }
  match (play.first.call, call) {
    (:basket(..), :basket(..)) | (:foul(_), :foul(_)) => :done
    else => :refused(:wrong_kind)
  }
}

// Since `was`, this correction has been made and listed last. No report, lineup or other play has
// changed, and nor has the clock.
spec fn Game.has_corrected(self, was: Game, entry: CorrectionEntry) -> Bool {
  earlier = was.plays.row(entry.play) else return false
  play = @plays.row(entry.play) else return false
  number = was.corrections.count_in(:all) + 1
  stands = match entry.correction {
    :strike => play.is_struck and play.corrected == earlier.corrected
    :count_as(details) => not play.is_struck and play.corrected == details
  }

  stands
    and not play.is_queried
    and (play.team, play.first, play.others) == (earlier.team, earlier.first, earlier.others)
    and play.status == earlier.status
    and @plays.differs_only_at(was.plays, entry.play)
    and @corrections.differs_only_at(was.corrections, number)
    and @corrections.row(number) == entry
    and identical(self, Game {
      ..was,
      plays: @plays,
      home: @home,
      away: @away,
      corrections: @corrections,
    })
}

// If `was` had this play, it still counts for the same, and keeps any query.
spec fn Game.leaves_standing(self, was: Game, id: PlayId) -> Bool {
  if was.plays.row(id) is some(earlier) {
    @plays.row(id) is some(play)
      and (play.team, play.first) == (earlier.team, earlier.first)
      and (play.is_struck, play.corrected) == (earlier.is_struck, earlier.corrected)
      and if earlier.is_queried { play.is_queried }
  }
}
