// What the claims say about lineups, holds, disputes and rulings. None of this runs.
part of game

spec fn Game.is_held(self, id: PlayId) -> Bool {
  @plays.row(id) is some(play) and play.status is :held(_)
}

// Whether the team's play `id` is held, and some console says that it was this substitution.
spec fn Game.holds_account(self, id: PlayId, team: Team, swap: Swap) -> Bool {
  @plays.row(id) is some(play)
    and play.status is :held(_)
    and play.team == team
    and play.has_account(swap)
}

// Whether a held substitution may already have taken the same player off, or brought the same one
// on.
spec fn Game.spec_is_in_doubt(self, team: Team, swap: Swap) -> Bool {
  any id: PlayId, held: Swap {
    @holds_account(id, team, held)
      and (held.leaving == swap.leaving or held.entering == swap.entering)
  }
}

// The substitutions that have been made for a team, in the order that they were made.
spec fn Game.made_for(self, team: Team) -> [Substitution] {
  if @courts.row(team.name) is some(court) { court.made } else { [] }
}

// A team's players are its starters after the record's settled substitutions, each made once, and
// after no others.
spec fn Game.lineup_follows_record(self, team: Team) -> Bool {
  (if @courts.row(team.name) is some(court) { court.is_valid() })
    and (every made in @made_for(team) {
      @plays.row(made.play) is some(play) and play.team == team and play.settled_swap() == made.swap
    })
    and every id: PlayId {
      if @plays.row(id) is some(play) and play.team == team and play.settled_swap() is not none {
        includes(@made_for(team), id)
      }
    }
}

spec fn Game.lineups_follow_record(self) -> Bool {
  @lineup_follows_record(:home) and @lineup_follows_record(:away)
}

// Since `was`, this play has been held, and nothing else about it has changed.
spec fn Game.has_only_held(self, was: Game, id: PlayId) -> Bool {
  was.plays.row(id) is some(earlier)
    and @plays.row(id) is some(play)
    and play.status is :held(_)
    and identical(play, Play { ..earlier, status: play.status })
}

// Since `was`, the team's substitutions have become what they'd be if this play had been held from
// the start. The only other plays to change are those that depended on it, which are held too.
spec fn Game.has_taken_back(self, was: Game, team: Team, id: PlayId, rival: Swap) -> Bool {
  is_undone = match was.courts.row(team.name) {
    none => identical(@courts, was.courts)
    some(earlier) => @courts.differs_only_at(was.courts, team.name)
      and @courts.row(team.name) is some(court)
      and court.starters == earlier.starters
      and court.made == replay(earlier.starters, earlier.made, id, rival).kept
  }

  is_undone and every other: PlayId {
    other == id
      or identical(@plays.row(other), was.plays.row(other))
      or (@has_only_held(was, other) and includes(was.made_for(team), other))
  }
}

spec fn Game.has_room_for(self, team: Team, swap: Swap) -> Bool {
  @courts.row(team.name) is some(court) and fits(court.players, swap)
}

spec fn Game.is_on_court(self, team: Team, player: Player) -> Bool {
  @courts.row(team.name) is some(court) and court.players.has(player)
}

// This is README.md's limit, so it doesn't share the code's constant.
spec fn Game.has_fouled_out(self, team: Team, player: Player) -> Bool {
  fouls_on(@plays.entries(), team, player) >= 5
}

spec fn Game.allows(self, team: Team, swap: Swap) -> Bool {
  @has_room_for(team, swap) and not @has_fouled_out(team, swap.entering)
}

// Since `was`, this is the only substitution that has been made, and none has been taken back.
spec fn Game.has_made(self, was: Game, team: Team, made: Substitution) -> Bool {
  @courts.differs_only_at(was.courts, team.name)
    and was.courts.row(team.name) is some(earlier)
    and @courts.row(team.name) is some(court)
    and court.starters == earlier.starters
    and court.made == earlier.made + [made]
    and court.players == swapped(earlier.players, made.swap)
}

// Since `was`, no play that it had has changed its status.
spec fn Game.keeps_statuses_of(self, was: Game) -> Bool {
  every id: PlayId {
    if was.plays.row(id) is some(earlier) { @plays.row(id)?.status == earlier.status }
  }
}

// Whether `rival` names another departing player for a substitution that has had no ruling.
spec fn Game.is_disputed_by(self, id: PlayId, rival: Swap) -> Bool {
  @plays.row(id) is some(play)
    and play.status is not :ruled(_)
    and play.first.call is :substitution(first)
    and first.leaving != rival.leaving
}

spec fn Game.accepts_ruling(self, console: Str, id: PlayId, ruling: Ruling) -> Bool {
  console == referee
    and @plays.row(id) is some(play)
    and play.status is :held(_)
    and if ruling is :make(swap) { @allows(play.team, swap) }
}

// Nothing calls this. It proves, in the spec's own terms, that if one console's substitution is
// made and the next report disagrees with it, then both teams' lineups are as they were before
// either.
pub fn disagreement_restores_lineups(
  edit game: Game,
  first: (Text, Event),
  second: (Text, Event),
  now: Moment,
) -> ProofOnly<Bool> {
  claim result

  spec was = game
  :recorded(id) = game.apply(first.0, first.1, now) else return proof_only(true)
  if game.apply(second.0, second.1, now) != :held(id) { return proof_only(true) }
  proof {
    if was.is_valid()
        and first.1.action is :play(team, :substitution(swap))
        and second.1.action is :play(_, :substitution(rival))
        and was.courts.row(team.name) is some(court) {
      earlier_ones_stay(court.starters, court.made, id, swap, rival)
    }
  }

  proof_only(
    if was.is_valid() {
      every team: Team {
        game.courts.row(team.name)?.players == was.courts.row(team.name)?.players
      }
    }
  )
}
