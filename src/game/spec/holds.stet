// What the claims say about holds, disputes and rulings. None of this runs.
part of game

// A substitution that's said to be held is, and a new one that's held changes no lineup.
spec fn Game.holds_without_changing_lineup(self, step: Step, outcome: Outcome) -> Bool {
  Step { was, .. } = step
  :held(id) = outcome else return true
  @is_held(id) and if was.plays.row(id) is none { identical(@courts, was.courts) }
}

// The last two reasons for a hold are `fouled_out` and then `other_account`. A new substitution is
// given one just when it fits and isn't in doubt.
spec fn Game.gives_last_two_reasons_only_when_due(self, step: Step, outcome: Outcome) -> Bool {
  Step { was, event, .. } = step
  if event.action is :play(team, :substitution(swap))
      and outcome is :held(id)
      and was.plays.row(id) is none {
    is_clear = was.has_room_for(team, swap) and not was.spec_is_in_doubt(team, swap)
    is_out = was.has_fouled_out(team, swap.entering)
    (@plays.row(id)?.status == :held(:fouled_out)) == (is_clear and is_out)
      and (@plays.row(id)?.status == :held(:other_account)) == (is_clear and not is_out)
  }
}

// When a report disagrees about who left, the substitution is held, and is taken back if it had
// been made. Any other report of a recorded play leaves the lineups and the statuses alone.
spec fn Game.takes_back_disputed_substitution(self, step: Step, outcome: Outcome) -> Bool {
  Step { was, event, .. } = step
  if event.action is :play(team, call) and outcome is :merged(id) | :held(id) {
    if call is :substitution(rival) and was.is_disputed_by(id, rival) {
      outcome is :held(_) and @has_taken_back(was, team, id, rival)
    } else {
      identical(@courts, was.courts) and @keeps_statuses_of(was)
    }
  }
}

// Nothing that a scorer sends releases a held substitution.
spec fn Game.lets_no_scorer_release_a_hold(self, step: Step) -> Bool {
  Step { was, console, .. } = step
  console == referee or every id: PlayId {
    if was.is_held(id) { @is_held(id) }
  }
}

// No new play takes a choice from the referee. Each account of a held substitution that fitted the
// lineup still does.
spec fn Game.leaves_referee_every_choice(self, step: Step, outcome: Outcome) -> Bool {
  Step { was, .. } = step
  if outcome is :recorded(_) {
    every id: PlayId, team: Team, swap: Swap {
      if was.holds_account(id, team, swap) and was.has_room_for(team, swap) {
        @has_room_for(team, swap)
      }
    }
  }
}

// A ruling is accepted if it's the referee's, it fits, and it brings on nobody who has fouled out.
spec fn Step.accepts_just_valid_rulings(self, outcome: Outcome) -> Bool {
  Step { was, console, event, .. } = self
  :rule(id, ruling) = event.action else return true
  if was.accepts_ruling(console, id, ruling) { outcome is :done } else { outcome is :refused(_) }
}

// An event is refused as `fouled_out` just when it's a ruling with nothing else against it.
spec fn Step.refuses_as_fouled_out_only_when_due(self, outcome: Outcome) -> Bool {
  Step { was, console, event, .. } = self
  (outcome == :refused(:fouled_out))
    == (event.action is :rule(id, :make(swap))
      and console == referee
      and was.is_held(id)
      and was.plays.row(id) is some(play)
      and was.has_room_for(play.team, swap)
      and was.has_fouled_out(play.team, swap.entering))
}

// A ruling settles just the play that it names, and makes just the substitution that it names.
spec fn Game.makes_just_what_was_ruled(self, step: Step, outcome: Outcome) -> Bool {
  Step { was, event, .. } = step
  if event.action is :rule(id, ruling) and outcome is :done {
    @plays.differs_only_at(was.plays, id)
      and @plays.row(id) is some(play)
      and play.status == :ruled(ruling)
      and match ruling {
        :make(swap) => @has_made(was, play.team, Substitution { play: id, swap })
        :dismiss => identical(@courts, was.courts)
      }
  }
}

// Nothing calls this. It proves, in the spec's own terms, that if one console's substitution is
// made and the next report disagrees with it, then both teams' lineups are as they were before
// either.
pub fn disagreement_restores_lineups(
  edit game: Game,
  first: (Text, Event),
  second: (Text, Event),
  now: Moment,
) -> ProofOnly<Bool> {
  claim result

  spec was = game
  :recorded(id) = game.apply(first.0, first.1, now) else return proof_only(true)
  if game.apply(second.0, second.1, now) != :held(id) { return proof_only(true) }
  proof {
    if was.is_valid()
        and first.1.action is :play(team, :substitution(swap))
        and second.1.action is :play(_, :substitution(rival))
        and was.courts.row(team.name) is some(court) {
      earlier_ones_stay(court.starters, court.made, id, swap, rival)
    }
  }

  proof_only(
    if was.is_valid() {
      every team: Team {
        game.courts.row(team.name)?.players == was.courts.row(team.name)?.players
      }
    }
  )
}

// ## The terms that those rules use

spec fn Game.is_held(self, id: PlayId) -> Bool {
  @plays.row(id) is some(play) and play.status is :held(_)
}

// Whether the team's play `id` is held, and some console says that it was this substitution.
spec fn Game.holds_account(self, id: PlayId, team: Team, swap: Swap) -> Bool {
  @plays.row(id) is some(play)
    and play.status is :held(_)
    and play.team == team
    and play.has_account(swap)
}

// Whether a held substitution may already have taken the same player off, or brought the same one
// on.
spec fn Game.spec_is_in_doubt(self, team: Team, swap: Swap) -> Bool {
  any id: PlayId, held: Swap {
    @holds_account(id, team, held)
      and (held.leaving == swap.leaving or held.entering == swap.entering)
  }
}

// Whether `rival` names another departing player for a substitution that has had no ruling.
spec fn Game.is_disputed_by(self, id: PlayId, rival: Swap) -> Bool {
  @plays.row(id) is some(play)
    and play.status is not :ruled(_)
    and play.first.call is :substitution(first)
    and first.leaving != rival.leaving
}

// Since `was`, this play has been held, and nothing else about it has changed.
spec fn Game.has_only_held(self, was: Game, id: PlayId) -> Bool {
  was.plays.row(id) is some(earlier)
    and @plays.row(id) is some(play)
    and play.status is :held(_)
    and identical(play, Play { ..earlier, status: play.status })
}

// Since `was`, the team's substitutions have become what they'd be if this play had been held from
// the start. The only other plays to change are those that depended on it, which are held too.
spec fn Game.has_taken_back(self, was: Game, team: Team, id: PlayId, rival: Swap) -> Bool {
  is_undone = match was.courts.row(team.name) {
    none => identical(@courts, was.courts)
    some(earlier) => @courts.differs_only_at(was.courts, team.name)
      and @courts.row(team.name) is some(court)
      and court.starters == earlier.starters
      and court.made == replay(earlier.starters, earlier.made, id, rival).kept
  }

  is_undone and every other: PlayId {
    other == id
      or identical(@plays.row(other), was.plays.row(other))
      or (@has_only_held(was, other) and includes(was.made_for(team), other))
  }
}

spec fn Game.accepts_ruling(self, console: Str, id: PlayId, ruling: Ruling) -> Bool {
  console == referee
    and @plays.row(id) is some(play)
    and play.status is :held(_)
    and if ruling is :make(swap) { @allows(play.team, swap) }
}
