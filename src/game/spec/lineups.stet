// What the claims say about starters and substitutions. None of this runs.
part of game

// The first starters to be named take the court, and any later ones change nothing.
spec fn Game.keeps_first_starters(self, step: Step, outcome: Outcome) -> Bool {
  Step { was, event, .. } = step
  :starters(team, starters) = event.action else return true
  if was.courts.row(team.name) is not none { return identical(self, was) }
  outcome is :done
    and identical(self, Game { ..was, courts: @courts })
    and @courts.differs_only_at(was.courts, team.name)
    and @courts.row(team.name) is some(court)
    and court.starters == starters
    and court.players == starters
}

// A new substitution is made if it fits, its players aren't in doubt, the one who enters hasn't
// fouled out, and it isn't another account of a made one. Otherwise it's held. No other new play
// touches a lineup.
spec fn Game.makes_or_holds_new_substitution(
  self,
  step: Step,
  as_report: Report?,
  outcome: Outcome,
) -> Bool {
  Step { was, event, .. } = step
  if event.action is :play(team, call)
      and outcome is :recorded(id) | :held(id)
      and was.plays.row(id) is none {
    as_report is some(report) and @keeps_statuses_of(was) and match call {
      :substitution(swap)
        if was.allows(team, swap)
          and not was.spec_is_in_doubt(team, swap)
          and not was.spec_has_other_account(team, report) =>
            outcome is :recorded(_) and @has_made(was, team, Substitution { play: id, swap })
      :substitution(_) => outcome is :held(_) and identical(@courts, was.courts)
      else => outcome is :recorded(_) and identical(@courts, was.courts)
    }
  }
}

// No player leaves twice at one moment, or enters twice, unless a console has reported both.
spec fn Step.swaps_nobody_twice_at_one_moment(self, as_report: Report?, outcome: Outcome) -> Bool {
  Step { was, event, .. } = self
  :play(team, :substitution(swap)) = event.action else return true
  report = as_report else return false
  if outcome is :recorded(_) and was.is_valid() {
    every made in was.made_for(team) {
      if was.plays.row(made.play) is some(play) and play.spec_is_open_to(report) {
        made.swap.leaving != swap.leaving and made.swap.entering != swap.entering
      }
    }
  }
}

// No new play and no ruling puts a player with five fouls in a lineup.
spec fn Game.brings_on_nobody_who_is_out(self, step: Step, outcome: Outcome) -> Bool {
  Step { was, event, .. } = step
  if event.action is :rule(..)
      or (outcome is :recorded(id) | :merged(id) | :held(id) and was.plays.row(id) is none) {
    every team: Team, player: Player {
      if was.has_fouled_out(team, player) and @is_on_court(team, player) {
        was.is_on_court(team, player)
      }
    }
  }
}

// ## The terms that those rules use

// The substitutions that have been made for a team, in the order that they were made.
spec fn Game.made_for(self, team: Team) -> [Substitution] {
  if @courts.row(team.name) is some(court) { court.made } else { [] }
}

// A team's players are its starters after the record's settled substitutions, each made once, and
// after no others.
spec fn Game.lineup_follows_record(self, team: Team) -> Bool {
  (if @courts.row(team.name) is some(court) { court.is_valid() })
    and (every made in @made_for(team) {
      @plays.row(made.play) is some(play) and play.team == team and play.settled_swap() == made.swap
    })
    and every id: PlayId {
      if @plays.row(id) is some(play) and play.team == team and play.settled_swap() is not none {
        includes(@made_for(team), id)
      }
    }
}

spec fn Game.lineups_follow_record(self) -> Bool {
  @lineup_follows_record(:home) and @lineup_follows_record(:away)
}

spec fn Game.has_room_for(self, team: Team, swap: Swap) -> Bool {
  @courts.row(team.name) is some(court) and fits(court.players, swap)
}

spec fn Game.is_on_court(self, team: Team, player: Player) -> Bool {
  @courts.row(team.name) is some(court) and court.players.has(player)
}

// This is README.md's limit, so it doesn't share the code's constant.
spec fn Game.has_fouled_out(self, team: Team, player: Player) -> Bool {
  fouls_on(@plays.entries(), team, player) >= 5
}

spec fn Game.allows(self, team: Team, swap: Swap) -> Bool {
  @has_room_for(team, swap) and not @has_fouled_out(team, swap.entering)
}

// Since `was`, this is the only substitution that has been made, and none has been taken back.
spec fn Game.has_made(self, was: Game, team: Team, made: Substitution) -> Bool {
  @courts.differs_only_at(was.courts, team.name)
    and was.courts.row(team.name) is some(earlier)
    and @courts.row(team.name) is some(court)
    and court.starters == earlier.starters
    and court.made == earlier.made + [made]
    and court.players == swapped(earlier.players, made.swap)
}

// Since `was`, no play that it had has changed its status.
spec fn Game.keeps_statuses_of(self, was: Game) -> Bool {
  every id: PlayId {
    if was.plays.row(id) is some(earlier) { @plays.row(id)?.status == earlier.status }
  }
}
