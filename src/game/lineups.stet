// Starters, substitutions, and the holds, disputes and rulings that come of them.
part of game

fn Game.name_starters(edit self, team: Team, starters: Lineup) -> Outcome {
  claim if (old self).is_valid() { @is_valid() }

  if @courts.get(team.name) is some(court) {
    return if court.starters.sorted() == starters.sorted() {
      :done
    } else {
      :refused(:other_starters)
    }
  }

  @courts.insert(team.name, Court(starters))
  :done
}

// Why a new substitution has to wait for the referee. The first reason that applies is given.
fn Game.reason_to_hold(self, team: Team, swap: Swap, nearby: Nearby) -> Doubt? {
  if @is_in_doubt(team, swap) { return :player_in_doubt }
  if @obstacle_to(team, swap) is some(obstacle) { return obstacle.doubt }
  if nearby.has_other_account { return :other_account }
  none
}

// What stops even the referee from making a substitution. The first that applies is given.
fn Game.obstacle_to(self, team: Team, swap: Swap) -> Obstacle? {
  players = @courts.read(team.name, court => copy court.players) else []
  if not players.has(swap.leaving) { return :not_on_court }
  if players.has(swap.entering) { return :already_on_court }
  if @foul_count(team, swap.entering) >= foul_limit { return :fouled_out }
  none
}

// A scorer's substitution is held for an obstacle, and a ruling is refused.
table Obstacle     | doubt: Doubt      | refusal: Refusal {
  not_on_court     | :not_on_court     | :not_on_court
  already_on_court | :already_on_court | :already_on_court
  fouled_out       | :fouled_out       | :fouled_out
}

fn Game.substitute(edit self, team: Team, substitution: Substitution) {
  proved require @has_room_for(team, substitution.swap)

  var court = @courts.get(team.name) else panic("it fits, so the team has starters")
  court.substitute(substitution)
  @courts.put(team.name, court)
}

// The first report of a substitution is acted on at once, since a second may never come. If one
// does and it disagrees, the lineup goes back to what it was.
fn Game.dispute(edit self, team: Team, id: PlayId, rival: Swap) {
  claim @tallies_follow_plays(old self)
  claim @has_only_held(old self, id) and @has_taken_back(old self, team, id, rival)
  claim if (old self).lineups_follow_record() and (old @plays).row(id)?.team == team {
    @lineups_follow_record()
  }

  @set_status(id, :held(:disagreement))
  var court = @courts.get(team.name) else return
  dependents = court.take_back(id, rival)
  for done, (dependent, doubt) in dependents {
    invariant @tallies_follow_plays(old self)
    invariant @is_held(id) and every (earlier, _) in dependents[..done] { @is_held(earlier) }
    invariant every other: PlayId {
      identical(@plays.row(other), (old @plays).row(other))
        or (@has_only_held(old self, other)
          and (other == id or any (each, _) in dependents { each == other }))
    }

    @set_status(dependent, :held(doubt))
  }

  @courts.put(team.name, court)
}

// A ruling applies to the lineup as it is now, which is the one that the referee can see.
fn Game.rule(edit self, console: Str, id: PlayId, ruling: Ruling) -> Outcome {
  claim @tallies_follow_plays(old self)
  claim if (old self).is_valid() { @is_valid() }

  if console != referee { return :refused(:not_referee) }
  play = @plays.get(id) else return :refused(:not_held)
  if play.status is not :held(_) { return :refused(:not_held) }

  if ruling is :make(swap) {
    if @obstacle_to(play.team, swap) is some(obstacle) { return :refused(obstacle.refusal) }
    @substitute(play.team, Substitution { play: id, swap })
  }

  @set_status(id, :ruled(ruling))
  :done
}

fn Game.set_status(edit self, id: PlayId, status: Status) {
  claim @tallies_follow_plays(old self)

  @plays.put(id, Play { ..@play(id), status })
}
