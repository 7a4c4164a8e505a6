// The sums of the plays, which the tallies and the sheet are checked against.
part of play

// The stored rules run these two, but the code that keeps the tallies and the sheet mustn't call
// them.
pub fn Play.points_for(self, team: Team) -> Int {
  if @is_struck or (@corrected?.team else @team) != team { return 0 }
  if (@corrected?.call else @first.call) is :basket(_, points) { points } else { 0 }
}

pub fn Play.fouls_by(self, team: Team) -> Int {
  if @is_struck or (@corrected?.team else @team) != team { return 0 }
  if (@corrected?.call else @first.call) is :foul(_) { 1 } else { 0 }
}

pub spec fn points_in(plays: [(PlayId, Play)], team: Team) -> Int {
  plays.sum(((_, play)) => play.points_for(team))
}

pub spec fn fouls_in(plays: [(PlayId, Play)], team: Team) -> Int {
  plays.sum(((_, play)) => play.fouls_by(team))
}

pub spec fn Play.is_by(self, player: Player) -> Bool {
  (@corrected?.call else @first.call) is :basket(named, _) | :foul(named) and named == player
}

// A player's fouls, as the sheet counts them.
pub spec fn fouls_on(plays: [(PlayId, Play)], team: Team, player: Player) -> Int {
  plays.sum(((_, play)) => if play.is_by(player) { play.fouls_by(team) } else { 0 })
}
