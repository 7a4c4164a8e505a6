// One line of the game record: a play, and who reported it.
import ./event { Call, Stamp, Team }

// Plays are numbered from 1, in the order that they reach the server.
pub type PlayId = Int

pub data Report { console: Text, stamp: Stamp, call: Call }

pub data Play { team: Team, first: Report }

pub fn Play.points_for(self, team: Team) -> Int {
  if @team == team and @first.call is :basket(_, points) { points } else { 0 }
}

pub fn Play.fouls_by(self, team: Team) -> Int {
  if @team == team and @first.call is :foul(_) { 1 } else { 0 }
}
