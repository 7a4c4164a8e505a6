// The scoresheet. It's worked out from the plays each time, so there's nothing of it to correct.
import ./event { Call, Period, Player, Team }
import ./game { Game, Tally }

// One team's half. Only the players and the periods that have a basket or a foul are in it.
pub data Sheet { players: Map<Player, Tally> = Map(), periods: Map<Period, Tally> = Map() }

pub fn Sheet.new(game: Game, team: Team) -> Sheet {
  var sheet = Sheet {}
  for play in game.plays.all().values() {
    details = play.counts_as() else continue
    if details.team != team { continue }
    (:basket(player, _) | :foul(player)) = details.call else continue
    sheet.players.get_or_insert(player, Tally {}).add(details.call)
    sheet.periods.get_or_insert(play.first.stamp.period, Tally {}).add(details.call)
  }

  sheet
}
