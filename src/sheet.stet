// The scoresheet. It's worked out from the plays each time, so there's nothing of it to correct.
import ./event { Call, foul_limit, Period, Player, Team }
import ./game { Game, Tally }
import ./play { fouls_in, fouls_on, Play, points_in }

// One team's half. Only the players and the periods that have a basket or a foul are in it.
pub data Sheet { players: Map<Player, Tally> = Map(), periods: Map<Period, Tally> = Map() }

pub fn Sheet.new(game: Game, team: Team) -> Sheet {
  // It adds up to the scoreboard, by player and by period.
  spec tally = if team is :home { game.home } else { game.away }
  claim if game.adds_up() { result.adds_up_to(tally.points, tally.fouls) }

  // Each line is the sum of that player's or that period's plays.
  claim every player: Player { result.has_player_right(game.plays.entries(), team, player) }
  claim every period: Period { result.has_period_right(game.plays.entries(), team, period) }

  plays = game.plays.all().to_list()
  var sheet = Sheet {}
  for done, (_, play) in plays {
    invariant sheet.adds_up_to(points_in(plays[..done], team), fouls_in(plays[..done], team))
    invariant every player: Player { sheet.has_player_right(plays[..done], team, player) }
    invariant every period: Period { sheet.has_period_right(plays[..done], team, period) }

    details = play.counts_as() else continue
    if details.team != team { continue }
    (:basket(player, _) | :foul(player)) = details.call else panic("it's a basket or a foul")
    sheet.players.get_or_insert(player, Tally {}).add(details.call)
    sheet.periods.get_or_insert(play.first.sent.stamp.period, Tally {}).add(details.call)
  }

  sheet
}

// Every shirt that a console can name. 4 and 04 are different players, as 0 and 00 are.
const shirts: List<Player> = all_shirts()

fn all_shirts() -> List<Player> {
  List.filled_by(100, number => "{number}") + List.filled_by(10, number => "0{number}")
}

// The team's players who have fouled out, with their fouls. Every scoreboard needs these, and a
// whole sheet would read every play. So this looks up each shirt, until too few fouls are left.
pub fn fouled_out(game: Game, team: Team) -> Map<Player, Int> {
  spec plays = game.plays.entries()
  claim every player: Player {
    if game.adds_up() {
      is_listed_for(result.get(player), fouls_on(plays, team, player))
    }
  } by {
    is_a_shirt(player)
  }

  var players = Map<Player, Int>()
  var fouls_left = if team is :home { game.home.fouls } else { game.away.fouls }
  for done, player in shirts {
    invariant if game.adds_up() { fouls_left >= fouls_apart_from(plays, team, shirts[..done]) }
    invariant every other: Player {
      if shirts[..done].has(other) {
        is_listed_for(players.get(other), fouls_on(plays, team, other))
      } else {
        not players.has(other) and if game.adds_up() { fouls_on(plays, team, other) <= fouls_left }
      }
    } by {
      if not shirts[..done].has(other) { one_more_shirt(plays, team, shirts[..done], other) }
    }

    proof one_more_shirt(plays, team, shirts[..done], player)
    if fouls_left < foul_limit { break }
    fouls = game.foul_count(team, player)
    if fouls >= foul_limit { players[player] = fouls }
    fouls_left -= fouls
  }

  players
}

// A player is listed just if the sheet has five fouls or more, and with as many as the store can
// count.
spec fn is_listed_for(listed: Int?, fouls: Int) -> Bool {
  count = listed else return fouls < 5
  fouls >= 5 and count == min(fouls, 1 << 50)
}

proof fn is_a_shirt(player: Player) {
  claim shirts.has(player)

  spec first = Int(player[0]) - '0'
  spec last = Int(player[player.size - 1]) - '0'
  spec at = if player.size == 1 {
    last
  } else if first == 0 {
    100 + last
  } else {
    10 * first + last
  }

  prove shirts[at] == player
}

spec fn fouls_apart_from(plays: [(Int, Play)], team: Team, players: [Player]) -> Int {
  plays.sum(((_, play)) => if any player in players { play.is_by(player) } {
    0
  } else {
    play.fouls_by(team)
  })
}

// Each foul is one player's, so nobody who is yet to be looked up has more than are left.
proof fn one_more_shirt(plays: [(Int, Play)], team: Team, seen: [Player], player: Player) {
  require not seen.has(player)
  claim fouls_apart_from(plays, team, seen)
    == fouls_apart_from(plays, team, seen + [player]) + fouls_on(plays, team, player)
  claim fouls_apart_from(plays, team, seen) >= fouls_on(plays, team, player)
}

spec fn Sheet.adds_up_to(self, points: Int, fouls: Int) -> Bool {
  @players.values().sum(line => line.points) == points
    and @players.values().sum(line => line.fouls) == fouls
    and @periods.values().sum(line => line.points) == points
    and @periods.values().sum(line => line.fouls) == fouls
}

spec fn Sheet.has_player_right(self, plays: [(Int, Play)], team: Team, player: Player) -> Bool {
  is_line_for(
    @players.get(player),
    plays.sum(((_, play)) => if play.is_by(player) { play.points_for(team) } else { 0 }),
    fouls_on(plays, team, player),
  )
}

spec fn Sheet.has_period_right(self, plays: [(Int, Play)], team: Team, period: Period) -> Bool {
  is_line_for(
    @periods.get(period),
    plays.sum(((_, play)) => if play.first.sent.stamp.period == period {
      play.points_for(team)
    } else {
      0
    }),
    plays.sum(((_, play)) => if play.first.sent.stamp.period == period {
      play.fouls_by(team)
    } else {
      0
    }),
  )
}

// There's a line just when there's something to put on it.
spec fn is_line_for(line: Tally?, points: Int, fouls: Int) -> Bool {
  tally = line else return points == 0 and fouls == 0
  tally.points == points and tally.fouls == fouls and points + fouls > 0
}
