// Lets tests play a game in the protocol's own words.
import ./game { Game }
import ./output
import ./protocol

// Applies an event at the epoch, and returns its outcome.
pub fn say(edit game: Game, console: Str, text: Str) -> Text {
  event = protocol.parse_event(text) else panic("that isn't an event")
  output.outcome_text(game.apply(console, event, Moment.epoch()))
}

// Has each console say its event in turn, and expects that outcome.
pub fn expect_outcomes(edit game: Game, steps: [(Str, Str, Str)]) {
  for (console, text, outcome) in steps { expect say(edit game, console, text) == outcome }
}

// A time as a console sends it, such as 4:58.3.
pub fn time_text(tenths: Int) -> Text {
  "{tenths / 600}:{(tenths % 600 / 10).zero_pad(2)}.{tenths % 10}"
}

// A game whose first period started at the epoch, so that its clock is at version 2.
pub fn running_game() -> Game {
  var game = Game.new()
  _ = say(edit game, "ann", "p0 0:00 v0 PERIOD 10:00")
  _ = say(edit game, "ann", "p1 10:00 v1 START")
  game
}

pub fn clock_after(game: Game, elapsed: Duration) -> Text {
  output.clock_text(game.clock, Moment.epoch() + elapsed)
}

pub fn totals(game: Game) -> Text {
  "score {game.home.points}-{game.away.points} fouls {game.home.fouls}-{game.away.fouls}"
}

pub fn queried(game: Game) -> List<Int> {
  game.oldest_queried(game.plays.size()).map(((id, _)) => id)
}

// A game with the home team's starters, whose clock was stopped at 4:00, and is at version 3.
pub fn stopped_game() -> Game {
  var game = Game.new()
  _ = say(edit game, "cy", "p0 0:00 v0 STARTERS home 4,5,6,7,8")
  _ = say(edit game, "cy", "p0 0:00 v0 PERIOD 10:00")
  _ = say(edit game, "cy", "p1 10:00 v1 START")
  _ = say(edit game, "cy", "p1 4:00 v2 STOP")
  game
}

// Has ann report fouls by a player, such as "home 4", one each minute from 9:00 down.
pub fn give_fouls(edit game: Game, player: Str, count: Int) {
  for i in 0..count { _ = say(edit game, "ann", "p1 {9 - i}:00 v2 FOUL {player}") }
}

// The scoreboard's lines after `STATE`.
pub fn notices(game: Game) -> List<Text> {
  output.scoreboard(game, Moment.epoch()).lines()[1..].map(line => copy line)
}
