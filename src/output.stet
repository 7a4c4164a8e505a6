// Writes the lines that the server sends. README.md describes them.
import ./clock { GameClock }
import ./event { Call, Correction, Player, PlayId, Stamp, Swap, Team, Tenths }
import ./game { CorrectionEntry, Game, Outcome, Rewind, Tally }
import ./play { Play }
import ./report { Report }
import ./sheet { fouled_out, Sheet }
import ./state { Reply, State }

// A scoreboard lists only this many held substitutions and queried plays, so that it stays small.
const max_held_shown = 20
const max_queried_shown = 20

pub fn welcome(state: State, console: Str) -> Text {
  "WELCOME {console} next {state.next_number(console)}\n" + replies(state.ask_for_skipped(console))
}

pub fn replies(all: [Reply]) -> Text { all.map(reply => "{reply_text(reply)}\n").join("") }

fn reply_text(reply: Reply) -> Text {
  match reply {
    :ack(number, outcome) => "ACK {number} {outcome_text(outcome)}"
    :wait(number) => "WAIT {number}"
    :resend(number) => "RESEND {number}"
    :conflict(number) => "CONFLICT {number}"
  }
}

pub fn outcome_text(outcome: Outcome) -> Text {
  match outcome {
    :done => "done"
    :recorded(id) => "recorded {id}"
    :merged(id) => "merged {id}"
    :held(id) => "held {id}"
    :refused(reason) => "refused {reason.name}"
  }
}

// What every console is sent when the game changes, and each second while the clock runs.
pub fn scoreboard(game: Game, now: Moment) -> Text {
  score = totals_text(game.home, game.away)
  lineups = "home {lineup_text(game, :home)} away {lineup_text(game, :away)}"
  var text = "STATE {clock_text(game.clock, now)} {score} {lineups} held {game.held_count()}\n"
  for (id, play) in game.oldest_held(max_held_shown) { text.add("HELD {play_text(id, play)}\n") }
  for (id, play) in game.oldest_queried(max_queried_shown) {
    text.add("QUERY {play_text(id, play)}\n")
  }

  text + out_lines(game, :home) + out_lines(game, :away)
}

fn out_lines(game: Game, team: Team) -> Text {
  players = fouled_out(game, team)
  if players.is_empty() { return "" }

  court = game.courts.get(team.name)
  var text = ""
  for line in players.entry_list().sorted_by(line => shirt_order(line.key)) {
    place = if court?.players.has(line.key) == true { "on_court" } else { "off_court" }
    text.add("OUT {team.name} {line.key} fouls {line.value} {place}\n")
  }

  text
}

pub fn lineup_text(game: Game, team: Team) -> Text {
  court = game.courts.get(team.name) else return "-"
  court.players.join(",")
}

pub fn clock_text(clock: GameClock, now: Moment) -> Text {
  "{stamp_text(clock.shown(now))} {if clock.is_running(now) { "running" } else { "stopped" }}"
}

// Everything that has been recorded.
pub fn record(game: Game) -> Text {
  var text = ""
  for row in game.plays.all() { text.add("PLAY {play_text(row.key(), row.value())}\n") }

  for row in game.rewinds.all() {
    Rewind { period, from, to } = row.value()
    text.add(
      "REWIND {stamp_text(Stamp { period, left: to, version: row.key() })} from {time_text(from)}\n"
    )
  }

  for row in game.corrections.all() {
    CorrectionEntry { play, stamp, correction } = row.value()
    text.add("CORRECTION {play} {stamp_text(stamp)} {correction_text(correction)}\n")
  }

  text + "END\n"
}

// The baskets and fouls that count, by player and then by period.
pub fn scoresheet(game: Game) -> Text {
  (home, away) = (Sheet(game, :home), Sheet(game, :away))
  var text = player_lines(:home, home) + player_lines(:away, away)
  for period in Set.of(home.periods.keys() + away.periods.keys()).keys().sorted() {
    totals =
      totals_text(home.periods.get(period) else Tally {}, away.periods.get(period) else Tally {})
    text.add("PERIOD p{period} {totals}\n")
  }

  text + "END\n"
}

fn player_lines(team: Team, sheet: Sheet) -> Text {
  sheet.players.entry_list()
    .sorted_by(line => shirt_order(line.key))
    .map(
      line => "PLAYER {team.name} {line.key} points {line.value.points} fouls {line.value.fouls}\n"
    )
    .join("")
}

// By value, and then with 0 before 00.
fn shirt_order(player: Player) -> (Int, Int) {
  (player.to_int() else panic("a shirt is one or two digits"), player.size)
}

fn totals_text(home: Tally, away: Tally) -> Text {
  "score {home.points}-{away.points} fouls {home.fouls}-{away.fouls}"
}

fn play_text(id: PlayId, play: Play) -> Text {
  reports = ([play.first] + play.others).map(report => report_text(report))
  "{id} {play.team.name} {status_text(play)} | {reports.join(" | ")}"
}

fn status_text(play: Play) -> Text {
  if play.is_struck { return correction_text(:strike) }
  if play.corrected is some(details) { return correction_text(:count_as(details)) }
  match play.status {
    :counted => "counted"
    :held(doubt) => "held {doubt.name}"
    :ruled(:make(swap)) => "ruled {swap_text(swap)}"
    :ruled(:dismiss) => "dismissed"
  }
}

fn correction_text(correction: Correction) -> Text {
  match correction {
    :strike => "struck"
    :count_as(details) => "corrected {details.team.name} {call_text(details.call)}"
  }
}

fn report_text(report: Report) -> Text {
  team = if report.other_team is some(other) { "{other.name} " } else { "" }
  "{report.console} {stamp_text(report.sent.stamp)} {team}{call_text(report.call)}"
}

fn call_text(call: Call) -> Text {
  match call {
    :basket(player, points) => "BASKET {player} {points}"
    :foul(player) => "FOUL {player}"
    :substitution(swap) => "SUB {swap_text(swap)}"
  }
}

fn swap_text(swap: Swap) -> Text { "{swap.leaving} {swap.entering}" }

fn stamp_text(stamp: Stamp) -> Text { "p{stamp.period} {time_text(stamp.left)} v{stamp.version}" }

fn time_text(left: Tenths) -> Text { "{left / 600}:{(left / 10 % 60).zero_pad(2)}.{left % 10}" }
