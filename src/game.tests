import ./helpers {
  clock_after, expect_outcomes, notices, queried, running_game, say, stopped_game, time_text,
  totals,
}
import ./output

// The clock ran on from 5:00 to 4:50 by mistake, and ann reported a foul in that time.
fn rewound_game() -> Game {
  var game = running_game()
  _ = say(edit game, "ann", "p1 4:55 v2 FOUL home 4")
  _ = say(edit game, "referee", "p1 4:50 v2 REWIND 5:00")
  game
}

test "a rewind stops the clock at the restored time, and keeps the foul that was called in it" {
  game = rewound_game()
  expect clock_after(game, 1m) == "p1 5:00.0 v3 stopped"
  expect game.home.fouls == 1
  expect output.record(game)
    == "PLAY 1 home counted | ann p1 4:55.0 v2 FOUL 4\nREWIND p1 5:00.0 v3 from 4:50.0\nEND\n"
}

test "only the referee rewinds, and only to an earlier time in this period" {
  var game = rewound_game()
  expect say(edit game, "ann", "p1 5:00 v3 REWIND 6:00") == "refused not_referee"
  for to in ["4:59", "5:00", "10:00.1"] {
    expect say(edit game, "referee", "p1 5:00 v3 REWIND {to}") == "refused range"
  }

  expect say(edit game, "referee", "p1 5:00 v3 REWIND 10:00") == "done"
}

test "time can be restored after the period has run out" {
  var game = running_game()
  expect say(edit game, "referee", "p1 0:00 v2 REWIND 0:00.4") == "done"
  expect clock_after(game, 1h) == "p1 0:00.4 v3 stopped"
}

test "a clock event from before a rewind doesn't undo it" {
  var game = rewound_game()
  expect say(edit game, "ann", "p1 4:51 v2 START") == "refused stale"
  expect say(edit game, "ann", "p1 5:00 v3 START") == "done"
  expect say(edit game, "ann", "p1 4:51 v2 STOP") == "refused stale"
  expect clock_after(game, 0s) == "p1 5:00.0 v4 running"
}

test "a foul from the restored time counts once, even if it arrives after the rewind" {
  var game = rewound_game()
  expect say(edit game, "bo", "p1 4:56 v2 FOUL home 4") == "merged 1"
  expect say(edit game, "bo", "p1 4:52 v2 FOUL away 9") == "recorded 2"
}

test "a second foul at the same time on the clock counts, when that time is played again" {
  var game = rewound_game()
  _ = say(edit game, "ann", "p1 5:00 v3 START")
  expect say(edit game, "bo", "p1 4:55 v4 FOUL home 4") == "recorded 2"
  expect say(edit game, "ann", "p1 4:55 v4 FOUL home 4") == "merged 2"
  expect game.home.fouls == 2
}

test "a foul that's entered just after the rewind is the one from just before it" {
  var game = running_game()
  _ = say(edit game, "ann", "p1 4:59 v2 FOUL home 4")
  _ = say(edit game, "referee", "p1 4:50 v2 REWIND 5:00")
  expect say(edit game, "bo", "p1 5:00 v3 FOUL home 4") == "merged 1"
}

test "it makes no difference if the report from before a rewind arrives last" {
  (stamp, outcome) = each(("p1 5:00 v3", "merged 1"), ("p1 4:59 v4", "recorded 2"))
  var game = running_game()
  _ = say(edit game, "referee", "p1 4:50 v2 REWIND 5:00")
  _ = say(edit game, "ann", "p1 5:00 v3 START")
  _ = say(edit game, "ann", "{stamp} FOUL home 4")
  expect say(edit game, "bo", "p1 4:59 v2 FOUL home 4") == outcome
}

test "a foul at just the rewind's time is in the second run, once the clock has been restarted" {
  var game = stopped_game()
  _ = say(edit game, "ann", "p1 4:01 v2 FOUL home 4")
  _ = say(edit game, "referee", "p1 4:00 v3 REWIND 4:02")
  _ = say(edit game, "cy", "p1 4:02 v4 START")
  expect say(edit game, "bo", "p1 4:02 v5 FOUL home 4") == "recorded 2"
  expect say(edit game, "cy", "p1 4:01 v5 FOUL home 4") == "merged 2"
  expect say(edit game, "referee", "p1 4:02 v4 FOUL home 4") == "merged 1"
  expect totals(game) == "score 0-0 fouls 2-0"
}

test "a scorer who missed the rewind doesn't double the plays after the restored time" {
  var game = rewound_game()
  _ = say(edit game, "ann", "p1 4:30 v4 BASKET home 5 2")
  expect say(edit game, "bo", "p1 4:30 v2 BASKET home 5 2") == "merged 2"
}

// ## A play that's entered after the clock was reset

test "a rewind's stamp also stands for where the clock stopped, when it arrives first too" {
  var game = stopped_game()
  steps = [
    ("referee", "p1 4:00 v3 REWIND 4:10", "done"),
    ("bo", "p1 4:10 v4 BASKET home 4 2", "recorded 1"),
    ("bo", "p1 4:10 v4 FOUL away 9", "recorded 2"),
    ("ann", "p1 4:03 v2 BASKET home 4 2", "merged 1"),
    ("cy", "p1 4:03.1 v2 BASKET home 4 2", "recorded 3"),
    ("cy", "p1 4:10 v4 START", "done"),
    ("ann", "p1 4:00 v5 FOUL away 9", "recorded 4"),
  ]
  for (console, text, outcome) in steps {
    expect say(edit game, console, text) == outcome
    expect queried(game) == []
  }
}

test "a new period's stamp also stands for the buzzer, and a play stays in its first period" {
  var game = stopped_game()
  expect_outcomes(edit game, [
    ("cy", "p1 4:00 v3 START", "done"),
    ("ann", "p1 0:00 v4 FOUL home 4", "recorded 1"),
    ("ann", "p1 0:00 v4 SUB home 4 12", "recorded 2"),
    ("cy", "p1 0:00 v4 PERIOD 10:00", "done"),
    ("bo", "p2 10:00 v5 FOUL home 4", "merged 1"),
    ("bo", "p2 10:00 v5 SUB home 5 12", "held 2"),
    ("cy", "p2 9:00 v5 FOUL home 4", "recorded 3"),
  ])
  expect notices(game)
    == ["HELD 2 home held disagreement | ann p1 0:00.0 v4 SUB 4 12 | bo p2 10:00.0 v5 SUB 5 12"]
  expect output.lineup_text(game, :home) == "4,5,6,7,8"
  expect output.scoresheet(game).lines()[1..]
    == ["PERIOD p1 score 0-0 fouls 1-0", "PERIOD p2 score 0-0 fouls 1-0", "END"]
}

test "a play stays in the new period if that's where its first report was stamped" {
  var game = stopped_game()
  expect_outcomes(edit game, [
    ("cy", "p1 4:00 v3 START", "done"),
    ("cy", "p1 0:00 v4 STOP", "done"),
    ("cy", "p1 0:00 v5 PERIOD 10:00", "done"),
    ("bo", "p2 10:00 v6 BASKET home 4 2", "recorded 1"),
    ("ann", "p1 0:02 v4 BASKET home 4 3", "merged 1"),
  ])
  expect queried(game) == [1]
  expect output.scoresheet(game).lines()
    == ["PLAYER home 4 points 2 fouls 0", "PERIOD p2 score 2-0 fouls 0-0", "END"]
}

test "only just the period, time and version that were set stand for another time" {
  (stamp, outcome) = each(
    ("p1 4:10 v4", "merged 1"),
    ("p1 4:09.9 v4", "recorded 2"),
    ("p1 4:10.1 v4", "recorded 2"),
    ("p1 4:10 v3", "recorded 2"),
    ("p1 4:10 v5", "recorded 2"),
    ("p2 4:10 v4", "recorded 2"),
  )
  var game = stopped_game()
  _ = say(edit game, "referee", "p1 4:00 v3 REWIND 4:10")
  expect second_outcome(game, "p1 4:00 v3 FOUL home 4", "{stamp} FOUL home 4") == outcome
}

test "the first period's stamp stands for no other, since the clock has never run" {
  (first, second) = ("p0 0:00 v0 FOUL home 4", "p1 10:00 v1 FOUL home 4")
  expect second_outcome(stopped_game(), first, second) == "recorded 2"
}

test "a rewind that crosses a stop stands for where the clock stopped, and not for its own stamp" {
  (time, outcome) = each(("3:57", "merged 1"), ("4:03.1", "recorded 2"))
  var game = stopped_game()
  expect say(edit game, "referee", "p1 4:03 v2 REWIND 4:10") == "done"
  expect second_outcome(game, "p1 {time} v2 FOUL home 4", "p1 4:10 v4 FOUL home 4") == outcome
}

// ## The stamps of any history of the clock

type Seconds = Int where 0 <= it <= 5
type Few = Int where 0 <= it <= 2

// The clock runs for a few seconds or to the buzzer, and may be stopped. After the buzzer, the next
// period is set up. The referee then rewinds the clock a few times, in the period that it ran in.
data Spell { runs: Seconds, is_to_buzzer: Bool, is_stopped: Bool, rewinds: Few, by: Seconds }

type Spells = List<Spell> where it.size <= 4

// What a scoreboard showed.
data Sighting {
  stamp: Text,
  cause: Text,     // the action that had just changed the clock, if any
  rewinds: Int,    // how many there had been
  stoppage: Int?,  // which spell had just ended, unless the clock ran on
}

// A game, and the stamps that a console could have taken from it.
type History { game: Game = running_game(), sightings: List<Sighting> = [], stoppage: Int? = none }

fn History.stamp(self, seconds: Int) -> Text {
  "p{@game.clock.period} {time_text(seconds * 10)} v{@game.clock.version}"
}

fn History.seconds(self) -> Int { @game.clock.left(Moment.epoch()) / 10 }

fn History.look(edit self, seconds: Int, cause: Str = "") {
  rewinds = @game.rewinds.size()
  @sightings.push(Sighting { stamp: @stamp(seconds), cause, rewinds, stoppage: @stoppage })
}

fn History.change(edit self, seconds: Int, action: Str) {
  expect say(edit @game, "referee", "{@stamp(seconds)} {action}") == "done"
  @look(@seconds(), action.cut(' ').0)
}

fn history_of(spells: [Spell]) -> History {
  var history = History {}
  for text in ["STOP", "START"] { history.change(300, text) }
  for i, spell in spells {
    period = history.game.clock.period
    var seconds = if spell.is_to_buzzer { 0 } else { max(history.seconds() - spell.runs, 1) }
    history.stoppage = i
    history.look(seconds)
    if spell.is_stopped { history.change(seconds, "STOP") }
    if spell.is_to_buzzer { history.change(seconds, "PERIOD 10:00") }
    for _ in 0..spell.rewinds {
      to = seconds + spell.by + 1
      if to > 600 { break }
      history.change(seconds, "REWIND p{period} {time_text(to * 10)}")
      seconds = to
    }

    if history.game.clock.is_running(Moment.epoch()) { history.change(seconds, "STOP") }
    history.stoppage = none
    history.change(history.seconds(), "START")
  }

  history
}

// What comes of bo's report, after ann's.
fn second_outcome(game: Game, by_ann: Str, by_bo: Str) -> Text {
  var trial = copy game
  _ = say(edit trial, "ann", by_ann)
  say(edit trial, "bo", by_bo)
}

test "a foul from before a rewind and one from after the restart both count" (spells: Spells) {
  History { game, sightings, .. } = history_of(spells)

  // NOTES.md lets a play from a period that was only set up be joined once it's set up afresh.
  for early in sightings.filter(seen => seen.cause != "PERIOD") {
    for late in sightings {
      if early.rewinds >= late.rewinds or late.cause is "REWIND" | "PERIOD" { continue }
      (first, second) = ("{early.stamp} FOUL home 4", "{late.stamp} FOUL home 4")
      expect second_outcome(game, first, second) == "recorded 2"
      expect second_outcome(game, second, first) == "recorded 2"
    }
  }
}

test "every stamp of one stoppage is the same moment, for joining, queries and holds" (
  spells: Spells,
) {
  History { game, sightings, .. } = history_of(spells)
  for one in sightings {
    for other in sightings {
      if one.stoppage is none or one.stoppage != other.stoppage { continue }
      var trial = copy game
      for action in ["STARTERS home 4,5,6,7,8", "FOUL home 4", "SUB home 4 12", "SUB home 5 13"] {
        _ = say(edit trial, "ann", "{one.stamp} {action}")
      }

      _ = say(edit trial, "ann", "p9 1:00 v0 SUB home 12 4")
      expect say(edit trial, "bo", "{other.stamp} FOUL home 4") == "merged 1"
      expect say(edit trial, "cy", "{other.stamp} FOUL away 4") == "recorded 5"
      expect queried(trial) == [5]
      expect say(edit trial, "bo", "{other.stamp} SUB home 6 13") == "held 3"
      expect say(edit trial, "bo", "{other.stamp} SUB home 4 14") == "held 6"
    }
  }
}

// Ways to spoil a record whose first play is a foul, for the tests of the stored rules.
pub type Damage =
  | lose_play
  | lose_report
  | change_report
  | lose_rewind
  | lose_correction
  | lose_foul
  | add_point

pub fn spoil(edit game: Game, damage: Damage) {
  play = game.play(1)
  match damage {
    :lose_play => game.plays.remove(1)
    :lose_report => game.plays.put(1, Play { ..play, others: [] })
    :change_report => game.plays.put(1, Play { ..play, others: [play.first] })
    :lose_rewind => game.rewinds.clear()
    :lose_correction => game.corrections.clear()
    :lose_foul => game.home.fouls -= 1
    :add_point => game.away.points += 1
  }
}
