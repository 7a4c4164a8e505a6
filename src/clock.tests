import ./event { Event }
import ./game { Game }
import ./helpers { clock_after, running_game, say }
import ./output

test "a running clock counts down to zero, and never up" {
  game = running_game()
  expect clock_after(game, 61.25s) == "p1 8:58.8 v2 running"
  expect clock_after(game, 10m) == "p1 0:00.0 v2 stopped"
  expect clock_after(game, 24h * 365_000) == "p1 0:00.0 v2 stopped"
  expect clock_after(game, -1h) == "p1 10:00.0 v2 running"
}

test "the clock stops at the console's time, however late the event arrives" {
  var game = running_game()
  expect say(edit game, "bo", "p1 9:41.3 v2 STOP") == "done"
  expect clock_after(game, 1h) == "p1 9:41.3 v3 stopped"
}

test "a stop can't put back time from before the latest start" {
  var game = running_game()
  expect say(edit game, "ann", "p1 11:00 v2 STOP") == "done"
  expect clock_after(game, 0s) == "p1 10:00.0 v3 stopped"

  for text in ["p1 10:00 v3 START", "p1 9:00 v4 STOP", "p1 9:00 v5 START", "p1 9:30 v6 STOP"] {
    expect say(edit game, "ann", text) == "done"
  }

  expect clock_after(game, 0s) == "p1 9:00.0 v7 stopped"
}

test "a second scorer's late stop doesn't stop the restarted clock" {
  var game = running_game()
  _ = say(edit game, "ann", "p1 9:00 v2 STOP")
  _ = say(edit game, "ann", "p1 9:00 v3 START")
  expect say(edit game, "bo", "p1 8:59.8 v2 STOP") == "refused stale"
  expect clock_after(game, 1s) == "p1 8:59.0 v4 running"
}

test "a timekeeper who was offline catches the clock up" {
  var game = running_game()
  for text in [
    "p1 5:00 v2 STOP",
    "p1 5:00 v2 START",
    "p1 0:00 v2 PERIOD 12:00",
    "p2 12:00 v2 START",
  ] {
    expect say(edit game, "bo", text) == "done"
  }

  expect clock_after(game, 1s) == "p2 11:59.0 v6 running"
  expect say(edit game, "bo", "p2 11:00 v1 STOP") == "refused stale"
}

test "a change that doesn't fit the clock is refused" {
  var game = running_game()
  expect say(edit game, "ann", "p1 9:00 v2 START") == "refused running"
  expect say(edit game, "ann", "p1 9:00 v2 PERIOD 10:00") == "refused time_left"
  expect say(edit game, "ann", "p1 0:00 v2 PERIOD 0:00") == "refused range"
  expect say(edit game, "ann", "p2 9:00 v2 STOP") == "refused stale"
  expect say(edit game, "ann", "p1 9:00 v3 STOP") == "refused stale"
  expect say(edit game, "ann", "p1 9:00 v2 STOP") == "done"
  expect say(edit game, "ann", "p1 9:00 v3 STOP") == "refused stopped"
  expect say(edit game, "ann", "p1 0:00 v3 PERIOD 10:00") == "refused time_left"

  var unstarted = Game.new()
  expect say(edit unstarted, "ann", "p0 0:00 v0 START") == "refused expired"
}

test "there's no period after the 99th" {
  var game = Game.new()
  for period in 0..99 {
    for action in ["p{period} 0:00 v0 PERIOD 1:00", "p{period + 1} 1:00 v0 START"] {
      expect say(edit game, "ann", action) == "done"
    }
  }

  expect say(edit game, "ann", "p99 0:00 v0 PERIOD 1:00") == "refused range"
}

test "a clock that has run out by itself isn't said to be running" {
  var game = running_game()
  start = Event { stamp: Stamp { period: 1, left: 0, version: 2 }, action: :clock(:start) }
  expect clock_after(game, 10m) == "p1 0:00.0 v2 stopped"
  expect game.apply("ann", start, Moment.epoch() + 10m) == :refused(:expired)
}

test "the referee can go back to any time in the period before, and to no other period" {
  var game = running_game()
  _ = say(edit game, "cy", "p1 0:00 v2 PERIOD 5:00")
  for to in ["p1 10:00.1", "p1 0:00", "p0 0:01", "p3 0:01", "p100 0:01", "p2 0:01", "0:01"] {
    expect say(edit game, "referee", "p2 5:00 v3 REWIND {to}") == "refused range"
  }

  expect say(edit game, "ann", "p2 5:00 v3 REWIND p1 7:00") == "refused not_referee"
  expect say(edit game, "referee", "p1 0:00 v2 REWIND p1 7:00") == "refused stale"
  expect say(edit game, "referee", "p2 5:00 v3 REWIND p1 7:00") == "done"
  expect say(edit game, "referee", "p1 7:00 v4 REWIND p1 10:00") == "done"
  expect clock_after(game, 1h) == "p1 10:00.0 v5 stopped"
}

test "there's no going back once the next period has been started, even if no time has run" {
  var game = running_game()
  for text in ["p1 0:00 v2 PERIOD 10:00", "p2 10:00 v3 START", "p2 10:00 v4 STOP"] {
    expect say(edit game, "cy", text) == "done"
  }

  expect say(edit game, "referee", "p2 10:00 v5 REWIND p1 0:01.5") == "refused range"
}

test "there's no going back two periods, at once or one at a time" {
  var game = running_game()
  for text in ["p1 0:00 v2 PERIOD 10:00", "p2 10:00 v3 START", "p2 0:00 v4 PERIOD 10:00"] {
    expect say(edit game, "cy", text) == "done"
  }

  expect say(edit game, "referee", "p3 10:00 v5 REWIND p1 0:01") == "refused range"
  expect say(edit game, "referee", "p3 10:00 v5 REWIND p2 10:00") == "done"
  expect say(edit game, "referee", "p2 10:00 v6 REWIND p1 0:01") == "refused range"
}

test "there's no going back to before the game" {
  var game = Game.new()
  _ = say(edit game, "cy", "p0 0:00 v0 PERIOD 10:00")
  for to in ["0:00", "0:01"] {
    expect say(edit game, "referee", "p1 10:00 v1 REWIND p0 {to}") == "refused range"
  }
}

test "a rewind that crosses a stop is judged and recorded from where the clock stopped" {
  var game = running_game()
  rewind = each("REWIND", "REWIND p1")
  _ = say(edit game, "cy", "p1 4:50 v2 STOP")
  for stamp in ["p1 4:53.1 v2", "p1 4:46.9 v2", "p2 4:50 v2", "p1 4:50 v1", "p1 4:50 v4"] {
    expect say(edit game, "referee", "{stamp} {rewind} 5:00") == "refused stale"
  }

  expect say(edit game, "referee", "p1 4:47 v2 {rewind} 4:49") == "refused range"
  expect say(edit game, "referee", "p1 4:50 v2 START") == "refused stale"
  expect say(edit game, "bo", "p1 4:50 v2 {rewind} 5:00") == "refused not_referee"
  expect say(edit game, "referee", "p1 4:53 v2 {rewind} 5:00") == "done"
  expect clock_after(game, 1h) == "p1 5:00.0 v4 stopped"
  expect output.record(game) == "REWIND p1 5:00.0 v4 from 4:50.0\nEND\n"

  expect say(edit game, "cy", "p1 4:50 v3 START") == "refused stale"
  expect say(edit game, "referee", "p1 4:53 v2 START") == "refused stale"
}

test "a rewind's stamp is compared with where the clock stopped, and not with the stop's stamp" {
  var game = running_game()
  for text in ["p1 5:00 v2 STOP", "p1 5:00 v3 START", "p1 6:00 v4 STOP"] {
    expect say(edit game, "cy", text) == "done"
  }

  expect say(edit game, "referee", "p1 6:00 v4 REWIND 7:00") == "refused stale"
  expect say(edit game, "referee", "p1 5:00 v4 REWIND 7:00") == "done"
}

test "a rewind is stale if it missed anything but one stop" {
  (missed, rewind) = each(
    ("p1 4:50 v2 STOP,p1 4:50 v3 START,p1 4:49 v4 STOP", "p1 4:51 v2 REWIND 5:00"),
    ("p1 4:50 v2 STOP,p1 4:50 v3 START,p1 4:49 v4 STOP", "p1 4:50 v3 REWIND 5:00"),
    ("p1 4:50 v2 STOP,p1 4:50 v3 START", "p1 4:50 v3 REWIND 5:00"),
    ("p1 0:00 v2 PERIOD 0:02", "p1 0:00 v2 REWIND p1 5:00"),
    ("p1 0:00 v2 PERIOD 10:00", "p2 10:00 v2 REWIND p1 5:00"),
  )
  var game = running_game()
  for text in missed.split(',') { expect say(edit game, "cy", text) == "done" }

  expect say(edit game, "referee", rewind) == "refused stale"
}

test "the referee's own stop never makes its rewind stale" {
  var game = running_game()
  _ = say(edit game, "referee", "p1 4:50 v2 STOP")
  expect say(edit game, "referee", "p1 4:00 v2 REWIND 5:00") == "done"
}

test "in an older saved game, a rewind may cross only a stop, and can't go back a period" {
  (changed_by, set_to, version, rewind, outcome) = each(
    ("cy", 2_900, 5, ClockChange.rewind(3_000), "done"),
    ("referee", 2_900, 6, ClockChange.rewind(3_000), "done"),
    ("referee", 2_900, 4, ClockChange.rewind(3_000), "stale"),
    ("cy", 6_000, 5, ClockChange.rewind_in(1, 15), "stale"),
    ("cy", 6_000, 6, ClockChange.rewind_in(1, 15), "range"),
  )
  saved = GameClockV1 {
    period: 2,
    version: 6,
    length: 6_000,
    set_to,
    changed_by,
    others_version: 5,
  }

  var clock = GameClock.upgrade(saved), answer = "done"
  stamp = Stamp { period: 2, left: set_to, version }
  clock.change(referee, stamp, rewind, Moment.epoch()) catch reason { answer = reason.name }
  expect answer == outcome
}

// ## Any history of the clock

type Official = referee | ann | bo
type Minutes = Int where 0 <= it <= 3
type Back = Int where 0 <= it <= 1

type Act = start | stop(Minutes) | buzzer(next: Minutes) | rewind(periods: Back, to: Minutes)

// A game, and what a spectator would know of its periods.
type Watched {
  game: Game = Game.new(),
  lengths: List<Int> = List.filled(100, 0),  // in minutes, by period
  started: Set<Int> = Set(),
}

// Sends an action from a console that has seen every change.
fn say_at(edit game: Game, console: Str, minutes: Int, action: Str) -> Text {
  say(edit game, console, "p{game.clock.period} {minutes}:00 v{game.clock.version} {action}")
}

fn Watched.act(edit self, console: Str, act: Act) {
  period = @game.clock.period
  if act is :start | :buzzer(_) and say_at(edit @game, console, 3, "START") == "done" {
    @started.add(period)
  }

  match act {
    :start => {}
    :stop(left) => _ = say_at(edit @game, console, left, "STOP")
    :buzzer(next) => {
      if say_at(edit @game, console, 0, "PERIOD {next}:00") == "done" {
        @lengths[period + 1] = next
      }
    }
    :rewind(back, to) =>
      _ = say_at(edit @game, console, 0, "REWIND p{max(period - back, 0)} {to}:00")
  }
}

test "any time that has run off can be restored, until a later period is started" (
  acts: List<(Official, Act)>,
) {
  var watched = Watched {}
  for (official, act) in acts {
    watched.act(official.name, act)
    clock = watched.game.clock
    for period in max(clock.period - 2, 0)..min(clock.period + 2, 100) {
      for to in 0..=3 {
        has_run_off = period < clock.period
          or (period == clock.period and to * 600 > clock.left(Moment.epoch()))
        is_past = watched.started.any(later => later > period)
        var game = copy watched.game
        outcome = say_at(edit game, "referee", 3, "REWIND p{period} {to}:00")
        if 0 < to <= watched.lengths[period] and has_run_off and not is_past {
          expect outcome == "done"
          expect clock_after(game, 1h) == "p{period} {to}:00.0 v{clock.version + 1} stopped"
        } else {
          expect outcome == "refused range"
        }
      }
    }
  }
}
