import ./helpers { give_fouls, notices, queried, running_game, say, stopped_game, totals }
import ./output

test "a report is merged only if it could be the same play" {
  (text, outcome) = each(
    ("p1 9:00 v2 BASKET home 4 2", "merged 1"),
    ("p1 9:03 v2 BASKET home 4 2", "merged 1"),
    ("p1 8:57 v2 BASKET home 4 2", "merged 1"),
    ("p1 9:00 v2 BASKET home 14 3", "merged 1"),
    ("p1 9:03.1 v2 BASKET home 4 2", "recorded 2"),
    ("p1 8:56.9 v2 BASKET home 4 2", "recorded 2"),
    ("p2 9:00 v2 BASKET home 4 2", "recorded 2"),
    ("p1 9:00 v2 BASKET away 4 2", "recorded 2"),
    ("p1 9:00 v2 BASKET home 4 1", "recorded 2"),
    ("p1 9:00 v2 FOUL home 4", "recorded 2"),
  )
  var game = running_game()
  _ = say(edit game, "ann", "p1 9:00 v2 BASKET home 4 2")
  expect say(edit game, "bo", text) == outcome
  if outcome == "merged 1" { expect game.home.points == 2 }
}

test "two free throws that both scorers report make two points" {
  var game = running_game()
  for console in each(["ann", "ann", "bo", "bo"], ["ann", "bo", "bo", "ann"]) {
    _ = say(edit game, console, "p1 9:00 v2 BASKET away 7 1")
  }

  expect game.away.points == 2
}

test "fouls by different players at the same time all count" {
  var game = running_game()
  expect say(edit game, "ann", "p1 9:00 v2 FOUL home 0") == "recorded 1"
  expect say(edit game, "bo", "p1 9:00 v2 FOUL home 00") == "recorded 2"
  expect say(edit game, "bo", "p1 9:01 v2 FOUL home 0") == "merged 1"
  expect game.home.fouls == 2
}

test "a report joins the play with the same call, if there's a choice" {
  var game = running_game()
  _ = say(edit game, "ann", "p1 9:00 v2 BASKET home 4 2")
  _ = say(edit game, "ann", "p1 8:58 v2 BASKET home 5 3")
  expect say(edit game, "bo", "p1 8:59 v2 BASKET home 5 3") == "merged 2"
}

test "a report that could be either of two plays joins the older, whichever is nearer" {
  (first, second) = each(("9:00", "8:58"), ("8:58", "9:00"))
  var game = running_game()
  for time in [first, second] { _ = say(edit game, "ann", "p1 {time} v2 BASKET home 4 2") }

  expect say(edit game, "bo", "p1 {second} v2 BASKET home 4 2") == "merged 1"
  expect say(edit game, "bo", "p1 {first} v2 BASKET home 4 2") == "merged 2"
  expect say(edit game, "bo", "p1 {first} v2 BASKET home 4 2") == "recorded 3"
}

// ## Corrections

test "the latest correction stands, whatever its stamp, and each is listed after the rewinds" {
  var game = running_game()
  _ = say(edit game, "ann", "p1 9:00 v2 BASKET home 4 2")
  steps = [
    ("p1 8:50 v2 CORRECT 1 BASKET home 4 2", "2-0", "corrected home BASKET 4 2"),
    ("p1 8:40 v0 STRIKE 1", "0-0", "struck"),
    ("p0 0:00 v0 STRIKE 1", "0-0", "struck"),
    ("p9 8:30 v99 CORRECT 1 BASKET away 20 3", "0-3", "corrected away BASKET 20 3"),
    ("p1 8:20 v2 CORRECT 1 BASKET home 5 1", "1-0", "corrected home BASKET 5 1"),
  ]
  for (text, score, status) in steps {
    expect say(edit game, "referee", text) == "done"
    expect totals(game) == "score {score} fouls 0-0"
    expect output.record(game).lines()[0] == "PLAY 1 home {status} | ann p1 9:00.0 v2 BASKET 4 2"
  }

  expect say(edit game, "referee", "p1 8:00 v2 REWIND 9:30") == "done"
  expect output.record(game).lines() == [
    "PLAY 1 home corrected home BASKET 5 1 | ann p1 9:00.0 v2 BASKET 4 2",
    "REWIND p1 9:30.0 v3 from 8:00.0",
    "CORRECTION 1 p1 8:50.0 v2 corrected home BASKET 4 2",
    "CORRECTION 1 p1 8:40.0 v0 struck",
    "CORRECTION 1 p0 0:00.0 v0 struck",
    "CORRECTION 1 p9 8:30.0 v99 corrected away BASKET 20 3",
    "CORRECTION 1 p1 8:20.0 v2 corrected home BASKET 5 1",
    "END",
  ]
}

test "a correction that's refused gives the first reason, and isn't recorded" {
  (console, action, reason) = each(
    ("ann", "STRIKE 1", "not_referee"),
    ("ann", "STRIKE 9", "not_referee"),
    ("ann", "CORRECT 1 FOUL home 4", "not_referee"),
    ("referee", "STRIKE 0", "no_play"),
    ("referee", "STRIKE 3", "no_play"),
    ("referee", "CORRECT 3 FOUL home 4", "no_play"),
    ("referee", "STRIKE 2", "wrong_kind"),
    ("referee", "CORRECT 2 BASKET home 4 2", "wrong_kind"),
    ("referee", "CORRECT 1 FOUL home 4", "wrong_kind"),
    ("referee", "DISMISS 1", "not_held"),
  )
  var game = running_game()
  _ = say(edit game, "cy", "p0 0:00 v0 STARTERS home 4,5,6,7,8")
  _ = say(edit game, "ann", "p1 9:00 v2 BASKET home 4 2")
  expect say(edit game, "ann", "p1 8:00 v2 SUB home 9 12") == "held 2"
  before = output.record(game)
  expect say(edit game, console, "p1 8:00 v2 {action}") == "refused {reason}"
  expect output.record(game) == before
}

test "a struck foul can come back for the other team, but not as a basket or by a ruling" {
  var game = running_game()
  _ = say(edit game, "ann", "p1 9:00 v2 FOUL home 4")
  _ = say(edit game, "referee", "p1 8:00 v2 STRIKE 1")
  expect say(edit game, "referee", "p1 8:00 v2 CORRECT 1 BASKET home 4 2") == "refused wrong_kind"
  expect say(edit game, "referee", "p1 8:00 v2 RULE 1 4 12") == "refused not_held"
  expect totals(game) == "score 0-0 fouls 0-0"
  expect say(edit game, "referee", "p1 8:00 v2 CORRECT 1 FOUL away 9") == "done"
  expect totals(game) == "score 0-0 fouls 0-1"
}

// ## Late reports

test "a report joins a play as first reported or as last corrected, even once it's struck" {
  (text, outcome) = each(
    ("p1 9:00 v2 BASKET home 4 2", "merged 1"),
    ("p1 9:00 v2 BASKET home 5 3", "merged 1"),
    ("p1 9:03 v2 BASKET away 20 1", "merged 1"),
    ("p1 8:57 v2 BASKET away 21 1", "merged 1"),
    ("p1 9:00 v2 BASKET home 4 1", "recorded 2"),   // the first team, and the latest kind
    ("p1 9:00 v2 BASKET away 20 3", "recorded 2"),  // as the earlier correction gave it
    ("p1 8:00 v2 BASKET away 20 1", "recorded 2"),  // at the referee's stamp
  )
  var game = running_game()
  _ = say(edit game, "ann", "p1 9:00 v2 BASKET home 4 2")
  for points in [3, 1] {
    _ = say(edit game, "referee", "p1 8:00 v2 CORRECT 1 BASKET away 20 {points}")
  }

  if each(false, true) { _ = say(edit game, "referee", "p1 8:00 v2 STRIKE 1") }
  before = totals(game)
  expect say(edit game, "bo", text) == outcome
  expect (totals(game) == before) == (outcome == "merged 1")
}

test "both ways count for just the same details, and the team is one of them" {
  (details, outcome) = each(
    ("away 7 2", "merged 2"),
    ("away 21 3", "merged 2"),
    ("away 4 2", "merged 3"),
    ("away 9 2", "merged 1"),
  )
  var game = running_game()
  for basket in ["home 4 2", "away 7 2", "away 4 2"] {
    _ = say(edit game, "ann", "p1 9:00 v2 BASKET {basket}")
  }

  _ = say(edit game, "referee", "p1 8:00 v2 CORRECT 1 BASKET away 20 2")
  _ = say(edit game, "referee", "p1 8:00 v2 CORRECT 2 BASKET away 21 3")
  expect say(edit game, "bo", "p1 9:00 v2 BASKET {details}") == outcome
}

test "a report prefers a play that stands just so, and then one that was first reported so" {
  var game = stopped_game()
  for _ in 0..2 { _ = say(edit game, "ann", "p1 4:00 v3 BASKET home 4 2") }

  _ = say(edit game, "referee", "p1 4:00 v3 CORRECT 1 BASKET home 4 1")
  for (console, points, play) in [("bo", 2, 2), ("bo", 1, 1), ("cy", 2, 2), ("cy", 2, 1)] {
    expect say(edit game, console, "p1 4:00 v3 BASKET home 4 {points}") == "merged {play}"
    expect totals(game) == "score 3-0 fouls 0-0" and queried(game) == []
  }
}

test "a corrected foul counts once, and doesn't put a player with four out" {
  var game = stopped_game()
  give_fouls(edit game, "home 5", 3)
  for _ in 0..2 { _ = say(edit game, "ann", "p1 4:00 v3 FOUL home 4") }

  _ = say(edit game, "referee", "p1 4:00 v3 CORRECT 4 FOUL home 5")
  expect say(edit game, "bo", "p1 4:00 v3 FOUL home 4") == "merged 5"
  expect say(edit game, "bo", "p1 4:00 v3 FOUL home 5") == "merged 4"
  expect totals(game) == "score 0-0 fouls 5-0" and notices(game) == []
}

test "a play that was first reported so comes before any other, and a strike changes no choice" {
  var game = stopped_game()
  for shirt in [5, 4, 4, 6] {
    _ = say(edit game, "ann", "p1 4:00 v3 BASKET home {shirt} 2")
  }

  for text in ["CORRECT 2 BASKET home 7 2", "CORRECT 4 BASKET home 4 2", "STRIKE {each(1..5)}"] {
    expect say(edit game, "referee", "p1 4:00 v3 {text}") == "done"
  }

  for play in [3, 4, 2, 1] {
    expect say(edit game, "bo", "p1 4:00 v3 BASKET home 4 2") == "merged {play}"
  }
}

test "a substitution stands as it was ruled, and a dismissed one as it was first reported" {
  (ruling, swap, outcome) = each(
    ("RULE 1 4 12", "9 12", "held 2"),
    ("RULE 2 4 12", "4 12", "merged 2"),
    ("DISMISS 1", "9 12", "merged 1"),
  )
  var game = stopped_game()
  for _ in 0..2 { _ = say(edit game, "ann", "p1 4:00 v3 SUB home 9 12") }

  expect say(edit game, "referee", "p1 4:00 v3 {ruling}") == "done"
  expect say(edit game, "bo", "p1 4:00 v3 SUB home {swap}") == outcome
  expect game.plays.all().values().all(play => play.status != :held(:disagreement))
}

test "a report for the other team than its line's is shown with its team" {
  var game = running_game()
  _ = say(edit game, "ann", "p1 9:00 v2 FOUL home 4")
  _ = say(edit game, "referee", "p1 8:00 v2 CORRECT 1 FOUL away 20")
  expect say(edit game, "bo", "p1 9:00 v2 FOUL away 20") == "merged 1"
  expect say(edit game, "cy", "p1 9:00 v2 FOUL home 4") == "merged 1"
  expect say(edit game, "di", "p1 9:00 v2 FOUL away 4") == "recorded 2"
  expect output.record(game).lines()[0]
    == "PLAY 1 home corrected away FOUL 20 | ann p1 9:00.0 v2 FOUL 4"
      + " | bo p1 9:00.0 v2 away FOUL 20 | cy p1 9:00.0 v2 FOUL 4"
}

// ## Queries

test "a report that joins with new details raises a query, until the referee confirms the play" {
  var game = running_game()
  _ = say(edit game, "ann", "p1 9:00 v2 BASKET home 4 2")
  correction = "p1 8:55 v2 CORRECT 1 BASKET away 20 2"
  expect say(edit game, "referee", correction) == "done"
  expect totals(game) == "score 0-2 fouls 0-0"
  expect say(edit game, "bo", "p1 9:01 v2 BASKET away 20 2") == "merged 1"
  expect queried(game) == []
  expect say(edit game, "cy", "p1 9:00 v2 BASKET away 20 3") == "merged 1"
  expect totals(game) == "score 0-2 fouls 0-0"
  expect notices(game) == [
    "QUERY 1 home corrected away BASKET 20 2 | ann p1 9:00.0 v2 BASKET 4 2"
      + " | bo p1 9:01.0 v2 away BASKET 20 2 | cy p1 9:00.0 v2 away BASKET 20 3",
  ]
  expect say(edit game, "referee", correction) == "done"
  expect queried(game) == []

  // The referee has seen cy's details, but not the same ones for the other team.
  expect say(edit game, "di", "p1 9:00 v2 BASKET away 20 3") == "merged 1"
  expect queried(game) == []
  expect say(edit game, "ed", "p1 9:00 v2 BASKET home 20 3") == "merged 1"
  expect queried(game) == [1]
}

test "a struck play is queried by new details, but raises no query on a new play" {
  var game = running_game()
  _ = say(edit game, "ann", "p1 9:00 v2 BASKET home 4 2")
  _ = say(edit game, "referee", "p1 8:55 v2 STRIKE 1")
  expect say(edit game, "bo", "p1 9:00 v2 BASKET away 4 2") == "recorded 2"
  expect queried(game) == []
  expect say(edit game, "cy", "p1 9:00 v2 BASKET home 5 2") == "merged 1"
  expect say(edit game, "di", "p1 9:00 v2 BASKET home 4 2") == "merged 1"
  expect queried(game) == [1]
  expect totals(game) == "score 0-2 fouls 0-0"
}

test "a new play is queried if it looks like another as that was corrected" {
  var game = running_game()
  _ = say(edit game, "ann", "p1 9:00 v2 BASKET home 4 2")
  _ = say(edit game, "referee", "p1 8:55 v2 CORRECT 1 BASKET home 4 1")
  expect say(edit game, "bo", "p1 9:00 v2 BASKET away 4 {each(1, 2)}") == "recorded 2"
  expect queried(game) == [2]
}

test "a query outlasts a rewind, and a strike of the play that raised it" {
  var game = running_game()
  _ = say(edit game, "ann", "p1 4:52 v2 FOUL home 4")
  _ = say(edit game, "bo", "p1 4:52 v2 FOUL home 5")
  expect say(edit game, "referee", "p1 4:50 v2 REWIND 5:00") == "done"
  expect totals(game) == "score 0-0 fouls 2-0" and queried(game) == [2]
  expect say(edit game, "referee", "p1 5:00 v3 STRIKE 1") == "done"
  expect totals(game) == "score 0-0 fouls 1-0" and queried(game) == [2]
  expect say(edit game, "referee", "p1 5:00 v3 CORRECT 2 FOUL home 5") == "done"
  expect totals(game) == "score 0-0 fouls 1-0" and queried(game) == []
  expect output.scoresheet(game).lines()
    == ["PLAYER home 5 points 0 fouls 1", "PERIOD p1 score 0-0 fouls 1-0", "END"]
}

test "a double foul isn't queried, and nor are baskets of another time or kind" {
  var game = running_game()
  reports = [
    ("ann", "p1 7:00 v2 FOUL home 4"),
    ("ann", "p1 7:00 v2 FOUL away 20"),
    ("bo", "p1 7:00 v2 FOUL home 4"),
    ("bo", "p1 7:00 v2 FOUL away 20"),
    ("ann", "p1 6:00 v2 BASKET home 4 2"),
    ("bo", "p1 5:56.9 v2 BASKET away 20 2"),
    ("bo", "p1 6:00 v2 BASKET away 20 1"),
  ]
  for (console, text) in reports {
    _ = say(edit game, console, text)
    expect queried(game) == []
  }

  expect game.plays.size() == 5
  expect totals(game) == "score 2-3 fouls 1-1"
}

test "the scoreboard lists the first 20 queries by play number, after the held substitutions" {
  var game = running_game()
  for shirt in 1..=22 {
    _ = say(edit game, "ann", "p1 {shirt}:00 v2 BASKET home {shirt} 2")
  }

  for shirt in reverse 1..23 {
    _ = say(edit game, "bo", "p1 {shirt}:00 v2 BASKET home {shirt} 3")
  }

  _ = say(edit game, "ann", "p1 0:30 v2 SUB home 9 12")
  _ = say(edit game, "bo", "p1 0:30 v2 SUB home 8 12")
  _ = say(edit game, "referee", "p1 0:20 v2 STRIKE 1")
  scoreboard = output.scoreboard(game, Moment.epoch())
  lines = scoreboard.lines()
  expect lines[0].ends_with("held 1") and lines[1].starts_with("HELD 23 ")
  expect lines[2..].map(line => copy line.cut('|').0)
    == List.filled_by(20, i => "QUERY {i + 2} home counted ")
}
