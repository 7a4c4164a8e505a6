import ./helpers { running_game, say, totals }
import ./output

test "the sheet has each player's and each period's baskets and fouls, as they count now" {
  var game = running_game()
  _ = say(edit game, "cy", "p0 0:00 v0 STARTERS home 4,5,6,7,8")
  expect output.scoresheet(game) == "END\n"
  events = [
    ("ann", "p1 9:00 v2 BASKET home 12 3"),
    ("ann", "p1 8:00 v2 FOUL home 00"),
    ("ann", "p1 7:00 v2 BASKET away 0 1"),
    ("ann", "p1 6:00 v2 BASKET home 4 2"),
    ("ann", "p1 5:00 v2 FOUL away 9"),
    ("cy", "p1 0:00 v2 PERIOD 10:00"),
    ("cy", "p2 10:00 v3 START"),
    ("ann", "p2 9:00 v4 FOUL home 12"),
    ("referee", "p2 8:00 v4 CORRECT 5 FOUL home 0"),
  ]
  for (console, text) in events { _ = say(edit game, console, text) }

  expect totals(game) == "score 5-1 fouls 3-0"
  expect output.scoresheet(game).lines() == [
    "PLAYER home 0 points 0 fouls 1",
    "PLAYER home 00 points 0 fouls 1",
    "PLAYER home 4 points 2 fouls 0",
    "PLAYER home 12 points 3 fouls 1",
    "PLAYER away 0 points 1 fouls 0",
    "PERIOD p1 score 5-1 fouls 2-0",
    "PERIOD p2 score 0-0 fouls 1-0",
    "END",
  ]
}

test "the sheet is in order, and leaves out substitutions and struck plays" {
  var game = running_game()
  _ = say(edit game, "ann", "p3 9:00 v2 BASKET home 7 2")
  _ = say(edit game, "referee", "p3 9:00 v2 STRIKE 1")
  _ = say(edit game, "ann", "p0 0:00 v0 STARTERS home 4,5,6,7,8")
  expect say(edit game, "ann", "p4 9:00 v2 SUB home 4 12") == "recorded 2"
  _ = say(edit game, "ann", "p10 9:00 v2 FOUL home 99")
  for (period, player) in [(10, "10"), (2, "9"), (2, "04"), (0, "4")] {
    _ = say(edit game, "ann", "p{period} 9:00 v2 FOUL away {player}")
  }

  expect output.scoresheet(game).lines() == [
    "PLAYER home 99 points 0 fouls 1",
    "PLAYER away 4 points 0 fouls 1",
    "PLAYER away 04 points 0 fouls 1",
    "PLAYER away 9 points 0 fouls 1",
    "PLAYER away 10 points 0 fouls 1",
    "PERIOD p0 score 0-0 fouls 0-1",
    "PERIOD p2 score 0-0 fouls 0-2",
    "PERIOD p10 score 0-0 fouls 1-1",
    "END",
  ]
}
