import ./helpers { running_game, say }

test "a report is merged only if it could be the same play" {
  (text, outcome) = each(
    ("p1 9:00 v2 BASKET home 4 2", "merged 1"),
    ("p1 9:03 v2 BASKET home 4 2", "merged 1"),
    ("p1 8:57 v2 BASKET home 4 2", "merged 1"),
    ("p1 9:00 v2 BASKET home 14 3", "merged 1"),
    ("p1 9:03.1 v2 BASKET home 4 2", "recorded 2"),
    ("p1 8:56.9 v2 BASKET home 4 2", "recorded 2"),
    ("p2 9:00 v2 BASKET home 4 2", "recorded 2"),
    ("p1 9:00 v2 BASKET away 4 2", "recorded 2"),
    ("p1 9:00 v2 BASKET home 4 1", "recorded 2"),
    ("p1 9:00 v2 FOUL home 4", "recorded 2"),
  )
  var game = running_game()
  _ = say(edit game, "ann", "p1 9:00 v2 BASKET home 4 2")
  expect say(edit game, "bo", text) == outcome
  if outcome == "merged 1" { expect game.home.points == 2 }
}

test "two free throws that both scorers report make two points" {
  var game = running_game()
  for console in each(["ann", "ann", "bo", "bo"], ["ann", "bo", "bo", "ann"]) {
    _ = say(edit game, console, "p1 9:00 v2 BASKET away 7 1")
  }

  expect game.away.points == 2
}

test "fouls by different players at the same time all count" {
  var game = running_game()
  expect say(edit game, "ann", "p1 9:00 v2 FOUL home 0") == "recorded 1"
  expect say(edit game, "bo", "p1 9:00 v2 FOUL home 00") == "recorded 2"
  expect say(edit game, "bo", "p1 9:01 v2 FOUL home 0") == "merged 1"
  expect game.home.fouls == 2
}

test "a report joins the play with the same call, if there's a choice" {
  var game = running_game()
  _ = say(edit game, "ann", "p1 9:00 v2 BASKET home 4 2")
  _ = say(edit game, "ann", "p1 8:58 v2 BASKET home 5 3")
  expect say(edit game, "bo", "p1 8:59 v2 BASKET home 5 3") == "merged 2"
}

test "a report that could be either of two plays joins the older, whichever is nearer" {
  (first, second) = each(("9:00", "8:58"), ("8:58", "9:00"))
  var game = running_game()
  for time in [first, second] { _ = say(edit game, "ann", "p1 {time} v2 BASKET home 4 2") }

  expect say(edit game, "bo", "p1 {second} v2 BASKET home 4 2") == "merged 1"
  expect say(edit game, "bo", "p1 {first} v2 BASKET home 4 2") == "merged 2"
  expect say(edit game, "bo", "p1 {first} v2 BASKET home 4 2") == "recorded 3"
}
