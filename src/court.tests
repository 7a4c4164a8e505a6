import ./game { Game }
import ./helpers { expect_outcomes, give_fouls, notices, running_game, say, stopped_game }
import ./output

fn game_with_starters() -> Game {
  var game = running_game()
  _ = say(edit game, "ann", "p0 0:00 v0 STARTERS home 1,2,3,4,5")
  game
}

fn home(game: Game) -> Text { output.lineup_text(game, :home) }

test "a team's first starters stand" {
  var game = game_with_starters()
  expect say(edit game, "bo", "p0 0:00 v0 STARTERS home 1,2,3,4,6") == "refused other_starters"
  expect say(edit game, "ann", "p1 9:00 v2 SUB home 4 12") == "recorded 1"
  expect say(edit game, "bo", "p0 0:00 v0 STARTERS home 5,4,3,2,1") == "done"
  expect home(game) == "1,2,3,12,5"
  expect output.lineup_text(game, :away) == "-"
}

test "substitutions that two scorers agree on are made once" {
  var game = game_with_starters()
  expect say(edit game, "ann", "p1 9:00 v2 SUB home 4 12") == "recorded 1"
  expect say(edit game, "ann", "p1 9:00 v2 SUB home 5 13") == "recorded 2"
  expect say(edit game, "bo", "p1 9:00 v2 SUB home 5 13") == "merged 2"
  expect say(edit game, "bo", "p1 9:00 v2 SUB home 4 12") == "merged 1"
  expect home(game) == "1,2,3,12,13"
  expect notices(game).is_empty()
}

test "a substitution that doesn't fit the lineup is held, even if the scorers agree" {
  (team, swap, doubt) = each(
    ("home", "9 12", "not_on_court"),
    ("home", "4 5", "already_on_court"),
    ("home", "4 4", "already_on_court"),
    ("away", "4 12", "not_on_court"),
  )
  var game = game_with_starters()
  for console in ["ann", "bo"] {
    expect say(edit game, console, "p1 9:00 v2 SUB {team} {swap}") == "held 1"
  }

  expect home(game) == "1,2,3,4,5"
  report = "p1 9:00.0 v2 SUB {swap}"
  expect notices(game) == ["HELD 1 {team} held {doubt} | ann {report} | bo {report}"]
}

test "a held substitution stays held when the lineup later comes to fit it" {
  var game = game_with_starters()
  _ = say(edit game, "ann", "p1 9:00 v2 SUB home 9 12")
  expect say(edit game, "ann", "p1 8:00 v2 SUB home 4 9") == "recorded 2"
  expect home(game) == "1,2,3,9,5"
  expect game.held_count() == 1
}

test "a scoreboard counts every held substitution, and lists the oldest twenty" {
  var game = game_with_starters()
  for _ in 0..25 { _ = say(edit game, "ann", "p1 9:00 v2 SUB home 9 12") }

  expect game.held_count() == 25
  expect notices(game).size == 20 and notices(game)[19].starts_with("HELD 20 ")
}

test "when scorers disagree about who left, the lineup is as it was, whoever reports first" {
  (first, second) = each(("4", "5"), ("5", "4"), ("4", "9"), ("9", "4"))
  var game = game_with_starters()
  _ = say(edit game, "ann", "p1 9:00 v2 SUB home {first} 12")
  expect say(edit game, "bo", "p1 9:01 v2 SUB home {second} 12") == "held 1"
  expect home(game) == "1,2,3,4,5"
  reports = "ann p1 9:00.0 v2 SUB {first} 12 | bo p1 9:01.0 v2 SUB {second} 12"
  expect notices(game) == ["HELD 1 home held disagreement | {reports}"]
}

test "a disagreement about a team with no starters is held, and stays so once they're named" {
  var game = running_game()
  _ = say(edit game, "ann", "p1 9:00 v2 SUB home 4 12")
  expect say(edit game, "bo", "p1 9:00 v2 SUB home 5 12") == "held 1"
  expect say(edit game, "referee", "p1 9:00 v2 RULE 1 5 12") == "refused not_on_court"
  _ = say(edit game, "ann", "p0 0:00 v0 STARTERS home 1,2,3,4,5")
  expect home(game) == "1,2,3,4,5" and game.held_count() == 1
  expect say(edit game, "referee", "p1 9:00 v2 RULE 1 5 12") == "done"
  expect home(game) == "1,2,3,4,12"
}

test "a third scorer doesn't settle a disagreement" {
  var game = game_with_starters()
  _ = say(edit game, "ann", "p1 9:00 v2 SUB home 4 12")
  _ = say(edit game, "bo", "p1 9:00 v2 SUB home 5 12")
  expect say(edit game, "cy", "p1 9:00 v2 SUB home 4 12") == "held 1"
  expect home(game) == "1,2,3,4,5"
}

test "a late disagreement holds the substitutions that depended on it, and no others" {
  var game = game_with_starters()
  _ = say(edit game, "ann", "p1 9:00 v2 SUB home 4 12")
  _ = say(edit game, "ann", "p1 8:00 v2 SUB home 12 13")
  _ = say(edit game, "ann", "p1 7:00 v2 SUB home 1 14")
  _ = say(edit game, "ann", "p1 6:00 v2 SUB home 2 4")
  expect home(game) == "14,4,3,13,5"

  expect say(edit game, "bo", "p1 9:00 v2 SUB home 5 12") == "held 1"
  expect home(game) == "14,2,3,4,5"
  expect notices(game).map(line => copy line.cut_text(" |").0) == [
    "HELD 1 home held disagreement",
    "HELD 2 home held not_on_court",
    "HELD 4 home held already_on_court",
  ]
}

fn disputed_game() -> Game {
  var game = game_with_starters()
  _ = say(edit game, "ann", "p1 9:00 v2 SUB home 4 12")
  _ = say(edit game, "bo", "p1 9:00 v2 SUB home 5 12")
  game
}

test "the referee's ruling settles a held substitution for good" {
  (ruling, lineup, status) = each(
    ("RULE 1 5 12", "1,2,3,4,12", "ruled 5 12"),
    ("RULE 1 3 13", "1,2,13,4,5", "ruled 3 13"),
    ("DISMISS 1", "1,2,3,4,5", "dismissed"),
  )
  var game = disputed_game()
  expect say(edit game, "referee", "p1 9:00 v2 {ruling}") == "done"
  expect say(edit game, "cy", "p1 9:00 v2 SUB home 5 12") == "merged 1"
  expect say(edit game, "referee", "p1 9:00 v2 RULE 1 1 14") == "refused not_held"
  expect home(game) == lineup
  expect notices(game).is_empty()
  expect output.record(game).starts_with("PLAY 1 home {status} |")
}

test "a ruling that's refused leaves the substitution held" {
  (console, ruling, reason) = each(
    ("ann", "RULE 1 4 12", "not_referee"),
    ("ann", "DISMISS 1", "not_referee"),
    ("referee", "RULE 1 9 12", "not_on_court"),
    ("referee", "RULE 1 4 5", "already_on_court"),
    ("referee", "DISMISS 2", "not_held"),
    ("referee", "DISMISS 3", "not_held"),
  )
  var game = disputed_game()
  expect say(edit game, "ann", "p1 9:00 v2 FOUL home 4") == "recorded 2"
  expect say(edit game, console, "p1 9:00 v2 {ruling}") == "refused {reason}"
  expect home(game) == "1,2,3,4,5"
  expect game.held_count() == 1
}

test "a ruling comes back to the referee if a substitution that it depended on is disputed" {
  var game = game_with_starters()
  _ = say(edit game, "ann", "p1 9:00 v2 SUB home 4 12")
  _ = say(edit game, "ann", "p1 8:00 v2 SUB home 21 13")
  expect say(edit game, "referee", "p1 8:00 v2 RULE 2 12 13") == "done"
  _ = say(edit game, "bo", "p1 9:00 v2 SUB home 5 12")
  expect home(game) == "1,2,3,4,5"
  expect game.held_count() == 2

  expect say(edit game, "referee", "p1 7:00 v2 RULE 1 5 12") == "done"
  expect say(edit game, "referee", "p1 7:00 v2 RULE 2 12 13") == "done"
  expect home(game) == "1,2,3,4,13"
}

test "a ruling that a dispute has taken back is forgotten, so a late report of it is a new play" {
  var game = stopped_game()
  expect_outcomes(edit game, [
    ("ann", "p1 9:00 v2 SUB home 4 12", "recorded 1"),
    ("ann", "p1 8:00 v2 SUB home 9 14", "held 2"),
    ("referee", "p1 4:00 v3 RULE 2 12 13", "done"),
    ("bo", "p1 9:00 v2 SUB home 5 12", "held 1"),
    ("referee", "p1 4:00 v3 RULE 1 4 12", "done"),
    ("bo", "p1 8:00 v2 SUB home 12 13", "recorded 3"),
  ])
  expect home(game) == "13,5,6,7,8"
  expect notices(game) == ["HELD 2 home held not_on_court | ann p1 8:00.0 v2 SUB 9 14"]
}

test "a dismissed substitution takes in a repeat of it, and can't be ruled on again" {
  var game = stopped_game()
  expect_outcomes(edit game, [
    ("ann", "p1 4:00 v3 SUB home 9 12", "held 1"),
    ("referee", "p1 4:00 v3 DISMISS 1", "done"),
    ("bo", "p1 4:00 v3 SUB home 9 12", "merged 1"),
    ("bo", "p1 4:00 v3 SUB home 4 12", "recorded 2"),
    ("referee", "p1 4:00 v3 RULE 1 4 12", "refused not_held"),
  ])
  expect home(game) == "12,5,6,7,8" and game.held_count() == 0
}

test "a late dispute of a substitution that was never made takes no later one back" {
  var game = stopped_game()
  expect_outcomes(edit game, [
    ("ann", "p1 9:00 v2 SUB home 9 12", "held 1"),
    ("ann", "p1 8:00 v2 SUB home 5 13", "recorded 2"),
    ("bo", "p1 9:00 v2 SUB home 5 12", "held 1"),
    ("referee", "p1 4:00 v3 RULE 1 5 12", "refused not_on_court"),
  ])
  expect home(game) == "4,13,6,7,8"
  expect notices(game)
    == ["HELD 1 home held disagreement | ann p1 9:00.0 v2 SUB 9 12 | bo p1 9:00.0 v2 SUB 5 12"]
}

test "the referee can undo neither the starters nor a substitution that's made for both teams" {
  var game = stopped_game()
  expect_outcomes(edit game, [
    ("cy", "p1 4:00 v3 STARTERS away 4,5,6,7,8", "done"),
    ("referee", "p1 4:00 v3 STARTERS away 4,5,6,7,9", "refused other_starters"),
    ("ann", "p1 4:00 v3 SUB away 4 12", "recorded 1"),
    ("bo", "p1 4:00 v3 SUB home 4 12", "recorded 2"),
    ("referee", "p1 4:00 v3 DISMISS 1", "refused not_held"),
  ])
  expect home(game) == "12,5,6,7,8" and output.lineup_text(game, :away) == "12,5,6,7,8"
}

test "a new account of a substitution isn't dropped because of an earlier ruling" {
  (ruling, outcome, lineup) = each(
    ("DISMISS 1", "recorded 2", "1,12,3,4,5"),
    ("RULE 1 5 12", "held 2", "1,2,3,4,12"),
    ("RULE 1 2 12", "merged 1", "1,12,3,4,5"),
  )
  var game = disputed_game()
  _ = say(edit game, "referee", "p1 9:00 v2 {ruling}")
  expect say(edit game, "cy", "p1 9:00 v2 SUB home 2 12") == outcome
  expect home(game) == lineup
}

// ann mistyped who came on for 5, the referee ruled that it was 13, and later 5 came back.
fn game_with_mended_entry() -> Game {
  var game = stopped_game()
  expect say(edit game, "ann", "p1 9:00 v2 SUB home 5 6") == "held 1"
  expect say(edit game, "referee", "p1 4:00 v3 RULE 1 5 13") == "done"
  expect say(edit game, "ann", "p1 7:00 v2 SUB home 13 5") == "recorded 2"
  game
}

test "a late report of what the referee ruled joins that play, whoever was first said to enter" {
  var game = game_with_mended_entry()
  expect say(edit game, "bo", "p1 9:00 v2 SUB home 5 13") == "merged 1"
  expect say(edit game, "bo", "p1 7:00 v2 SUB home 13 5") == "merged 2"
  expect output.record(game).lines()[0]
    == "PLAY 1 home ruled 5 13 | ann p1 9:00.0 v2 SUB 5 6 | bo p1 9:00.0 v2 SUB 5 13"
  expect home(game) == "4,5,6,7,8"
}

test "a report of what the referee ruled joins only on the usual terms" {
  (console, text, outcome) = each(
    ("bo", "p1 8:57 v2 SUB home 5 13", "merged 1"),
    ("bo", "p1 9:00 v2 SUB home 5 6", "merged 1"),
    ("bo", "p1 8:56.9 v2 SUB home 5 13", "recorded 3"),
    ("bo", "p1 9:00 v2 SUB away 5 13", "held 3"),
    ("ann", "p1 9:00 v2 SUB home 5 13", "recorded 3"),
  )
  var game = game_with_mended_entry()
  expect say(edit game, console, text) == outcome
}

test "a scorer can't get around a held substitution with a new one" {
  (console, text) = each(
    // She sees that the lineup hasn't changed, and tries again.
    ("ann", "p1 9:00 v2 SUB home 4 12"),
    ("cy", "p1 8:56 v2 SUB home 5 12"),   // This is too far off to be merged.
    ("bo", "p1 8:00 v2 SUB home 3 12"),   // By either account, 12 is on court.
    ("bo", "p1 8:00 v2 SUB home 4 13"),   // By ann's, 4 has left.
    ("ann", "p1 8:00 v2 SUB home 5 13"),  // By bo's, 5 has.
  )
  var game = disputed_game()
  expect say(edit game, console, text) == "held 2"
  expect home(game) == "1,2,3,4,5"
  expect say(edit game, "referee", "p1 8:00 v2 RULE 1 {each(4, 5)} 12") == "done"
}

test "a doubt holds up neither other players nor the other team, and ends with the ruling" {
  var game = disputed_game()
  _ = say(edit game, "ann", "p0 0:00 v0 STARTERS away 1,2,3,4,5")
  expect say(edit game, "ann", "p1 8:00 v2 SUB away 4 12") == "recorded 2"
  expect say(edit game, "ann", "p1 8:00 v2 SUB home 1 14") == "recorded 3"
  expect say(edit game, "ann", "p1 8:00 v2 SUB home 4 13") == "held 4"
  expect notices(game)[1] == "HELD 4 home held player_in_doubt | ann p1 8:00.0 v2 SUB 4 13"

  for ruling in ["RULE 1 5 12", "DISMISS 4"] {
    expect say(edit game, "referee", "p1 8:00 v2 {ruling}") == "done"
  }

  expect say(edit game, "ann", "p1 7:00 v2 SUB home 4 13") == "recorded 5"
  expect home(game) == "14,2,3,13,12"
}

test "a late disagreement holds the later substitutions that overlap it, even if they still fit" {
  (swaps, ruling) = each(("12 4,3 12", "5 12"), ("12 4,4 13", "4 12"), ("5 13", "5 12"))
  var game = game_with_starters()
  _ = say(edit game, "ann", "p1 9:00 v2 SUB home 4 12")
  for swap in swaps.split(',') { _ = say(edit game, "ann", "p1 8:00 v2 SUB home {swap}") }

  expect say(edit game, "bo", "p1 9:00 v2 SUB home 5 12") == "held 1"
  expect home(game) == "1,2,3,4,5"
  expect say(edit game, "referee", "p1 8:00 v2 RULE 1 {ruling}") == "done"
}

type Seat = Int where 0 <= it <= 2

// Each of the later substitutions is a real one, between a place on court and a seat on the bench.
test "a disagreement has the same effect however late it arrives" (later: List<(Seat, Seat)>) {
  var prompt = disputed_game(), late = game_with_starters()
  _ = say(edit late, "ann", "p1 9:00 v2 SUB home 4 12")
  var on_court = [3, 12, 5], bench = [4, 13, 14]
  for (place, seat) in later {
    text = "p1 8:00 v2 SUB home {on_court[place]} {bench[seat]}"
    _ = say(edit prompt, "ann", text)
    _ = say(edit late, "ann", text)
    swap(edit on_court[place], edit bench[seat])
  }

  by_ann = home(late)
  _ = say(edit late, "bo", "p1 9:00 v2 SUB home 5 12")
  expect home(late) == home(prompt)
  waiting = late.oldest_held(later.size + 1)
  expect waiting.map(((id, _)) => id) == prompt.oldest_held(later.size + 1).map(((id, _)) => id)

  // If ann was right, the referee can say so, and gets her lineup back.
  for (id, play) in waiting {
    :substitution(made) = play.first.call else panic("only substitutions are held")
    expect say(edit late, "referee", "p1 7:00 v2 RULE {id} {made.leaving} {made.entering}")
      == "done"
  }

  expect home(late) == by_ann
}

// 1, 2 and 3 really left for 11, 12 and 13. Whatever ann entered is held, for want of starters.
test "a late scorer who is right adds nothing to substitutions that the referee has put right" (
  entered: [(Seat, Seat); 3],
) {
  var game = running_game()
  for (place, seat) in entered {
    _ = say(edit game, "ann", "p1 9:00 v2 SUB home {1 + place} {11 + seat}")
  }

  _ = say(edit game, "ann", "p0 0:00 v0 STARTERS home 1,2,3,4,5")
  for id in 1..=3 {
    expect say(edit game, "referee", "p1 9:00 v2 RULE {id} {id} {10 + id}") == "done"
  }

  for id in each([1, 2, 3], [3, 2, 1]) {
    expect say(edit game, "bo", "p1 9:00 v2 SUB home {id} {10 + id}") == "merged {id}"
  }

  expect home(game) == "11,12,13,4,5" and notices(game).is_empty()
}

// ## Another account of a substitution that has been made

// By ann's account, 4 left for 12 at 9:00, and came back at 7:00.
fn game_with_player_off_and_on_again() -> Game {
  var game = stopped_game()
  for text in ["p1 9:00 v2 SUB home 4 12", "p1 7:00 v2 SUB home 12 4"] {
    _ = say(edit game, "ann", text)
  }

  game
}

test "a late report that differs on who entered is held, though it fits again" {
  var game = game_with_player_off_and_on_again()
  expect say(edit game, "bo", "p1 9:00 v2 SUB home 4 13") == "held 3"
  expect say(edit game, "bo", "p1 7:00 v2 SUB home 12 4") == "merged 2"
  expect home(game) == "4,5,6,7,8"
  expect notices(game) == ["HELD 3 home held other_account | bo p1 9:00.0 v2 SUB 4 13"]
  expect say(edit game, "referee", "p1 4:00 v3 DISMISS 3") == "done"
  expect say(edit game, "cy", "p1 8:56.9 v2 SUB home 4 14") == "recorded 4"
}

test "another account is for the same team and player, from a console that hasn't reported it" {
  (console, text, outcome) = each(
    ("cy", "p1 8:57 v2 SUB home 4 13", "held 3"),
    ("cy", "p1 9:00 v2 SUB home 5 13", "recorded 3"),
    ("cy", "p1 9:00 v2 SUB away 4 13", "recorded 3"),
    ("ann", "p1 9:00 v2 SUB home 4 13", "recorded 3"),
    ("bo", "p1 9:00 v2 SUB home 4 13", "recorded 3"),
  )
  var game = game_with_player_off_and_on_again()
  _ = say(edit game, "cy", "p0 0:00 v0 STARTERS away 4,5,6,7,8")
  expect say(edit game, "bo", "p1 9:00 v2 SUB home 4 12") == "merged 1"
  expect say(edit game, console, text) == outcome
}

test "another account of a ruled substitution goes by the ruling" {
  var game = game_with_mended_entry()
  for text in ["p1 9:00 v2 SUB home 5 13", "p1 7:00 v2 SUB home 13 5"] {
    _ = say(edit game, "bo", text)
  }

  expect say(edit game, "cy", "p1 9:00 v2 SUB home 8 13") == "held 3"
  expect notices(game) == ["HELD 3 home held other_account | cy p1 9:00.0 v2 SUB 8 13"]
  expect home(game) == "4,5,6,7,8"
  expect say(edit game, "referee", "p1 4:00 v3 RULE 3 8 13") == "done"
  expect home(game) == "4,5,6,7,13"
}

test "a report that overlaps only what the referee overruled or dismissed is made" {
  var game = stopped_game()
  expect say(edit game, "ann", "p1 9:00 v2 SUB home 5 6") == "held 1"
  _ = say(edit game, "referee", "p1 4:00 v3 {each("RULE 1 4 13", "DISMISS 1")}")
  expect say(edit game, "bo", "p1 9:00 v2 SUB home 5 14") == "recorded 2"
}

test "every other reason for a hold comes before another account" {
  (earlier, reason) = each(
    ("SUB home 4 14", "not_on_court"),
    ("SUB home 5 13", "already_on_court"),
    ("SUB home 9 13", "player_in_doubt"),
    ("FOUL home 13", "fouled_out"),
  )
  var game = game_with_player_off_and_on_again()
  give_fouls(edit game, "home 13", 4)
  _ = say(edit game, "ann", "p1 4:00 v3 {earlier}")
  expect say(edit game, "bo", "p1 9:00 v2 SUB home 4 13") == "held 8"
  expect notices(game).has("HELD 8 home held {reason} | bo p1 9:00.0 v2 SUB 4 13")
}

// ## Players who have fouled out

// Home 4 has six fouls and has left for 12, and ann has tried to send 4 on again as play 9.
fn game_with_fouled_out_player_held() -> Game {
  var game = stopped_game()
  give_fouls(edit game, "home 4", 5)
  for action in ["BASKET home 4 2", "FOUL home 4", "SUB home 4 12"] {
    _ = say(edit game, "ann", "p1 4:00 v3 {action}")
  }

  expect say(edit game, "ann", "p1 4:00 v3 SUB home 5 4") == "held 9"
  game
}

test "neither a scorer nor the referee brings on a player who has fouled out" {
  var game = game_with_fouled_out_player_held()
  expect home(game) == "12,5,6,7,8"
  expect notices(game)
    == ["HELD 9 home held fouled_out | ann p1 4:00.0 v3 SUB 5 4", "OUT home 4 fouls 6 off_court"]
  expect say(edit game, "ann", "p1 4:00 v3 RULE 9 5 4") == "refused not_referee"
  expect say(edit game, "referee", "p1 4:00 v3 RULE 9 9 4") == "refused not_on_court"
  expect say(edit game, "referee", "p1 4:00 v3 RULE 9 5 4") == "refused fouled_out"
  expect say(edit game, "referee", "p1 4:00 v3 RULE 9 5 13") == "done"
  expect home(game) == "12,13,6,7,8"
}

test "the other reasons for a hold or a refusal come before fouling out" {
  var game = stopped_game()
  for player in ["home 4", "home 12"] { give_fouls(edit game, player, 5) }
  for swap in ["5 4", "9 12", "6 12"] { _ = say(edit game, "ann", "p1 4:00 v3 SUB home {swap}") }

  expect notices(game)[..3].map(line => copy line.cut_text(" |").0) == [
    "HELD 11 home held already_on_court",
    "HELD 12 home held not_on_court",
    "HELD 13 home held player_in_doubt",
  ]
  expect say(edit game, "referee", "p1 4:00 v3 RULE 11 5 4") == "refused already_on_court"
  expect say(edit game, "referee", "p1 4:00 v3 RULE 1 5 12") == "refused not_held"
}

test "a substitution goes by the fouls that count when it arrives, whatever its stamp" {
  var game = stopped_game()
  for player in ["away 0", "home 12", "home 00"] { give_fouls(edit game, player, 5) }

  expect say(edit game, "ann", "p1 4:00 v3 SUB home 4 0") == "recorded 16"
  expect say(edit game, "bo", "p1 9:30 v2 SUB home 5 12") == "held 17"
  expect notices(game)[0] == "HELD 17 home held fouled_out | bo p1 9:30.0 v2 SUB 5 12"
}

test "with fewer than five fouls again, a held return still waits, and a ruling can make it" {
  var game = game_with_fouled_out_player_held()
  expect say(edit game, "referee", "p1 4:00 v3 STRIKE 1") == "done"
  expect say(edit game, "referee", "p1 4:00 v3 RULE 9 5 4") == "refused fouled_out"
  expect say(edit game, "referee", "p1 4:00 v3 CORRECT 2 FOUL home 6") == "done"
  expect notices(game) == ["HELD 9 home held fouled_out | ann p1 4:00.0 v3 SUB 5 4"]
  expect say(edit game, "referee", "p1 4:00 v3 RULE 9 5 4") == "done"
  expect home(game) == "12,4,6,7,8"
}

test "later fouls don't undo a substitution, when it's reported again or an earlier one is disputed" {
  var game = stopped_game()
  _ = say(edit game, "ann", "p1 9:40 v2 SUB home 6 13")
  _ = say(edit game, "ann", "p1 9:30 v2 SUB home 4 12")
  give_fouls(edit game, "home 12", 5)
  expect say(edit game, "bo", "p1 9:30 v2 SUB home 4 12") == "merged 2"
  expect say(edit game, "bo", "p1 9:40 v2 SUB home 7 13") == "held 1"
  expect home(game) == "12,5,6,7,8" and game.held_count() == 1
}

test "a dispute about who left puts a player who has fouled out back, until the ruling" {
  var game = stopped_game()
  give_fouls(edit game, "home 4", 5)
  _ = say(edit game, "ann", "p1 4:00 v3 SUB home 4 12")
  expect say(edit game, "bo", "p1 4:00 v3 SUB home 5 12") == "held 6"
  expect notices(game)[1..] == ["OUT home 4 fouls 5 on_court"]
  expect say(edit game, "referee", "p1 4:00 v3 RULE 6 4 12") == "done"
  expect notices(game) == ["OUT home 4 fouls 5 off_court"]
}

test "04 can come on when 4 has fouled out" {
  var game = stopped_game()
  give_fouls(edit game, "home 4", 5)
  expect_outcomes(edit game, [
    ("ann", "p1 4:00 v3 SUB home 4 12", "recorded 6"),
    ("ann", "p1 4:00 v3 SUB home 5 04", "recorded 7"),
    ("ann", "p1 4:00 v3 SUB home 6 4", "held 8"),
  ])
  expect home(game) == "12,04,6,7,8"
  expect notices(game)
    == ["HELD 8 home held fouled_out | ann p1 4:00.0 v3 SUB 6 4", "OUT home 4 fouls 5 off_court"]
}

test "a starter isn't checked for fouls" {
  var game = stopped_game()
  give_fouls(edit game, "away 4", 5)
  expect say(edit game, "cy", "p1 4:00 v3 STARTERS away 4,5,6,7,8") == "done"
  expect notices(game) == ["OUT away 4 fouls 5 on_court"]
}
