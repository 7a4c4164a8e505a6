import ./event { Points }
import ./helpers { queried, running_game, say, totals }
import ./output

test "the sheet has each player's and each period's baskets and fouls, as they count now" {
  var game = running_game()
  _ = say(edit game, "cy", "p0 0:00 v0 STARTERS home 4,5,6,7,8")
  expect output.scoresheet(game) == "END\n"
  events = [
    ("ann", "p1 9:00 v2 BASKET home 12 3"),
    ("ann", "p1 8:00 v2 FOUL home 00"),
    ("ann", "p1 7:00 v2 BASKET away 0 1"),
    ("ann", "p1 6:00 v2 BASKET home 4 2"),
    ("ann", "p1 5:00 v2 FOUL away 9"),
    ("cy", "p1 0:00 v2 PERIOD 10:00"),
    ("cy", "p2 10:00 v3 START"),
    ("ann", "p2 9:00 v4 FOUL home 12"),
    ("referee", "p2 8:00 v4 CORRECT 5 FOUL home 0"),
  ]
  for (console, text) in events { _ = say(edit game, console, text) }

  expect totals(game) == "score 5-1 fouls 3-0"
  expect output.scoresheet(game).lines() == [
    "PLAYER home 0 points 0 fouls 1",
    "PLAYER home 00 points 0 fouls 1",
    "PLAYER home 4 points 2 fouls 0",
    "PLAYER home 12 points 3 fouls 1",
    "PLAYER away 0 points 1 fouls 0",
    "PERIOD p1 score 5-1 fouls 2-0",
    "PERIOD p2 score 0-0 fouls 1-0",
    "END",
  ]
}

test "the sheet is in order, and leaves out substitutions and struck plays" {
  var game = running_game()
  _ = say(edit game, "ann", "p3 9:00 v2 BASKET home 7 2")
  _ = say(edit game, "referee", "p3 9:00 v2 STRIKE 1")
  _ = say(edit game, "ann", "p0 0:00 v0 STARTERS home 4,5,6,7,8")
  expect say(edit game, "ann", "p4 9:00 v2 SUB home 4 12") == "recorded 2"
  _ = say(edit game, "ann", "p10 9:00 v2 FOUL home 99")
  for (period, player) in [(10, "10"), (2, "9"), (2, "04"), (0, "4")] {
    _ = say(edit game, "ann", "p{period} 9:00 v2 FOUL away {player}")
  }

  expect output.scoresheet(game).lines() == [
    "PLAYER home 99 points 0 fouls 1",
    "PLAYER away 4 points 0 fouls 1",
    "PLAYER away 04 points 0 fouls 1",
    "PLAYER away 9 points 0 fouls 1",
    "PLAYER away 10 points 0 fouls 1",
    "PERIOD p0 score 0-0 fouls 0-1",
    "PERIOD p2 score 0-0 fouls 0-2",
    "PERIOD p10 score 0-0 fouls 1-1",
    "END",
  ]
}

// ## Scorers who slip

type Shirt = Int where 4 <= it <= 5

// A basket, or with no points a foul.
data Entry { team: Team, shirt: Shirt, points: Points? }

fn Entry.text(self) -> Text {
  points = @points else return "FOUL {@team.name} {@shirt}"
  "BASKET {@team.name} {@shirt} {points}"
}

// A free throw that's entered as a field goal is another play by the rules, so it isn't among
// these.
data Slip { in_team: Bool, in_shirt: Bool, in_two_or_three: Bool }

fn Entry.misread(self, slip: Slip) -> Entry {
  var entry = self
  if slip.in_team {
    entry.team = if @team is :home { :away } else { :home }
  }

  if slip.in_shirt { entry.shirt = 9 - @shirt }
  if slip.in_two_or_three and @points is some(points) and points > 1 { entry.points = 5 - points }
  entry
}

data Happening { real: Entry, slip: Slip, is_slip_first: Bool }

test "a referee who only answers the queries ends up with the real sheet" (
  happenings: List<Happening>,
) {
  var game = running_game(), perfect = running_game()
  for i, happening in happenings {
    stamp = "p{i % 4 + 1} {i / 24}:{i / 4 % 6}0 v2"  // ten seconds apart, in four periods
    (real, misread) = (happening.real.text(), happening.real.misread(happening.slip).text())
    _ = say(edit perfect, "ann", "{stamp} {real}")

    (by_ann, by_bo) = if happening.is_slip_first { (misread, real) } else { (real, misread) }
    first = game.plays.size() + 1
    expect say(edit game, "ann", "{stamp} {by_ann}") == "recorded {first}"
    _ = say(edit game, "bo", "{stamp} {by_bo}")
    expect queried(game).size == if misread == real { 0 } else { 1 }
    for id in queried(game) {
      if id != first {
        expect say(edit game, "referee", "{stamp} STRIKE {id}") == "done"
      }

      expect say(edit game, "referee", "{stamp} CORRECT {first} {real}") == "done"
    }

    // Scorers who were offline add nothing, whichever way they saw it.
    expect say(edit game, "cy", "{stamp} {real}") == "merged {first}"
    expect say(edit game, "di", "{stamp} {misread}").starts_with("merged")
    expect queried(game) == []
  }

  expect totals(game) == totals(perfect)
  expect output.scoresheet(game) == output.scoresheet(perfect)
}
