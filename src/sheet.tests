import random
import ./event { Points }
import ./helpers { give_fouls, notices, queried, running_game, say, stopped_game, totals }
import ./output

test "the sheet has each player's and each period's baskets and fouls, as they count now" {
  var game = running_game()
  _ = say(edit game, "cy", "p0 0:00 v0 STARTERS home 4,5,6,7,8")
  expect output.scoresheet(game) == "END\n"
  events = [
    ("ann", "p1 9:00 v2 BASKET home 12 3"),
    ("ann", "p1 8:00 v2 FOUL home 00"),
    ("ann", "p1 7:00 v2 BASKET away 0 1"),
    ("ann", "p1 6:00 v2 BASKET home 4 2"),
    ("ann", "p1 5:00 v2 FOUL away 9"),
    ("cy", "p1 0:00 v2 PERIOD 10:00"),
    ("cy", "p2 10:00 v3 START"),
    ("ann", "p2 9:00 v4 FOUL home 12"),
    ("referee", "p2 8:00 v4 CORRECT 5 FOUL home 0"),
  ]
  for (console, text) in events { _ = say(edit game, console, text) }

  expect totals(game) == "score 5-1 fouls 3-0"
  expect output.scoresheet(game).lines() == [
    "PLAYER home 0 points 0 fouls 1",
    "PLAYER home 00 points 0 fouls 1",
    "PLAYER home 4 points 2 fouls 0",
    "PLAYER home 12 points 3 fouls 1",
    "PLAYER away 0 points 1 fouls 0",
    "PERIOD p1 score 5-1 fouls 2-0",
    "PERIOD p2 score 0-0 fouls 1-0",
    "END",
  ]
}

test "the sheet is in order, and leaves out substitutions and struck plays" {
  var game = running_game()
  _ = say(edit game, "ann", "p3 9:00 v2 BASKET home 7 2")
  _ = say(edit game, "referee", "p3 9:00 v2 STRIKE 1")
  _ = say(edit game, "ann", "p0 0:00 v0 STARTERS home 4,5,6,7,8")
  expect say(edit game, "ann", "p4 9:00 v2 SUB home 4 12") == "recorded 2"
  _ = say(edit game, "ann", "p10 9:00 v2 FOUL home 99")
  for (period, player) in [(10, "10"), (2, "9"), (2, "04"), (0, "4")] {
    _ = say(edit game, "ann", "p{period} 9:00 v2 FOUL away {player}")
  }

  expect output.scoresheet(game).lines() == [
    "PLAYER home 99 points 0 fouls 1",
    "PLAYER away 4 points 0 fouls 1",
    "PLAYER away 04 points 0 fouls 1",
    "PLAYER away 9 points 0 fouls 1",
    "PLAYER away 10 points 0 fouls 1",
    "PERIOD p0 score 0-0 fouls 0-1",
    "PERIOD p2 score 0-0 fouls 0-2",
    "PERIOD p10 score 0-0 fouls 1-1",
    "END",
  ]
}

// ## Players who have fouled out

test "a player is out from the fifth foul, however many scorers report each, and plays on" {
  var game = stopped_game()
  for minute in reverse 5..10 {
    for console in ["ann", "bo"] {
      _ = say(edit game, console, "p1 {minute}:00 v2 FOUL home 4")
      expect notices(game) == if minute > 5 { [] } else { ["OUT home 4 fouls 5 on_court"] }
    }
  }

  expect output.scoreboard(game, Moment.epoch()).lines()[0]
    == "STATE p1 4:00.0 v3 stopped score 0-0 fouls 5-0 home 4,5,6,7,8 away - held 0"
  expect say(edit game, "ann", "p1 4:00 v3 BASKET home 4 2") == "recorded 6"
  expect say(edit game, "ann", "p1 4:00 v3 FOUL home 4") == "recorded 7"
  expect totals(game) == "score 2-0 fouls 6-0"
  expect say(edit game, "ann", "p1 4:00 v3 SUB home 4 12") == "recorded 8"
  expect notices(game) == ["OUT home 4 fouls 6 off_court"]
}

test "a strike lets a player come on again, and a foul that's brought back takes nobody off" {
  var game = stopped_game()
  give_fouls(edit game, "home 12", 5)
  expect notices(game) == ["OUT home 12 fouls 5 off_court"]
  expect say(edit game, "referee", "p1 4:00 v3 STRIKE 5") == "done"
  expect notices(game) == []
  expect say(edit game, "ann", "p1 4:00 v3 SUB home 4 12") == "recorded 6"
  expect say(edit game, "referee", "p1 4:00 v3 CORRECT 5 FOUL home 12") == "done"
  expect notices(game) == ["OUT home 12 fouls 5 on_court"]
}

test "those who are out are listed in the sheet's order, and each shirt and team is apart" {
  var game = stopped_game()
  for player in ["away 0", "home 12", "home 00"] { give_fouls(edit game, player, 5) }

  lines: List<Text> = [
    "OUT home 00 fouls 5 off_court",
    "OUT home 12 fouls 5 off_court",
    "OUT away 0 fouls 5 off_court",
  ]
  expect notices(game) == lines
  expect say(edit game, "ann", "p1 4:00 v3 SUB home 4 0") == "recorded 16"
  expect notices(game) == lines
}

test "any shirt can be out, and every one is listed, as the sheet has it" {
  var game = stopped_game()
  for team in ["away", "home"] {
    for number in reverse 0..100 {
      for shirt in Set.of([number.zero_pad(2), "{number}"]) {
        give_fouls(edit game, "{team} {shirt}", 5)
      }
    }
  }

  sheet = output.scoresheet(game)
  players = sheet.lines().filter(line => line.starts_with("PLAYER"))
  expect players.size == 220
  expect notices(game).map(line => copy line.cut_last(' ').0)
    == players.map(line => line.replace("PLAYER", "OUT").replace(" points 0", ""))
}

test "a queried foul in a later period can be the fifth, until it's corrected" {
  var game = stopped_game()
  give_fouls(edit game, "home 5", 4)
  for text in [
    "p1 4:00 v3 START",
    "p1 0:00 v4 PERIOD 10:00",
    "p2 10:00 v5 START",
    "p2 9:00 v6 STOP",
  ] {
    expect say(edit game, "cy", text) == "done"
  }

  _ = say(edit game, "ann", "p2 9:00 v7 FOUL home 6")
  _ = say(edit game, "bo", "p2 9:00 v7 FOUL home 5")
  expect notices(game)
    == ["QUERY 6 home counted | bo p2 9:00.0 v7 FOUL 5", "OUT home 5 fouls 5 on_court"]
  expect say(edit game, "referee", "p2 9:00 v7 CORRECT 6 FOUL away 5") == "done"
  expect notices(game) == []
}

type Squad = Int where 7 <= it <= 10  // Two of these start, and two are on the bench.
type Scorer = ann | bo

type Step =
  | foul(Scorer, Team, Squad)
  | strike(pick: u8)
  | correct(pick: u8, Team, Squad)
  | sub(Scorer, leaving: Squad, entering: Squad)
  | rule(leaving: Squad, entering: Squad)

// The `OUT` lines that there should be, going only by the text of the sheet and the lineups.
fn out_lines_by_sheet(game: Game) -> List<Text> {
  sheet = output.scoresheet(game)
  sheet.lines().filter_map(line => {
    ["PLAYER", team, shirt, "points", _, "fouls", fouls] = line.words().list() else return none
    if (try fouls.to_int()) < 5 { return none }
    is_on = output.lineup_text(game, try Team.from_name(team)).split(',').has(shirt)
    "OUT {team} {shirt} fouls {fouls} {if is_on { "on_court" } else { "off_court" }}"
  })
}

// Everyone starts with four or five fouls, so that a few steps take them over the limit and back.
test "whoever the sheet gives five fouls is listed, and isn't brought on" (steps: List<Step>) {
  var game = stopped_game()
  for player in ["home 7", "home 8", "home 9", "away 9"] { give_fouls(edit game, player, 4) }

  give_fouls(edit game, "home 10", 5)
  for step in steps {
    (lineup, out) = (output.lineup_text(game, :home), out_lines_by_sheet(game))
    (plays, held) = (game.plays.size(), game.oldest_held(1).first()?.0 else 0)
    (console, action): (Str, Text) = match step {
      :foul(scorer, team, shirt) => (scorer.name, "FOUL {team.name} {shirt}")
      :strike(pick) => ("referee", "STRIKE {Int(pick) % plays + 1}")
      :correct(pick, team, shirt) =>
        ("referee", "CORRECT {Int(pick) % plays + 1} FOUL {team.name} {shirt}")
      :sub(scorer, leaving, entering) => (scorer.name, "SUB home {leaving} {entering}")
      :rule(leaving, entering) => ("referee", "RULE {held} {leaving} {entering}")
    }

    outcome = say(edit game, console, "p1 4:00 v3 {action}")
    expect notices(game).filter(line => line.starts_with("OUT")) == out_lines_by_sheet(game)

    (:sub(_, _, entering) | :rule(_, entering)) = step else {
      expect output.lineup_text(game, :home) == lineup
      continue
    }

    if step is :sub(..) and game.plays.size() == plays { continue }  // It joined an earlier one.
    if out.any(line => line.starts_with("OUT home {entering} ")) {
      expect output.lineup_text(game, :home) == lineup
    } else {
      expect outcome != "refused fouled_out"
      expect game.plays.get(plays + 1)?.status != :held(:fouled_out)
    }
  }
}

// ## Scorers who slip

type Shirt = Int where 4 <= it <= 5

// A basket, or with no points a foul.
data Entry { team: Team, shirt: Shirt, points: Points? }

fn Entry.text(self) -> Text {
  points = @points else return "FOUL {@team.name} {@shirt}"
  "BASKET {@team.name} {@shirt} {points}"
}

// A free throw that's entered as a field goal is another play by the rules, so it isn't among
// these.
data Slip { in_team: Bool, in_shirt: Bool, in_two_or_three: Bool }

fn Entry.misread(self, slip: Slip) -> Entry {
  var entry = self
  if slip.in_team {
    entry.team = if @team is :home { :away } else { :home }
  }

  if slip.in_shirt { entry.shirt = 9 - @shirt }
  if slip.in_two_or_three and @points is some(points) and points > 1 { entry.points = 5 - points }
  entry
}

data Happening { real: Entry, slip: Slip, is_slip_first: Bool }

test "a referee who only answers the queries ends up with the real sheet" (
  happenings: List<Happening>,
) {
  var game = running_game(), perfect = running_game()
  for i, happening in happenings {
    stamp = "p{i % 4 + 1} {i / 24}:{i / 4 % 6}0 v2"  // ten seconds apart, in four periods
    (real, misread) = (happening.real.text(), happening.real.misread(happening.slip).text())
    _ = say(edit perfect, "ann", "{stamp} {real}")

    (by_ann, by_bo) = if happening.is_slip_first { (misread, real) } else { (real, misread) }
    first = game.plays.size() + 1
    expect say(edit game, "ann", "{stamp} {by_ann}") == "recorded {first}"
    _ = say(edit game, "bo", "{stamp} {by_bo}")
    expect queried(game).size == if misread == real { 0 } else { 1 }
    for id in queried(game) {
      if id != first {
        expect say(edit game, "referee", "{stamp} STRIKE {id}") == "done"
      }

      expect say(edit game, "referee", "{stamp} CORRECT {first} {real}") == "done"
    }

    // Scorers who were offline add nothing, whichever way they saw it.
    expect say(edit game, "cy", "{stamp} {real}") == "merged {first}"
    expect say(edit game, "di", "{stamp} {misread}").starts_with("merged")
    expect queried(game) == []
  }

  expect totals(game) == totals(perfect)
  expect output.scoresheet(game) == output.scoresheet(perfect)
}

// A play, and what ann entered for it. The referee can't make a foul of a basket, or the reverse.
data Muddle { real: Entry, entered: Entry }

test "a late scorer who is right adds nothing to a stoppage that the referee has put right" (
  drawn: List<Muddle>,
  seed: u64,
) {
  muddles = drawn.filter(each => (each.real.points is none) == (each.entered.points is none))
  var game = stopped_game(), perfect = stopped_game()
  for i, Muddle { real, entered } in muddles {
    _ = say(edit perfect, "ann", "p1 4:00 v3 {real.text()}")
    _ = say(edit game, "ann", "p1 4:00 v3 {entered.text()}")
    if entered != real {
      expect say(edit game, "referee", "p1 4:00 v3 CORRECT {i + 1} {real.text()}") == "done"
    }
  }

  var reports = muddles.map(each => each.real.text()), rng = random.new(seed)
  rng.shuffle(edit reports)
  for text in reports {
    expect say(edit game, "bo", "p1 4:00 v3 {text}").starts_with("merged")
  }

  expect output.scoresheet(game) == output.scoresheet(perfect)
  expect notices(game) == notices(perfect)
}
