// Plays generated games, and compares the record with what really happened.
import sim
import ./event { Call, Points }
import ./game { Damage, spoil }
import ./helpers { say }
import ./output
import ./protocol

fn deliver(edit state: State, console: Str, number: Number, text: Str) -> List<Reply> {
  event = protocol.parse_event(text) else panic("that isn't an event")
  state.receive(console, number, event, Moment.epoch())
}

// The program never breaks a stored rule, so only this would notice if one were weakened.
fn broken_rule(make_edit: fn(edit State)) -> Text? {
  var before = State {}
  for i, text in ["p0 0:00 v0 PERIOD 10:00", "p1 10:00 v1 START", "p1 4:50 v2 REWIND 5:00"] {
    _ = deliver(edit before, "referee", i + 1, text)
  }

  for console in ["ann", "bo"] {
    _ = deliver(edit before, console, 1, "p1 4:55 v2 FOUL home 4")
  }

  var after = copy before, tx = saved_state.fake_tx("", Moment.epoch())
  make_edit(edit after)
  saved_state.run_rules(before, after, edit tx)
  tx.broken_rule.map(rule => copy Str(rule.text()))
}

test "the stored rules refuse a change that spoils the record" {
  (damage, rule) = each(
    (Damage.lose_play, "a recorded play keeps all of its reports"),
    (Damage.lose_report, "a recorded play keeps all of its reports"),
    (Damage.change_report, "a recorded play keeps all of its reports"),
    (Damage.lose_rewind, "a recorded rewind is never changed"),
    (Damage.lose_foul, "the score and the fouls are the sums of the plays"),
    (Damage.add_point, "the score and the fouls are the sums of the plays"),
  )
  expect broken_rule(state => spoil(edit state.game, damage)) == rule
}

test "the stored rules refuse a receipt that's removed or out of order" {
  expect broken_rule(state => _ = deliver(edit state, "cy", 1, "p1 4:55 v2 FOUL home 4")) is none
  expect broken_rule(state => state.applied.remove(("ann", 1))) == "an event is applied only once"
  expect broken_rule(state => {
    state.applied.put(("ann", 3), state.applied.get(("ann", 1)) else panic("ann has sent one"))
  }) == "an event is applied only after the one before it"
}

type FewNumbers = Int where 1 <= it <= 6

test "events apply once and in order, however they're delivered" (numbers: List<FewNumbers>) {
  var state = State {}, sent = Set<Int>()
  for number in numbers {
    replies = deliver(edit state, "ann", number, "p1 9:00 v0 FOUL home {number}")
    is_new = sent.add(number)
    var missing = 1
    while sent.has(missing) { missing += 1 }

    expect state.game.plays.all().values().map(play => play.first.call)
      == List.filled_by(missing - 1, i => Call.foul("{i + 1}"))
    expect replies[0]
      == if number < missing { :ack(number, :recorded(number)) } else { :wait(number) }
    expect replies.has(:resend(missing)) == (is_new and sent.any(each => each > missing))
  }
}

// ## Two scorers who each see the whole game

type Shirt = Int where 1 <= it <= 2
type Lag = Int where 0 <= it <= 30

// Each play has how much later bo's time for it is than ann's.
type Happening = basket(Team, Points, Lag) | foul(Team, Shirt, Lag) | ten_seconds | rewind

fn stamp(left: Int, version: Int) -> Text {
  "p1 {left / 600}:{(left % 600 / 10).zero_pad(2)}.{left % 10} v{version}"
}

test "two scorers' reports add up to the real game" (game: List<Happening>, turns: List<Bool>) {
  var state = State {}, ann = List<Text>(), bo = List<Text>()
  var points = [0, 0], fouls = [0, 0], left = 59_000, version = 2
  var timekeeping: List<Text> = ["p0 0:00 v0 PERIOD 99:00", "p1 99:00 v1 START"]
  for happening in game {
    match happening {
      :basket(team, worth, lag) => {
        points[Int(team)] += worth
        ann.push("{stamp(left, version)} BASKET {team.name} 4 {worth}")
        bo.push("{stamp(left - lag, version)} BASKET {team.name} 4 {worth}")
      }
      :foul(team, shirt, lag) => {
        fouls[Int(team)] += 1
        ann.push("{stamp(left, version)} FOUL {team.name} {shirt}")
        bo.push("{stamp(left - lag, version)} FOUL {team.name} {shirt}")
      }
      :ten_seconds => left -= 100
      :rewind => {
        // The clock is set back by five seconds, and then runs to the same time again.
        timekeeping.push("{stamp(left, version)} REWIND {stamp(left + 50, 0).words().list()[1]}")
        timekeeping.push("{stamp(left + 50, version + 1)} START")
        version += 2
      }
    }
  }

  for i, text in timekeeping {
    expect deliver(edit state, "referee", i + 1, text) == [:ack(i + 1, :done)]
  }

  // The scorers' events arrive in any order, and then each scorer resends them all.
  for is_ann in turns {
    (console, events) = if is_ann { ("ann", ann) } else { ("bo", bo) }
    if events.is_empty() { break }
    at = Sim.below(events.size)
    _ = deliver(edit state, console, at + 1, events[at])
  }

  for i, text in bo { _ = deliver(edit state, "bo", i + 1, text) }
  for i, text in ann { _ = deliver(edit state, "ann", i + 1, text) }

  expect [state.game.home.points, state.game.away.points] == points
  expect [state.game.home.fouls, state.game.away.fouls] == fouls
}

// ## Careless scorers

type Scorer = ann | bo | cy
type Squad = Int where 4 <= it <= 7  // Two of these start, and two are on the bench.
type Minute = Int where 8 <= it <= 9
type Step = sub(Scorer, Minute, Squad, Squad) | rule(Squad, Squad) | dismiss

// Counts each player's entries and exits in the record, without looking at the court.
fn lineup_from_record(game: Game) -> List<Text> {
  var entries = Map.of(["1", "2", "3", "4", "5"], player => (copy player, 1))
  for play in game.plays.all().values() {
    swap = match (play.status, play.first.call) {
      (:counted, :substitution(reported)) => reported
      (:ruled(:make(ruled)), _) => ruled
      else => continue
    }

    entries.get_or_insert(swap.leaving, 0) -= 1
    entries.get_or_insert(swap.entering, 0) += 1
  }

  expect entries.all((_, count) => 0 <= count <= 1)
  entries.keys().filter(player => entries.get(player) == 1).sorted()
}

test "only settled substitutions change the lineup" (steps: List<Step>) {
  var game = Game.new()
  _ = say(edit game, "ann", "p0 0:00 v0 STARTERS home 1,2,3,4,5")
  for step in steps {
    held = game.oldest_held(1_000).map(((id, _)) => id)
    oldest = held.first() else 1
    _ = match step {
      :sub(scorer, minute, leaving, entering) =>
        say(edit game, scorer.name, "p1 {minute}:00 v0 SUB home {leaving} {entering}")
      :rule(leaving, entering) =>
        say(edit game, "referee", "p1 1:00 v0 RULE {oldest} {leaving} {entering}")
      :dismiss => say(edit game, "referee", "p1 1:00 v0 DISMISS {oldest}")
    }

    on_court = output.lineup_text(game, :home).split(',').map(player => copy player)
    expect on_court.sorted() == lineup_from_record(game)
    for (id, play) in game.plays.all().to_list() {
      if play.others.any(report => report.call != play.first.call) {
        expect play.status is not :counted
      }

      if held.has(id) and (step is :sub(..) or id != oldest) { expect play.status is :held(_) }
    }
  }
}
