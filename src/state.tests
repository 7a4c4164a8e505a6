// Plays generated games, and compares the record with what really happened.
import sim
import ./event { Call, Points }
import ./game { Damage, spoil }
import ./helpers { say, time_text }
import ./output
import ./protocol

fn deliver(edit state: State, console: Str, number: Number, text: Str) -> List<Reply> {
  event = protocol.parse_event(text) else panic("that isn't an event")
  state.receive(console, number, event, Moment.epoch())
}

// The program never breaks a stored rule, so only this would notice if one were weakened.
fn broken_rule(make_edit: fn(edit State)) -> Text? {
  var before = State {}
  for i, text in ["p0 0:00 v0 PERIOD 10:00", "p1 10:00 v1 START", "p1 4:50 v2 REWIND 5:00"] {
    _ = deliver(edit before, "referee", i + 1, text)
  }

  for console in ["ann", "bo"] {
    _ = deliver(edit before, console, 1, "p1 4:55 v2 FOUL home 4")
  }

  _ = deliver(edit before, "referee", 4, "p1 5:00 v3 CORRECT 1 FOUL home 5")
  var after = copy before, tx = saved_state.fake_tx("", Moment.epoch())
  make_edit(edit after)
  saved_state.run_rules(before, after, edit tx)
  tx.broken_rule.map(rule => copy Str(rule.text()))
}

test "the stored rules refuse a change that spoils the record" {
  (damage, rule) = each(
    (Damage.lose_play, "a recorded play keeps all of its reports"),
    (Damage.lose_report, "a recorded play keeps all of its reports"),
    (Damage.change_report, "a recorded play keeps all of its reports"),
    (Damage.lose_rewind, "a recorded rewind is never changed"),
    (Damage.lose_correction, "a recorded correction is never changed"),
    (Damage.lose_foul, "the score and the fouls are the sums of the plays"),
    (Damage.add_point, "the score and the fouls are the sums of the plays"),
  )
  expect broken_rule(state => spoil(edit state.game, damage)) == rule
}

test "the stored rules refuse a receipt that's removed or out of order" {
  expect broken_rule(state => _ = deliver(edit state, "cy", 1, "p1 4:55 v2 FOUL home 4")) is none
  expect broken_rule(state => state.applied.remove(("ann", 1))) == "an event is applied only once"
  expect broken_rule(state => {
    state.applied.put(("ann", 3), state.applied.get(("ann", 1)) else panic("ann has sent one"))
  }) == "an event is applied only after the one before it"
}

type FewNumbers = Int where 1 <= it <= 6

test "events apply once and in order, however they're delivered" (numbers: List<FewNumbers>) {
  var state = State {}, sent = Set<Int>()
  for number in numbers {
    replies = deliver(edit state, "ann", number, "p1 9:00 v0 FOUL home {number}")
    is_new = sent.add(number)
    var missing = 1
    while sent.has(missing) { missing += 1 }

    expect state.game.plays.all().values().map(play => play.first.call)
      == List.filled_by(missing - 1, i => Call.foul("{i + 1}"))
    expect replies[0]
      == if number < missing { :ack(number, :recorded(number)) } else { :wait(number) }
    expect replies.has(:resend(missing)) == (is_new and sent.any(each => each > missing))
  }
}

// ## A whole game that two scorers see, over connections that lose and repeat events

type Shirt = Int where 1 <= it <= 2
type Lag = Int where 0 <= it <= 30

// Each play has how much later bo's time for it is than ann's.
type Happening = basket(Team, Points, Lag) | foul(Team, Shirt, Lag) | ten_seconds | rewind

fn stamp(left: Int, version: Int) -> Text { "p1 {time_text(left)} v{version}" }

type Place = Int where 0 <= it <= 1  // Using few places makes substitutions depend on each other.

type Turn =
  | happen(Happening)
  | sub(Team, leaving: Place, entering: Place, Lag)
  | misread_sub(Team, leaving: Place, entering: Place, wrong: Place, is_ann_wrong: Bool)
  | send(is_ann: Bool, pick: u8)
  | resend_referee(pick: u8)

// What really happened to a team.
type Side {
  points: Int = 0,
  foulers: List<Int> = [],  // a shirt for each foul
  on_court: List<Int> = [1, 2, 3, 4, 5],
  bench: List<Int> = [11, 12],
}

fn Side.lineup(self) -> Text { @on_court.map(player => "{player}").join(",") }

fn Side.fouls_by(self, shirt: Int) -> Int { @foulers.count(fouler => fouler == shirt) }

fn Side.out_lines(self, team: Team) -> Text {
  var text = ""
  for shirt in Set.of(@foulers).keys().sorted() {
    if @fouls_by(shirt) < 5 { continue }
    place = if @on_court.has(shirt) { "on_court" } else { "off_court" }
    text.add("OUT {team.name} {shirt} fouls {@fouls_by(shirt)} {place}\n")
  }

  text
}

// A server, the real game, and the events that each console has numbered so far.
type Arena {
  state: State = State {},
  sides: List<Side> = [Side {}, Side {}],
  play_count: Int = 0,
  left: Int = 59_000,
  version: Int = 2,
  referee: List<Text> = [],
  ann: List<Text> = [],
  bo: List<Text> = [],
}

// The referee's events arrive at once, since the scorers' later stamps depend on them.
fn Arena.referee_says(edit self, text: Text) {
  @referee.push(text)
  expect deliver(edit @state, "referee", @referee.size, text) == [:ack(@referee.size, :done)]
}

fn Arena.tip_off(edit self) {
  for text in ["p0 0:00 v0 PERIOD 99:00", "p1 99:00 v1 START"] { @referee_says(text) }
}

fn Arena.scorers_see(edit self, by_ann: Str, by_bo: Str, lag: Int) {
  @play_count += 1
  @ann.push("{stamp(@left, @version)} {by_ann}")
  @bo.push("{stamp(@left - lag, @version)} {by_bo}")
}

// Each scorer sends its latest event, and after that only those that the server asks for.
fn Arena.catch_up(edit self) {
  for (console, events) in [("ann", copy @ann), ("bo", copy @bo)] {
    latest = events.last() else continue
    _ = deliver(edit @state, console, events.size, latest)
    var replies = @state.ask_for_skipped(console)
    while replies.last() is some(:resend(number)) {
      replies = deliver(edit @state, console, number, events[number - 1])
    }

    expect @state.next_number(console) == events.size + 1
  }
}

fn Arena.watch(edit self, happening: Happening) {
  match happening {
    :basket(team, worth, lag) => {
      @sides[Int(team)].points += worth
      call = "BASKET {team.name} 4 {worth}"
      @scorers_see(call, call, lag)
    }
    :foul(team, shirt, lag) => {
      @sides[Int(team)].foulers.push(shirt)
      call = "FOUL {team.name} {shirt}"
      @scorers_see(call, call, lag)
    }
    :ten_seconds => @left -= 100
    :rewind => {
      // The clock is set back by five seconds, and then runs to the same time again.
      @referee_says("{stamp(@left, @version)} REWIND {time_text(@left + 50)}")
      @referee_says("{stamp(@left + 50, @version + 1)} START")
      @version += 2
    }
  }
}

test "two scorers' reports add up to the real game" (game: List<Happening>, turns: List<Bool>) {
  var arena = Arena {}
  arena.tip_off()
  for happening in game { arena.watch(happening) }

  // The scorers' events arrive in any order, and then each scorer resends them all.
  for is_ann in turns {
    (console, events) = if is_ann { ("ann", arena.ann) } else { ("bo", arena.bo) }
    if events.is_empty() { break }
    at = Sim.below(events.size)
    _ = deliver(edit arena.state, console, at + 1, events[at])
  }

  for i, text in arena.bo { _ = deliver(edit arena.state, "bo", i + 1, text) }
  for i, text in arena.ann { _ = deliver(edit arena.state, "ann", i + 1, text) }

  (home, away) = (arena.state.game.home, arena.state.game.away)
  expect [home.points, away.points] == arena.sides.map(side => side.points)
  expect [home.fouls, away.fouls] == arena.sides.map(side => side.foulers.size)
}

// Makes a real substitution, and returns the shirts of the players who leave and enter.
fn Arena.substitute(edit self, team: Team, leaving: Place, entering: Place) -> (Int, Int) {
  edit side = @sides[Int(team)]
  swap(edit side.on_court[leaving], edit side.bench[entering])
  (side.bench[entering], side.on_court[leaving])
}

fn Arena.has_fouled_out(self, team: Team, seat: Place) -> Bool {
  side = @sides[Int(team)]
  side.fouls_by(side.bench[seat]) >= 5
}

// The scorers enter the return of a player who has fouled out. It's held, and the referee can't
// make it, so dismisses it.
fn Arena.turn_away(edit self, team: Team, place: Place, seat: Place, wrong: Int?, lag: Int) {
  side = @sides[Int(team)]
  (leaving, entering) = (side.on_court[place], side.bench[seat])
  @scorers_see(
    "SUB {team.name} {leaving} {entering}",
    "SUB {team.name} {wrong else leaving} {entering}",
    lag,
  )

  @catch_up()
  expect output.lineup_text(@state.game, team) == side.lineup()
  expect @state.game.oldest_held(2).map(((id, play)) => (id, play.status))
    == [(@play_count, :held(if wrong is none { :fouled_out } else { :disagreement }))]

  now = stamp(@left, @version)
  var game = copy @state.game  // so that the referee's numbered events are all `done`
  expect say(edit game, "referee", "{now} RULE {@play_count} {leaving} {entering}")
    == "refused fouled_out"
  @referee_says("{now} DISMISS {@play_count}")
}

fn Arena.take_turn(edit self, turn: Turn) {
  match turn {
    :happen(happening) => @watch(happening)
    :sub(team, place, seat, lag) if @has_fouled_out(team, seat) =>
      @turn_away(team, place, seat, none, lag)
    :misread_sub(team, place, seat, wrong, _) if @has_fouled_out(team, seat) =>
      @turn_away(team, place, seat, [5, 99][wrong], 0)
    :sub(team, place, seat, lag) => {
      (leaving, entering) = @substitute(team, place, seat)
      call = "SUB {team.name} {leaving} {entering}"
      @scorers_see(call, call, lag)
    }
    :misread_sub(team, place, seat, wrong, is_ann_wrong) => {
      before = @sides[Int(team)].lineup()
      (leaving, entering) = @substitute(team, place, seat)
      right = "SUB {team.name} {leaving} {entering}"
      misread = "SUB {team.name} {[5, 99][wrong]} {entering}"  // 5 is on court, and 99 isn't.
      if is_ann_wrong { @scorers_see(misread, right, 0) } else { @scorers_see(right, misread, 0) }

      @catch_up()
      expect output.lineup_text(@state.game, team) == before
      expect @state.game.oldest_held(2).map(((id, _)) => id) == [@play_count]
      @referee_says("{stamp(@left, @version)} RULE {@play_count} {leaving} {entering}")
    }
    :send(is_ann, pick) => {
      (console, events) = if is_ann { ("ann", copy @ann) } else { ("bo", copy @bo) }
      if events.is_empty() { return }
      at = Int(pick) % events.size
      _ = deliver(edit @state, console, at + 1, events[at])
    }
    :resend_referee(pick) => {
      at = Int(pick) % @referee.size
      expect deliver(edit @state, "referee", at + 1, @referee[at]) == [:ack(at + 1, :done)]
    }
  }
}

test "the scoreboard ends up as the real game, however its events arrive" (turns: List<Turn>) {
  play_out(turns)
}

test "the real game goes on without a player who is sent back on after a fifth foul" {
  (foul, misread) = (Turn.happen(:foul(:home, 1, 0)), Turn.misread_sub(:home, 0, 0, 0, false))
  play_out([
    foul,
    foul,
    misread,
    foul,
    foul,
    misread,
    :misread_sub(:home, 0, 1, 0, false),
    foul,
    :sub(:home, 0, 1, 0),
    :misread_sub(:home, 0, each(0, 1), 0, false),
  ])
}

fn play_out(turns: [Turn]) {
  var arena = Arena {}
  for team in Team.all {
    arena.referee_says("p0 0:00 v0 STARTERS {team.name} 1,2,3,4,5")
  }

  arena.tip_off()
  for turn in turns { arena.take_turn(turn) }

  arena.referee_says("{stamp(arena.left, arena.version)} STOP")
  arena.catch_up()

  (home, away) = (arena.sides[0], arena.sides[1])
  clock = "{stamp(arena.left, arena.version + 1)} stopped"
  score = "score {home.points}-{away.points} fouls {home.foulers.size}-{away.foulers.size}"
  expect output.scoreboard(arena.state.game, Moment.epoch())
    == "STATE {clock} {score} home {home.lineup()} away {away.lineup()} held 0\n"
      + home.out_lines(:home)
      + away.out_lines(:away)

  plays = arena.state.game.plays.all().values()
  expect plays.size == arena.play_count and plays.all(play => play.others.size == 1)
  expect arena.state.game.rewinds.size() == turns.count(turn => turn is :happen(:rewind))
}

// ## Careless scorers

type Scorer = ann | bo | cy
type Squad = Int where 4 <= it <= 7  // Two of these start, and two are on the bench.
type Minute = Int where 8 <= it <= 9
type Step = sub(Scorer, Minute, Squad, Squad) | rule(Squad, Squad) | dismiss

// Counts each player's entries and exits in the record, without looking at the court.
fn lineup_from_record(game: Game) -> List<Text> {
  var entries = Map.of(["1", "2", "3", "4", "5"], player => (copy player, 1))
  for play in game.plays.all().values() {
    swap = match (play.status, play.first.call) {
      (:counted, :substitution(reported)) => reported
      (:ruled(:make(ruled)), _) => ruled
      else => continue
    }

    entries.get_or_insert(swap.leaving, 0) -= 1
    entries.get_or_insert(swap.entering, 0) += 1
  }

  expect entries.all((_, count) => 0 <= count <= 1)
  entries.keys().filter(player => entries.get(player) == 1).sorted()
}

test "only settled substitutions change the lineup" (steps: List<Step>) {
  var game = Game.new()
  _ = say(edit game, "ann", "p0 0:00 v0 STARTERS home 1,2,3,4,5")
  for step in steps {
    held = game.oldest_held(1_000).map(((id, _)) => id)
    oldest = held.first() else 1
    _ = match step {
      :sub(scorer, minute, leaving, entering) =>
        say(edit game, scorer.name, "p1 {minute}:00 v0 SUB home {leaving} {entering}")
      :rule(leaving, entering) =>
        say(edit game, "referee", "p1 1:00 v0 RULE {oldest} {leaving} {entering}")
      :dismiss => say(edit game, "referee", "p1 1:00 v0 DISMISS {oldest}")
    }

    on_court = output.lineup_text(game, :home).split(',').map(player => copy player)
    expect on_court.sorted() == lineup_from_record(game)
    for (id, play) in game.plays.all().to_list() {
      if play.others.any(report => report.call != play.first.call) {
        expect play.status is not :counted
      }

      if held.has(id) and (step is :sub(..) or id != oldest) { expect play.status is :held(_) }
    }
  }
}

// Here the referee's events can be lost and resent too, and nobody has to have seen a rewind.
// One name begins with another, but they have their own numbers.
type Sender = referee | ann | anna
type Version = Int where 2 <= it <= 5

type Deed =
  | sub(Squad, Squad)
  | foul
  | rewind
  | restart
  | rule(FewNumbers, Squad, Squad)
  | dismiss(FewNumbers)
  | strike(FewNumbers)
  | correct(FewNumbers, Team)

type Move = act(Sender, Minute, Version, Deed, is_lost: Bool) | resend(Sender, pick: u8)

fn Deed.text(self) -> Text {
  match self {
    :sub(leaving, entering) => "SUB home {leaving} {entering}"
    :foul => "FOUL home 4"
    :rewind => "REWIND 9:30"
    :restart => "START"
    :rule(play, leaving, entering) => "RULE {play} {leaving} {entering}"
    :dismiss(play) => "DISMISS {play}"
    :strike(play) => "STRIKE {play}"
    :correct(play, team) => "CORRECT {play} FOUL {team.name} 5"
  }
}

// A plain model of one console's numbering.
type Outbox { events: List<Text> = [], arrived: Set<Int> = Set(), outcomes: List<Text> = [] }

// Gives `game` the events that this number releases, and returns the lines that should be sent.
fn Outbox.arrive(edit self, edit game: Game, console: Str, number: Int) -> Text {
  if number <= @outcomes.size { return "ACK {number} {@outcomes[number - 1]}\n" }
  if not @arrived.add(number) { return "WAIT {number}\n" }

  var lines = if number > @outcomes.size + 1 { "WAIT {number}\n" } else { "" }
  while @arrived.has(@outcomes.size + 1) {
    outcome = say(edit game, console, @events[@outcomes.size])
    @outcomes.push(outcome)
    lines.add("ACK {@outcomes.size} {outcome}\n")
  }

  if @arrived.size > @outcomes.size { lines.add("RESEND {@outcomes.size + 1}\n") }
  lines
}

test "lost and resent events make the same game as events that arrive once" (moves: List<Move>) {
  var state = State {}, plain = Game.new(), outboxes = List.filled(3, Outbox {})
  opening = ["p0 0:00 v0 STARTERS home 1,2,3,4,5", "p0 0:00 v0 PERIOD 10:00", "p1 10:00 v1 START"]
  for i, text in opening {
    _ = deliver(edit state, "timekeeper", i + 1, text)
    _ = say(edit plain, "timekeeper", text)
  }

  for move in moves {
    (:act(console, ..) | :resend(console, _)) = move
    edit outbox = outboxes[Int(console)]
    number = match move {
      :act(_, minute, version, deed, is_lost) => {
        outbox.events.push("p1 {minute}:00 v{version} {deed.text()}")
        if is_lost { continue }
        outbox.events.size
      }
      :resend(_, pick) => {
        if outbox.events.is_empty() { continue }
        Int(pick) % outbox.events.size + 1
      }
    }

    replies = deliver(edit state, console.name, number, outbox.events[number - 1])
    expect output.replies(replies) == outbox.arrive(edit plain, console.name, number)
    expect output.record(state.game) == output.record(plain)
    expect output.scoreboard(state.game, Moment.epoch()) == output.scoreboard(plain, Moment.epoch())

    on_court = output.lineup_text(state.game, :home).split(',').map(player => copy player)
    expect on_court.sorted() == lineup_from_record(state.game)
    expect state.game.held_count()
      == state.game.plays.all().values().count(play => play.status is :held(_))
  }
}
