// Reads the lines that consoles send. README.md describes them.
import ./event {
  Action, Details, Event, Lineup, Number, Period, Player, Points, Stamp, Swap, Team, Tenths,
}

pub type Request = event(Number, Event) | record | sheet

// Returns the token in a connection's first line.
pub fn parse_hello(line: [u8]) -> Str? { (try line.utf8()).strip_prefix("HELLO ") }

pub fn parse_request(line: [u8]) -> Request? {
  text = try line.utf8()
  if text == "RECORD" { return :record }
  if text == "SHEET" { return :sheet }

  (number, event) = text.cut(' ')
  :event(try Number.of(try number.parse_digits(10)), try parse_event(try event))
}

pub fn parse_event(text: Str) -> Event? {
  words = text.words().list()
  [period, left, version, ..] = words else return none
  stamp = Stamp {
    period: try Period.of(try parse_tagged("p", period)),
    left: try parse_time(left),
    version: try Size.of(try parse_tagged("v", version)),
  }

  Event { stamp, action: try parse_action(words[3..]) }
}

fn parse_action(words: [Str]) -> Action? {
  match words {
    ["START"] => :clock(:start)
    ["STOP"] => :clock(:stop)
    ["PERIOD", length] => :clock(:next_period(try parse_time(length)))
    ["REWIND", to] => :clock(:rewind(try parse_time(to)))
    ["REWIND", period, to] => :clock(:rewind_in(try parse_tagged("p", period), try parse_time(to)))
    ["BASKET" | "FOUL", ..] => {
      Details { team, call } = try parse_basket_or_foul(words)
      :play(team, call)
    }
    ["SUB", team, leaving, entering] =>
      :play(try Team.from_name(team), :substitution(try parse_swap(leaving, entering)))
    ["STARTERS", team, players] => :starters(try Team.from_name(team), try parse_lineup(players))
    ["RULE", play, leaving, entering] =>
      :rule(try parse_whole(play), :make(try parse_swap(leaving, entering)))
    ["DISMISS", play] => :rule(try parse_whole(play), :dismiss)
    ["STRIKE", play] => :correct(try parse_whole(play), :strike)
    ["CORRECT", play, ..] =>
      :correct(try parse_whole(play), :count_as(try parse_basket_or_foul(words[2..])))
    else => none
  }
}

fn parse_basket_or_foul(words: [Str]) -> Details? {
  match words {
    ["BASKET", team, player, points] => Details {
      team: try Team.from_name(team),
      call: :basket(try Player.of(player), try Points.of(try points.parse_digits(10))),
    }
    ["FOUL", team, player] => Details {
      team: try Team.from_name(team),
      call: :foul(try Player.of(player)),
    }
    else => none
  }
}

fn parse_swap(leaving: Str, entering: Str) -> Swap? {
  Swap { leaving: try Player.of(leaving), entering: try Player.of(entering) }
}

fn parse_lineup(word: Str) -> Lineup? {
  var players = List<Player>()
  for player in word.split(',') { players.push(try Player.of(player)) }

  Lineup.of(players)
}

fn parse_whole(word: Str) -> Int? { Int.of(try word.parse_digits(10)) }

fn parse_tagged(tag: Str, word: Str) -> Int? { parse_whole(try word.strip_prefix(tag)) }

// Reads a time such as 4:58 or 4:58.3.
fn parse_time(word: Str) -> Tenths? {
  (minutes, rest) = word.cut(':')
  (seconds, fraction) = (try rest).cut('.')
  tenths = fraction else "0"
  if minutes.size > 2 or seconds.size != 2 or tenths.size != 1 { return none }

  whole_seconds = try seconds.parse_digits(10)
  if whole_seconds >= 60 { return none }
  Tenths.of(
    (try minutes.parse_digits(10)) * 600 + whole_seconds * 10 + (try tenths.parse_digits(10))
  )
}

expect parse_time("4:58.3") == 2983
expect parse_time("99:59.9") == 59_999
expect parse_time("0:00") == 0

test "a malformed time is refused" {
  word = each("", "4", "4:5", "4:60", "100:00", ":30", "4:58.", "4:58.33", "-1:00", "4:+5")
  expect parse_time(word) is none
}

test "a malformed event is refused" {
  line = each(
    "",
    "1 p1 9:00 v2",
    "0 p1 9:00 v2 FOUL home 4",
    "5001 p1 9:00 v2 FOUL home 4",
    "1 1 9:00 v2 FOUL home 4",
    "1 p100 9:00 v2 FOUL home 4",
    "1 p1 9:00 v99999999999999999999 FOUL home 4",
    "1 p1 9:00 v2 FOUL guests 4",
    "1 p1 9:00 v2 FOUL home 123",
    "1 p1 9:00 v2 FOUL home x",
    "1 p1 9:00 v2 FOUL home 4 5",
    "1 p1 9:00 v2 BASKET home 4 0",
    "1 p1 9:00 v2 BASKET home 4 4",
    "1 p1 9:00 v2 SUB home 4",
    "1 p1 8:00 v2 STRIKE",
    "1 p1 8:00 v2 STRIKE -1",
    "1 p1 8:00 v2 STRIKE 1 2",
    "1 p1 8:00 v2 CORRECT 1",
    "1 p1 8:00 v2 CORRECT FOUL home 4",
    "1 p1 8:00 v2 CORRECT 1 FOUL home 4 2",
    "1 p1 8:00 v2 CORRECT 1 BASKET home 4 4",
    "1 p1 8:00 v2 CORRECT 2 SUB home 4 12",
    "1 p2 9:00 v2 REWIND p1",
    "1 p2 9:00 v2 REWIND 1 0:01",
    "1 p2 9:00 v2 REWIND p 0:01",
    "1 p2 9:00 v2 REWIND p-1 0:01",
    "1 p0 0:00 v0 STARTERS home 1,2,3,4",
    "1 p0 0:00 v0 STARTERS home 1,2,3,4,1",
    "1 p0 0:00 v0 STARTERS home 1,2,3,4,5,6",
  )
  expect parse_request(line) is none
}

test "no line makes the parser panic" (line: List<u8>) { _ = parse_request(line) }
