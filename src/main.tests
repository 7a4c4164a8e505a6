// These tests run the real main on a simulated network, disk and clock.
import tasks
import server/scenarios {
  checkpoint, close, power_loss, set_disk_fault, start, wait, write_bytes, write_bytes_until,
}

with scenarios

const tokens = "TOKENS=referee:referee-0123456789abcdef,ann:ann-0123456789abcdef,"
  + "bo:bo-0123456789abcdef,cy:cy-0123456789abcdef"

fn with_server(scenario: fn()) {
  scenarios.run(main, settings: ["--listen", "127.0.0.1:8090", tokens], scenario)
}

// Sends text on the named connection, which stays open, and returns the lines that arrive.
fn exchange(connection: Str, text: Str) -> List<Text> {
  write_bytes(connection, text, 5s).bytes().utf8_lossy().lines().map(line => copy line)
}

// Sends a line, and returns the replies without the scoreboards.
fn send(connection: Str, line: Str) -> List<Text> {
  without_scoreboards(write_bytes(connection, "{line}\n", 5s).bytes())
}

// Reads on until each event has an ACK, where `send` would stop at a pause after a scoreboard.
fn send_until_acknowledged(connection: Str, events: Str) -> List<Text> {
  reply = write_bytes_until(connection, "{events}\n", 5s, so_far => {
    so_far.bytes().utf8_lossy().count("ACK") >= events.lines().size
  })

  without_scoreboards(reply.bytes())
}

// Has each connection send its events at the same time. The test runs with many orders of arrival.
fn send_together(lines: [(Str, Str)]) -> List<List<Text>> {
  simulate(
    only: [],
    () => tasks.map(lines, ((connection, events)) => send_until_acknowledged(connection, events)),
  )
}

fn without_scoreboards(received: [u8]) -> List<Text> {
  received.utf8_lossy()
    .lines()
    .filter(reply => not ["STATE", "HELD", "QUERY", "OUT"].any(word => reply.starts_with(word)))
    .map(reply => copy reply)
}

fn hello(console: Str) -> Text { "HELLO {console}-0123456789abcdef" }

// Signs a console in, on a connection with the same name.
fn sign_in(console: Str) -> List<Text> { send(console, hello(console)) }

// The same, but what it returns includes the scoreboard.
fn sign_in_and_look(console: Str) -> List<Text> { exchange(console, "{hello(console)}\n") }

fn reconnect(console: Str) -> List<Text> {
  close(console)
  sign_in(console)
}

// The scoreboard's lines, as a new connection is sent them.
fn scoreboard() -> List<Text> {
  lines = exchange("onlooker", "{hello("bo")}\n")
  close("onlooker")
  lines[1..]
}

// Has cy name the home team's starters and start the first period, which takes it three events.
fn tip_off() {
  _ = sign_in("cy")
  _ = send("cy", "1 p0 0:00 v0 STARTERS home 4,5,6,7,8")
  _ = send("cy", "2 p0 0:00 v0 PERIOD 10:00\n3 p1 10:00 v1 START")
}

// Signs ann and bo in, after cy has tipped off and stopped the clock at 4:00, as version 3.
fn play_until_stop() {
  tip_off()
  _ = send("cy", "4 p1 4:00 v2 STOP")
  for console in ["ann", "bo"] { _ = sign_in(console) }
}

// Has ann report a home player's fouls as her first four events, one each minute from 9:00 down.
fn report_four_fouls(player: Str) {
  for i in 0..4 {
    _ = send("ann", "{i + 1} p1 {9 - i}:00 v2 FOUL home {player}")
  }
}

test "a connection without a valid token is closed, and its events are ignored" {
  with_server(() => {
    (first_line, error) = each(("HELLO guess", "token"), ("1 p1 9:00 v0 FOUL home 4", "syntax"))
    reply = write_bytes("stranger", "{first_line}\n1 p1 9:00 v0 FOUL home 4\n", 1s)
    expect reply.bytes() == "ERR {error}\n"
    expect reply.is_closed()
    expect sign_in("ann") == ["WELCOME ann next 1"]
  })
}

test "a wrong token gets the same reply however near it is, and shows nothing of the game" {
  with_server(() => {
    _ = sign_in("ann")
    _ = send("ann", "1 p1 9:00 v0 BASKET home 4 2")
    token = each(
      "",
      "referee",
      "referee-0123456789abcde",
      "referee-0123456789abcdeg",
      "referee-0123456789abcdef0",
      "referee:ann-0123456789abcdef",
      "nobody-0123456789abcdef",
    )
    reply = write_bytes("stranger", "HELLO {token}\nRECORD\n", 5s)
    expect reply.bytes() == "ERR token\n"
    expect reply.is_closed()
  })
}

test "a scorer's token doesn't let it rewind or rule" {
  with_server(() => {
    _ = sign_in("ann")
    _ = send("ann", "1 p0 0:00 v0 PERIOD 10:00\n2 p1 10:00 v1 START\n3 p1 9:00 v2 SUB home 4 12")
    expect send("ann", "4 p1 9:00 v2 REWIND 9:30") == ["ACK 4 refused not_referee"]
    expect send("ann", "5 p1 9:00 v2 DISMISS 1") == ["ACK 5 refused not_referee"]
  })
}

test "a silent stranger is dropped, but a silent console isn't" {
  with_server(() => {
    _ = sign_in("ann")
    expect write_bytes("stranger", "", 20s).is_closed()
    wait(5m)
    expect send("ann", "1 p1 9:00 v0 FOUL home 4") == ["ACK 1 recorded 1"]
  })
}

test "a bad line closes the connection, and doesn't use up its number" {
  with_server(() => {
    _ = sign_in("ann")
    reply = write_bytes("ann", each("1 p1 9:00 v0 FOUL home\n", "1".repeat(2_000)), 1s)
    expect reply.bytes() == "ERR syntax\n"
    expect reply.is_closed()
    expect reconnect("ann") == ["WELCOME ann next 1"]
  })
}

test "a connection signs in first and only once, and its lines may end in CR LF" {
  with_server(() => {
    play_until_stop()
    stranger = write_bytes("stranger", "RECORD\n", 1s)
    expect stranger.bytes() == "ERR syntax\n" and stranger.is_closed()

    expect send("crlf", "{hello("ann")}\r") == ["WELCOME ann next 1"]
    expect send("crlf", "1 p1 4:00 v3 FOUL home 4\r") == ["ACK 1 recorded 1"]
    second = write_bytes("crlf", "{hello("ann")}\r\n", 1s)
    expect second.bytes() == "ERR syntax\n" and second.is_closed()
    expect reconnect("ann") == ["WELCOME ann next 2"]
  })
}

test "an event that's resent after a power failure counts once" {
  with_server(() => {
    _ = sign_in("ann")
    expect send("ann", "1 p1 9:00 v0 FOUL home 4") == ["ACK 1 recorded 1"]

    power_loss()
    start([])
    expect reconnect("ann") == ["WELCOME ann next 2"]
    expect send("ann", "1 p1 9:00 v0 FOUL home 4") == ["ACK 1 recorded 1"]
    expect send("ann", "1 p1 9:00 v0 FOUL home 5") == ["CONFLICT 1"]
    expect reconnect("ann") == ["WELCOME ann next 2"]
    expect sign_in("bo") == ["WELCOME bo next 1"]
  })
}

test "each skipped number is asked for, and later events wait for it" {
  with_server(() => {
    _ = sign_in("ann")
    expect send("ann", "2 p1 8:00 v0 FOUL home 5") == ["WAIT 2", "RESEND 1"]
    expect send("ann", "4 p1 6:00 v0 FOUL home 7") == ["WAIT 4", "RESEND 1"]
    expect send("ann", "4 p1 6:00 v0 FOUL home 7") == ["WAIT 4"]
    expect send("ann", "4 p1 6:00 v0 FOUL home 8") == ["CONFLICT 4"]
    expect send("ann", "1 p1 9:00 v0 FOUL home 4")
      == ["ACK 1 recorded 1", "ACK 2 recorded 2", "RESEND 3"]
    expect send("ann", "3 p1 7:00 v0 FOUL home 6") == ["ACK 3 recorded 3", "ACK 4 recorded 4"]
  })
}

test "a skipped number is asked for again after a restart, and holds up no other console" {
  with_server(() => {
    _ = sign_in("ann")
    _ = send("ann", "2 p1 8:00 v0 FOUL home 5")

    power_loss()
    start([])
    expect sign_in("bo") == ["WELCOME bo next 1"]
    expect send("bo", "1 p1 7:00 v0 FOUL away 9") == ["ACK 1 recorded 1"]
    expect reconnect("ann") == ["WELCOME ann next 1", "RESEND 1"]
    expect send("ann", "1 p1 9:00 v0 FOUL home 4") == ["ACK 1 recorded 2", "ACK 2 recorded 3"]
  })
}

test "every console is sent the score, and can read the record and the sheet" {
  with_server(() => {
    expect sign_in_and_look("bo") == [
      "WELCOME bo next 1",
      "STATE p0 0:00.0 v0 stopped score 0-0 fouls 0-0 home - away - held 0",
    ]
    _ = sign_in("ann")
    expect exchange("ann", "1 p1 9:07.5 v0 BASKET away 00 3\n")
      == ["ACK 1 recorded 1", "STATE p0 0:00.0 v0 stopped score 0-3 fouls 0-0 home - away - held 0"]
    expect exchange("bo", "")
      == ["STATE p0 0:00.0 v0 stopped score 0-3 fouls 0-0 home - away - held 0"]

    _ = send("ann", "2 p1 8:00 v0 FOUL home 4")
    expect exchange("bo", "")
      == ["STATE p0 0:00.0 v0 stopped score 0-3 fouls 1-0 home - away - held 0"]
    expect send("bo", "RECORD") == [
      "PLAY 1 away counted | ann p1 9:07.5 v0 BASKET 00 3",
      "PLAY 2 home counted | ann p1 8:00.0 v0 FOUL 4",
      "END",
    ]
    expect send("bo", "SHEET") == [
      "PLAYER home 4 points 0 fouls 1",
      "PLAYER away 00 points 3 fouls 0",
      "PERIOD p1 score 0-3 fouls 1-0",
      "END",
    ]
  })
}

test "an event that's sent on several connections at once counts once" {
  with_server(() => {
    connections = ["ann-0", "ann-1", "ann-2"]
    for connection in connections { _ = send(connection, hello("ann")) }

    basket = "1 p1 9:00 v0 BASKET home 4 2"
    replies = send_together(connections.map(connection => (connection, basket)))
    expect replies.all(reply => reply == ["ACK 1 recorded 1"])
    expect send("ann-0", "RECORD") == ["PLAY 1 home counted | ann p1 9:00.0 v0 BASKET 4 2", "END"]
  })
}

test "a running clock is sent each second, and stops by itself at zero" {
  with_server(() => {
    _ = sign_in("ann")
    expect send("ann", "1 p0 0:00 v0 PERIOD 0:03") == ["ACK 1 done"]
    expect exchange("ann", "2 p1 0:03 v1 START\n")
      == ["ACK 2 done", "STATE p1 0:03.0 v2 running score 0-0 fouls 0-0 home - away - held 0"]

    wait(10s)
    expect exchange("ann", "") == [
      "STATE p1 0:02.0 v2 running score 0-0 fouls 0-0 home - away - held 0",
      "STATE p1 0:01.0 v2 running score 0-0 fouls 0-0 home - away - held 0",
      "STATE p1 0:00.0 v2 stopped score 0-0 fouls 0-0 home - away - held 0",
    ]
  })
}

test "a late stop gives back the time since the latest start, and isn't recorded as a rewind" {
  with_server(() => {
    (delay, shown) = each((8s, "9:52.0 v2 running"), (11m, "0:00.0 v2 stopped"))
    _ = sign_in("ann")
    _ = send("ann", "1 p0 0:00 v0 PERIOD 10:00\n2 p1 10:00 v1 START")
    wait(delay)
    expect exchange("ann", "").any(line => line.starts_with("STATE p1 {shown}"))
    expect exchange("ann", "3 p1 10:00 v2 STOP\n")
      == ["ACK 3 done", "STATE p1 10:00.0 v3 stopped score 0-0 fouls 0-0 home - away - held 0"]
    expect send("ann", "RECORD") == ["END"]
  })
}

test "the clock runs on while the server is down" {
  with_server(() => {
    _ = sign_in("ann")
    _ = send("ann", "1 p0 0:00 v0 PERIOD 10:00\n2 p1 10:00 v1 START")

    power_loss()
    wait(30s)
    start([])
    expect scoreboard()[0].starts_with("STATE p1 9:29.")
  })
}

test "a basket that two scorers report at once counts once" {
  with_server(() => {
    for console in ["ann", "bo"] { _ = sign_in(console) }

    basket = "1 p1 9:00 v0 BASKET home 4 2"
    replies = send_together([("ann", basket), ("bo", basket)])
    expect replies.sorted() == [["ACK 1 merged 1"], ["ACK 1 recorded 1"]]
    expect scoreboard()[0].contains("score 2-0")
  })
}

test "a rewind and a disagreement that arrive together keep the lineup and the foul" {
  with_server(() => {
    for console in ["referee", "ann", "bo"] { _ = sign_in(console) }

    _ = send("referee", "1 p0 0:00 v0 STARTERS home 1,2,3,4,5\n2 p0 0:00 v0 PERIOD 10:00")
    _ = send("referee", "3 p1 10:00 v1 START")
    lines = [
      ("referee", "4 p1 4:50 v2 REWIND 5:00"),
      ("ann", "1 p1 4:55 v2 FOUL home 4\n2 p1 4:55 v2 SUB home 4 12"),
      ("bo", "2 p1 4:54 v2 SUB home 5 12\n1 p1 4:54 v2 FOUL home 4"),
    ]
    replies = send_together(lines)
    expect replies.flat_map(each => copy each).sorted() == [
      "ACK 1 merged 1",
      "ACK 1 recorded 1",
      "ACK 2 held 2",
      "ACK 2 recorded 2",
      "ACK 4 done",
      "RESEND 1",
      "WAIT 2",
    ]
    expect scoreboard()[0]
      == "STATE p1 5:00.0 v3 stopped score 0-0 fouls 1-0 home 1,2,3,4,5 away - held 1"
  })
}

test "the server won't start without a referee, or with a name that isn't a word" {
  setting = each("TOKENS=ann:ann-0123456789abcdef", "{tokens},d|i:di-0123456789abcdef")
  scenarios.run(main, autostart: false, settings: ["--listen", "127.0.0.1:8090", setting], () => {
    since = checkpoint()
    start([])
    expect since.exit_codes() == [2]
  })
}

test "a rewind that's resent doesn't set the clock back again" {
  with_server(() => {
    _ = sign_in("referee")
    rewind = "3 p1 9:50 v2 REWIND 9:55"
    _ = send("referee", "1 p0 0:00 v0 PERIOD 10:00\n2 p1 10:00 v1 START\n{rewind}")
    _ = send("referee", "4 p1 9:55 v3 START\n5 p1 9:00 v4 STOP")
    _ = reconnect("referee")
    expect exchange("referee", "{rewind}\n") == ["ACK 3 done"]
    expect scoreboard()[0].starts_with("STATE p1 9:00.0 v5")
  })
}

test "a resent rewind may spell its times another way, but conflicts if it now names its period" {
  with_server(() => {
    play_until_stop()
    _ = sign_in("referee")
    expect send("referee", "1 p1 4:00 v3 REWIND 4:10") == ["ACK 1 done"]
    if each(false, true) {
      power_loss()
      start([])
      _ = reconnect("referee")
    }

    expect send("referee", "1 p1 4:00.0 v3 REWIND 04:10.0") == ["ACK 1 done"]
    expect send("referee", "1 p1 4:00 v3 REWIND p1 4:10") == ["CONFLICT 1"]
    expect send("referee", "RECORD") == ["REWIND p1 4:10.0 v4 from 4:00.0", "END"]
  })
}

test "time that ran off at the buzzer is restored after a restart, and is played again" {
  with_server(() => {
    tip_off()
    _ = sign_in("ann")
    _ = send("ann", "1 p1 0:01.5 v2 FOUL home 4")
    _ = send("cy", "4 p1 0:00 v2 PERIOD 10:00")
    _ = send("ann", "2 p2 10:00 v3 SUB home 5 12")

    power_loss()
    start([])
    for console in ["ann", "cy"] { _ = reconnect(console) }
    for console in ["referee", "bo"] { _ = sign_in(console) }

    rewind = "1 p2 10:00 v3 REWIND p1 0:01.5\n"
    restored = "STATE p1 0:01.5 v4 stopped score 0-0 fouls 1-0 home 4,12,6,7,8 away - held 0"
    expect exchange("referee", rewind) == ["ACK 1 done", restored]
    for console in ["ann", "bo", "cy"] { expect exchange(console, "") == [restored] }

    expect send("bo", "RECORD") == [
      "PLAY 1 home counted | ann p1 0:01.5 v2 FOUL 4",
      "PLAY 2 home counted | ann p2 10:00.0 v3 SUB 5 12",
      "REWIND p1 0:01.5 v4 from 0:00.0",
      "END",
    ]

    expect send("cy", "5 p2 10:00 v3 START") == ["ACK 5 refused stale"]
    expect send("cy", "6 p1 0:01.5 v4 START") == ["ACK 6 done"]
    expect send("bo", "1 p1 0:01 v5 FOUL home 4") == ["ACK 1 recorded 3"]
    expect send("cy", "7 p1 0:00 v5 PERIOD 10:00") == ["ACK 7 done"]
    _ = reconnect("referee")
    expect exchange("referee", rewind) == ["ACK 1 done"]
    expect scoreboard()[0]
      == "STATE p2 10:00.0 v6 stopped score 0-0 fouls 2-0 home 4,12,6,7,8 away - held 0"
  })
}

test "a foul that's entered either side of rewinds counts once, even after a restart" {
  with_server(() => {
    play_until_stop()
    _ = sign_in("referee")
    expect send("ann", "1 p1 4:00 v3 FOUL home 4") == ["ACK 1 recorded 1"]
    expect send("referee", "1 p1 4:00 v3 REWIND 4:10") == ["ACK 1 done"]
    expect send("bo", "1 p1 4:10 v4 FOUL home 4") == ["ACK 1 merged 1"]

    power_loss()
    start([])
    for console in ["referee", "bo", "cy"] { _ = reconnect(console) }

    expect send("referee", "2 p1 4:10 v4 REWIND 4:20") == ["ACK 2 done"]
    expect send("cy", "5 p1 4:20 v5 FOUL home 4") == ["ACK 5 merged 1"]
    expect scoreboard()[0].contains("fouls 1-0")
    expect send("bo", "RECORD")[0]
      == "PLAY 1 home counted | ann p1 4:00.0 v3 FOUL 4 | bo p1 4:10.0 v4 FOUL 4"
        + " | cy p1 4:20.0 v5 FOUL 4"
    expect send("bo", "2 p1 4:20 v5 FOUL home 4") == ["ACK 2 recorded 2"]
  })
}

test "reports from either side of a rewind that are sent together count once" {
  with_server(() => {
    play_until_stop()
    _ = sign_in("referee")
    _ = send("referee", "1 p1 4:00 v3 REWIND 4:10")
    replies =
      send_together([("ann", "1 p1 4:00 v3 FOUL home 4"), ("bo", "1 p1 4:10 v4 FOUL home 4")])
    expect replies.sorted() == [["ACK 1 merged 1"], ["ACK 1 recorded 1"]]
  })
}

test "of a start and a rewind to the period before that are sent together, just one is done" {
  with_server(() => {
    tip_off()
    _ = sign_in("referee")
    _ = send("cy", "4 p1 0:00 v2 PERIOD 10:00")
    replies =
      send_together([("cy", "5 p2 10:00 v3 START"), ("referee", "1 p2 10:00 v3 REWIND p1 0:01.5")])
    state = scoreboard()[0]
    if state.starts_with("STATE p1 0:01.5 v4 stopped") {
      expect replies == [["ACK 5 refused stale"], ["ACK 1 done"]]
    } else {
      expect state.starts_with("STATE p2") and state.contains("v4 running")
      expect replies == [["ACK 5 done"], ["ACK 1 refused stale"]]
    }
  })
}

test "a stop and a rewind at one stoppage leave the referee's time, whichever arrives first" {
  with_server(() => {
    tip_off()
    _ = sign_in("referee")
    replies = send_together([("cy", "4 p1 4:50 v2 STOP"), ("referee", "1 p1 4:51 v2 REWIND 5:00")])
    (stop, version, from) = if replies[0] == ["ACK 4 done"] {
      ("done", 4, "4:50.0")
    } else {
      ("refused stale", 3, "4:51.0")
    }

    expect replies == [["ACK 4 {stop}"], ["ACK 1 done"]]
    expect scoreboard()[0].starts_with("STATE p1 5:00.0 v{version} stopped")
    expect send("referee", "RECORD") == ["REWIND p1 5:00.0 v{version} from {from}", "END"]
  })
}

test "the referee is shown a disputed substitution, even after a restart, and rules on it" {
  with_server(() => {
    for console in ["ann", "bo"] { _ = sign_in(console) }

    _ = send("ann", "1 p0 0:00 v0 STARTERS home 1,2,3,4,5")
    _ = send("ann", "2 p0 0:00 v0 SUB home 4 12")
    expect send("bo", "1 p0 0:00 v0 SUB home 5 12") == ["ACK 1 held 1"]

    power_loss()
    start([])
    state = "STATE p0 0:00.0 v0 stopped score 0-0 fouls 0-0"
    expect sign_in_and_look("referee") == [
      "WELCOME referee next 1",
      "{state} home 1,2,3,4,5 away - held 1",
      "HELD 1 home held disagreement | ann p0 0:00.0 v0 SUB 4 12 | bo p0 0:00.0 v0 SUB 5 12",
    ]
    expect exchange("referee", "1 p0 0:00 v0 RULE 1 5 12\n")
      == ["ACK 1 done", "{state} home 1,2,3,4,12 away - held 0"]
  })
}

test "a basket for the wrong team is queried, even after a restart, and the referee mends it" {
  with_server(() => {
    tip_off()
    _ = send("cy", "4 p1 8:50 v2 STOP")  // so that each scoreboard is known exactly
    for console in ["ann", "bo"] { _ = sign_in(console) }

    (clock, rest) = ("STATE p1 8:50.0 v3 stopped", "fouls 0-0 home 4,5,6,7,8 away - held 0")
    query = "QUERY 2 away counted | bo p1 8:57.0 v2 BASKET 4 2"
    expect send("ann", "1 p1 9:00 v2 BASKET home 4 2") == ["ACK 1 recorded 1"]
    expect send("bo", "1 p1 8:57 v2 BASKET away 4 2") == ["ACK 1 recorded 2"]
    expect exchange("ann", "") == ["{clock} score 2-2 {rest}", query]

    power_loss()
    start([])
    expect sign_in_and_look("referee")
      == ["WELCOME referee next 1", "{clock} score 2-2 {rest}", query]
    strike = "1 p1 8:50 v0 STRIKE 2\n"
    expect exchange("referee", strike) == ["ACK 1 done", "{clock} score 2-0 {rest}"]
    _ = reconnect("cy")
    expect send("cy", "5 p1 8:58 v2 BASKET away 4 2") == ["ACK 5 merged 2"]
    expect exchange("referee", "") == ["{clock} score 2-0 {rest}"]
    reports = "bo p1 8:57.0 v2 BASKET 4 2 | cy p1 8:58.0 v2 BASKET 4 2"
    expect send("cy", "RECORD")[1..]
      == ["PLAY 2 away struck | {reports}", "CORRECTION 2 p1 8:50.0 v0 struck", "END"]
    expect exchange("referee", "2 p1 8:00 v2 CORRECT 2 BASKET away 20 3\n")
      == ["ACK 2 done", "{clock} score 2-3 {rest}"]

    power_loss()
    start([])
    _ = reconnect("referee")
    expect exchange("referee", strike) == ["ACK 1 done"]
    expect scoreboard() == ["{clock} score 2-3 {rest}"]
    expect send("referee", "RECORD")[1..] == [
      "PLAY 2 away corrected away BASKET 20 3 | {reports}",
      "CORRECTION 2 p1 8:50.0 v0 struck",
      "CORRECTION 2 p1 8:00.0 v2 corrected away BASKET 20 3",
      "END",
    ]
  })
}

test "a strike and late reports that arrive together leave the play struck" {
  with_server(() => {
    for console in ["referee", "ann", "bo", "cy"] { _ = sign_in(console) }

    basket = "1 p1 9:00 v0 BASKET home 4 2"
    _ = send("ann", basket)
    expect send_together([("referee", "1 p1 8:50 v0 STRIKE 1"), ("bo", basket), ("cy", basket)])
      == [["ACK 1 done"], ["ACK 1 merged 1"], ["ACK 1 merged 1"]]
    expect scoreboard() == ["STATE p0 0:00.0 v0 stopped score 0-0 fouls 0-0 home - away - held 0"]
  })
}

test "every console is told of a fifth foul, even after a restart" {
  with_server(() => {
    play_until_stop()
    report_four_fouls("4")
    _ = exchange("bo", "")
    expect send("ann", "5 p1 5:00 v2 FOUL home 4") == ["ACK 5 recorded 5"]
    expect exchange("bo", "") == [
      "STATE p1 4:00.0 v3 stopped score 0-0 fouls 5-0 home 4,5,6,7,8 away - held 0",
      "OUT home 4 fouls 5 on_court",
    ]

    for i, action in ["BASKET home 4 2", "FOUL home 4", "SUB home 4 12"] {
      expect send("ann", "{6 + i} p1 4:00 v3 {action}") == ["ACK {6 + i} recorded {6 + i}"]
    }

    power_loss()
    start([])
    expect sign_in_and_look("referee") == [
      "WELCOME referee next 1",
      "STATE p1 4:00.0 v3 stopped score 2-0 fouls 6-0 home 12,5,6,7,8 away - held 0",
      "OUT home 4 fouls 6 off_court",
    ]
  })
}

test "a substitution that's sent together with the fifth foul is made just if it applies first" {
  with_server(() => {
    play_until_stop()
    report_four_fouls("12")
    replies =
      send_together([("ann", "5 p1 5:00 v2 FOUL home 12"), ("bo", "1 p1 4:00 v3 SUB home 4 12")])
    shown = scoreboard()
    state = "STATE p1 4:00.0 v3 stopped score 0-0 fouls 5-0"
    if replies[0] == ["ACK 5 recorded 5"] {
      expect replies[1] == ["ACK 1 held 6"]
      expect shown == [
        "{state} home 4,5,6,7,8 away - held 1",
        "HELD 6 home held fouled_out | bo p1 4:00.0 v3 SUB 4 12",
        "OUT home 12 fouls 5 off_court",
      ]
    } else {
      expect replies == [["ACK 5 recorded 6"], ["ACK 1 recorded 5"]]
      expect shown == ["{state} home 12,5,6,7,8 away - held 0", "OUT home 12 fouls 5 on_court"]
    }
  })
}

test "a substitution that waits for a skipped number goes by the fouls that count when it applies" {
  with_server(() => {
    play_until_stop()
    report_four_fouls("12")
    expect send("ann", "6 p1 4:00 v3 SUB home 4 12") == ["WAIT 6", "RESEND 5"]
    expect send("ann", "5 p1 5:00 v2 FOUL home 12") == ["ACK 5 recorded 5", "ACK 6 held 6"]
  })
}

test "an event that can't be saved isn't acknowledged or shown" {
  with_server(() => {
    _ = sign_in("ann")
    set_disk_fault(:full)
    expect exchange("ann", "1 p1 9:00 v0 FOUL home 4\n") == ["ERR down"]
    expect scoreboard()[0].contains("fouls 0-0")

    set_disk_fault(:ok)
    expect reconnect("ann") == ["WELCOME ann next 1"]
    expect send("ann", "1 p1 9:00 v0 FOUL home 4") == ["ACK 1 recorded 1"]
  })
}

// This runs many times, with a crash, a power loss or a disk fault at each write in turn.
test "whatever fails, an acknowledged event is kept, and a resent one counts once" {
  with_server(() => {
    first = "1 p1 9:00 v0 BASKET home 4 2"
    second = "2 p1 8:00 v0 FOUL away 9"
    _ = sign_in("ann")
    replies = simulate(() => send("ann", "{second}\n{first}"))

    greeting = send("again", hello("ann"))
    if replies.has("ACK 1 recorded 1") { expect greeting == ["WELCOME ann next 3"] }
    if replies.has("WAIT 2") { expect greeting != ["WELCOME ann next 1"] }

    _ = send("again", "{first}\n{second}")
    expect send("again", "RECORD") == [
      "PLAY 1 home counted | ann p1 9:00.0 v0 BASKET 4 2",
      "PLAY 2 away counted | ann p1 8:00.0 v0 FOUL 9",
      "END",
    ]
  })
}
