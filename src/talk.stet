// Handles one console's connection. Nothing is sent about an event until it's safely on disk.
import net
import tasks
import server/auth_throttle
import server/config
import server/listener
import server/rules
import server/saved_state
import ./event { Event, Number }
import ./output
import ./protocol
import ./state { database, Reply, State }

const max_line_size = 1_024
const scoreboard_due = tasks.Notify.new()

pub const options: listener.Options = listener.Options {
  idle_timeout: 10s,  // This is how long a console has to sign in.
  request_read_timeout: 10s,
  shutdown_timeout: 4s,
}

// A console is sent a new scoreboard whenever this differs from the last one's.
data Edition { revision: Int, seconds_left: Int }

fn edition(state: State, now: Moment) -> Edition {
  Edition { revision: state.revision(), seconds_left: state.game.clock.left(now).ceil_div(10) }
}

// Has every connection look at the clock, ten times a second.
pub fn tick() {
  while tasks.sleep(100ms) is :woke { scoreboard_due.wake_all() }
}

pub fn handle_connection(edit connection: listener.Connection, tokens: config.Tokens) {
  // Nothing about the game is read without a valid token, and events are saved in its owner's name.
  claim before saved_state.Database<State>.state(_) {
    auth_throttle.verify_token_text returned :valid(_)
  }

  claim before save_event(console, _, _) {
    last auth_throttle.verify_token_text returned :valid(name) and name == console
  }

  connection.mark_idle()
  token = protocol.parse_hello(connection.read_line(max_line_size))
    else return connection.send("ERR syntax\n")
  match auth_throttle.verify_token_text(connection.socket, token, tokens) {
    :valid(console) => serve_console(edit connection, console)
    :invalid => connection.send("ERR token\n")
    :try_later => connection.send("ERR busy\n")
  }
}

fn serve_console(edit connection: listener.Connection, console: Str) {
  // What's saved is the event that was just read.
  claim before save_event(_, number, event) {
    last protocol.parse_request returned some(request) and request == :event(number, event)
  }

  connection.idle_timeout = forever  // A console may only listen. TCP keepalive drops a dead one.
  connection.send(output.welcome(database.state(), console))
  var shown: Edition? = none
  loop {
    // A console that falls behind skips to the latest state, so nothing piles up for it.
    latest = database.state()
    now = Clock.now()
    if shown != edition(latest, now) {
      shown = edition(latest, now)
      connection.send(output.scoreboard(latest.game, now))
    }

    connection.mark_idle()
    line = connection.read_line_or(
      max_line_size,
      scoreboard_due,
      () => shown != edition(database.state(), Clock.now()),
    ) else continue

    request = protocol.parse_request(line) else return connection.send("ERR syntax\n")
    match request {
      :record => connection.send(output.record(database.state().game))
      :sheet => connection.send(output.scoresheet(database.state().game))
      :event(number, event) => {
        replies = save_event(console, number, event) catch e {
          Log.line("can't save an event: {e}")
          return connection.send("ERR down\n")
        }

        connection.send(output.replies(replies))
      }
    }
  }
}

fn save_event(console: Str, number: Number, event: Event) -> List<Reply> {
  claim before State.receive(_, name, sent_number, sent, _) {
    name == console and sent_number == number and sent == event
  }

  // There are no replies until the store has saved the change.
  claim if succeeds {
    last saved_state.Database<State>.change<List<Reply>>(_, _) returned saved and saved == result
  }

  replies =
    database.change(rules.no_caller(), (state, tx) => state.receive(console, number, event, tx.now))
  scoreboard_due.wake_all()
  replies
}

pub fn send_goodbye(socket: net.Conn, reason: listener.EndReason) {
  match reason {
    :full => _ = Net.write(socket, "ERR busy\n")
    :too_long => _ = Net.write(socket, "ERR syntax\n")
    :draining | :idle | :stopped(_) | :closed | :aborted => {}
  }
}
