// Handles one console's connection. Nothing is sent about an event until it's safely on disk.
import net
import tasks
import server/auth_throttle
import server/config
import server/listener
import server/rules
import ./event { Event, Number }
import ./output
import ./protocol
import ./state { database, Reply }

const max_line_size = 1_024
const game_changed = tasks.Notify.new()

pub const options: listener.Options = listener.Options {
  idle_timeout: 10s,  // This is how long a console has to sign in.
  request_read_timeout: 10s,
  shutdown_timeout: 4s,
}

pub fn handle_connection(edit connection: listener.Connection, tokens: config.Tokens) {
  connection.mark_idle()
  token = protocol.parse_hello(connection.read_line(max_line_size))
    else return connection.send("ERR syntax\n")
  match auth_throttle.verify_token_text(connection.socket, token, tokens) {
    :valid(console) => serve_console(edit connection, console)
    :invalid => connection.send("ERR token\n")
    :try_later => connection.send("ERR busy\n")
  }
}

fn serve_console(edit connection: listener.Connection, console: Str) {
  connection.idle_timeout = forever  // A console may only listen. TCP keepalive drops a dead one.
  connection.send(output.welcome(database.state(), console))
  var shown: Int? = none
  loop {
    // A console that falls behind skips to the latest state, so nothing piles up for it.
    latest = database.state()
    if shown != latest.revision() {
      shown = latest.revision()
      connection.send(output.scoreboard(latest.game))
    }

    connection.mark_idle()
    line = connection.read_line_or(
      max_line_size,
      game_changed,
      () => shown != database.state().revision(),
    ) else continue

    request = protocol.parse_request(line) else return connection.send("ERR syntax\n")
    match request {
      :record => connection.send(output.record(database.state().game))
      :event(number, event) => {
        replies = save_event(console, number, event) catch e {
          Log.line("can't save an event: {e}")
          return connection.send("ERR down\n")
        }

        connection.send(output.replies(replies))
      }
    }
  }
}

fn save_event(console: Str, number: Number, event: Event) -> List<Reply> {
  replies = database.change(rules.no_caller(), (state, _) => state.receive(console, number, event))
  game_changed.wake_all()
  replies
}

pub fn send_goodbye(socket: net.Conn, reason: listener.EndReason) {
  match reason {
    :full => _ = Net.write(socket, "ERR busy\n")
    :too_long => _ = Net.write(socket, "ERR syntax\n")
    :draining | :idle | :stopped(_) | :closed | :aborted => {}
  }
}
