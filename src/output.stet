// Writes the lines that the server sends. README.md describes them.
import ./state { Reply, State }

pub fn welcome(state: State, console: Str) -> Text {
  "WELCOME {console} next {state.next_number(console)}\n" + replies(state.ask_for_skipped(console))
}

pub fn replies(all: [Reply]) -> Text { all.map(reply => "{reply_text(reply)}\n").join("") }

fn reply_text(reply: Reply) -> Text {
  match reply {
    :ack(number) => "ACK {number}"
    :wait(number) => "WAIT {number}"
    :resend(number) => "RESEND {number}"
    :conflict(number) => "CONFLICT {number}"
  }
}
