// courtside --listen HOST:PORT
//
// Merges the events from a basketball game's consoles into one record. TOKENS lists the consoles,
// as in "referee:TOKEN,ann:TOKEN", and DATA names the game's folder.
import cli
import net
import system
import tasks
import server/config
import server/listener
import server/saved_state
import ./event { referee }
import ./state { database }
import ./talk

data Options is cli.Cli {
  listen: net.Address,  // where consoles connect
}

fn run_listener(address: net.Address, tokens: config.Tokens) {
  has_listened = listener.serve(
    address.host,
    address.port,
    talk.options,
    port => Console.line("listening on {address.line_with_port(port)}"),
    connection => talk.handle_connection(edit connection, tokens),
    talk.send_goodbye,
    background: talk.tick,
  )
  if not has_listened { tasks.quit(1) }
}

fn check_names(tokens: config.Tokens) {
  if not tokens.has(referee) {
    fail config.exit_error(2, "TOKENS needs a console named referee")
  }

  // A name is sent as one word of a line.
  if not tokens.names().all(name => name.bytes.all(byte => byte.is_letter() or byte.is_digit())) {
    fail config.exit_error(2, "a name in TOKENS may only have letters and digits")
  }
}

// The exit code is 2 for a bad setting, 3 if the data is in use, 4 if it's damaged, and 1 for any
// other failure.
fn main() {
  system.private_file_modes()  // so that this machine's other users can't read what it saves
  options = cli.read<Options>("courtside")
  tokens = config.tokens_from_env("TOKENS")
  check_names(tokens)
  with saved_state.Store = database.open() {
    database.upkeep().run(() => run_listener(options.listen, tokens))
  }
}
