// shade --advisers HOST:PORT
//
// Maps the shade on roofs from their solar panels' output. README.md has the protocol.
import cli
import net
import system
import tasks
import server/config
import server/listener
import server/saved_state
import ./adviser
import ./state { database }

data Options is cli.Cli {
  advisers: net.Address,  // where advisers connect, by TCP
}

fn serve(options: Options, tokens: config.Tokens) {
  has_listened = listener.serve(
    options.advisers.host,
    options.advisers.port,
    adviser.options,
    port => Console.line("listening on {options.advisers.line_with_port(port)}"),
    connection => adviser.handle_connection(edit connection, tokens),
    adviser.send_goodbye,
  )
  if not has_listened { tasks.quit(1) }
}

fn main() {
  system.private_file_modes()  // The store holds the gateways' keys.
  options = cli.read<Options>("shade")
  tokens = config.token_from_env("ADVISER_TOKEN", "adviser")
  with saved_state.Store = database.open() { database.upkeep().run(() => serve(options, tokens)) }
}
