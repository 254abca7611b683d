// shade --gateways HOST:PORT --advisers HOST:PORT
//
// Maps the shade on roofs from their solar panels' output. README.md has the protocol.
import cli
import net
import system
import tasks
import server/config
import server/listener
import server/saved_state
import server/saved_state_disk
import ./adviser
import ./gateway
import ./proofs/privacy
import ./state { database }

// **Only the adviser.** The store is only reached by a command, which follows a login, and by a
// gateway's datagram. That can only add readings, and gets none back.
claim before adviser.run(_) inside adviser.handle_connection { adviser.log_in returned true }
claim never uses adviser.run except [adviser.handle_connection]
claim never uses saved_state.Database.change except [adviser.run, gateway.save]
claim never uses saved_state.Database.state except [adviser.run, gateway.authenticate]
claim never uses Udp.reply except [gateway.handle_datagram]
claim never uses Udp.send
claim never uses state.State.earliest_day except [adviser.run]
claim never uses state.State.add_roof except [adviser.run]
claim never uses state.State.correct_layout except [adviser.run]
claim never uses state.State.replace_key except [adviser.run]

data Options is cli.Cli {
  gateways: net.Address,  // where gateways send their samples, by UDP
  advisers: net.Address,  // where advisers connect, by TCP
}

fn serve(options: Options, tokens: config.Tokens) {
  socket = net.listen_udp(options.gateways.host, options.gateways.port)
  has_listened = listener.serve(
    options.advisers.host,
    options.advisers.port,
    adviser.options,
    port => Console.line("listening on {options.advisers.line_with_port(port)}"),
    connection => adviser.handle_connection(edit connection, tokens),
    adviser.send_goodbye,
    background: () => gateway.serve(socket),
  )
  if not has_listened { tasks.quit(1) }
}

fn main() {
  system.private_file_modes()  // The store holds the gateways' keys.
  options = cli.read<Options>("shade")
  tokens = config.token_from_env("ADVISER_TOKEN", "adviser")
  with saved_state.Store = saved_state_disk.open(database) {
    database.upkeep().run(() => serve(options, tokens))
  }
}
