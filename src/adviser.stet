// Handles an adviser's TCP connection, which carries one request on each line.
import codec
import error
import net
import server/auth_throttle
import server/config
import server/listener
import server/rules { no_caller }
import server/store
import ./commands { Command, Period }
import ./rejection { Rejection }
import ./report
import ./roofs { RoofName }
import ./state { database, GatewayKey }
import ./survey { Findings, Survey }

const max_line_size = 4_096

pub const options: listener.Options = listener.Options { idle_timeout: 5m, shutdown_timeout: 4s }

pub fn handle_connection(edit connection: listener.Connection, tokens: config.Tokens) {
  connection.mark_idle()
  if not log_in(edit connection, tokens) { return connection.send("ERR denied\n") }
  connection.send("OK\n")

  loop {
    connection.mark_idle()  // A shutdown doesn't wait for a connection that is between requests.
    line = connection.read_line(max_line_size)
    reply = run(commands.parse(line)) catch e {
      match e {
        // The client may be speaking another protocol, so its later lines mustn't run as commands.
        Rejection(:unknown) => return connection.send("ERR unknown\n")
        Rejection(reason) => "ERR {reason.name}"
        error.Error(failure) => {
          Log.line("can't serve an adviser: {failure}")
          "ERR down"
        }
      }
    }

    connection.send("{reply}\n")
  }
}

// The protocol has no message for the end of a connection.
pub fn send_goodbye(_socket: net.Conn, _reason: listener.EndReason) {}

fn log_in(edit connection: listener.Connection, tokens: config.Tokens) -> Bool {
  line = connection.read_line(max_line_size)
  token = line.utf8()?.strip_prefix("LOGIN ") else return false
  auth_throttle.verify_token_text(connection.socket, token, tokens) is :valid(_)
}

fn run(command: Command) -> Text {
  match command {
    :add_roof(name, layout) => {
      offered = new_key()
      key = database.change(no_caller(), (state, _) => state.add_roof(name, layout, offered))
      "OK {key}"
    }
    :correct(name, layout) => {
      database.change(no_caller(), (state, _) => state.correct_layout(name, layout))
      "OK"
    }
    :rekey(name) => {
      key = new_key()
      database.change(no_caller(), (state, _) => state.replace_key(name, key))
      "OK {key}"
    }
    :report(name, period) => {
      lines = report.lines(survey_roof(name, period))
      "OK {lines.size}\n{lines.join("\n")}"
    }
  }
}

// Reads one version of the store, a day at a time, while samples go on arriving.
fn survey_roof(name: RoofName, period: Period) -> Findings {
  snapshot = database.state()
  var survey = Survey(snapshot.roof(name).layout.panels), next = period.first
  while store.read_state(copy snapshot, state => state.earliest_day(name, next, period.last))
      is some(found) {
    survey.add_day(found.day, found.samples)
    next = found.day + 1
  }

  survey.findings()
}

fn new_key() -> GatewayKey { codec.hex(Random.bytes(16)) }
