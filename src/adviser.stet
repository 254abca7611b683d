// Handles an adviser's TCP connection, which carries one request on each line.
import codec
import error
import net
import server/auth_throttle
import server/config
import server/listener
import server/rules { no_caller }
import server/saved_state
import ./commands { Command, Period }
import ./passes { appraise_roof, survey_roof }
import ./payback { Quote }
import ./rejection { Rejection }
import ./report
import ./roofs { RoofName }
import ./sky { Arc }
import ./state { database, GatewayKey }

const max_line_size = 4_096

pub const options: listener.Options = listener.Options { idle_timeout: 5m, shutdown_timeout: 4s }

pub fn handle_connection(edit connection: listener.Connection, tokens: config.Tokens) {
  claim before log_in(_, known) { identical(known, tokens) }
  claim before listener.Connection.send(_, bytes) {
    log_in returned true or bytes == "ERR denied\n"
  }

  connection.mark_idle()
  if not log_in(edit connection, tokens) { return connection.send("ERR denied\n") }
  connection.send("OK\n")

  loop {
    connection.mark_idle()  // A shutdown doesn't wait for a connection that is between requests.
    line = connection.read_line(max_line_size)
    reply = run(commands.parse(line)) catch e {
      match e {
        // The client may be speaking another protocol, so its later lines mustn't run as commands.
        Rejection(:unknown) => return connection.send("ERR unknown\n")
        Rejection(reason) => "ERR {reason.name}"
        error.Error(failure) => {
          Log.line("can't serve an adviser: {failure}")
          "ERR down"
        }
      }
    }

    connection.send("{reply}\n")
  }
}

// The protocol has no message for the end of a connection.
pub fn send_goodbye(_socket: net.Conn, _reason: listener.EndReason) {}

fn log_in(edit connection: listener.Connection, tokens: config.Tokens) -> Bool {
  claim if succeeds and result {
    any auth_throttle.verify_token_text(_, _, known) returned :valid(_) { identical(known, tokens) }
  }

  line = connection.read_line(max_line_size)
  token = line.utf8()?.strip_prefix("LOGIN ") else return false
  auth_throttle.verify_token_text(connection.socket, token, tokens) is :valid(_)
}

fn run(command: Command) -> Text {
  match command {
    :add_roof(name, layout) => {
      offered = new_key()
      key = database.change(no_caller(), (state, _) => state.add_roof(name, layout, offered))
      "OK {key}"
    }
    :correct(name, layout) => {
      database.change(no_caller(), (state, _) => state.correct_layout(name, layout))
      "OK"
    }
    :rekey(name) => {
      key = new_key()
      database.change(no_caller(), (state, _) => state.replace_key(name, key))
      "OK {key}"
    }
    :report(name, period) =>
      listing(report.lines(survey_roof(database.state(), name, period).findings()))
    :trim(name, arc, quote, period) => listing(trim(name, arc, quote, period))
  }
}

fn listing(lines: [Text]) -> Text { "OK {lines.size}\n{lines.join("\n")}" }

fn trim(name: RoofName, arc: Arc, quote: Quote, period: Period) -> List<Text> {
  claim never uses saved_state.Database.change

  // Both passes read the same version of the store, whatever arrives in between.
  claim before appraise_roof(_, version, asked, dates) {
    any survey_roof(read, roof, surveyed) returned _ {
      identical(read, version) and roof == asked and surveyed == dates
    }
  }

  snapshot = database.state()
  appraisal = appraise_roof(survey_roof(snapshot, name, period), snapshot, name, period)
  report.trim_lines(appraisal.days, appraisal.cuts_across(arc), quote)
}

fn new_key() -> GatewayKey { codec.hex(Random.bytes(16)) }
