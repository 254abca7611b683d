// Handles an adviser's TCP connection, which carries one request on each line.
import codec
import error
import net
import server/auth_throttle
import server/config
import server/listener
import server/rules { no_caller }
import server/saved_state
import server/store
import ./appraisal { Appraisal }
import ./commands { Command, Period }
import ./history { Day }
import ./payback { Quote }
import ./rejection { Rejection }
import ./report
import ./roofs { RoofName }
import ./sky { Arc }
import ./state { database, DayOfSamples, GatewayKey, State }
import ./survey { Survey }

const max_line_size = 4_096

pub const options: listener.Options = listener.Options { idle_timeout: 5m, shutdown_timeout: 4s }

pub fn handle_connection(edit connection: listener.Connection, tokens: config.Tokens) {
  claim before log_in(_, known) { identical(known, tokens) }
  claim before listener.Connection.send(_, bytes) {
    log_in returned true or bytes == "ERR denied\n"
  }

  connection.mark_idle()
  if not log_in(edit connection, tokens) { return connection.send("ERR denied\n") }
  connection.send("OK\n")

  loop {
    connection.mark_idle()  // A shutdown doesn't wait for a connection that is between requests.
    line = connection.read_line(max_line_size)
    reply = run(commands.parse(line)) catch e {
      match e {
        // The client may be speaking another protocol, so its later lines mustn't run as commands.
        Rejection(:unknown) => return connection.send("ERR unknown\n")
        Rejection(reason) => "ERR {reason.name}"
        error.Error(failure) => {
          Log.line("can't serve an adviser: {failure}")
          "ERR down"
        }
      }
    }

    connection.send("{reply}\n")
  }
}

// The protocol has no message for the end of a connection.
pub fn send_goodbye(_socket: net.Conn, _reason: listener.EndReason) {}

fn log_in(edit connection: listener.Connection, tokens: config.Tokens) -> Bool {
  claim if succeeds and result {
    any auth_throttle.verify_token_text(_, _, known) returned :valid(_) { identical(known, tokens) }
  }

  line = connection.read_line(max_line_size)
  token = line.utf8()?.strip_prefix("LOGIN ") else return false
  auth_throttle.verify_token_text(connection.socket, token, tokens) is :valid(_)
}

fn run(command: Command) -> Text {
  match command {
    :add_roof(name, layout) => {
      offered = new_key()
      key = database.change(no_caller(), (state, _) => state.add_roof(name, layout, offered))
      "OK {key}"
    }
    :correct(name, layout) => {
      database.change(no_caller(), (state, _) => state.correct_layout(name, layout))
      "OK"
    }
    :rekey(name) => {
      key = new_key()
      database.change(no_caller(), (state, _) => state.replace_key(name, key))
      "OK {key}"
    }
    :report(name, period) =>
      listing(report.lines(survey_roof(database.state(), name, period).findings()))
    :trim(name, arc, quote, period) => listing(trim(name, arc, quote, period))
  }
}

fn listing(lines: [Text]) -> Text { "OK {lines.size}\n{lines.join("\n")}" }

fn trim(name: RoofName, arc: Arc, quote: Quote, period: Period) -> List<Text> {
  claim never uses saved_state.Database.change

  // Both passes read the same version of the store, whatever arrives in between.
  claim before appraise_roof(_, version, asked, dates) {
    any survey_roof(read, roof, surveyed) returned _ {
      identical(read, version) and roof == asked and surveyed == dates
    }
  }

  snapshot = database.state()
  appraisal = appraise_roof(survey_roof(snapshot, name, period), snapshot, name, period)
  report.trim_lines(appraisal.days, appraisal.cuts_across(arc), quote)
}

// Reads one version of the store, a day at a time, while samples go on arriving.
fn survey_roof(snapshot: Frozen<State>, name: RoofName, period: Period) -> Survey {
  // The survey is only given days that were read for this roof and period, and none of them twice.
  claim before read_day(_, asked, first, last) {
    asked == name and first >= period.first and last == period.last
  }

  claim before Survey.add_day(_, day, samples) {
    last read_day returned some(stored) and stored.day == day and stored.samples == samples
  }

  claim before Survey.add_day(_, day, _) {
    every Survey.add_day(_, earlier, _) returned _ { earlier < day }
  }

  // No day is left out.
  claim before read_day(_, _, first, _) {
    (read_day never called and first == period.first)
      or (last Survey.add_day(_, day, _) returned _ and first == day + 1)
  }

  claim if succeeds {
    last read_day returned none and read_day.calls.size == Survey.add_day.calls.size + 1
  }

  var survey = Survey(snapshot.roof(name).layout.panels), next = period.first
  while read_day(snapshot, name, next, period.last) is some(found) {
    invariant next >= period.first
      and every Survey.add_day(_, earlier, _) returned _ { earlier < next }

    survey.add_day(found.day, found.samples)
    next = found.day + 1
  }

  survey
}

// Reads the survey's days again. The claims are those of `survey_roof`.
fn appraise_roof(
  take survey: Survey,
  snapshot: Frozen<State>,
  name: RoofName,
  period: Period,
) -> Appraisal {
  claim before read_day(_, asked, first, last) {
    asked == name and first >= period.first and last == period.last
  }

  claim before Appraisal.add_day(_, day, samples) {
    last read_day returned some(stored) and stored.day == day and stored.samples == samples
  }

  claim before read_day(_, _, first, _) {
    (read_day never called and first == period.first)
      or (last Appraisal.add_day(_, day, _) returned _ and first == day + 1)
  }

  claim if succeeds {
    last read_day returned none and read_day.calls.size == Appraisal.add_day.calls.size + 1
  }

  var appraisal = Appraisal(survey), next = period.first
  while read_day(snapshot, name, next, period.last) is some(found) {
    invariant next >= period.first and every earlier in appraisal.days { earlier < next }

    appraisal.add_day(found.day, found.samples)
    next = found.day + 1
  }

  appraisal
}

fn read_day(snapshot: Frozen<State>, name: RoofName, first: Day, last: Day) -> DayOfSamples? {
  claim if succeeds { snapshot.is_earliest_day(name, first, last, result) }

  store.read_state(copy snapshot, state => state.earliest_day(name, first, last))
}

fn new_key() -> GatewayKey { codec.hex(Random.bytes(16)) }
