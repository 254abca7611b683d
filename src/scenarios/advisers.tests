// Tests an adviser's connection, and the commands that add or change a roof.
import tasks
import server/scenarios { checkpoint, power_loss, send_sigterm, start, wait, write_bytes }
import ../main { token, with_server }
import ./clients { ask, key_in, two_panels }

with scenarios

test "nothing runs before the adviser has logged in" {
  with_server(() => {
    first_line = each("LOGIN a-token-for-a-stranger", "LOGIN ", "ROOF elm {two_panels}")
    reply = write_bytes("stranger", "{first_line}\nROOF elm {two_panels}\n", 1s)
    expect reply.bytes() == "ERR denied\n" and reply.is_closed()
    expect ask("REKEY elm") == "ERR missing"
  })
}

test "a line that isn't a command closes the connection" {
  with_server(() => {
    expect ask("HELLO\nROOF elm {two_panels}") == "ERR unknown"
    expect ask("REKEY elm") == "ERR missing"
  })
}

test "an adviser's lines may end in CR LF, and the replies still end in LF" {
  with_server(() => {
    reply = write_bytes("adviser", "LOGIN {token}\r\nREKEY nobody\r\n", 1s)
    expect reply.bytes() == "OK\nERR missing\n"
  })
}

// Logs in on the connection named "adviser", and leaves it open.
fn log_in() {
  expect write_bytes("adviser", "LOGIN {token}\n", 1s).bytes() == "OK\n"
}

test "a line of over 4,096 bytes closes the connection, with no reply" {
  with_server(() => {
    log_in()
    longest = write_bytes("adviser", "{"REKEY nobody".pad_end(4_096)}\n", 1s)
    expect longest.bytes() == "ERR missing\n" and not longest.is_closed()

    too_long = write_bytes("adviser", "{"REKEY nobody".pad_end(4_097)}\n", 1s)
    expect too_long.bytes().is_empty() and too_long.is_closed()
  })
}

test "a connection is closed after five idle minutes, with no message" {
  with_server(() => {
    log_in()
    wait(290s)
    expect write_bytes("adviser", "REKEY nobody\n", 1s).bytes() == "ERR missing\n"

    wait(5m)
    heard = write_bytes("adviser", "", 1s)
    expect heard.bytes().is_empty() and heard.is_closed()
  })
}

test "a roof keeps its key through a power failure, until the key is replaced" {
  with_server(() => {
    key = key_in(ask("ROOF elm {two_panels}"))
    expect key_in(ask("ROOF oak {two_panels}")) != key

    power_loss()
    start([])
    expect key_in(ask("ROOF elm {two_panels}")) == key

    replacement = key_in(ask("REKEY elm"))
    expect replacement != key and key_in(ask("ROOF elm {two_panels}")) == replacement
  })
}

test "a layout can be corrected, apart from its number of panels" {
  with_server(() => {
    key = key_in(ask("ROOF elm 0 180/30/40"))
    expect ask("ROOF elm 0 180/30/400") == "ERR exists"
    expect ask("CORRECT elm {two_panels}") == "ERR panels"
    expect ask("CORRECT oak {two_panels}") == "ERR missing"
    expect ask("CORRECT elm 0 180/30/400") == "OK"
    expect key_in(ask("ROOF elm 0 180/30/400")) == key
  })
}

test "when two different roofs ask for one name at once, only one gets it" {
  with_server(() => {
    replies = simulate(only: [], () => {
      tasks.map_index(2, i => ask("ROOF elm {i} 180/30/400", connection: "adviser-{i}"))
    })

    expect replies.count(reply => reply.starts_with("OK ")) == 1 and replies.has("ERR exists")
  })
}

test "a shutdown doesn't wait for an idle adviser" {
  with_server(() => {
    log_in()
    since = checkpoint()
    send_sigterm()
    expect since.exit_codes() == [0] and checkpoint().at - since.at < 1000
  })
}
