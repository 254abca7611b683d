// Tests that nobody learns about a roof that isn't theirs.
import server/scenarios { write_bytes }
import ../main { with_server }
import ./clients { ask, key_in, now, send, send_all, two_panels }
import ./days { three_shaded_mornings, yesterday }

with scenarios

// The replies to everything that can be asked about elm without changing it, by its gateway, by a
// stranger and by the adviser.
fn replies_about_elm(key: Str, strangers_key: Str) -> List<Text> {
  [
    send(key, three_shaded_mornings()[0]),
    send(key, "elm {yesterday} 140 36 1 1"),
    send(key, "elm {now + 86_400} 140 36 1 1"),
    send(key, "elm {now} 140 36 1"),
    send(strangers_key, "elm {now} 140 36 1 1"),
    ask("ROOF elm {two_panels}"),
    ask("ROOF elm 0 90/30/400"),
    ask("REPORT elm"),
    ask("REPORT elm 2027-03-01 2027-03-09"),
    ask("TRIM elm 0 360 0.25 800"),
  ]
}

test "no reply about a roof changes with another roof's key or readings" {
  with_server(() => {
    key = key_in(ask("ROOF elm {two_panels}"))
    send_all(key, three_shaded_mornings())
    alone = replies_about_elm(key, "0".repeat(32))

    // These names are stored next to elm.
    other = each("el", "elm-", "elm0")
    _ = ask("ROOF {other} 600 180/30/400 180/30/400")
    other_key = key_in(ask("REKEY {other}"))
    times = [yesterday - 9 * 86_400, yesterday, yesterday + 900, now]
    send_all(other_key, times.map(at => "{other} {at} 140 36 1 1"))
    expect replies_about_elm(key, other_key) == alone
  })
}

test "a roof's own key doesn't open the adviser's port" {
  with_server(() => {
    key = key_in(ask("ROOF elm {two_panels}"))
    send_all(key, three_shaded_mornings())
    request = each("REPORT elm", "TRIM elm 0 360 0.25 800")
    reply = write_bytes("stranger", "LOGIN {key}\n{request}\n", 1s)
    expect reply.bytes() == "ERR denied\n" and reply.is_closed()
  })
}
