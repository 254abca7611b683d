// Tests which datagrams are saved, and what a gateway is told.
import tasks
import server/scenarios { power_loss, set_disk_fault, start, wait, write_bytes }
import ../main { with_server }
import ./clients { ask, key_in, now, send, two_panels }
import ./days { add_flat_roof }

with scenarios

test "a sample can be repeated but not changed, even after a power failure" {
  with_server(() => {
    key = key_in(ask("ROOF elm {two_panels}"))
    expect send(key, "elm {now} 135 20 9000 -") == "OK {now}"

    power_loss()
    start([])
    expect send(key, "elm {now} 135 20 9001 -") == "ERR {now} conflict"
    expect send(key, "elm {now} 135 20 9001 1") == "ERR {now} conflict"
    expect send(key, "elm {now} 135 20 9000 -") == "OK {now}"
  })
}

test "two sun positions are the same if they round to the same tenths of a degree" {
  with_server(() => {
    key = add_flat_roof()
    for sun in ["0 55", "360 55", "359.96 55.04"] {
      expect send(key, "r {now} {sun} 1 2 3 4") == "OK {now}"
    }

    for sun in ["0.06 55", "0 55.06"] {
      expect send(key, "r {now} {sun} 1 2 3 4") == "ERR {now} conflict"
    }
  })
}

// Spaces between its outputs bring the datagram to a size, with its signature and the space after.
fn padded_sample(size: Int) -> Text { "r {now} 0 55 1 2 3".pad_end(size - 65 - 1) + "4" }

test "a datagram of over 1,232 bytes gets no reply" {
  with_server(() => {
    key = add_flat_roof()
    expect send(key, padded_sample(1_233)) == ""
    expect send(key, padded_sample(1_232)) == "OK {now}"
  })
}

test "a datagram without its roof's current key gets no reply, and isn't saved" {
  with_server(() => {
    old_key = key_in(ask("ROOF elm {two_panels}"))
    other_key = key_in(ask("ROOF oak {two_panels}"))
    key = key_in(ask("REKEY elm"))
    expect send(old_key, "elm {now} 135 20 1 1") == ""
    expect send(other_key, "elm {now} 135 20 1 1") == ""
    expect send(key, "ash {now} 135 20 1 1") == ""
    expect write_bytes("gateway", "OK {now}\n", 1s).bytes().is_empty()
    expect send(key, "elm {now} 135 20 2 2") == "OK {now}"
  })
}

test "a datagram isn't saved if its key is replaced while it waits for the store" {
  with_server(() => {
    old_key = key_in(ask("ROOF elm {two_panels}"))
    set_disk_fault(:slow(2s))
    replies = tasks.map_index(2, i => {
      if i == 0 { return ask("REKEY elm") }
      wait(1s)
      send(old_key, "elm {now} 135 20 1 1")
    })

    set_disk_fault(:ok)
    expect replies[1] == ""
    expect send(key_in(ask("ROOF elm {two_panels}")), "elm {now} 135 20 2 2") == "OK {now}"
  })
}

test "a gateway is told what's wrong with its sample" {
  with_server(() => {
    key = key_in(ask("ROOF elm {two_panels}"))
    expect send(key, "elm {now} 135 -5 1 1") == "ERR {now} invalid"
    expect send(key, "elm {now} 135 20 1") == "ERR {now} panels"
    expect send(key, "elm {now} 135 20 1 1 1") == "ERR {now} panels"

    two_years = 730 * 86_400
    for at in [now + 900, now - two_years] {
      expect send(key, "elm {at} 135 20 1 1") == "ERR {at} clock"
    }

    for at in [now + 600, now - two_years + 300] {
      expect send(key, "elm {at} 135 20 1 1") == "OK {at}"
    }
  })
}

test "of two different samples for one interval that arrive together, only one is saved" {
  with_server(() => {
    key = key_in(ask("ROOF elm {two_panels}"))
    replies = simulate(only: [], () => {
      tasks.map_index(2, i => send(key, "elm {now} 135 20 1 {i}", gateway: "gateway-{i}"))
    })

    expect replies.sorted() == ["ERR {now} conflict", "OK {now}"]
  })
}

test "a sample that can't be saved isn't acknowledged" {
  with_server(() => {
    key = key_in(ask("ROOF elm {two_panels}"))
    set_disk_fault(:full)
    expect send(key, "elm {now} 135 20 1 1") == "ERR {now} down"
    set_disk_fault(:ok)
    expect send(key, "elm {now} 135 20 2 2") == "OK {now}"
  })
}

test "whatever fails, an acknowledged sample is kept" {
  set_time_limit(120s)
  with_server(() => {
    key = key_in(ask("ROOF elm {two_panels}"))
    reply = simulate(() => send(key, "elm {now} 135 20 1 1"))

    rival = send(key, "elm {now} 135 20 2 2", gateway: "rival")
    expect rival == "ERR {now} conflict" or (rival == "OK {now}" and reply != "OK {now}")
  })
}
