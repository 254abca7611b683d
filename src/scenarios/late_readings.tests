// Tests datagrams that fill in a stored sample's `-`s.
import tasks
import server/scenarios { kill, move_clock, power_loss, set_disk_fault, start }
import ../main { with_server }
import ./clients { ask, key_in, obstacles_in, send, send_all, two_panels }
import ./days {
  add_edged_roof, add_flat_roof, edge, send_days, start_of, three_shaded_mornings, thrice,
  yesterday,
}

with scenarios

const at_ten = yesterday + 3_600
const accepted = "OK {at_ten}"

fn refused(word: Str) -> Text { "ERR {at_ten} {word}" }

fn send_outputs(key: Str, outputs: Str, sun: Str = "180 50", gateway: Str = "gateway") -> Text {
  send(key, "r {at_ten} {sun} {outputs}", gateway)
}

test "a late reading is reported, and its sample is then the only one that can be repeated" {
  with_server(() => {
    key = add_flat_roof()
    expect send_outputs(key, "24000 24000 24000 -") == accepted
    expect ask("REPORT r")
      .contains("\ndays 1 readings 4 compared 3\nroof produced 72.000 lost 0.000 ")

    expect send_outputs(key, "24000 24000 24000 6000") == accepted
    report = ask("REPORT r")
    expect report.contains("\ndays 1 readings 4 compared 4\nroof produced 78.000 lost 18.000 ")
    expect report.lines()[2].ends_with(" unexplained 18.000")

    expect send_outputs(key, "24000 24000 24000 6000") == accepted
    expect send_outputs(key, "24000 24000 24000 -") == refused("conflict")
    expect ask("REPORT r") == report

    if each(true, false) { kill() } else { power_loss() }
    start([])
    expect ask("REPORT r") == report
  })
}

test "an interval can be brought up to date more than once" {
  with_server(() => {
    key = add_flat_roof()
    for outputs in ["- - - -", "24000 - - -", "24000 24000 - 0", "24000 24000 24000 0"] {
      expect send_outputs(key, outputs) == accepted
    }

    report = ask("REPORT r")
    expect report.contains("\ndays 1 readings 4 compared 4\nroof produced 72.000 lost 24.000 ")
    expect report.lines()[2].contains(" fault 24.000 ")
  })
}

test "a late reading needs the same sun, the roof's key and an output for each panel" {
  with_server(() => {
    key = add_flat_roof()
    expect send_outputs(key, "24000 24000 24000 -") == accepted
    report = ask("REPORT r")

    for sun in ["181 50", "180 51"] {
      expect send_outputs(key, "24000 24000 24000 6000", sun) == refused("conflict")
    }

    expect send_outputs(add_flat_roof("other"), "24000 24000 24000 6000") == ""
    expect send_outputs(key, "24000 24000 23000 -") == refused("conflict")
    expect send_outputs(key, "24000 24000 24000 6000 6000") == refused("panels")
    expect send_outputs(key, "24000 24000 24000 1000000") == refused("invalid")
    expect ask("REPORT r") == report
    expect report.contains("\ndays 1 readings 4 compared 3\nroof produced 72.000 ")
  })
}

test "a late reading can't change or erase one that was acknowledged" {
  with_server(() => {
    key = add_flat_roof()
    expect send_outputs(key, "24000 24000 - -") == accepted
    report = ask("REPORT r")

    for outputs in ["24000 23000 24000 -", "24000 - 24000 24000", "0 0 0 0"] {
      expect send_outputs(key, outputs) == refused("conflict")
    }

    expect ask("REPORT r") == report
    expect send_outputs(key, "24000 24000 24000 24000") == accepted
  })
}

test "a sample that's over 730 days old can be repeated, but not brought up to date" {
  with_server(() => {
    key = add_flat_roof()
    expect send_outputs(key, "24000 24000 24000 -") == accepted
    report = ask("REPORT r")

    move_clock(24h * 730)
    expect send_outputs(key, "24000 24000 24000 -") == accepted
    expect send_outputs(key, "24000 24000 24000 6000") == refused("clock")
    expect send_outputs(key, "24000 24000 23000 6000") == refused("clock")
    expect send_outputs(key, "24000 24000 23000 -") == refused("conflict")
    expect send_outputs(key, "24000 24000 24000 6000", sun: "181 50") == refused("conflict")
    expect ask("REPORT r") == report
  })
}

test "of late readings that arrive together, just those that are acknowledged are kept" {
  with_server(() => {
    key = add_flat_roof()
    expect send_outputs(key, "24000 24000 - -") == accepted
    late = ["24000 24000 1000 -", "24000 24000 - 2000", "24000 24000 1000 4000"]
    replies = simulate(only: [], () => {
      tasks.map_index(3, i => send_outputs(key, late[i], gateway: "gateway-{i}"))
    })

    // The second rules out both of the others, and the third takes the first's place.
    conflict = refused("conflict")
    produced = if replies[1] == accepted { "50.000" } else { "53.000" }
    expect [
      [conflict, accepted, conflict],
      [accepted, conflict, accepted],
      [conflict, conflict, accepted],
    ].any(outcome => replies == outcome)
    expect ask("REPORT r").contains("\nroof produced {produced} ")
  })
}

test "a late reading that can't be saved isn't acknowledged, and changes nothing" {
  with_server(() => {
    key = add_flat_roof()
    expect send_outputs(key, "24000 24000 24000 -") == accepted
    report = ask("REPORT r")

    set_disk_fault(:full)
    expect send_outputs(key, "24000 24000 24000 6000") == refused("down")
    set_disk_fault(:ok)
    expect ask("REPORT r") == report
    expect send_outputs(key, "24000 24000 24000 7000") == accepted
  })
}

test "whatever fails, an acknowledged late reading is kept, and so are the earlier ones" {
  set_time_limit(120s)
  with_server(() => {
    key = add_flat_roof()
    expect send_outputs(key, "24000 24000 24000 -") == accepted
    reply = simulate(() => send_outputs(key, "24000 24000 24000 6000"))

    report = ask("REPORT r")
    expect report.contains(" compared 4\nroof produced 78.000 ")
      or (report.contains(" compared 3\nroof produced 72.000 ") and reply != accepted)
  })
}

test "a trim that's asked for as a late reading arrives is all from before or all from after" {
  with_server(() => {
    key = key_in(ask("ROOF elm {two_panels}"))
    mornings = three_shaded_mornings()
    send_all(key, mornings[..8] + [mornings[8].replace(" 7000", " -")])
    request = "TRIM elm 0 360 0.25 800"
    replies = simulate(only: [], () => {
      tasks.map_index(3, i => if i == 1 {
        send(key, mornings[8])
      } else {
        ask(request, "adviser-{i}")
      })
    })

    after = ask(request)
    expect replies[1] == "OK {yesterday + 600}" and after.contains("\ncut 40 measured 90.000 ")
    expect [replies[0], replies[2]].all(reply => reply == "OK 1\ndays 3" or reply == after)
  })
}

// Three edge days, with `-` in place of each shaded reading.
fn edges_unread() -> List<List<Text>> { thrice(edge().map(text => text.replace(" 6000 ", " - "))) }

test "late readings show an obstacle, just as if they had come on time" {
  with_server(() => {
    key = add_flat_roof()
    send_days(key, "r", edges_unread())
    before = ask("REPORT r")
    expect before.lines()[1] == "days 3 readings 576 compared 540"
      and obstacles_in(before).is_empty()

    for day in 0..3 {
      for at in 20..32 {
        time = start_of(day) + at * 300
        expect send(key, "r {time} {edge()[at]}") == "OK {time}"
      }
    }

    (report, cuts) = (ask("REPORT r"), ask("TRIM r 0 360 0.25 800"))
    expect report.lines()[1] == "days 3 readings 576 compared 576"
    expect obstacles_in(report)
      == ["obstacle A lost 649.800 gain 4.9% azimuth 175-190 height 55-60 panels 1"]
    expect cuts.lines()[2] == "cut 55 measured 649.800 likely 649.800 saves - payback -"

    _ = add_edged_roof([], roof: "prompt")
    expect ask("REPORT prompt") == report and ask("TRIM prompt 0 360 0.25 800") == cuts
  })
}
