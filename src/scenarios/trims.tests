// Tests what TRIM says of the samples that were sent.
import tasks
import server/scenarios
import ../main { with_server }
import ./clients { ask, key_in, obstacles_in, send_all, two_panels }
import ./days {
  add_edged_roof, add_flat_roof, Course, day_of, edge, plain, report_on, send_days, sound,
  three_shaded_mornings, thrice,
}

with scenarios

// The sun passes just below the cells that an edge day shades.
const lower = Course { height: 50 }

fn is_deep(number: Int) -> Bool { 25 <= number <= 28 }

// A shadow covers every panel for twenty minutes.
fn deep(sun: Course = lower, output: Int = 6_000) -> List<Text> {
  day_of((_, number) => if is_deep(number) { output } else { none }, sun)
}

fn lowest_cut(request: Str = "TRIM r 0 360 0.25 800") -> Text {
  ask(request).lines().last() else panic("there's a reply")
}

fn unpriced(measured: Str, likely: Str) -> Text {
  "cut 0 measured {measured} likely {likely} saves - payback -"
}

// The whole sky's cuts after three edge days and three deep ones.
fn cuts_priced(top: Str, below: Str) -> List<Text> {
  others = List.filled_by(11, i => "cut {50 - 5 * i} measured 649.800 likely 1516.200 {below}")
  ["cut 55 measured 649.800 likely 649.800 {top}"] + others
}

fn reply_of(days: Int, cuts: [Text]) -> Text { "OK 13\ndays {days}\n{cuts.join("\n")}" }

const no_price = "saves - payback -"

test "a shadow over every panel, below an obstacle, is in its likely cost and not in the report" {
  with_server(() => {
    _ = add_edged_roof(thrice(deep()))
    report = ask("REPORT r")
    expect ask("TRIM r 0 360 0.25 800") == reply_of(6, cuts_priced(no_price, no_price))
    expect report.lines()[2].contains(" shade 649.800 ") and ask("REPORT r") == report
  })
}

test "a trim covers just its own range and period" {
  with_server(() => {
    _ = add_edged_roof(thrice(deep()))
    expect lowest_cut("TRIM r 180 185 0.25 800") == unpriced("216.600", "1083.000")
    expect lowest_cut("TRIM r 185 180 0.25 800") == unpriced("433.200", "433.200")
    expect ask("TRIM r 190 175 0.25 800") == "OK 1\ndays 6"
    expect ask("TRIM r 0 360 0.25 800 2026-01-04 2026-01-06") == "OK 1\ndays 3"
    expect ask("TRIM r 0 360 0.25 800 2026-02-01 2026-02-01") == "OK 1\ndays 0"
  })
}

test "an obstacle can straddle north, and so can a trim's range" {
  with_server(() => {
    expect obstacles_in(report_on(thrice(edge(Course { first_azimuth: 330 }))))
      == ["obstacle A lost 649.800 gain 4.9% azimuth 355-10 height 55-60 panels 1"]
    expect lowest_cut("TRIM r 355 10 0.25 800") == unpriced("649.800", "649.800")
    expect lowest_cut("TRIM r 355 360 0.25 800") == unpriced("216.600", "216.600")
    expect lowest_cut("TRIM r 0 10 0.25 800") == unpriced("433.200", "433.200")
    expect ask("TRIM r 10 355 0.25 800") == "OK 1\ndays 3"
  })
}

test "a rating that's too high hides a tree, until it's corrected" {
  with_server(() => {
    send_days(key_in(ask("ROOF r 0{" 0/0/600".repeat(4)}")), "r", thrice(edge()))
    expect ask("REPORT r").lines()[2].contains(" lost 649.800 shade 0.000 cloud 649.800 ")
    expect ask("TRIM r 0 360 0.25 800") == "OK 1\ndays 3"

    expect ask("CORRECT r 0{" 0/0/400".repeat(4)}") == "OK"
    expect ask("REPORT r").lines()[2].contains(" shade 649.800 cloud 0.000 ")
    expect lowest_cut() == unpriced("649.800", "649.800")
  })
}

test "a cell has to be dark on three bright days, and on three quarters of them" {
  with_server(() => {
    key = add_edged_roof([deep(), deep()])
    expect lowest_cut() == unpriced("649.800", "649.800")
    send_days(key, "r", [deep(), plain(lower)], first_day: 5)
    expect lowest_cut() == unpriced("649.800", "1516.200")
    send_days(key, "r", [plain(lower)], first_day: 7)
    expect lowest_cut() == unpriced("649.800", "649.800")
  })
}

test "a dip isn't counted above an obstacle, on dead panels, or with too little open sky" {
  with_server(() => {
    day = each(deep(Course { height: 60 }), deep(output: 0), copy deep()[9..28])
    _ = add_edged_roof(thrice(day))
    expect lowest_cut() == unpriced("649.800", "649.800")
  })
}

test "twelve readings under open sky are enough" {
  with_server(() => {
    _ = add_edged_roof(thrice(deep()[8..28]))
    expect lowest_cut() == unpriced("649.800", "1516.200")
  })
}

test "a dirty panel is measured against its own level" {
  with_server(() => {
    day = day_of((panel, number) => {
      output = if is_deep(number) { 6_000 } else { sound(number) }
      if panel == 4 { output * 9 / 10 } else { output }
    }, lower)

    _ = add_edged_roof(thrice(day))
    expect lowest_cut() == unpriced("649.800", "1494.540")
  })
}

test "no reading would have been more than the panel's highest" {
  with_server(() => {
    // The sun is higher during the shadow than before or after it.
    open = plain(Course { height: 45 })
    _ = add_edged_roof(thrice(open[..24] + deep()[24..28] + open[28..]))
    expect lowest_cut() == unpriced("649.800", "1518.600")
  })
}

test "a trim is only priced from 330 to 366 days" {
  with_server(() => {
    key = add_edged_roof(thrice(deep()))
    priced = cuts_priced("saves 0.16 payback 12.3", "saves 0.38 payback 5.3")
    var sent = 6
    for (more, is_priced) in [(323, false), (324, true), (360, true), (361, false)] {
      send_days(key, "r", List.filled(6 + more - sent, copy plain(lower)[..1]), first_day: sent)
      sent = 6 + more
      expect ask("TRIM r 0 360 0.25 2")
        == reply_of(sent, if is_priced { priced } else { cuts_priced(no_price, no_price) })
    }
  })
}

test "a trim only counts a day once one of its readings is compared" {
  with_server(() => {
    key = add_flat_roof()
    october = -92
    days = thrice(edge()) + List.filled(326, copy edge()[..1])
    send_days(key, "r", days + [["150 55 24000 - - -"]], first_day: october)
    top_cut = "cut 55 measured 649.800 likely 649.800"
    expect ask("TRIM r 0 360 0.25 2").lines()[1..3] == ["days 329", "{top_cut} {no_price}"]

    send_days(key, "r", [["150 55 24000 24000 - -"]], first_day: october + 329)
    priced = ask("TRIM r 0 360 0.25 2")
    expect priced.lines()[1..3] == ["days 330", "{top_cut} saves 0.16 payback 12.3"]

    send_days(key, "r", List.filled(40, ["150 55 - - - -"]), first_day: october + 330)
    expect ask("TRIM r 0 360 0.25 2") == priced
    expect ask("REPORT r").lines()[1] == "days 370 readings 2044 compared 1882"
  })
}

test "a trim that's refused leaves the connection open" {
  with_server(() => {
    _ = ask("ROOF r 0 0/0/400")
    expect ask("TRIM nobody 0 360 0.25 800") == "ERR missing"
    for fields in [
      "180 180 0.25 800",
      "182 200 0.25 800",
      "360 5 0.25 800",
      "180 0 0.25 800",
      "0 360 0 800",
      "0 360 0.2501 800",
      "0 360 0.25 1e3",
      "0 360 0.25",
      "0 360 0.25 800 2027-01-02",
    ] {
      expect ask("TRIM r {fields}\nTRIM r 0 360 0.25 800") == "ERR invalid\nOK 1\ndays 0"
    }
  })
}

test "a trim that's asked for while its roof is corrected is all from before or all from after" {
  with_server(() => {
    send_all(key_in(ask("ROOF elm {two_panels}")), three_shaded_mornings())
    requests = ["TRIM elm 0 360 0.25 800", "CORRECT elm -545 0/80/400 0/80/400"]
    before = ask(requests[0])
    replies = simulate(only: [], () => {
      tasks.map_index(3, i => ask(requests[i % 2], connection: "adviser-{i}"))
    })

    // The new offset puts a midnight in each morning, and the sun is now behind the panels.
    after = "OK 1\ndays 4"
    expect before.starts_with("OK 10\ndays 3\n") and ask(requests[0]) == after
    expect replies[1] == "OK"
      and [replies[0], replies[2]].all(reply => reply == before or reply == after)
  })
}
