// These tests run the real main on a simulated network, disk and clock.
import codec
import sha256
import tasks
import server/scenarios {
  checkpoint, kill, move_clock, power_loss, send_sigterm, set_disk_fault, start, udp_connect_to,
  wait, write_bytes,
}

with scenarios

const token = "a-token-for-the-adviser"
const now = 1_803_891_600  // Every scenario begins at 2027-03-01 09:00 UTC.
const two_panels = "0 180/30/400 180/30/400"

fn with_server(scenario: fn()) {
  scenarios.run(
    main,
    settings: [
      "--gateways",
      "127.0.0.1:8091",
      "--advisers",
      "127.0.0.1:8090",
      "ADVISER_TOKEN={token}",
    ],
    scenario,
  )
}

// Logs in on a new connection, sends one request and returns its reply.
fn ask(request: Str, connection: Str = "adviser") -> Text {
  reply = write_bytes(connection, "LOGIN {token}\n{request}\n", 10s).bytes().utf8_lossy()
  scenarios.close(connection)
  reply.trim_prefix("OK\n").trim_end()
}

// Returns the key in a reply to ROOF or REKEY.
fn key_in(reply: Str) -> Text {
  key = reply.strip_prefix("OK ") else panic("the reply is {reply}")
  expect key.size == 32
  key
}

// Signs a datagram and sends it. Returns the reply, which is empty if there wasn't one.
fn send(key: Str, text: Str, gateway: Str = "gateway") -> Text {
  udp_connect_to(gateway, 8091)
  datagram = "{codec.hex(sha256.hmac_bytes(key, text))} {text}"
  write_bytes(gateway, datagram, 10s).bytes().utf8_lossy().trim_end()
}

// ## Advisers

test "nothing runs before the adviser has logged in" {
  with_server(() => {
    first_line = each("LOGIN a-token-for-a-stranger", "LOGIN ", "ROOF elm {two_panels}")
    reply = write_bytes("stranger", "{first_line}\nROOF elm {two_panels}\n", 1s)
    expect reply.bytes() == "ERR denied\n" and reply.is_closed()
    expect ask("REKEY elm") == "ERR missing"
  })
}

test "a line that isn't a command closes the connection" {
  with_server(() => {
    expect ask("HELLO\nROOF elm {two_panels}") == "ERR unknown"
    expect ask("REKEY elm") == "ERR missing"
  })
}

test "a roof keeps its key through a power failure, until the key is replaced" {
  with_server(() => {
    key = key_in(ask("ROOF elm {two_panels}"))
    expect key_in(ask("ROOF oak {two_panels}")) != key

    power_loss()
    start([])
    expect key_in(ask("ROOF elm {two_panels}")) == key

    replacement = key_in(ask("REKEY elm"))
    expect replacement != key and key_in(ask("ROOF elm {two_panels}")) == replacement
  })
}

test "a layout can be corrected, apart from its number of panels" {
  with_server(() => {
    key = key_in(ask("ROOF elm 0 180/30/40"))
    expect ask("ROOF elm 0 180/30/400") == "ERR exists"
    expect ask("CORRECT elm {two_panels}") == "ERR panels"
    expect ask("CORRECT oak {two_panels}") == "ERR missing"
    expect ask("CORRECT elm 0 180/30/400") == "OK"
    expect key_in(ask("ROOF elm 0 180/30/400")) == key
  })
}

test "when two different roofs ask for one name at once, only one gets it" {
  with_server(() => {
    replies = simulate(only: [], () => {
      tasks.map_index(2, i => ask("ROOF elm {i} 180/30/400", connection: "adviser-{i}"))
    })

    expect replies.count(reply => reply.starts_with("OK ")) == 1 and replies.has("ERR exists")
  })
}

test "a shutdown doesn't wait for an idle adviser" {
  with_server(() => {
    expect write_bytes("adviser", "LOGIN {token}\n", 1s).bytes() == "OK\n"
    since = checkpoint()
    send_sigterm()
    expect since.exit_codes() == [0] and checkpoint().at - since.at < 1000
  })
}

// ## Gateways

test "a sample can be repeated but not changed, even after a power failure" {
  with_server(() => {
    key = key_in(ask("ROOF elm {two_panels}"))
    expect send(key, "elm {now} 135 20 9000 -") == "OK {now}"

    power_loss()
    start([])
    expect send(key, "elm {now} 135 20 9001 -") == "ERR {now} conflict"
    expect send(key, "elm {now} 135 20 9001 1") == "ERR {now} conflict"
    expect send(key, "elm {now} 135 20 9000 -") == "OK {now}"
  })
}

test "a datagram without its roof's current key gets no reply, and isn't saved" {
  with_server(() => {
    old_key = key_in(ask("ROOF elm {two_panels}"))
    other_key = key_in(ask("ROOF oak {two_panels}"))
    key = key_in(ask("REKEY elm"))
    expect send(old_key, "elm {now} 135 20 1 1") == ""
    expect send(other_key, "elm {now} 135 20 1 1") == ""
    expect send(key, "ash {now} 135 20 1 1") == ""
    expect write_bytes("gateway", "OK {now}\n", 1s).bytes().is_empty()
    expect send(key, "elm {now} 135 20 2 2") == "OK {now}"
  })
}

test "a datagram isn't saved if its key is replaced while it waits for the store" {
  with_server(() => {
    old_key = key_in(ask("ROOF elm {two_panels}"))
    set_disk_fault(:slow(2s))
    replies = tasks.map_index(2, i => {
      if i == 0 { return ask("REKEY elm") }
      wait(1s)
      send(old_key, "elm {now} 135 20 1 1")
    })

    set_disk_fault(:ok)
    expect replies[1] == ""
    expect send(key_in(ask("ROOF elm {two_panels}")), "elm {now} 135 20 2 2") == "OK {now}"
  })
}

test "a gateway is told what's wrong with its sample" {
  with_server(() => {
    key = key_in(ask("ROOF elm {two_panels}"))
    expect send(key, "elm {now} 135 -5 1 1") == "ERR {now} invalid"
    expect send(key, "elm {now} 135 20 1") == "ERR {now} panels"
    expect send(key, "elm {now} 135 20 1 1 1") == "ERR {now} panels"

    two_years = 730 * 86_400
    for at in [now + 900, now - two_years] {
      expect send(key, "elm {at} 135 20 1 1") == "ERR {at} clock"
    }

    for at in [now + 600, now - two_years + 300] {
      expect send(key, "elm {at} 135 20 1 1") == "OK {at}"
    }
  })
}

test "of two different samples for one interval that arrive together, only one is saved" {
  with_server(() => {
    key = key_in(ask("ROOF elm {two_panels}"))
    replies = simulate(only: [], () => {
      tasks.map_index(2, i => send(key, "elm {now} 135 20 1 {i}", gateway: "gateway-{i}"))
    })

    expect replies.sorted() == ["ERR {now} conflict", "OK {now}"]
  })
}

test "a sample that can't be saved isn't acknowledged" {
  with_server(() => {
    key = key_in(ask("ROOF elm {two_panels}"))
    set_disk_fault(:full)
    expect send(key, "elm {now} 135 20 1 1") == "ERR {now} down"
    set_disk_fault(:ok)
    expect send(key, "elm {now} 135 20 2 2") == "OK {now}"
  })
}

test "whatever fails, an acknowledged sample is kept" {
  set_time_limit(120s)
  with_server(() => {
    key = key_in(ask("ROOF elm {two_panels}"))
    reply = simulate(() => send(key, "elm {now} 135 20 1 1"))

    rival = send(key, "elm {now} 135 20 2 2", gateway: "rival")
    expect rival == "ERR {now} conflict" or (rival == "OK {now}" and reply != "OK {now}")
  })
}

// ## Reports

const yesterday = now - 86_400

// A morning in which the second panel loses 15 Wh to a shadow, in each of two samples.
fn shaded_morning(start: Int) -> List<Text> {
  [
    "elm {start} 140 36 20000 20000",
    "elm {start + 300} 151 41 22000 7000",
    "elm {start + 600} 152 42 22000 7000",
  ]
}

fn send_all(key: Str, datagrams: [Text]) {
  for datagram in datagrams { expect send(key, datagram).starts_with("OK ") }
}

fn obstacles_in(report: Str) -> List<Str> {
  report.lines().filter(line => line.starts_with("obstacle "))
}

fn three_shaded_mornings() -> List<Text> {
  [2, 1, 0].flat_map(days_ago => shaded_morning(yesterday - days_ago * 86_400))
}

test "a shadow is reported once it has been seen on a third day" {
  with_server(() => {
    key = key_in(ask("ROOF elm {two_panels}"))
    send_all(key, three_shaded_mornings()[..6])
    expect obstacles_in(ask("REPORT elm")).is_empty()

    send_all(key, three_shaded_mornings()[6..])
    expect ask("REPORT elm").lines().first_items(4).join("\n") == """
      OK 15
      days 3 readings 18 compared 18
      roof produced 294.000 lost 90.000 shade 90.000 cloud 0.000 dirt 0.000 fault 0.000 unexplained 0.000
      obstacle A lost 90.000 gain 30.6% azimuth 150-155 height 40-45 panels 2
      """
  })
}

test "samples that come late, backwards, twice and all at once give the same report" {
  with_server(() => {
    send_all(key_in(ask("ROOF elm {two_panels}")), three_shaded_mornings())
    expected = ask("REPORT elm")

    key = key_in(ask("ROOF elm-2 {two_panels}"))
    datagrams = three_shaded_mornings().reversed().map(text => text.replace("elm", "elm-2"))
    _ = tasks.map_index(18, i => send(key, datagrams[i % 9], gateway: "gateway-{i}"))
    power_loss()
    start([])
    expect ask("REPORT elm-2") == expected and ask("REPORT elm") == expected
  })
}

test "days and periods go by the roof's own midnight" {
  with_server(() => {
    // Ten hours ahead of UTC, 2027-02-28 begins at 14:00 UTC the day before.
    midnight = yesterday - 19 * 3_600
    key = key_in(ask("ROOF elm 600 180/30/400 180/30/400"))
    times = [midnight - 300, midnight, midnight + 86_100, midnight + 86_400]
    send_all(key, times.map(at => "elm {at} 180 45 1 1"))

    coverage_of = [
      "",
      "2027-02-28 2027-02-28",
      "2027-02-27 2027-02-27",
      "2027-03-02 2027-03-09",
    ].map(period => copy ask("REPORT elm {period}").lines()[1])
    expect coverage_of == [
      "days 3 readings 8 compared 8",
      "days 1 readings 4 compared 4",
      "days 1 readings 2 compared 2",
      "days 0 readings 0 compared 0",
    ]
    expect ask("REPORT oak") == "ERR missing"
  })
}

test "correcting a layout corrects the days that are past" {
  with_server(() => {
    send_all(key_in(ask("ROOF elm {two_panels}")), three_shaded_mornings())
    expect ask("CORRECT elm 0 180/30/400 270/30/400") == "OK"
    expect ask("REPORT elm").contains("readings 18 compared 0\nroof produced 0.000 lost 0.000 ")
  })
}

// ## Whole days

// How the sun crosses a day, in degrees. It stays at one height, and moves on by 5 at a time.
data Course {
  samples: Size = 48,
  height: Int = 55,
  first_azimuth: Int = 150,
  samples_per_azimuth: Int = 4,
}

fn in_turn(number: Int, odd: Int, even: Int) -> Int {
  if number % 2 == 1 { odd } else { even }
}

// What a panel reads when nothing is wrong. It varies, or its sensor would be stuck.
fn sound(number: Int) -> Int { in_turn(number, 24_000, 24_100) }

// Returns what follows TIME in each of a day's datagrams. `output` is given a panel's number and a
// sample's, which both count from 1. Where it gives none, the reading is sound.
fn day_of(output: fn(Int, Int) -> Int?, sun: Course = Course {}, panels: Size = 4) -> List<Text> {
  List.filled_by(sun.samples, at => {
    azimuth = (sun.first_azimuth + at / sun.samples_per_azimuth * 5) % 360
    outputs =
      List.filled_by(panels, position => "{output(position + 1, at + 1) else sound(at + 1)}")
    "{azimuth} {sun.height} {outputs.join(" ")}"
  })
}

fn plain(sun: Course = Course {}) -> List<Text> { day_of((_, _) => none, sun) }

// The edge of a tree's shadow covers the first panel for an hour.
fn edge(sun: Course = Course {}, output: Int = 6_000) -> List<Text> {
  day_of((panel, number) => if panel == 1 and 21 <= number <= 32 { output } else { none }, sun)
}

fn thrice(day: [Text]) -> List<List<Text>> { List.filled(3, copy day) }

const first_morning = 1_767_261_600  // 2026-01-01 10:00 UTC

fn send_days(key: Str, roof: Str, days: [List<Text>], first_day: Int = 0) {
  for day, samples in days {
    start = first_morning + (first_day + day) * 86_400
    send_all(key, List.filled_by(samples.size, at => "{roof} {start + at * 300} {samples[at]}"))
  }
}

fn add_flat_roof(roof: Str = "r", panels: Size = 4) -> Text {
  key_in(ask("ROOF {roof} 0{" 0/0/400".repeat(panels)}"))
}

// Adds the roof r, sends it the days and returns its report.
fn report_on(days: [List<Text>], panels: Size = 4) -> Text {
  send_days(add_flat_roof("r", panels), "r", days)
  ask("REPORT r")
}

// ## Bad sensors

fn sensors_in(report: Str) -> List<Str> {
  report.lines().filter(line => line.starts_with("sensor "))
}

test "a report names each stuck sensor, with its days in the period" {
  with_server(() => {
    report = report_on([
      day_of((panel, _) => if panel == 4 { 20_000 } else { none }),
      day_of((panel, _) => if panel % 2 == 0 { 20_000 } else { none }),
    ])
    expect sensors_in(report) == ["sensor 2 days 1", "sensor 4 days 2"]
    expect sensors_in(ask("REPORT r 2026-01-01 2026-01-01")) == ["sensor 4 days 1"]
  })
}

// The first panel reads two outputs in turn, up to the sample numbered `last`.
fn day_with_first(odd: Int, even: Int, last: Int = 48, panels: Size = 4) -> List<Text> {
  day_of(
    (panel, number) => if panel == 1 and number <= last {
      in_turn(number, odd, even)
    } else {
      none
    },
    panels: panels,
  )
}

test "a sensor that reads high is left out and named, until its rating is corrected" {
  with_server(() => {
    report = report_on([day_with_first(38_400, 38_560)])
    expect report.contains("\ndays 1 readings 192 compared 144\nroof produced 3463.200 lost 0.000 ")
    expect report.lines()[6].starts_with("panel 4 ") and report.lines()[7] == "sensor 1 days 1"

    expect ask("CORRECT r 0 0/0/640 0/0/400 0/0/400 0/0/400") == "OK"
    corrected = ask("REPORT r")
    expect corrected.contains(" compared 192\nroof produced 5310.240 lost 0.000 ")
    expect sensors_in(corrected).is_empty()
  })
}

test "a sensor that's just 25% ahead isn't high" {
  with_server(() => {
    report = report_on([day_with_first(30_000, 30_125)])
    expect sensors_in(report).is_empty() and report.contains("roof produced 4906.200 lost 0.000 ")
  })
}

test "a sensor that's any further ahead is high" {
  with_server(() => {
    expect sensors_in(report_on([day_with_first(30_001, 30_126)])) == ["sensor 1 days 1"]
  })
}

test "a sensor is only high on a day when it's ahead in 36 samples" {
  with_server(() => {
    report = report_on([35, 36].map(last => day_with_first(38_400, 38_560, last)))
    expect sensors_in(report) == ["sensor 1 days 1"]
    expect sensors_in(ask("REPORT r 2026-01-01 2026-01-01")).is_empty()
  })
}

test "the last panel in the sun isn't a bad sensor" {
  with_server(() => {
    day = day_of((panel, number) => {
      if panel > 1 and 21 <= number <= 28 { in_turn(number, 7_200, 7_230) } else { none }
    })

    report = report_on(thrice(day))
    [tree] = obstacles_in(report)[..] else panic("there's one obstacle")
    expect tree.starts_with("obstacle A lost 1212.120 ") and tree.ends_with(" panels 2,3,4")
    expect sensors_in(report).is_empty()
  })
}

test "the last working panel isn't a bad sensor" {
  with_server(() => {
    report = report_on([day_of((panel, _) => if panel > 1 { 1 } else { none })])
    expect report.lines()[2].contains(" fault 3463.056 ") and sensors_in(report).is_empty()
  })
}

test "among three panels, a sensor that reads high is taken at its word" {
  with_server(() => {
    report = report_on([day_with_first(38_400, 38_560, panels: 3)], panels: 3)
    expect report.lines()[2].contains(" fault 1385.280 ") and sensors_in(report).is_empty()
  })
}

// An hour in which the sun sinks from `height` tenths of a degree, and all but the first panel
// fade.
fn dusk(height: Int, odd: Int, even: Int) -> List<Text> {
  List.filled_by(12, at => {
    (sinking, fading) = (height - 10 * at, 6_000 - 500 * at)
    "240 {sinking / 10}.{sinking % 10} {in_turn(at + 1, odd, even)} {fading} {fading} {fading}"
  })
}

test "a sensor that holds within 1% as the sun sets is left out and named" {
  with_server(() => {
    report = report_on([dusk(159, 20_000, 20_200)])
    expect report.contains("roof produced 117.000 lost 0.000 ")
    expect sensors_in(report) == ["sensor 1 days 1"]
  })
}

test "a sensor isn't frozen if it varies more, or the sun stays 5 degrees high" {
  with_server(() => {
    (height, even) = each((159, 20_201), (160, 20_200))
    expect sensors_in(report_on([dusk(height, 20_000, even)])).is_empty()
  })
}

// ## Trimming

// The sun passes just below the cells that an edge day shades.
const lower = Course { height: 50 }

fn is_deep(number: Int) -> Bool { 25 <= number <= 28 }

// A shadow covers every panel for twenty minutes.
fn deep(sun: Course = lower, output: Int = 6_000) -> List<Text> {
  day_of((_, number) => if is_deep(number) { output } else { none }, sun)
}

// Adds a roof that has three edge days and then these, and returns its key.
fn add_edged_roof(days: [List<Text>], roof: Str = "r") -> Text {
  key = add_flat_roof(roof)
  send_days(key, roof, thrice(edge()) + days)
  key
}

fn lowest_cut(request: Str = "TRIM r 0 360 0.25 800") -> Text {
  ask(request).lines().last() else panic("there's a reply")
}

fn unpriced(measured: Str, likely: Str) -> Text {
  "cut 0 measured {measured} likely {likely} saves - payback -"
}

// The whole sky's cuts after three edge days and three deep ones.
fn cuts_priced(top: Str, below: Str) -> List<Text> {
  others = List.filled_by(11, i => "cut {50 - 5 * i} measured 649.800 likely 1516.200 {below}")
  ["cut 55 measured 649.800 likely 649.800 {top}"] + others
}

fn reply_of(days: Int, cuts: [Text]) -> Text { "OK 13\ndays {days}\n{cuts.join("\n")}" }

const no_price = "saves - payback -"

test "a shadow over every panel, below an obstacle, is in its likely cost and not in the report" {
  with_server(() => {
    _ = add_edged_roof(thrice(deep()))
    report = ask("REPORT r")
    expect ask("TRIM r 0 360 0.25 800") == reply_of(6, cuts_priced(no_price, no_price))
    expect report.lines()[2].contains(" shade 649.800 ") and ask("REPORT r") == report
  })
}

test "a trim covers just its own range and period" {
  with_server(() => {
    _ = add_edged_roof(thrice(deep()))
    expect lowest_cut("TRIM r 180 185 0.25 800") == unpriced("216.600", "1083.000")
    expect lowest_cut("TRIM r 185 180 0.25 800") == unpriced("433.200", "433.200")
    expect ask("TRIM r 190 175 0.25 800") == "OK 1\ndays 6"
    expect ask("TRIM r 0 360 0.25 800 2026-01-04 2026-01-06") == "OK 1\ndays 3"
    expect ask("TRIM r 0 360 0.25 800 2026-02-01 2026-02-01") == "OK 1\ndays 0"
  })
}

test "a cell has to be dark on three bright days, and on three quarters of them" {
  with_server(() => {
    key = add_edged_roof([deep(), deep()])
    expect lowest_cut() == unpriced("649.800", "649.800")
    send_days(key, "r", [deep(), plain(lower)], first_day: 5)
    expect lowest_cut() == unpriced("649.800", "1516.200")
    send_days(key, "r", [plain(lower)], first_day: 7)
    expect lowest_cut() == unpriced("649.800", "649.800")
  })
}

test "a dip isn't counted above an obstacle, on dead panels, or with too little open sky" {
  with_server(() => {
    day = each(deep(Course { height: 60 }), deep(output: 0), copy deep()[9..28])
    _ = add_edged_roof(thrice(day))
    expect lowest_cut() == unpriced("649.800", "649.800")
  })
}

test "twelve readings under open sky are enough" {
  with_server(() => {
    _ = add_edged_roof(thrice(deep()[8..28]))
    expect lowest_cut() == unpriced("649.800", "1516.200")
  })
}

test "a dirty panel is measured against its own level" {
  with_server(() => {
    day = day_of((panel, number) => {
      output = if is_deep(number) { 6_000 } else { sound(number) }
      if panel == 4 { output * 9 / 10 } else { output }
    }, lower)

    _ = add_edged_roof(thrice(day))
    expect lowest_cut() == unpriced("649.800", "1494.540")
  })
}

test "no reading would have been more than the panel's highest" {
  with_server(() => {
    // The sun is higher during the shadow than before or after it.
    open = plain(Course { height: 45 })
    _ = add_edged_roof(thrice(open[..24] + deep()[24..28] + open[28..]))
    expect lowest_cut() == unpriced("649.800", "1518.600")
  })
}

test "a trim is only priced from 330 to 366 days" {
  with_server(() => {
    key = add_edged_roof(thrice(deep()))
    priced = cuts_priced("saves 0.16 payback 12.3", "saves 0.38 payback 5.3")
    var sent = 6
    for (more, is_priced) in [(323, false), (324, true), (360, true), (361, false)] {
      send_days(key, "r", List.filled(6 + more - sent, copy plain(lower)[..1]), first_day: sent)
      sent = 6 + more
      expect ask("TRIM r 0 360 0.25 2")
        == reply_of(sent, if is_priced { priced } else { cuts_priced(no_price, no_price) })
    }
  })
}

test "a trim only counts a day once one of its readings is compared" {
  with_server(() => {
    key = add_flat_roof()
    october = -92
    days = thrice(edge()) + List.filled(326, copy edge()[..1])
    send_days(key, "r", days + [["150 55 24000 - - -"]], first_day: october)
    top_cut = "cut 55 measured 649.800 likely 649.800"
    expect ask("TRIM r 0 360 0.25 2").lines()[1..3] == ["days 329", "{top_cut} {no_price}"]

    send_days(key, "r", [["150 55 24000 24000 - -"]], first_day: october + 329)
    priced = ask("TRIM r 0 360 0.25 2")
    expect priced.lines()[1..3] == ["days 330", "{top_cut} saves 0.16 payback 12.3"]

    send_days(key, "r", List.filled(40, ["150 55 - - - -"]), first_day: october + 330)
    expect ask("TRIM r 0 360 0.25 2") == priced
    expect ask("REPORT r").lines()[1] == "days 370 readings 2044 compared 1882"
  })
}

test "a trim that's refused leaves the connection open" {
  with_server(() => {
    _ = ask("ROOF r 0 0/0/400")
    expect ask("TRIM nobody 0 360 0.25 800") == "ERR missing"
    for fields in [
      "180 180 0.25 800",
      "182 200 0.25 800",
      "360 5 0.25 800",
      "180 0 0.25 800",
      "0 360 0 800",
      "0 360 0.2501 800",
      "0 360 0.25 1e3",
      "0 360 0.25",
      "0 360 0.25 800 2027-01-02",
    ] {
      expect ask("TRIM r {fields}\nTRIM r 0 360 0.25 800") == "ERR invalid\nOK 1\ndays 0"
    }
  })
}

test "a trim that's asked for while its roof is corrected is all from before or all from after" {
  with_server(() => {
    send_all(key_in(ask("ROOF elm {two_panels}")), three_shaded_mornings())
    requests = ["TRIM elm 0 360 0.25 800", "CORRECT elm -545 0/80/400 0/80/400"]
    before = ask(requests[0])
    replies = simulate(only: [], () => {
      tasks.map_index(3, i => ask(requests[i % 2], connection: "adviser-{i}"))
    })

    // The new offset puts a midnight in each morning, and the sun is now behind the panels.
    after = "OK 1\ndays 4"
    expect before.starts_with("OK 10\ndays 3\n") and ask(requests[0]) == after
    expect replies[1] == "OK"
      and [replies[0], replies[2]].all(reply => reply == before or reply == after)
  })
}

// ## Late readings

const at_ten = yesterday + 3_600
const accepted = "OK {at_ten}"

fn refused(word: Str) -> Text { "ERR {at_ten} {word}" }

fn send_outputs(key: Str, outputs: Str, sun: Str = "180 50", gateway: Str = "gateway") -> Text {
  send(key, "r {at_ten} {sun} {outputs}", gateway)
}

test "a late reading is reported, and its sample is then the only one that can be repeated" {
  with_server(() => {
    key = add_flat_roof()
    expect send_outputs(key, "24000 24000 24000 -") == accepted
    expect ask("REPORT r")
      .contains("\ndays 1 readings 4 compared 3\nroof produced 72.000 lost 0.000 ")

    expect send_outputs(key, "24000 24000 24000 6000") == accepted
    report = ask("REPORT r")
    expect report.contains("\ndays 1 readings 4 compared 4\nroof produced 78.000 lost 18.000 ")
    expect report.lines()[2].ends_with(" unexplained 18.000")

    expect send_outputs(key, "24000 24000 24000 6000") == accepted
    expect send_outputs(key, "24000 24000 24000 -") == refused("conflict")
    expect ask("REPORT r") == report

    if each(true, false) { kill() } else { power_loss() }
    start([])
    expect ask("REPORT r") == report
  })
}

test "an interval can be brought up to date more than once" {
  with_server(() => {
    key = add_flat_roof()
    for outputs in ["- - - -", "24000 - - -", "24000 24000 - 0", "24000 24000 24000 0"] {
      expect send_outputs(key, outputs) == accepted
    }

    report = ask("REPORT r")
    expect report.contains("\ndays 1 readings 4 compared 4\nroof produced 72.000 lost 24.000 ")
    expect report.lines()[2].contains(" fault 24.000 ")
  })
}

test "a late reading needs the same sun, the roof's key and an output for each panel" {
  with_server(() => {
    key = add_flat_roof()
    expect send_outputs(key, "24000 24000 24000 -") == accepted
    report = ask("REPORT r")

    for sun in ["181 50", "180 51"] {
      expect send_outputs(key, "24000 24000 24000 6000", sun) == refused("conflict")
    }

    expect send_outputs(add_flat_roof("other"), "24000 24000 24000 6000") == ""
    expect send_outputs(key, "24000 24000 23000 -") == refused("conflict")
    expect send_outputs(key, "24000 24000 24000 6000 6000") == refused("panels")
    expect send_outputs(key, "24000 24000 24000 1000000") == refused("invalid")
    expect ask("REPORT r") == report
    expect report.contains("\ndays 1 readings 4 compared 3\nroof produced 72.000 ")
  })
}

test "a late reading can't change or erase one that was acknowledged" {
  with_server(() => {
    key = add_flat_roof()
    expect send_outputs(key, "24000 24000 - -") == accepted
    report = ask("REPORT r")

    for outputs in ["24000 23000 24000 -", "24000 - 24000 24000", "0 0 0 0"] {
      expect send_outputs(key, outputs) == refused("conflict")
    }

    expect ask("REPORT r") == report
    expect send_outputs(key, "24000 24000 24000 24000") == accepted
  })
}

test "a sample that's over 730 days old can be repeated, but not brought up to date" {
  with_server(() => {
    key = add_flat_roof()
    expect send_outputs(key, "24000 24000 24000 -") == accepted
    report = ask("REPORT r")

    move_clock(24h * 730)
    expect send_outputs(key, "24000 24000 24000 -") == accepted
    expect send_outputs(key, "24000 24000 24000 6000") == refused("clock")
    expect send_outputs(key, "24000 24000 23000 6000") == refused("clock")
    expect send_outputs(key, "24000 24000 23000 -") == refused("conflict")
    expect send_outputs(key, "24000 24000 24000 6000", sun: "181 50") == refused("conflict")
    expect ask("REPORT r") == report
  })
}

test "of late readings that arrive together, just those that are acknowledged are kept" {
  with_server(() => {
    key = add_flat_roof()
    expect send_outputs(key, "24000 24000 - -") == accepted
    late = ["24000 24000 1000 -", "24000 24000 - 2000", "24000 24000 1000 4000"]
    replies = simulate(only: [], () => {
      tasks.map_index(3, i => send_outputs(key, late[i], gateway: "gateway-{i}"))
    })

    // The second rules out both of the others, and the third takes the first's place.
    conflict = refused("conflict")
    produced = if replies[1] == accepted { "50.000" } else { "53.000" }
    expect [
      [conflict, accepted, conflict],
      [accepted, conflict, accepted],
      [conflict, conflict, accepted],
    ].any(outcome => replies == outcome)
    expect ask("REPORT r").contains("\nroof produced {produced} ")
  })
}

test "a late reading that can't be saved isn't acknowledged, and changes nothing" {
  with_server(() => {
    key = add_flat_roof()
    expect send_outputs(key, "24000 24000 24000 -") == accepted
    report = ask("REPORT r")

    set_disk_fault(:full)
    expect send_outputs(key, "24000 24000 24000 6000") == refused("down")
    set_disk_fault(:ok)
    expect ask("REPORT r") == report
    expect send_outputs(key, "24000 24000 24000 7000") == accepted
  })
}

test "whatever fails, an acknowledged late reading is kept, and so are the earlier ones" {
  set_time_limit(120s)
  with_server(() => {
    key = add_flat_roof()
    expect send_outputs(key, "24000 24000 24000 -") == accepted
    reply = simulate(() => send_outputs(key, "24000 24000 24000 6000"))

    report = ask("REPORT r")
    expect report.contains(" compared 4\nroof produced 78.000 ")
      or (report.contains(" compared 3\nroof produced 72.000 ") and reply != accepted)
  })
}

test "a trim that's asked for as a late reading arrives is all from before or all from after" {
  with_server(() => {
    key = key_in(ask("ROOF elm {two_panels}"))
    mornings = three_shaded_mornings()
    send_all(key, mornings[..8] + [mornings[8].replace(" 7000", " -")])
    request = "TRIM elm 0 360 0.25 800"
    replies = simulate(only: [], () => {
      tasks.map_index(3, i => if i == 1 {
        send(key, mornings[8])
      } else {
        ask(request, "adviser-{i}")
      })
    })

    after = ask(request)
    expect replies[1] == "OK {yesterday + 600}" and after.contains("\ncut 40 measured 90.000 ")
    expect [replies[0], replies[2]].all(reply => reply == "OK 1\ndays 3" or reply == after)
  })
}

// Three edge days, with `-` in place of each shaded reading.
fn edges_unread() -> List<List<Text>> { thrice(edge().map(text => text.replace(" 6000 ", " - "))) }

test "late readings show an obstacle, just as if they had come on time" {
  with_server(() => {
    key = add_flat_roof()
    send_days(key, "r", edges_unread())
    before = ask("REPORT r")
    expect before.lines()[1] == "days 3 readings 576 compared 540"
      and obstacles_in(before).is_empty()

    for day in 0..3 {
      for at in 20..32 {
        time = first_morning + day * 86_400 + at * 300
        expect send(key, "r {time} {edge()[at]}") == "OK {time}"
      }
    }

    (report, cuts) = (ask("REPORT r"), ask("TRIM r 0 360 0.25 800"))
    expect report.lines()[1] == "days 3 readings 576 compared 576"
    expect obstacles_in(report)
      == ["obstacle A lost 649.800 gain 4.9% azimuth 175-190 height 55-60 panels 1"]
    expect cuts.lines()[2] == "cut 55 measured 649.800 likely 649.800 saves - payback -"

    _ = add_edged_roof([], roof: "prompt")
    expect ask("REPORT prompt") == report and ask("TRIM prompt 0 360 0.25 800") == cuts
  })
}

// ## Privacy

// The replies to everything that can be asked about elm without changing it, by its gateway, by a
// stranger and by the adviser.
fn replies_about_elm(key: Str, strangers_key: Str) -> List<Text> {
  [
    send(key, three_shaded_mornings()[0]),
    send(key, "elm {yesterday} 140 36 1 1"),
    send(key, "elm {now + 86_400} 140 36 1 1"),
    send(key, "elm {now} 140 36 1"),
    send(strangers_key, "elm {now} 140 36 1 1"),
    ask("ROOF elm {two_panels}"),
    ask("ROOF elm 0 90/30/400"),
    ask("REPORT elm"),
    ask("REPORT elm 2027-03-01 2027-03-09"),
    ask("TRIM elm 0 360 0.25 800"),
  ]
}

test "no reply about a roof changes with another roof's key or readings" {
  with_server(() => {
    key = key_in(ask("ROOF elm {two_panels}"))
    send_all(key, three_shaded_mornings())
    alone = replies_about_elm(key, "0".repeat(32))

    // These names are stored next to elm.
    other = each("el", "elm-", "elm0")
    _ = ask("ROOF {other} 600 180/30/400 180/30/400")
    other_key = key_in(ask("REKEY {other}"))
    times = [yesterday - 9 * 86_400, yesterday, yesterday + 900, now]
    send_all(other_key, times.map(at => "{other} {at} 140 36 1 1"))
    expect replies_about_elm(key, other_key) == alone
  })
}

test "a roof's own key doesn't open the adviser's port" {
  with_server(() => {
    key = key_in(ask("ROOF elm {two_panels}"))
    send_all(key, three_shaded_mornings())
    request = each("REPORT elm", "TRIM elm 0 360 0.25 800")
    reply = write_bytes("stranger", "LOGIN {key}\n{request}\n", 1s)
    expect reply.bytes() == "ERR denied\n" and reply.is_closed()
  })
}
