// Tests what REPORT says of the samples that were sent.
import tasks
import server/scenarios { power_loss, start }
import ../main { with_server }
import ./clients { ask, key_in, obstacles_in, send, send_all, two_panels }
import ./days {
  add_flat_roof, Course, day_of, edge, plain, report_on, send_days, sound, three_shaded_mornings,
  thrice, yesterday,
}

with scenarios

test "a shadow is reported once it has been seen on a third day" {
  with_server(() => {
    key = key_in(ask("ROOF elm {two_panels}"))
    send_all(key, three_shaded_mornings()[..6])
    expect obstacles_in(ask("REPORT elm")).is_empty()

    send_all(key, three_shaded_mornings()[6..])
    expect ask("REPORT elm").lines().first_items(4).join("\n") == """
      OK 15
      days 3 readings 18 compared 18
      roof produced 294.000 lost 90.000 shade 90.000 cloud 0.000 dirt 0.000 fault 0.000 unexplained 0.000
      obstacle A lost 90.000 gain 30.6% azimuth 150-155 height 40-45 panels 2
      """
  })
}

test "samples that come late, backwards, twice and all at once give the same report" {
  with_server(() => {
    send_all(key_in(ask("ROOF elm {two_panels}")), three_shaded_mornings())
    expected = ask("REPORT elm")

    key = key_in(ask("ROOF elm-2 {two_panels}"))
    datagrams = three_shaded_mornings().reversed().map(text => text.replace("elm", "elm-2"))
    _ = tasks.map_index(18, i => send(key, datagrams[i % 9], gateway: "gateway-{i}"))
    power_loss()
    start([])
    expect ask("REPORT elm-2") == expected and ask("REPORT elm") == expected
  })
}

test "days and periods go by the roof's own midnight" {
  with_server(() => {
    // Ten hours ahead of UTC, 2027-02-28 begins at 14:00 UTC the day before.
    midnight = yesterday - 19 * 3_600
    key = key_in(ask("ROOF elm 600 180/30/400 180/30/400"))
    times = [midnight - 300, midnight, midnight + 86_100, midnight + 86_400]
    send_all(key, times.map(at => "elm {at} 180 45 1 1"))

    coverage_of = [
      "",
      "2027-02-28 2027-02-28",
      "2027-02-27 2027-02-27",
      "2027-03-02 2027-03-09",
    ].map(period => copy ask("REPORT elm {period}").lines()[1])
    expect coverage_of == [
      "days 3 readings 8 compared 8",
      "days 1 readings 4 compared 4",
      "days 1 readings 2 compared 2",
      "days 0 readings 0 compared 0",
    ]
    expect ask("REPORT oak") == "ERR missing"
  })
}

test "correcting a layout corrects the days that are past" {
  with_server(() => {
    send_all(key_in(ask("ROOF elm {two_panels}")), three_shaded_mornings())
    expect ask("CORRECT elm 0 180/30/400 270/30/400") == "OK"
    expect ask("REPORT elm").contains("readings 18 compared 0\nroof produced 0.000 lost 0.000 ")
  })
}

// Two edge days, then this one, and then another edge day.
fn report_with_third_day(day: [Text]) -> Text { report_on([edge(), edge(), copy day, edge()]) }

test "a day on which the panel is dead in the shadow's place doesn't break its three days" {
  with_server(() => {
    report = report_with_third_day(edge(output: 0))
    expect report.lines()[2].contains(" lost 938.400 shade 649.800 ")
    expect report.lines()[2].contains(" fault 288.600 ")
    expect obstacles_in(report)
      == ["obstacle A lost 649.800 gain 3.7% azimuth 175-190 height 55-60 panels 1"]
  })
}

test "a day on which the panel is too far behind to judge doesn't break its three days" {
  with_server(() => {
    report = report_with_third_day(first_panel_at(40, last: 48))
    expect report.lines()[2].contains(" lost 1342.440 shade 649.800 ")
    expect report.lines()[2].ends_with(" unexplained 692.640")
  })
}

test "a sunny day without the shadow breaks its three days" {
  with_server(() => {
    expect obstacles_in(report_with_third_day(plain())).is_empty()
  })
}

// The first panel makes a share of what it should, up to the sample numbered `last`.
fn first_panel_at(percent: Int, last: Int) -> List<Text> {
  day_of((panel, number) => {
    if panel == 1 and number <= last { sound(number) * percent / 100 } else { none }
  })
}

test "a shadow that lasts just under nine tenths of the day is an obstacle" {
  with_server(() => {
    expect obstacles_in(report_on(thrice(first_panel_at(60, last: 43))))
      == ["obstacle A lost 1240.920 gain 9.8% azimuth 150-205 height 55-60 panels 1"]
  })
}

test "a shadow that lasts nine tenths of the day is taken for a fault" {
  with_server(() => {
    report = report_on(thrice(first_panel_at(60, last: 44)))
    expect obstacles_in(report).is_empty() and report.lines()[2].contains(" fault 1269.840 ")
  })
}

test "obstacles after Z are numbered, and drawn as #" {
  with_server(() => {
    // The first panel dips at every other azimuth, a little less each time.
    day = day_of(
      (panel, number) => {
        (dip, place) = ((number - 1) / 4, (number - 1) % 4)
        if panel == 1 and place >= 2 { 6_000 + 100 * dip } else { none }
      },
      Course { samples: 112, first_azimuth: 0, samples_per_azimuth: 2 },
    )
    send_days(add_flat_roof(), "r", thrice(day), from_hour: 6)

    report = ask("REPORT r")
    found = obstacles_in(report)
    expect found.size == 28
    expect found[0].starts_with("obstacle A lost 108.300 ") and found[0].contains(" azimuth 5-10 ")
    expect found[27].starts_with("obstacle #28 lost 92.100 ")
      and found[27].contains(" azimuth 275-280 ")

    top = report.lines().first_where(line => line.starts_with("map ")) else panic("there's a map")
    expect top.starts_with("map 55 |.A.B.C.") and top.ends_with(".Y.Z.#.#{" ".repeat(16)}|")
  })
}
