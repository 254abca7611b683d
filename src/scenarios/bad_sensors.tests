// Tests which sensors a report leaves out and names.
import server/scenarios
import ../main { with_server }
import ./clients { ask, obstacles_in }
import ./days { day_of, in_turn, report_on, thrice }

with scenarios

fn sensors_in(report: Str) -> List<Str> {
  report.lines().filter(line => line.starts_with("sensor "))
}

test "a report names each stuck sensor, with its days in the period" {
  with_server(() => {
    report = report_on([
      day_of((panel, _) => if panel == 4 { 20_000 } else { none }),
      day_of((panel, _) => if panel % 2 == 0 { 20_000 } else { none }),
    ])
    expect sensors_in(report) == ["sensor 2 days 1", "sensor 4 days 2"]
    expect sensors_in(ask("REPORT r 2026-01-01 2026-01-01")) == ["sensor 4 days 1"]
  })
}

// The first panel reads two outputs in turn, up to the sample numbered `last`.
fn day_with_first(odd: Int, even: Int, last: Int = 48, panels: Size = 4) -> List<Text> {
  day_of(
    (panel, number) => if panel == 1 and number <= last {
      in_turn(number, odd, even)
    } else {
      none
    },
    panels: panels,
  )
}

test "a sensor that reads high is left out and named, until its rating is corrected" {
  with_server(() => {
    report = report_on([day_with_first(38_400, 38_560)])
    expect report.contains("\ndays 1 readings 192 compared 144\nroof produced 3463.200 lost 0.000 ")
    expect report.lines()[6].starts_with("panel 4 ") and report.lines()[7] == "sensor 1 days 1"

    expect ask("CORRECT r 0 0/0/640 0/0/400 0/0/400 0/0/400") == "OK"
    corrected = ask("REPORT r")
    expect corrected.contains(" compared 192\nroof produced 5310.240 lost 0.000 ")
    expect sensors_in(corrected).is_empty()
  })
}

test "a sensor that's just 25% ahead isn't high" {
  with_server(() => {
    report = report_on([day_with_first(30_000, 30_125)])
    expect sensors_in(report).is_empty() and report.contains("roof produced 4906.200 lost 0.000 ")
  })
}

test "a sensor that's any further ahead is high" {
  with_server(() => {
    expect sensors_in(report_on([day_with_first(30_001, 30_126)])) == ["sensor 1 days 1"]
  })
}

test "a sensor is only high on a day when it's ahead in 36 samples" {
  with_server(() => {
    report = report_on([35, 36].map(last => day_with_first(38_400, 38_560, last)))
    expect sensors_in(report) == ["sensor 1 days 1"]
    expect sensors_in(ask("REPORT r 2026-01-01 2026-01-01")).is_empty()
  })
}

test "the last panel in the sun isn't a bad sensor" {
  with_server(() => {
    day = day_of((panel, number) => {
      if panel > 1 and 21 <= number <= 28 { in_turn(number, 7_200, 7_230) } else { none }
    })

    report = report_on(thrice(day))
    [tree] = obstacles_in(report)[..] else panic("there's one obstacle")
    expect tree.starts_with("obstacle A lost 1212.120 ") and tree.ends_with(" panels 2,3,4")
    expect sensors_in(report).is_empty()
  })
}

test "the last working panel isn't a bad sensor" {
  with_server(() => {
    report = report_on([day_of((panel, _) => if panel > 1 { 1 } else { none })])
    expect report.lines()[2].contains(" fault 3463.056 ") and sensors_in(report).is_empty()
  })
}

test "among three panels, a sensor that reads high is taken at its word" {
  with_server(() => {
    report = report_on([day_with_first(38_400, 38_560, panels: 3)], panels: 3)
    expect report.lines()[2].contains(" fault 1385.280 ") and sensors_in(report).is_empty()
  })
}

// An hour in which the sun sinks from `height` tenths of a degree, and all but the first panel
// fade.
fn dusk(height: Int, odd: Int, even: Int) -> List<Text> {
  List.filled_by(12, at => {
    (sinking, fading) = (height - 10 * at, 6_000 - 500 * at)
    "240 {sinking / 10}.{sinking % 10} {in_turn(at + 1, odd, even)} {fading} {fading} {fading}"
  })
}

test "a sensor that holds within 1% as the sun sets is left out and named" {
  with_server(() => {
    report = report_on([dusk(159, 20_000, 20_200)])
    expect report.contains("roof produced 117.000 lost 0.000 ")
    expect sensors_in(report) == ["sensor 1 days 1"]
  })
}

test "a sensor isn't frozen if it varies more, or the sun stays 5 degrees high" {
  with_server(() => {
    (height, even) = each((159, 20_201), (160, 20_200))
    expect sensors_in(report_on([dusk(height, 20_000, even)])).is_empty()
  })
}
