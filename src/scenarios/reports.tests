// Tests what REPORT says of the samples that were sent.
import tasks
import server/scenarios { power_loss, start }
import ../main { with_server }
import ./clients { ask, key_in, obstacles_in, send, send_all, two_panels }
import ./days { three_shaded_mornings, yesterday }

with scenarios

test "a shadow is reported once it has been seen on a third day" {
  with_server(() => {
    key = key_in(ask("ROOF elm {two_panels}"))
    send_all(key, three_shaded_mornings()[..6])
    expect obstacles_in(ask("REPORT elm")).is_empty()

    send_all(key, three_shaded_mornings()[6..])
    expect ask("REPORT elm").lines().first_items(4).join("\n") == """
      OK 15
      days 3 readings 18 compared 18
      roof produced 294.000 lost 90.000 shade 90.000 cloud 0.000 dirt 0.000 fault 0.000 unexplained 0.000
      obstacle A lost 90.000 gain 30.6% azimuth 150-155 height 40-45 panels 2
      """
  })
}

test "samples that come late, backwards, twice and all at once give the same report" {
  with_server(() => {
    send_all(key_in(ask("ROOF elm {two_panels}")), three_shaded_mornings())
    expected = ask("REPORT elm")

    key = key_in(ask("ROOF elm-2 {two_panels}"))
    datagrams = three_shaded_mornings().reversed().map(text => text.replace("elm", "elm-2"))
    _ = tasks.map_index(18, i => send(key, datagrams[i % 9], gateway: "gateway-{i}"))
    power_loss()
    start([])
    expect ask("REPORT elm-2") == expected and ask("REPORT elm") == expected
  })
}

test "days and periods go by the roof's own midnight" {
  with_server(() => {
    // Ten hours ahead of UTC, 2027-02-28 begins at 14:00 UTC the day before.
    midnight = yesterday - 19 * 3_600
    key = key_in(ask("ROOF elm 600 180/30/400 180/30/400"))
    times = [midnight - 300, midnight, midnight + 86_100, midnight + 86_400]
    send_all(key, times.map(at => "elm {at} 180 45 1 1"))

    coverage_of = [
      "",
      "2027-02-28 2027-02-28",
      "2027-02-27 2027-02-27",
      "2027-03-02 2027-03-09",
    ].map(period => copy ask("REPORT elm {period}").lines()[1])
    expect coverage_of == [
      "days 3 readings 8 compared 8",
      "days 1 readings 4 compared 4",
      "days 1 readings 2 compared 2",
      "days 0 readings 0 compared 0",
    ]
    expect ask("REPORT oak") == "ERR missing"
  })
}

test "correcting a layout corrects the days that are past" {
  with_server(() => {
    send_all(key_in(ask("ROOF elm {two_panels}")), three_shaded_mornings())
    expect ask("CORRECT elm 0 180/30/400 270/30/400") == "OK"
    expect ask("REPORT elm").contains("readings 18 compared 0\nroof produced 0.000 lost 0.000 ")
  })
}
