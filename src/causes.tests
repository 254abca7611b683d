import ./comparisons { dimmed, run }
import ./neighbors { Light }

// Lists the causes that were given any of the day's loss.
fn explain(day: [Comparison]) -> Text {
  verdicts = judge_day(day)
  totals: List<(Str, Int)> = [
    ("dip", verdicts.sum(verdict => Int(verdict.dip))),
    ("thin cloud dip", verdicts.sum(verdict => Int(verdict.thin_cloud_dip))),
    ("cloud", verdicts.sum(verdict => Int(verdict.cloud))),
    ("dirt", verdicts.sum(verdict => Int(verdict.dirt))),
    ("fault", verdicts.sum(verdict => Int(verdict.fault))),
    ("unexplained", verdicts.sum(verdict => Int(verdict.unexplained))),
  ]
  totals.filter(((_, lost)) => lost > 0).map(((cause, lost)) => "{cause} {lost}").join(", ")
}

fn sightings(day: [Comparison]) -> List<Sighting> {
  judge_day(day).map(verdict => verdict.sighting)
}

test "the size of a steady shortfall says what it is" {
  expect explain(run(100, 961)) == "unexplained 3900"
  expect explain(run(100, 960)) == "dirt 4000"
  expect explain(run(100, 751)) == "dirt 24900"
  expect explain(run(100, 750)) == "fault 25000"
  expect explain(run(100, 500)) == "fault 50000"
  expect explain(run(100, 499)) == "unexplained 50100"
}

test "under three hours is too short to call a shortfall steady" {
  expect explain(run(36, 900)) == "dirt 3600"
  expect explain(run(35, 900)) == "unexplained 3500"
  expect sightings(run(35, 700)).all(sighting => sighting is :unknown)
}

test "a panel that stops for part of the day has a fault, and sees no shadow" {
  day = run(50, 1_000) + run(10, 19)
  expect explain(day) == "fault 9810"
  expect not sightings(day).has(:blocked)
}

test "the same drop is a dip in sunshine, cloud under cloud, and otherwise unexplained" {
  expect explain(run(50, 1_000) + run(2, 850)) == "dip 300"
  expect explain(run(50, 1_000) + run(2, 851)) == "unexplained 298"
  expect explain(run(50, 1_000) + run(2, 850, :cloudy)) == "cloud 300"
  expect explain(run(50, 1_000) + run(2, 850, each(Light.indirect, :faint))) == "unexplained 300"
}

test "a shadow on a dirty panel is only given what the dirt left" {
  expect explain(run(50, 900) + run(10, 200)) == "dip 7000, dirt 6000"
}

test "a shadow that lasts most of the day isn't a fault" {
  expect explain(run(15, 1_000) + run(85, 600)) == "dip 34000"
}

test "only a dip that lasts two samples is a sighting" {
  expect sightings(run(1, 200) + run(1, 1_000) + run(2, 200) + run(1, 1_000, :cloudy))
    == [:unknown, :keeps_up, :blocked, :blocked, :unknown]
}

test "a dip is under thin cloud, and no sighting, if the neighbors dim by over 8% too" {
  expect explain(run(50, 1_000) + dimmed(2, 600, 920)) == "dip 640"

  day = run(50, 1_000) + dimmed(2, 600, 919)
  expect explain(day) == "thin cloud dip 638" and not sightings(day).has(:blocked)
}

test "a dip as a thin cloud arrives isn't a sighting" {
  day = run(50, 1_000) + dimmed(1, 750, 950) + dimmed(5, 600, 800)
  expect not sightings(day).has(:blocked)
}

test "a thin cloud is still one after hours of thick cloud" {
  day = run(30, 1_000)
    + dimmed(12, 300, 300, :cloudy)
    + run(18, 300, :cloudy, 300)
    + run(30, 600, expected: 800)
  expect not sightings(day).has(:blocked)
}

test "a panel that only falls behind because its neighbors brighten sees no shadow" {
  day = run(20, 800, expected: 800) + run(60, 800)
  expect not sightings(day).has(:blocked)
}

test "in slanting light, a shadow has to be over 15% deeper than dirt could be" {
  // At 60 degrees, dirt that costs a tenth can cost a fifth.
  output = each(679, 680)
  slanting = run(2, output).map(comparison => Comparison { ..comparison, incidence: 500 })
  expect sightings(run(50, 900) + slanting).has(:blocked) == (output == 679)
}

test "no steady shortfall is ever a dip" (output: u16, count: u8) {
  expect judge_day(run(count, Int(output) % 1_001)).all(verdict => verdict.dip == 0)
}

test "any day can be judged" (day: List<Comparison>) { _ = judge_day(day) }
