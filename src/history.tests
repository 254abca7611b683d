import ./comparisons { dimmed, run }

const tree = Cell { sector: 50, band: 3 }

// What happens as the sun crosses the tree's cell. A shadow costs 1,600 mWh. The panel may also be
// behind in sunshine without one. On a dark day, the sun only comes out during the shadow.
type Pass =
  | shadow
  | sunshine
  | at_its_limit
  | dirty
  | dirty_on_a_short_day
  | dark_day
  | overcast
  | no_samples

fn day_with(pass: Pass) -> List<Comparison> {
  before = run(40, 1_000)
  (lit, shaded) = (run(1, 1_000, cell: tree), run(2, 200, cell: tree))
  behind = run(4, 700, cell: tree)
  slanting = behind.map(each => Comparison { ..each, incidence: 333 })
  limited = behind.map(each => Comparison { ..each, output: 1_000, expected: 1_430 })
  match pass {
    :shadow => before + lit + shaded + lit
    :sunshine => before + run(4, 1_000, cell: tree)
    :at_its_limit => before + limited
    :dirty => run(40, 900) + slanting
    :dirty_on_a_short_day => run(10, 900) + slanting
    :dark_day => dimmed(40, 200, 200, :cloudy) + run(4, 200, cell: tree)
    :overcast => before + run(4, 1_000, :cloudy, cell: tree)
    :no_samples => before
  }
}

fn losses_after(passes: [Pass]) -> Losses {
  var history = History()
  for day, pass in passes { history.add_day(day, day_with(pass)) }

  history.losses()
}

test "dips are unexplained for two days, and all become shade on the third" {
  expect losses_after([:shadow, :shadow]) == Losses { unexplained: 3_200 }
  expect losses_after([:shadow, :shadow, :shadow]) == Losses { shade: 4_800 }
}

test "a day without sunshine doesn't break a streak, and a day without the shadow does" {
  expect losses_after([:shadow, :overcast, :shadow, :no_samples, :shadow]).shade == 4_800
  expect losses_after([:shadow, :shadow, :sunshine, :shadow]).shade == 0
}

test "any sunny day without the shadow breaks a streak, and no other day does" {
  between = each(Pass.all)
  is_shade = losses_after([:shadow, :shadow, between, :shadow]).shade > 0
  expect is_shade == (between is :shadow | :dark_day | :overcast | :no_samples)
}

test "trimming a tree doesn't undo what it cost" {
  expect losses_after([:shadow, :shadow, :shadow, :sunshine, :sunshine]).shade == 4_800
}

test "one day counts once, however often it's added" {
  var history = History()
  for _ in 0..5 { history.add_day(7, day_with(:shadow)) }

  expect history.losses().shade == 0
}

test "dips on three days in different cells aren't shade" {
  var history = History()
  for day in 0..3 {
    history.add_day(day, run(40, 1_000) + run(2, 200, cell: Cell { sector: day, band: 3 }))
  }

  expect history.losses() == Losses { unexplained: 4_800 }
}

test "shade is declared just when three sunny passes in a row had the shadow" (passes: List<Pass>) {
  sunny = passes
    .filter(pass => not (pass is :dark_day | :overcast | :no_samples))
    .map(pass => pass.name)
    .join(" ")
  expect (losses_after(passes).shade > 0) == sunny.contains("shadow shadow shadow")
}
