import ./neighbors { Light }

const open_sky = Cell { sector: 36, band: 8 }
const tree = Cell { sector: 50, band: 3 }

fn run(count: Size, cell: Cell, output: Int, light: Light = :sunny) -> List<Comparison> {
  List.filled(count, Comparison {
    panel: 0,
    cell,
    light,
    incidence: 1_000,
    clear_light: 1_000,
    output,
    expected: 1_000,
    clearness: output,
    neighbors_clearness: 1_000,
    neighbors_best: 1_000,
    brightest_clearness: 1_000,
  })
}

// What happens as the sun crosses the tree's cell. A shadow costs 1,600 mWh. The panel may also be
// behind in sunshine without one. On a dark day, the sun only comes out during the shadow.
type Pass =
  | shadow
  | sunshine
  | at_its_limit
  | dirty
  | dirty_on_a_short_day
  | dark_day
  | overcast
  | no_samples

fn day_with(pass: Pass) -> List<Comparison> {
  before = run(40, open_sky, 1_000)
  slanting = run(4, tree, 700).map(each => Comparison { ..each, incidence: 333 })
  match pass {
    :shadow => before + run(1, tree, 1_000) + run(2, tree, 200) + run(1, tree, 1_000)
    :sunshine => before + run(4, tree, 1_000)
    :at_its_limit => before
      + run(4, tree, 700).map(each => { Comparison { ..each, output: 1_000, expected: 1_430 } })
    :dirty => run(40, open_sky, 900) + slanting
    :dirty_on_a_short_day => run(10, open_sky, 900) + slanting
    :dark_day => run(40, open_sky, 200, :cloudy).map(each => {
      Comparison { ..each, expected: 200, neighbors_clearness: 200, brightest_clearness: 200 }
    }) + run(4, tree, 200)
    :overcast => before + run(4, tree, 1_000, :cloudy)
    :no_samples => before
  }
}

fn losses_after(passes: [Pass]) -> Losses {
  var history = History()
  for day, pass in passes { history.add_day(day, day_with(pass)) }

  history.losses()
}

test "dips are unexplained for two days, and all become shade on the third" {
  expect losses_after([:shadow, :shadow]) == Losses { unexplained: 3_200 }
  expect losses_after([:shadow, :shadow, :shadow]) == Losses { shade: 4_800 }
}

test "a day without sunshine doesn't break a streak, and a day without the shadow does" {
  expect losses_after([:shadow, :overcast, :shadow, :no_samples, :shadow]).shade == 4_800
  expect losses_after([:shadow, :shadow, :sunshine, :shadow]).shade == 0
}

test "any sunny day without the shadow breaks a streak, and no other day does" {
  between = each(Pass.all)
  is_shade = losses_after([:shadow, :shadow, between, :shadow]).shade > 0
  expect is_shade == (between is :shadow | :dark_day | :overcast | :no_samples)
}

test "trimming a tree doesn't undo what it cost" {
  expect losses_after([:shadow, :shadow, :shadow, :sunshine, :sunshine]).shade == 4_800
}

test "one day counts once, however often it's added" {
  var history = History()
  for _ in 0..5 { history.add_day(7, day_with(:shadow)) }

  expect history.losses().shade == 0
}

test "dips on three days in different cells aren't shade" {
  var history = History()
  for day in 0..3 {
    history.add_day(day, run(40, open_sky, 1_000) + run(2, Cell { sector: day, band: 3 }, 200))
  }

  expect history.losses() == Losses { unexplained: 4_800 }
}

test "shade is declared just when three sunny passes in a row had the shadow" (passes: List<Pass>) {
  sunny = passes
    .filter(pass => not (pass is :dark_day | :overcast | :no_samples))
    .map(pass => pass.name)
    .join(" ")
  expect (losses_after(passes).shade > 0) == sunny.contains("shadow shadow shadow")
}
