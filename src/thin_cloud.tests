import ./dimming { run }

test "a dimming from a settled level lingers while the panel keeps up, until the light lifts" {
  day = run(5, 1_000, 1_000) + run(1, 700, 1_000) + run(2, 700, 700, keeps_up: true)
  expect find_lingering(day + run(1, 760, 760))[5..] == [true, true, true, true]
  expect find_lingering(day + run(1, 761, 761))[5..] == [true, true, true, false]
  expect find_lingering(day.reversed()) == find_lingering(day).reversed()
}

// The levels that are left, if the estimate falls by `step` from each sample to the next.
fn steadied(levels: [Clearness], step: Int) -> List<Clearness> {
  day = levels.map(level => Glimpse { level, undimmed: 0, keeps_up: false })
  estimates: List<ClearLight> = List.filled_by(day.size, at => 1_000 - at * step)
  left = without_gain(day, estimates).map(glimpse => glimpse.level)
  expect without_gain(day.reversed(), estimates.reversed()).map(glimpse => glimpse.level)
    == left.reversed()
  left
}

test "a slow rise is taken out as the estimate falls, and a sudden one isn't" {
  expect steadied([800, 800, 800, 800, 842, 842, 842], step: 50).last() == 800
  expect steadied([800, 800, 800, 800, 843, 843, 843], step: 50).last() == 843
}

test "no more is taken out than the estimate has fallen, and nothing is ever added" {
  expect steadied([800, 800, 800, 800, 842, 842, 842], step: 0).last() == 842
  expect steadied([800, 800, 800, 800, 780, 780, 780], step: 50).last() == 780
}
