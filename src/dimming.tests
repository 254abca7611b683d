fn run(
  count: Size,
  level: Clearness,
  undimmed: Clearness,
  keeps_up: Bool = false,
) -> List<Glimpse> {
  List.filled(count, Glimpse { level, undimmed, keeps_up })
}

// Draws the moments that are over a tenth dimmer as `#`.
fn draw(day: [Glimpse]) -> Text {
  find(day, 10).map(is_dimmed => if is_dimmed { "#" } else { "." }).join("")
}

test "a moment is dimmed if it's over the limit below its undimmed level" {
  expect draw(run(1, 900, 1_000) + run(1, 899, 1_000)) == ".#"
  expect draw([]) == ""
}

test "the light stays dimmed until it comes back, and was so until it rose" {
  day = run(1, 800, 1_000) + run(3, 800, 800) + run(1, 900, 900) + run(1, 850, 900)
  expect draw(day) == "####.." and draw(day.reversed()) == "..####"
}

test "a dimming from a settled level lingers while the panel keeps up, until the light lifts" {
  day = run(5, 1_000, 1_000) + run(1, 700, 1_000) + run(2, 700, 700, keeps_up: true)
  expect find_lingering(day + run(1, 777, 777), 10)[5..] == [true, true, true, true]
  expect find_lingering(day + run(1, 778, 778), 10)[5..] == [true, true, true, false]
  expect find_lingering(day.reversed(), 10) == find_lingering(day, 10).reversed()
}

test "a dimming ends when the panel keeps up" {
  day = run(1, 800, 1_000) + run(2, 800, 800) + run(1, 800, 800, keeps_up: true) + run(2, 800, 800)
  expect draw(day) == "###..."
}

// The levels that are left, if the estimate falls by `step` from each sample to the next.
fn steadied(levels: [Clearness], step: Int) -> List<Clearness> {
  day = levels.map(level => Glimpse { level, undimmed: 0, keeps_up: false })
  estimates: List<ClearLight> = List.filled_by(day.size, at => 1_000 - at * step)
  left = without_gain(day, estimates).map(glimpse => glimpse.level)
  expect without_gain(day.reversed(), estimates.reversed()).map(glimpse => glimpse.level)
    == left.reversed()
  left
}

test "a slow rise is taken out as the estimate falls, and a sudden one isn't" {
  expect steadied([800, 800, 800, 800, 842, 842, 842], step: 50).last() == 800
  expect steadied([800, 800, 800, 800, 843, 843, 843], step: 50).last() == 843
}

test "no more is taken out than the estimate has fallen, and nothing is ever added" {
  expect steadied([800, 800, 800, 800, 842, 842, 842], step: 0).last() == 842
  expect steadied([800, 800, 800, 800, 780, 780, 780], step: 50).last() == 780
}
