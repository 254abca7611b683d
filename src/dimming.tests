fn run(count: Size, level: Clearness, best: Clearness, is_clear: Bool = false) -> List<Glimpse> {
  List.filled(count, Glimpse { level, best, is_clear })
}

// Draws the moments that are over a tenth dimmer as `#`.
fn draw(day: [Glimpse]) -> Text {
  find(day, 10).map(is_dimmed => if is_dimmed { "#" } else { "." }).join("")
}

test "a moment is dimmed if it's over the limit below its best" {
  expect draw(run(1, 900, 1_000) + run(1, 899, 1_000)) == ".#"
  expect draw([]) == ""
}

test "the light stays dimmed until it comes back, and was so until it rose" {
  day = run(1, 800, 1_000) + run(3, 800, 800) + run(1, 900, 900) + run(1, 850, 900)
  expect draw(day) == "####.." and draw(day.reversed()) == "..####"
}

test "a dimming from a settled level lingers through clear moments, until the light lifts" {
  day = run(5, 1_000, 1_000) + run(1, 700, 1_000) + run(2, 700, 700, is_clear: true)
  expect find_lingering(day + run(1, 777, 777), 10)[5..] == [true, true, true, true]
  expect find_lingering(day + run(1, 778, 778), 10)[5..] == [true, true, true, false]
  expect find_lingering(day.reversed(), 10) == find_lingering(day, 10).reversed()
}

test "a clear moment ends a dimming" {
  day = run(1, 800, 1_000) + run(2, 800, 800) + run(1, 800, 800, is_clear: true) + run(2, 800, 800)
  expect draw(day) == "###..."
}
