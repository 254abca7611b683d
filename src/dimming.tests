pub fn run(
  count: Size,
  level: Clearness,
  undimmed: Clearness,
  keeps_up: Bool = false,
) -> List<Glimpse> {
  List.filled(count, Glimpse { level, undimmed, keeps_up })
}

// Draws the moments that are over a tenth dimmer as `#`.
fn draw(day: [Glimpse]) -> Text {
  find(day, 10).map(is_dimmed => if is_dimmed { "#" } else { "." }).join("")
}

test "a moment is dimmed if it's over the limit below its undimmed level" {
  expect draw(run(1, 900, 1_000) + run(1, 899, 1_000)) == ".#"
  expect draw([]) == ""
}

test "the light stays dimmed until it comes back, and was so until it rose" {
  day = run(1, 800, 1_000) + run(3, 800, 800) + run(1, 900, 900) + run(1, 850, 900)
  expect draw(day) == "####.." and draw(day.reversed()) == "..####"
}

test "a dimming ends when the panel keeps up" {
  day = run(1, 800, 1_000) + run(2, 800, 800) + run(1, 800, 800, keeps_up: true) + run(2, 800, 800)
  expect draw(day) == "###..."
}
