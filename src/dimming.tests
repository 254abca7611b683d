fn level(count: Size, clearness: Clearness) -> List<Clearness> { List.filled(count, clearness) }

// Draws the moments that are over a tenth dimmer as `#`, on a day when none is known to be clear.
fn draw(levels: [Clearness]) -> Text {
  find(levels, List.filled(levels.size, false), 10)
    .map(is_dim => if is_dim { "#" } else { "." })
    .join("")
}

test "a moment is dimmed if it's over the limit below an earlier or a later one" {
  expect draw([1_000, 900, 899]) == "..#"
  expect draw([899, 900, 1_000]) == "#.."
  expect draw([]) == ""
}

test "only the nearest hour is compared" {
  expect draw(level(1, 1_000) + level(11, 950) + level(1, 890)) == "............#"
  expect draw(level(1, 1_000) + level(12, 950) + level(1, 890)) == ".............."
}

test "the light stays dimmed until it comes back" {
  expect draw(level(1, 1_000) + level(30, 800) + level(1, 900) + level(1, 850))
    == ".{"#".repeat(30)}.."
}

test "a clear moment ends a dimming that began over an hour ago" {
  levels = level(1, 1_000) + level(20, 800)
  expect find(levels, List.filled_by(21, at => at == 15), 10)
    == List.filled_by(21, at => 0 < at < 15)
}
