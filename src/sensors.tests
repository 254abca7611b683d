import ./roofs { Plane }
import ./samples { Sun }

fn day_of(outputs: [Output?]) -> List<Sample> {
  outputs.map(output => Sample { sun: Sun { azimuth: 1_800, height: 450 }, outputs: [output] })
}

fn repeat(count: Size, output: Output?) -> List<Output?> { List.filled(count, output) }

fn is_kept(outputs: [Output?]) -> Bool {
  panel = Panel { plane: Plane(180, 30), rating: 400 }
  screen([panel], day_of(outputs)).samples == day_of(outputs)
}

test "a sensor is stuck if it gives one reading all day, for at least three hours" {
  expect is_kept(repeat(35, 20_000))
  expect not is_kept(repeat(36, 20_000))
  expect not is_kept(repeat(5, 0) + repeat(18, 20_000) + repeat(1, none) + repeat(18, 20_000))
}

test "a dead panel isn't stuck, and nor is one that reaches its inverter's limit" {
  expect is_kept(repeat(100, each(0, 1, 999)))
  expect is_kept(repeat(1, 19_000) + repeat(100, 20_000))
}

const south = Panel { plane: Plane(180, 30), rating: 400 }

// Says which panels are bad on a day that's made of runs of like samples. Each sample's outputs are
// a whole multiple of those given, so that none is stuck.
fn bad_among(runs: [(Size, List<Output?>)], panels: [Panel] = [south; 4]) -> List<Int> {
  day = runs.flat_map(((count, outputs)) => List.filled_by(count, step => Sample {
    sun: Sun { azimuth: 1_800, height: 450 },
    outputs: outputs.map(output => output.map(once => Output(once * (1 + step % 2)))),
  }))

  is_bad = screen(panels, day).is_bad
  List.filled_by(panels.size, position => Int(position)).filter(position => is_bad[position])
}

const far_ahead: List<Output?> = [10_000, 10_000, 16_000, 10_000]

test "a high sensor is ahead in over half of the samples that can tell" {
  level: List<Output?> = [10_000, 10_000, 10_000, 10_000]
  expect bad_among([(40, far_ahead), (39, level)]) == [2]
  expect bad_among([(40, far_ahead), (40, level)]) == []

  cannot_tell: List<Output?> = each(
    [10_000, 10_000, none, 10_000],
    [400, 400, 400, 400],
    [none, 10_000, 10_000, 10_000],
    [199, 10_000, 10_000, 10_000],
  )
  expect bad_among([(36, far_ahead), (100, cannot_tell)]) == [2]
}

test "a high sensor makes 3% of its rating, beside three neighbors that make 2% as much" {
  expect bad_among([(36, [1_000, 500, 500, 500])]) == [0]
  expect bad_among([(36, [999, 500, 500, 500])]) == []
  expect bad_among([(36, [200, 200, 200, 10_000])]) == [3]
  expect bad_among([(36, [199, 200, 200, 10_000])]) == []
  expect bad_among([(36, [0, 200, 200, 10_000, 200])], [south; 5]) == [3]
}

test "a high sensor is judged per rated watt, against its own plane" {
  small = Panel { ..south, rating: 250 }
  east = Panel { ..south, plane: Plane(90, 30) }
  expect bad_among([(36, far_ahead)], [small, small, south, small]) == []
  expect bad_among([(36, [10_000, 10_000, 10_000, 10_000])], [south, small, south, south]) == [1]
  expect bad_among([(36, far_ahead)], [east, south, south, south]) == []
  expect bad_among([(36, far_ahead + [20_000])], [south, south, south, south, east]) == [2]
}

test "readings over 150% of the rating count, so only the higher of two high sensors is found" {
  expect bad_among([(36, [10_000, 10_000, 16_000, 100_000])]) == [3]
  expect bad_among([(36, [10_000, 10_000, 100_000, 100_000])]) == []
}

// Whether a lone panel is left out, if the sun is low in just one of its samples.
fn is_frozen_with(outputs: [Output?], low_at: Size) -> Bool {
  var day = day_of(outputs)
  day[low_at].sun.height = 49
  screen([south], day).is_bad[0]
}

test "a sensor is frozen if twelve readings in a row hold, with the sun low in any of them" {
  outputs = repeat(1, 9_000) + repeat(12, 20_000) + repeat(1, 9_000)
  low_at = each(0..14)
  expect is_frozen_with(outputs, low_at) == (1 <= low_at <= 12)
  expect not is_frozen_with(repeat(11, 20_000), 10)
}

test "a missing reading neither breaks a frozen run nor adds to it" {
  expect is_frozen_with(repeat(6, 20_000) + repeat(30, none) + repeat(6, 20_000), 0)
  expect not is_frozen_with(repeat(6, 20_000) + repeat(1, none) + repeat(5, 20_000), 0)
  expect not is_frozen_with(repeat(6, 20_000) + repeat(1, none) + repeat(6, 20_000), 6)
}

test "a frozen run has no faint reading, and stays within 1% of its smallest" {
  expect is_frozen_with(repeat(12, each(1_000, 999_999)), 0)
  expect not is_frozen_with(repeat(11, 1_000) + repeat(1, 999), 0)
  expect not is_frozen_with(repeat(6, 20_000) + repeat(1, 0) + repeat(6, 20_000), 0)
  expect is_frozen_with(repeat(10, 20_100) + repeat(1, 20_000) + repeat(1, 20_200), 0)
  expect not is_frozen_with(repeat(10, 20_100) + repeat(1, 20_000) + repeat(1, 20_201), 0)
}
