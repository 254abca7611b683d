import ./roofs { Plane }
import ./samples { Sun }

fn day_of(outputs: [Output?]) -> List<Sample> {
  outputs.map(output => Sample { sun: Sun { azimuth: 1_800, height: 450 }, outputs: [output] })
}

fn repeat(count: Size, output: Output?) -> List<Output?> { List.filled(count, output) }

fn is_kept(outputs: [Output?]) -> Bool {
  panel = Panel { plane: Plane(180, 30), rating: 400 }
  screen([panel], day_of(outputs)).samples == day_of(outputs)
}

test "a sensor is stuck if it gives one reading all day, for at least three hours" {
  expect is_kept(repeat(35, 20_000))
  expect not is_kept(repeat(36, 20_000))
  expect not is_kept(repeat(5, 0) + repeat(18, 20_000) + repeat(1, none) + repeat(18, 20_000))
}

test "a dead panel isn't stuck, and nor is one that reaches its inverter's limit" {
  expect is_kept(repeat(100, each(0, 1, 999)))
  expect is_kept(repeat(1, 19_000) + repeat(100, 20_000))
}
