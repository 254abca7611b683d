import ./roofs { Plane }
import ./samples { Sun }

// A clear sky makes about 33,000 mWh in a 400 W panel here.
const noon = Sun { azimuth: 1_800, height: 600 }
const south = Plane(180, 30)

fn of_400_watts(outputs: [Output]) -> List<Reading> {
  List.filled_by(outputs.size, panel => Reading { panel, rating: 400, output: outputs[panel] })
}

fn compare(readings: [Reading], sun: Sun, plane: Plane) -> List<Comparison> {
  clear = sky.clear_daylight(sun, plane)
  benchmark = Benchmark(leaders_of(readings, clear), sky.cell_of(sun), clear, 0)
  readings.map(reading => benchmark.compare(reading))
}

fn losses(readings: [Reading]) -> List<Int> {
  compare(readings, noon, south).map(comparison => Int(comparison.lost()))
}

fn light(outputs: [Output], sun: Sun = noon) -> Light {
  compare(of_400_watts(outputs), sun, south)[0].light
}

test "a few panels are measured against the brightest" {
  expect losses(of_400_watts([10_000, 30_000, 29_000])) == [20_000, 0, 1_000]
}

test "among four panels or more, one that reads high costs the others nothing" {
  expect losses(of_400_watts([30_000, 45_000, 10_000, 30_000])) == [0, 0, 20_000, 0]
}

test "one that's over half as bright again is believed, if a clear sky could explain it" {
  expect losses(of_400_watts([20_000, 30_001, 20_000, 20_000])) == [10_001, 0, 10_001, 10_001]
  expect losses(of_400_watts([20_000, 49_933, 20_000, 20_000])) == [29_933, 0, 29_933, 29_933]
  expect losses(of_400_watts([20_000, 49_934, 20_000, 20_000])) == [0, 0, 0, 0]
}

test "the last working panel shows what the dead ones have lost" {
  expect losses(of_400_watts([0, 0, 30_000, 0])) == [30_000, 30_000, 0, 30_000]
}

test "panels are compared per rated watt" {
  small = Reading { panel: 0, rating: 200, output: 15_000 }
  expect losses([small, Reading { panel: 1, rating: 400, output: 30_000 }]) == [0, 0]
  expect losses([small, Reading { panel: 1, rating: 400, output: 20_000 }]) == [0, 10_000]
}

test "the brightest panels and the sun's position say what the light is" {
  expect light([30_000, 5_000]) is :sunny
  expect light([15_000, 5_000]) is :cloudy
  expect light([900, 0]) is :faint
  expect light([3_000, 3_000], sun: Sun { azimuth: 0, height: 200 }) is :indirect
}

test "a panel can't make more than one and a half times its rating" {
  expect of_400_watts([50_000, 50_100]).map(reading => reading.is_credible()) == [true, false]
}

test "the reference is the one that sorting finds" (outputs: List<Output>) {
  if outputs.size < 2 { return }
  ranked = outputs.sorted().reversed()
  stands_out = 2 * ranked[0] > 3 * ranked[1] and ranked[0] < 49_934  // 150% of a clear sky
  rank = if outputs.count(output => output > 0) >= 4 and not stands_out { 1 } else { 0 }
  clear = sky.clear_daylight(noon, south)
  leaders = leaders_of(of_400_watts(outputs), clear)
  expect leaders.reference.output == ranked[rank] and leaders.brightest.output == ranked[0]
}
