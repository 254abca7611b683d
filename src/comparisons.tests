// Makes a panel's comparisons by hand, for the tests of what's concluded from them.
import ./neighbors { Comparison, Light }
import ./sky { Cell }

pub const open_sky = Cell { sector: 36, band: 8 }

// `count` samples in which the neighbors make `expected` mWh, and a clear sky would give 1,000.
pub fn run(
  count: Size,
  output: Int,
  light: Light = :sunny,
  expected: Int = 1_000,
  cell: Cell = open_sky,
) -> List<Comparison> {
  List.filled(count, Comparison {
    cell,
    light,
    incidence: 1_000,
    clear_light: 1_000,
    output,
    expected,
    clearness: output,
    neighbors_clearness: expected,
    neighbors_undimmed: expected,
    brightest_clearness: expected,
  })
}

// Like `run`, within an hour of a clear sky.
pub fn dimmed(count: Size, output: Int, expected: Int, light: Light = :sunny) -> List<Comparison> {
  run(count, output, light, expected).map(each => Comparison { ..each, neighbors_undimmed: 1_000 })
}
