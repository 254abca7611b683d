const open_sky = Cell { sector: 36, band: 8 }
const tree = Cell { sector: 50, band: 3 }

// A clear sky would give 1,000 mWh in each reading.
fn run(count: Size, cell: Cell, output: Output) -> List<Sunlit> {
  List.filled(count, Sunlit { cell, output, estimate: 12_000 })
}

// Twelve readings under open sky, and one behind the tree.
fn day(open: Output, behind: Output) -> List<Sunlit> {
  run(12, open_sky, open) + run(1, tree, behind)
}

fn thrice(readings: List<Sunlit>) -> List<List<Sunlit>> { [readings, readings, readings] }

fn gap_after(days: [List<Sunlit>], peak: Output = 2_000) -> Int? {
  var gaps = Gaps()
  for readings in days { gaps.add_day(readings, Set.of([tree]), peak) }

  expect gaps.get(open_sky) is none
  gaps.get(tree)
}

test "a cell has a gap once it has been dark on three bright days" {
  expect gap_after([day(900, 200), day(900, 200)]) is none
  expect gap_after(thrice(day(900, 200))) == 2_100
}

test "a day takes twelve readings under open sky to count" {
  expect gap_after(thrice(run(11, open_sky, 900) + run(9, tree, 200))) is none
}

test "a day is bright from 65%, and a cell is dark up to 85%" {
  expect gap_after(thrice(day(650, 150))) == 1_500 and gap_after(thrice(day(649, 150))) is none
  expect gap_after(thrice(day(1_000, 850))) == 450 and gap_after(thrice(day(1_000, 851))) is none
}

test "the cell has to be dark on three quarters of the bright days with readings there" {
  dark = thrice(day(1_000, 200))
  expect gap_after(dark + [day(1_000, 900)]) == 2_500
  expect gap_after(dark + [day(1_000, 900), day(1_000, 900)]) is none
  expect gap_after(dark + thrice(run(12, open_sky, 1_000))) == 2_400
}

test "dull days add to a gap or take from it, but can't end it" {
  dark = thrice(day(1_000, 200))
  expect gap_after(dark + thrice(day(300, 290))) == 2_430
  expect gap_after(dark + thrice(day(100, 1_000))) == -300
}

test "each reading is rounded down by itself, and stops at the panel's peak" {
  readings = run(11, open_sky, 901) + run(1, open_sky, 900) + run(2, tree, 200)
  expect gap_after(thrice(readings)) == 3 * 2 * 700
  expect gap_after(thrice(readings), peak: 800) == 3 * 2 * 600
}
