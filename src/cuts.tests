fn cost(sector: Int, band: Int, measured: Size, likely: Size) -> Cost {
  Cost { cell: Cell { sector, band }, measured, likely }
}

// One tree stands across north, and a taller one in the south.
const two_trees: List<Cost> = [
  cost(71, 1, 1, 2),
  cost(71, 0, 0, 10),
  cost(0, 0, 100, 100),
  cost(36, 2, 1_000, 3_000),
]

fn figures(from: Int, to: Int) -> List<(Int, Int, Int)> {
  across(Arc { from, to }, two_trees)
    .map(cut => (Int(cut.band), Int(cut.measured), Int(cut.likely)))
}

test "a cell is covered if it's an obstacle's, or anywhere straight below one" {
  (crown, hedge) = (Cell { sector: 40, band: 2 }, Cell { sector: 41, band: 0 })
  covered = covered_by([Obstacle { cells: Set.of([crown]) }, Obstacle { cells: Set.of([hedge]) }])
  expect covered
    == Set.of([crown, Cell { sector: 40, band: 1 }, Cell { sector: 40, band: 0 }, hedge])
}

test "each cut takes in the cells above it" {
  expect figures(0, 72) == [(2, 1_000, 3_000), (1, 1_001, 3_002), (0, 1_101, 3_112)]
}

test "an arc may cross north, and begins at its own highest cell" {
  expect figures(71, 1) == [(1, 1, 2), (0, 101, 112)]
  expect figures(71, 72) == [(1, 1, 2), (0, 1, 12)]
  expect figures(0, 1) == [(0, 100, 100)]
}

test "an arc with no obstacle has no cuts" {
  expect figures(1, 36).is_empty() and figures(37, 71).is_empty()
}
