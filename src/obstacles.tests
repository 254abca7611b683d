fn patch(sector: sky.Sector, band: sky.Band, panel: Size = 0, lost: Size = 1) -> Patch {
  Patch { cell: Cell { sector, band }, panel, lost }
}

test "touching cells are one obstacle, whichever panels they shade" {
  found = find([
    patch(20, 2, lost: 5),
    patch(50, 3, lost: 2),
    patch(52, 4, panel: 1, lost: 3),
    patch(51, 4, panel: 2, lost: 4),
    patch(51, 4, panel: 1, lost: 1),
  ])
  [tree, chimney] = found[..] else panic("there are two obstacles")
  expect tree.lost == 10 and tree.panels.keys().sorted() == [0, 1, 2]
  expect tree.azimuths() == (250, 265) and tree.heights() == (15, 25)
  expect chimney.lost == 5 and chimney.azimuths() == (100, 105) and chimney.heights() == (10, 15)
}

test "an obstacle can straddle north" {
  [tree] = find([patch(1, 5), patch(71, 5), patch(0, 5)])[..] else panic("there's one obstacle")
  expect tree.azimuths() == (355, 10)
}

test "an obstacle can go all the way round" {
  [hills] = find(List.filled_by(72, sector => patch(sector, 0)))[..] else panic("there's one")
  expect hills.azimuths() == (0, 360)
}

test "every cell is in one obstacle, and no two obstacles touch" (cells: List<Cell>) {
  found = find(cells.map(cell => Patch { cell, panel: 0, lost: 1 }))
  for cell in cells {
    expect found.count(obstacle => obstacle.cells.has(cell)) == 1
    expect found.count(obstacle => obstacle.cells.any(other => other.touches(cell))) == 1
  }
}
