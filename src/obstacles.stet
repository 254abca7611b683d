// Joins the shaded cells of the sky into obstacles.
import ./sky { Cell }

// The shade that one panel has had from one cell.
pub data Patch { cell: Cell, panel: Size, lost: Size }

pub data Obstacle { cells: Set<Cell> = Set(), panels: Set<Size> = Set(), lost: Size = 0 }

// Whether the obstacle has a cell, and each of its cells and panels comes from a patch in it.
pub spec fn is_made_of(obstacle: Obstacle, patches: [Patch]) -> Bool {
  (any patch in patches { obstacle.includes(patch) })
    and (every cell in obstacle.cells {
      any patch in patches { patch.cell == cell and obstacle.includes(patch) }
    })
    and (every panel in obstacle.panels {
      any patch in patches { patch.panel == panel and obstacle.includes(patch) }
    })
}

pub spec fn Obstacle.includes(self, patch: Patch) -> Bool {
  @cells.has(patch.cell) and @panels.has(patch.panel)
}

// Returns the costliest first.
pub fn find(patches: [Patch]) -> List<Obstacle> {
  claim result.sum(obstacle => obstacle.lost) == patches.sum(patch => patch.lost)
  claim every obstacle in result {
    every cell in obstacle.cells { patches.any(patch => patch.cell == cell) }
  }

  claim every patch in patches {
    any obstacle in result { obstacle.cells.has(patch.cell) }
  }

  // An obstacle is charged with the shade in its own cells, and names the panels shaded there.
  claim every obstacle in result { is_made_of(obstacle, patches) }
  claim every obstacle in result {
    obstacle.lost
      == patches.sum(patch => if obstacle.cells.has(patch.cell) { patch.lost } else { 0 })
  }

  regions = regions_of(Set.of(patches.map(patch => patch.cell)))
  var by_region = Map<Cell, Obstacle>()
  for done, patch in patches {
    invariant by_region.values().sum(found => found.lost) == patches[..done].sum(each => each.lost)
    invariant every _, found in by_region {
      every cell in found.cells { patches.any(each => each.cell == cell) }
    }

    invariant every _, found in by_region { is_made_of(found, patches) }
    invariant every region, found in by_region {
      every cell in found.cells { regions.get(cell) == region }
    }

    invariant every each in patches[..done] {
      regions.get(each.cell) is some(region)
        and by_region.get(region) is some(found)
        and found.cells.has(each.cell)
    }

    invariant every region: Cell {
      (by_region.get(region)?.lost else 0)
        == patches[..done].sum(each => if regions.get(each.cell) == region { each.lost } else { 0 })
    }

    edit obstacle = by_region.get_or_insert(regions[patch.cell], Obstacle {})
    obstacle.cells.add(patch.cell)
    obstacle.panels.add(patch.panel)
    obstacle.lost += patch.lost
  }

  prove every region, found in by_region {
    found.lost == patches.sum(each => if found.cells.has(each.cell) { each.lost } else { 0 })
  } by {
    sum_same(
      patches,
      each => if found.cells.has(each.cell) { each.lost } else { 0 },
      each => if regions.get(each.cell) == region { each.lost } else { 0 },
    )
  }

  by_region.values().sorted_by(obstacle => -obstacle.lost)
}

// Maps each cell to the first one of its region, which is all that it's joined to by touching
// cells.
fn regions_of(cells: Set<Cell>) -> Map<Cell, Cell> {
  var regions = Map<Cell, Cell>()
  for first in cells {
    if regions.has(first) { continue }
    regions[first] = first
    var frontier: List<Cell> = [first]
    while frontier.pop() is some(reached) {
      for cell in cells {
        if cell.touches(reached) and not regions.has(cell) {
          regions[cell] = first
          frontier.push(cell)
        }
      }
    }
  }

  regions
}

// The azimuths that an obstacle covers, in degrees clockwise. One that straddles north has a
// `from` that's greater than its `to`.
pub fn Obstacle.azimuths(self) -> (Int, Int) {
  covered = Set.of(@cells.map(cell => Int(cell.sector))).keys().sorted()

  // It begins where the widest gap ends.
  before = List.filled_by(covered.size, i => covered[(i + covered.size - 1) % covered.size])
  gaps = List.filled_by(covered.size, i => (covered[i] - before[i] - 1).floor_mod(sky.sectors))
  widest = gaps.find_max_by(gap => gap) else panic("an obstacle has a cell")
  (covered[widest] * sky.cell_degrees, (before[widest] + 1) * sky.cell_degrees)
}

// The heights that it covers, in degrees.
pub fn Obstacle.heights(self) -> (Int, Int) {
  bands = @cells.map(cell => Int(cell.band)).sorted()
  (bands[0] * sky.cell_degrees, (bands[bands.size - 1] + 1) * sky.cell_degrees)
}
