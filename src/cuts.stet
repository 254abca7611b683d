// Adds up what would be gained by cutting one arc of the sky down to each height.
import ./obstacles { Obstacle }
import ./sky { Arc, Band, Cell }

// What a covered cell cost the whole roof, in milliwatt-hours. `measured` is its shade.
pub data Cost { cell: Cell, measured: Size, likely: Size }

// The cost of an arc's cells, from the bottom of a band upward.
pub data Cut { band: Band, measured: Size, likely: Size }

// An obstacle is taken to reach down to the horizon. Its lower part often shades every panel at
// once, and so isn't on the map.
pub fn covered_by(obstacles: [Obstacle]) -> Set<Cell> {
  var covered = Set<Cell>()
  for obstacle in obstacles {
    for cell in obstacle.cells {
      for band in 0..cell.band + 1 { covered.add(Cell { sector: cell.sector, band }) }
    }
  }

  covered
}

// Returns a cut for each band, from the arc's highest covered cell down to the horizon.
pub fn across(arc: Arc, costs: [Cost]) -> List<Cut> {
  top = costs.filter(cost => arc.has(cost.cell)).map(cost => cost.cell.band).max() else return []
  List.filled_by(top + 1, lower => cut_at(top - lower, arc, costs))
}

fn cut_at(band: Band, arc: Arc, costs: [Cost]) -> Cut {
  removed = costs.filter(cost => arc.has(cost.cell) and cost.cell.band >= band)
  Cut {
    band,
    measured: removed.sum(cost => cost.measured),
    likely: removed.sum(cost => cost.likely),
  }
}
