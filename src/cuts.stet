// Adds up what would be gained by cutting one arc of the sky down to each height.
import ./obstacles { Obstacle }
import ./sky { Arc, Band, Cell }

// What a covered cell cost the whole roof, in milliwatt-hours. `measured` is its shade.
pub data Cost { cell: Cell, measured: Size, likely: Size }

// The cost of an arc's cells, from the bottom of a band upward.
pub data Cut { band: Band, measured: Size, likely: Size }

// An obstacle is taken to reach down to the horizon. Its lower part often shades every panel at
// once, and so isn't on the map.
pub fn covered_by(obstacles: [Obstacle]) -> Set<Cell> {
  claim every cell: Cell { result.has(cell) == is_covered(cell, obstacles) }

  mapped = obstacles.flat_map(obstacle => obstacle.cells.keys())
  var covered = Set<Cell>()
  for done, top in mapped {
    for band in 0..top.band + 1 {
      invariant every cell: Cell {
        covered.has(cell)
          == ((cell.sector == top.sector and cell.band < band)
            or any above in mapped[..done] { is_at_or_below(cell, above) })
      }

      covered.add(Cell { sector: top.sector, band })
    }
  }

  covered
}

pub spec fn is_covered(cell: Cell, obstacles: [Obstacle]) -> Bool {
  any obstacle in obstacles {
    any above in obstacle.cells { is_at_or_below(cell, above) }
  }
}

spec fn is_at_or_below(cell: Cell, above: Cell) -> Bool {
  cell.sector == above.sector and cell.band <= above.band
}

// Returns a cut for each band, from the arc's highest covered cell down to the horizon.
pub fn across(arc: Arc, costs: [Cost]) -> List<Cut> {
  claim every cost in costs {
    if is_cut(cost.cell, arc, 0) { cost.cell.band < result.size }
  }

  claim result.is_empty() or any cost in costs { is_cut(cost.cell, arc, result.size - 1) }
  claim every at, cut in result {
    cut.band == result.size - 1 - at
      and cut.measured == measured_in(arc, cut.band, costs)
      and cut.likely == likely_in(arc, cut.band, costs)
  }

  top = costs.filter(cost => arc.has(cost.cell)).map(cost => cost.cell.band).max() else return []
  List.filled_by(top + 1, lower => cut_at(top - lower, arc, costs))
}

fn cut_at(band: Band, arc: Arc, costs: [Cost]) -> Cut {
  claim result.band == band
    and result.measured == measured_in(arc, band, costs)
    and result.likely == likely_in(arc, band, costs)

  removed = costs.filter(cost => arc.has(cost.cell) and cost.cell.band >= band)
  Cut {
    band,
    measured: removed.sum(cost => cost.measured),
    likely: removed.sum(cost => cost.likely),
  }
}

// ## Each watt-hour counts once

// Whether the cell is at least this high, and comes before the arc's end going clockwise from its
// start.
pub spec fn is_cut(cell: Cell, arc: Arc, band: Int) -> Bool {
  cell.band >= band and (cell.sector - arc.from).floor_mod(72) < width(arc)
}

spec fn width(arc: Arc) -> Int { (arc.to - arc.from - 1).floor_mod(72) + 1 }

pub spec fn measured_in(arc: Arc, band: Int, costs: [Cost]) -> Int {
  costs.sum(cost => if is_cut(cost.cell, arc, band) { cost.measured } else { 0 })
}

pub spec fn likely_in(arc: Arc, band: Int, costs: [Cost]) -> Int {
  costs.sum(cost => if is_cut(cost.cell, arc, band) { cost.likely } else { 0 })
}

pub proof fn lower_or_wider_is_never_less(
  arc: Arc,
  band: Int,
  wider: Arc,
  lower: Int,
  costs: [Cost],
) {
  require lower <= band,
    width(wider) == 72 or (arc.from - wider.from).floor_mod(72) + width(arc) <= width(wider)

  claim measured_in(arc, band, costs) <= measured_in(wider, lower, costs)
  claim likely_in(arc, band, costs) <= likely_in(wider, lower, costs)
}

pub proof fn arcs_that_meet_add_up(left: Arc, right: Arc, both: Arc, band: Int, costs: [Cost]) {
  require left.to % 72 == right.from,
    width(both) == width(left) + width(right),
    both.from == left.from or width(both) == 72

  claim measured_in(both, band, costs)
    == measured_in(left, band, costs) + measured_in(right, band, costs)
  claim likely_in(both, band, costs) == likely_in(left, band, costs) + likely_in(right, band, costs)
}
