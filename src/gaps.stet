// Estimates what one panel lost in the covered cells of the sky. A shadow over every panel leaves
// no neighbor to measure against, so the panel is measured against its own output under open sky.
import ./samples { Output }
import ./sky { Cell }
import ./specs/likely_costs { UsedDay }

const min_open_readings = 12
const min_bright_percent = 65  // of the clear sky's estimate
const max_dark_percent = 85    // of what the readings would have been

// A passing cloud darkens a cell on some bright days, and a tree does on nearly all of them.
const min_dark_days = 3
const min_dark_days_percent = 75

// A clear sky's output, in twelfths of a milliwatt-hour so that it needs no rounding.
pub type Estimate = Int where 1 <= it <= 2_706_000

// A working panel's reading, at a moment when the sun could have reached it.
pub data Sunlit { cell: Cell, output: Output, estimate: Estimate }

// How a panel did under open sky on one day.
data Level { output: Size, estimate: Size } where estimate > 0

// One day's readings in one covered cell, in milliwatt-hours.
data Crossing { made: Size = 0, would_have_made: Size = 0 }

// One covered cell over the days that count. `shortfall` can be negative, so that brighter moments
// cancel out darker ones.
pub data Tally { bright_days: Size = 0, dark_days: Size = 0, shortfall: Int = 0 }

pub type Gaps { tallies: Map<Cell, Tally> = Map() }

pub fn Gaps.new() -> Gaps { Gaps {} }

pub spec fn Gaps.tally(self, cell: Cell) -> Tally { @tallies.get(cell) else Tally {} }

// Whether `after` is `before` with one more day.
pub spec fn has_added(before: Tally, after: Tally, day: UsedDay, cell: Cell) -> Bool {
  after.bright_days == before.bright_days + (if day.is_bright_in(cell) { 1 } else { 0 })
    and after.dark_days == before.dark_days + (if day.is_dark_in(cell) { 1 } else { 0 })
    and after.shortfall == before.shortfall + day.shortfall_in(cell)
}

// The readings are one day's. `peak` is the panel's highest of the whole period, since one that's
// held to a limit couldn't have made more.
pub fn Gaps.add_day(edit self, readings: [Sunlit], covered: Set<Cell>, peak: Output) {
  spec day = UsedDay { readings, covered, peak }
  claim every cell in covered { has_added((old self).tally(cell), @tally(cell), day, cell) }

  level = level_of(readings.filter(reading => not covered.has(reading.cell))) else return
  by_cell = crossings(readings, covered, level, peak)
  for cell, crossing in by_cell {
    invariant every each in covered {
      if _rest.has(each) {
        @tally(each) == (old self).tally(each)
      } else {
        has_added((old self).tally(each), @tally(each), day, each)
      }
    }

    prove if covered.has(cell) {
      day.is_bright_in(cell) == level.is_bright()
        and day.is_dark_in(cell) == (level.is_bright() and crossing.is_dark())
        and day.shortfall_in(cell) == crossing.would_have_made - crossing.made
    }

    edit tally = @tallies.get_or_insert(cell, Tally {})
    tally.shortfall += crossing.would_have_made - crossing.made
    if level.is_bright() {
      tally.bright_days += 1
      if crossing.is_dark() { tally.dark_days += 1 }
    }
  }
}

// Returns none unless the cell has been dark often enough.
pub fn Gaps.get(self, cell: Cell) -> Int? {
  tally = try @tallies.get(cell)
  recurs = tally.dark_days >= min_dark_days
    and tally.dark_days * 100 >= min_dark_days_percent * tally.bright_days
  if recurs { tally.shortfall } else { none }
}

// Returns none if there are too few readings for the day to count.
fn level_of(open: [Sunlit]) -> Level? {
  if open.size < min_open_readings { return none }
  Level {
    output: open.sum(reading => Int(reading.output)),
    estimate: open.sum(reading => Int(reading.estimate)),
  }
}

fn Level.is_bright(self) -> Bool { @output * 12 * 100 >= min_bright_percent * @estimate }

fn crossings(
  readings: [Sunlit],
  covered: Set<Cell>,
  level: Level,
  peak: Output,
) -> Map<Cell, Crossing> {
  spec day = UsedDay { readings, covered, peak }
  proved require level.output == day.open_output() and level.estimate == day.open_estimate()

  claim every cell in covered {
    result.has(cell) == any each in readings { each.cell == cell }
  }

  claim every cell in covered {
    crossing = result.get(cell) else Crossing {}
    crossing.made == day.made_in(cell) and crossing.would_have_made == day.would_have_made_in(cell)
  }

  var by_cell = Map<Cell, Crossing>()
  for done, reading in readings {
    invariant every cell in covered {
      by_cell.has(cell) == any each in readings[..done] { each.cell == cell }
    }

    invariant every cell in covered {
      crossing = by_cell.get(cell) else Crossing {}
      crossing.made == readings[..done].sum(each => if each.cell == cell { each.output } else { 0 })
        and crossing.would_have_made == readings[..done].sum(each => if each.cell == cell {
          day.would_have_been(each)
        } else {
          0
        })
    }

    if not covered.has(reading.cell) { continue }
    edit crossing = by_cell.get_or_insert(reading.cell, Crossing {})
    crossing.made += reading.output
    crossing.would_have_made += min(reading.estimate * level.output / level.estimate, peak)
  }

  by_cell
}

fn Crossing.is_dark(self) -> Bool { @made * 100 <= max_dark_percent * @would_have_made }
