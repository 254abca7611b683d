// Estimates what one panel lost in the covered cells of the sky. A shadow over every panel leaves
// no neighbor to measure against, so the panel is measured against its own output under open sky.
import ./samples { Output }
import ./sky { Cell }

const min_open_readings = 12
const min_bright_percent = 65  // of the clear sky's estimate
const max_dark_percent = 85    // of what the readings would have been

// A passing cloud darkens a cell on some bright days, and a tree does on nearly all of them.
const min_dark_days = 3
const min_dark_days_percent = 75

// A clear sky's output, in twelfths of a milliwatt-hour so that it needs no rounding.
pub type Estimate = Int where 1 <= it <= 2_706_000

// A working panel's reading, at a moment when the sun could have reached it.
pub data Sunlit { cell: Cell, output: Output, estimate: Estimate }

// How a panel did under open sky on one day.
data Level { output: Size, estimate: Size } where estimate > 0

// One day's readings in one covered cell, in milliwatt-hours.
data Crossing { made: Size = 0, would_have_made: Size = 0 }

// One covered cell over the days that count. `shortfall` can be negative, so that brighter moments
// cancel out darker ones.
data Tally { bright_days: Size = 0, dark_days: Size = 0, shortfall: Int = 0 }

pub type Gaps { tallies: Map<Cell, Tally> = Map() }

pub fn Gaps.new() -> Gaps { Gaps {} }

// The readings are one day's. `peak` is the panel's highest of the whole period, since one that's
// held to a limit couldn't have made more.
pub fn Gaps.add_day(edit self, readings: [Sunlit], covered: Set<Cell>, peak: Output) {
  level = level_of(readings.filter(reading => not covered.has(reading.cell))) else return
  for cell, crossing in crossings(readings, covered, level, peak) {
    edit tally = @tallies.get_or_insert(cell, Tally {})
    tally.shortfall += crossing.would_have_made - crossing.made
    if level.is_bright() {
      tally.bright_days += 1
      if crossing.is_dark() { tally.dark_days += 1 }
    }
  }
}

// Returns none unless the cell has been dark often enough.
pub fn Gaps.get(self, cell: Cell) -> Int? {
  tally = try @tallies.get(cell)
  recurs = tally.dark_days >= min_dark_days
    and tally.dark_days * 100 >= min_dark_days_percent * tally.bright_days
  if recurs { tally.shortfall } else { none }
}

// Returns none if there are too few readings for the day to count.
fn level_of(open: [Sunlit]) -> Level? {
  if open.size < min_open_readings { return none }
  Level {
    output: open.sum(reading => Int(reading.output)),
    estimate: open.sum(reading => Int(reading.estimate)),
  }
}

fn Level.is_bright(self) -> Bool { @output * 12 * 100 >= min_bright_percent * @estimate }

fn crossings(
  readings: [Sunlit],
  covered: Set<Cell>,
  level: Level,
  peak: Output,
) -> Map<Cell, Crossing> {
  var by_cell = Map<Cell, Crossing>()
  for reading in readings {
    if not covered.has(reading.cell) { continue }
    edit crossing = by_cell.get_or_insert(reading.cell, Crossing {})
    crossing.made += reading.output
    crossing.would_have_made += min(reading.estimate * level.output / level.estimate, peak)
  }

  by_cell
}

fn Crossing.is_dark(self) -> Bool { @made * 100 <= max_dark_percent * @would_have_made }
