// Says what a covered cell likely cost a panel, for the claims of gaps.stet and appraisal.stet.
// Like scenes.stet, none of this is run, and it has its own numbers.
import ../gaps { Sunlit }
import ../roofs { Panel }
import ../samples { Sample }
import ../sky { Cell }
import ./scenes { AddedDay, Scene }

// The compared readings that are above 0, are at least 2% of what they're measured against, and
// that 100 W/m² or more of direct sun could reach.
pub spec fn used(panels: [Panel], panel: Int, samples: [Sample]) -> [Sunlit] {
  samples.filter_map(sample => used_in(scenes.of(panels, panel, sample), panel))
}

pub spec fn used_in(scene: Scene, panel: Int) -> Sunlit? {
  (output, clear) = (scene.produced(panel), scene.clear())
  if output > 0 and output * 100 >= 2 * scene.expected(panel) and clear.direct >= 100 {
    estimate = (clear.direct + clear.scattered) * scene.rating(panel)
    some(Sunlit { cell: sky.cell_of(scene.sample.sun), output, estimate })
  } else {
    none
  }
}

// ## One day

// The readings that are used from one panel's day. `peak` is its highest of the period.
pub spec data UsedDay { readings: List<Sunlit>, covered: Set<Cell>, peak: Int }

pub spec fn UsedDay.open(self) -> [Sunlit] { @readings.filter(each => not @covered.has(each.cell)) }

pub spec fn UsedDay.counts(self) -> Bool { @open().size >= 12 }

pub spec fn UsedDay.open_output(self) -> Int { @open().sum(each => each.output) }

// In twelfths of a milliwatt-hour.
pub spec fn UsedDay.open_estimate(self) -> Int { @open().sum(each => each.estimate) }

pub spec fn UsedDay.would_have_been(self, reading: Sunlit) -> Int {
  if @open_estimate() <= 0 { return 0 }
  min(reading.estimate * @open_output() / @open_estimate(), @peak)
}

pub spec fn UsedDay.made_in(self, cell: Cell) -> Int {
  @readings.sum(each => if each.cell == cell { each.output } else { 0 })
}

pub spec fn UsedDay.would_have_made_in(self, cell: Cell) -> Int {
  @readings.sum(each => if each.cell == cell { @would_have_been(each) } else { 0 })
}

// Whether the day is bright, and has readings in the cell.
pub spec fn UsedDay.is_bright_in(self, cell: Cell) -> Bool {
  @counts()
    and @open_output() * 12 * 100 >= 65 * @open_estimate()
    and any each in @readings { each.cell == cell }
}

pub spec fn UsedDay.is_dark_in(self, cell: Cell) -> Bool {
  @is_bright_in(cell) and @made_in(cell) * 100 <= 85 * @would_have_made_in(cell)
}

pub spec fn UsedDay.shortfall_in(self, cell: Cell) -> Int {
  if @counts() { @would_have_made_in(cell) - @made_in(cell) } else { 0 }
}

// ## Many days

// One panel over a period.
pub spec data PanelDays {
  panels: List<Panel>,
  panel: Int,
  days: List<AddedDay>,
  covered: Set<Cell>,
  peak: Int,
}

pub spec fn PanelDays.on(self, added: AddedDay) -> UsedDay {
  UsedDay { readings: used(@panels, @panel, added.samples), covered: @covered, peak: @peak }
}

pub spec fn PanelDays.bright_days(self, cell: Cell) -> Int {
  @days.count(added => @on(added).is_bright_in(cell))
}

pub spec fn PanelDays.dark_days(self, cell: Cell) -> Int {
  @days.count(added => @on(added).is_dark_in(cell))
}

pub spec fn PanelDays.shortfall(self, cell: Cell) -> Int {
  @days.sum(added => @on(added).shortfall_in(cell))
}

pub spec fn PanelDays.likely_cost(self, cell: Cell, shade: Int) -> Int {
  has_gap = @dark_days(cell) >= 3 and 4 * @dark_days(cell) >= 3 * @bright_days(cell)
  if has_gap { max(shade, @shortfall(cell)) } else { shade }
}
