// One panel's losses over many days, and the cells of the sky in which they recur.
import ./causes { shows_shadow, Verdict }
import ./neighbors { Comparison }
import ./obstacles { Patch }
import ./samples { Output }
import ./sky { Cell }

// With only two, a single shadow could qualify by lasting past midnight.
const days_to_declare = 3

pub type Day = Int  // in the roof's own time, counted from 1970

// All amounts of energy are in milliwatt-hours.
pub data Losses {
  shade: Size = 0,
  cloud: Size = 0,
  dirt: Size = 0,
  fault: Size = 0,
  unexplained: Size = 0,
}

pub fn Losses.total(self) -> Int { @shade + @cloud + @dirt + @fault + @unexplained }

// What one panel has seen in one cell. `streak` is the days on which the sun was blocked, since it
// last shone from there with no shadow. Once that's long enough, it stays.
pub type Spot {
  pub readonly streak: List<Day> = [],
  pub readonly dipped: Size = 0,
  under_thin_cloud: Size = 0,  // a part of `dipped`
}
  claim every i in 1..@streak.size { @streak[i - 1] < @streak[i] }
  claim @under_thin_cloud <= @dipped

pub fn Spot.is_shade(self) -> Bool {
  // **Recurrence.** Shade takes three different days.
  claim result == (@streak.size >= 3 and @streak[0] < @streak[1] < @streak[2])

  @streak.size >= days_to_declare
}

fn Spot.see_blocked(edit self, day: Day) {
  if not @is_shade() and @streak.all(earlier => earlier < day) { @streak.push(day) }
}

fn Spot.see_no_shadow(edit self) {
  if not @is_shade() { @streak.clear() }
}

// `spots` has each cell in which the panel has been seen in sunshine.
pub type History {
  pub readonly produced: Size = 0,
  pub readonly lost: Size = 0,
  pub readonly peak: Output = 0,  // the highest reading that was compared
  pub readonly spots: Map<Cell, Spot> = Map(),
  cloud: Size = 0,
  dirt: Size = 0,
  fault: Size = 0,
  unexplained: Size = 0,
}
  claim @lost == @spots.values().sum(spot => spot.dipped) + @cloud + @dirt + @fault + @unexplained

pub fn History.new() -> History { History {} }

pub spec fn History.counts(self, cell: Cell, day: Day) -> Bool {
  @spots.get(cell) is some(spot) and spot.streak.has(day)
}

pub spec fn History.declares(self, cell: Cell) -> Bool {
  @spots.get(cell) is some(spot) and spot.is_shade()
}

pub spec fn History.is_shaded_within(self, cells: Set<Cell>) -> Bool {
  every cell, spot in @spots {
    if spot.is_shade() { cells.has(cell) }
  }
}

pub spec fn History.shade(self) -> Int {
  @spots.values().sum(spot => if spot.is_shade() { spot.dipped } else { 0 })
}

pub fn History.shade_in(self, cell: Cell) -> Size {
  if @spots.get(cell) is some(spot) and spot.is_shade() { spot.dipped } else { 0 }
}

// Days have to be added in order, each with all of its comparisons.
pub fn History.add_day(edit self, day: Day, comparisons: [Comparison]) {
  claim @lost == old @lost + comparisons.sum(each => each.expected - each.output)
  claim @produced == old @produced + comparisons.sum(each => each.output)
  claim @peak >= old @peak and every each in comparisons { each.output <= @peak }
  claim @peak == old @peak or any each in comparisons { each.output == @peak }
  claim if comparisons.is_empty() { identical(self, old self) }

  // Each loss stays under the cause that it was given.
  claim if causes.judge_day(comparisons) returns judged {
    @cloud == old @cloud + judged.sum(verdict => verdict.cloud)
      and @dirt == old @dirt + judged.sum(verdict => verdict.dirt)
      and @fault == old @fault + judged.sum(verdict => verdict.fault)
      and @unexplained == old @unexplained + judged.sum(verdict => verdict.unexplained)
  }

  // A day counts toward shade in a cell only if the panel was working, and fell behind its
  // neighbors there in sunshine, in a way that cloud and dirt can't account for.
  claim every cell: Cell, counted: Day {
    if @counts(cell, counted) and not (old self).counts(cell, counted) {
      counted == day
        and any each in comparisons { each.cell == cell and shows_shadow(comparisons, each) }
    }
  }

  verdicts = causes.judge_day(comparisons)
  blocked =
    Set.of(verdicts.filter(verdict => verdict.sighting is :blocked).map(verdict => verdict.cell))
  for verdict in verdicts {
    invariant every cell: Cell, counted: Day {
      if @counts(cell, counted) and not (old self).counts(cell, counted) {
        counted == day
          and any each in comparisons { each.cell == cell and shows_shadow(comparisons, each) }
      }
    }

    @add_verdict(day, verdict, blocked.has(verdict.cell))
  }

  @produced += comparisons.sum(comparison => Int(comparison.output))
  @peak = max(@peak, causes.peak_of(comparisons))
}

// A shadow may fill only part of a cell, so a moment without one doesn't count on a day when the
// cell was blocked too.
fn History.add_verdict(edit self, day: Day, verdict: Verdict, is_blocked_today: Bool) {
  claim every cell: Cell, counted: Day {
    if @counts(cell, counted) and not (old self).counts(cell, counted) {
      counted == day and cell == verdict.cell and verdict.sighting is :blocked
    }
  }

  @lost += verdict.total()
  @cloud += verdict.cloud
  @dirt += verdict.dirt
  @fault += verdict.fault
  @unexplained += verdict.unexplained
  dip = verdict.dip + verdict.thin_cloud_dip
  if verdict.sighting is :unknown and dip == 0 { return }

  edit spot = @spots.get_or_insert(verdict.cell, Spot {})
  spot.dipped += dip
  spot.under_thin_cloud += verdict.thin_cloud_dip
  match verdict.sighting {
    :blocked => spot.see_blocked(day)
    :keeps_up | :behind_without_shadow => if not is_blocked_today { spot.see_no_shadow() }
    :unknown => {}
  }
}

// Once a spot is shade, all of its dips are, including those from before it was declared. Dips
// anywhere else are cloud if they were under thin cloud, and otherwise unexplained.
pub fn History.losses(self) -> Losses {
  claim result.total() == @lost
  claim result.shade == @shade()
  claim result.dirt == @dirt and result.fault == @fault
  claim result.cloud
    == @cloud + @spots.values().sum(spot => if spot.is_shade() { 0 } else { spot.under_thin_cloud })

  var losses = Losses { cloud: @cloud, dirt: @dirt, fault: @fault, unexplained: @unexplained }
  spots = @spots.values()
  for done, spot in spots {
    invariant losses.shade + losses.cloud + losses.unexplained
      == @cloud + @unexplained + spots[..done].sum(it => it.dipped)

    if spot.is_shade() {
      losses.shade += spot.dipped
    } else {
      losses.cloud += spot.under_thin_cloud
      losses.unexplained += spot.dipped - spot.under_thin_cloud
    }
  }

  losses
}

pub fn History.patches(self, panel: Size) -> List<Patch> {
  claim result.sum(patch => patch.lost) == @shade()
  claim every patch in result { patch.panel == panel and @declares(patch.cell) }
  claim every patch in result { @spots.get(patch.cell)?.dipped == patch.lost }
  claim every patch in result { @shade_in(patch.cell) == patch.lost }
  claim every cell: Cell {
    if @declares(cell) {
      any patch in result { patch.cell == cell }
    }
  }

  var patches = List<Patch>()
  for cell, spot in @spots {
    invariant every done: Cell {
      if @declares(done) and not _rest.has(done) {
        any patch in patches { patch.cell == done }
      }
    }

    if spot.is_shade() { patches.push(Patch { cell, panel, lost: spot.dipped }) }
  }

  patches
}

// Adding up the shade a cell at a time counts all of it once.
pub proof fn shade_adds_up(history: History, cells: Set<Cell>) {
  require history.is_shaded_within(cells)

  claim cells.keys().sum(cell => history.shade_in(cell)) == history.shade()

  sum_by_rows_or_columns(
    cells.keys(),
    history.spots.entry_list(),
    (cell, entry) => if entry.key == cell and entry.value.is_shade() {
      entry.value.dipped
    } else {
      0
    },
    cell => history.shade_in(cell),
    entry => if entry.value.is_shade() { entry.value.dipped } else { 0 },
  )
}
