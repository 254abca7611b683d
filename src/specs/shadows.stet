// Says when a day's samples show a shadow on a panel, for the claims of survey.stet. Like
// scenes.stet, none of this is run, and it shares only sky.stet with the code that it checks.
part proofs/shadows

import ../obstacles { Obstacle }
import ../roofs { Panel }
import ../samples { Sample }
import ../sky { Cell }
import ./scenes { AddedDay, Scene }

// One panel, and the samples of one day. A moment is a position among those.
pub spec data PanelDay { panels: List<Panel>, panel: Int, samples: List<Sample> }

// Whether any sample shows a shadow on the panel, with the sun in the cell.
pub spec fn shows_shadow(panels: [Panel], panel: Int, samples: [Sample], cell: Cell) -> Bool {
  shows_through(panels, panel, samples, cell, samples.size - 1)
}

// It's a recursion and not an `any`, so that proofs about many days don't look inside it.
pub spec fn shows_through(
  panels: [Panel],
  panel: Int,
  samples: [Sample],
  cell: Cell,
  at: Int,
) -> Bool {
  decreases at + 1

  if not 0 <= at < samples.size { return false }
  shows_through(panels, panel, samples, cell, at - 1)
    or (sky.cell_of(samples[at].sun) == cell and PanelDay { panels, panel, samples }.is_shadow(at))
}

pub spec fn PanelDay.is_shadow(self, at: Int) -> Bool {
  opaque

  claim if result { 0 <= at < @samples.size }

  @is_dip(at)
    and not @is_under_cloud(at)
    and @has_fallen(at)
    and @is_beyond_dirt(at)
    and @is_below_its_peak(at)
}

// The sun is on the plane, and the panel is at least 15% behind its neighbors, but isn't dead.
pub spec fn PanelDay.is_dip(self, at: Int) -> Bool {
  opaque
  scene = @scene(at) else return false
  scene.lost(@panel) > 0
    and scene.clear().direct >= 100
    and 2 * scene.expected(@panel) <= scene.output(@panel) * 100 <= 85 * scene.expected(@panel)
}

// Each panel in the plane makes under 65% of a clear sky's estimate, or is over 8% dimmer than it
// was itself in the hour before or after, with a real drop in between. They needn't be dimmed
// alike.
pub spec fn PanelDay.is_under_cloud(self, at: Int) -> Bool {
  opaque
  scene = @scene(at) else return false
  every each in 0..@panels.size {
    if scene.is_in_sunshine(each) { PanelDay { ..self, panel: each }.has_dimmed(at) }
  }
}

pub spec fn PanelDay.has_dimmed(self, at: Int) -> Bool {
  opaque
  any near in at - 12..=at + 12 { @has_dropped(near, at) }
}

// The panel is over 8% dimmer at one moment than at another. It has been so from the very next
// sample on, or else makes over 4% less on the way and stays down. Under a cloudless sky neither
// happens as the sun gets higher, and nor does it once a cloud has gone.
pub spec fn PanelDay.has_dropped(self, from: Int, to: Int) -> Bool {
  is_sudden = @is_read(from + (to - from).sign()) and every at in min(from, to)..=max(from, to) {
    at == from or @clearness(at) * 100 < 92 * @clearness(from)
  }

  @is_read(to)
    and @clearness(to) * 100 < 92 * @clearness(from)
    and (is_sudden or any at in min(from, to)..=max(from, to) {
      @output(at) * 100 < 96 * @output(from) and @stays_down(at, to)
    })
}

// Whether the panel's light comes back by no more than 4%, from one moment through another.
pub spec fn PanelDay.stays_down(self, from: Int, to: Int) -> Bool {
  @is_read(from)
    and every at in min(from, to)..=max(from, to) { @clearness(from) * 100 >= 96 * @clearness(at) }
}

// The panel is over 15% dimmer than it is itself at another time of the day.
pub spec fn PanelDay.has_fallen(self, at: Int) -> Bool {
  opaque
  any other in 0..@samples.size { @clearness(at) * 100 < 85 * @clearness(other) }
}

// A shadow takes light away. A panel that's within 8% of the most that it made all day may just be
// unable to make more.
pub spec fn PanelDay.is_below_its_peak(self, at: Int) -> Bool {
  opaque
  scene = @scene(at) else return false
  any other in 0..@samples.size {
    @scene(other) is some(peak)
      and peak.is_read(@panel)
      and scene.output(@panel) * 100 < 92 * peak.output(@panel)
  }
}

// At some time of the day, the panel is so close to its neighbors that dirt can't come within 15%
// of explaining this moment, even if its cost grows in proportion to the light's path through it.
pub spec fn PanelDay.is_beyond_dirt(self, at: Int) -> Bool {
  opaque
  any other in 0..@samples.size {
    @shortfall(other) is some(dirt) and @is_deeper_than(dirt, at)
  }
}

pub spec fn PanelDay.is_deeper_than(self, dirt: Int, at: Int) -> Bool {
  scene = @scene(at) else return false
  incidence = scene.clear().incidence
  scene.output(@panel) * incidence * 100 < scene.expected(@panel) * (incidence - dirt) * 85
}

// How far the panel is behind its neighbors, in thousandths, unless it's too dark to tell.
pub spec fn PanelDay.shortfall(self, at: Int) -> Int? {
  scene = try @scene(at)
  expected = scene.expected(@panel)
  if scene.is_compared(@panel) and scene.is_lit() and expected > 0 {
    some(scene.lost(@panel) * 1_000 / expected)
  } else {
    none
  }
}

pub spec fn PanelDay.is_read(self, at: Int) -> Bool {
  @scene(at) is some(scene) and scene.is_read(@panel)
}

pub spec fn PanelDay.output(self, at: Int) -> Int {
  if @scene(at) is some(scene) { scene.output(@panel) } else { 0 }
}

pub spec fn PanelDay.clearness(self, at: Int) -> Int {
  if @scene(at) is some(scene) { scene.clearness(@panel) } else { 0 }
}

pub spec fn PanelDay.scene(self, at: Int) -> Scene? {
  some(scenes.of(@panels, @panel, try @samples.get(at)))
}

// ## Many days

// Whether the samples that were added under a day show a shadow on the panel, with the sun in the
// cell.
pub spec fn is_seen_on(
  day: Int,
  panels: [Panel],
  panel: Int,
  cell: Cell,
  days: [AddedDay],
) -> Bool {
  any added in days {
    added.day == day and shows_shadow(panels, panel, added.samples, cell)
  }
}

pub spec data ThreeDays { first: Int, second: Int, third: Int }

pub spec fn ThreeDays.all_show(
  self,
  panels: [Panel],
  panel: Int,
  cell: Cell,
  days: [AddedDay],
) -> Bool {
  @first < @second < @third
    and is_seen_on(@first, panels, panel, cell, days)
    and is_seen_on(@second, panels, panel, cell, days)
    and is_seen_on(@third, panels, panel, cell, days)
}

pub spec fn recurs(panels: [Panel], panel: Int, cell: Cell, days: [AddedDay]) -> Bool {
  0 <= panel < panels.size and any three: ThreeDays { three.all_show(panels, panel, cell, days) }
}

// Whether the obstacle has a cell, and each of its cells and panels is there for a shadow that
// recurs.
pub spec fn has_recurred(obstacle: Obstacle, panels: [Panel], days: [AddedDay]) -> Bool {
  (any cell: Cell { obstacle.cells.has(cell) })
    and (every cell in obstacle.cells {
      any panel: Size {
        obstacle.panels.has(panel) and recurs(panels, panel, cell, days)
      }
    })
    and (every panel in obstacle.panels {
      any cell: Cell {
        obstacle.cells.has(cell) and recurs(panels, panel, cell, days)
      }
    })
}

pub spec fn only_dips_under_cloud(panels: [Panel], samples: [Sample]) -> Bool {
  every panel in 0..panels.size {
    day = PanelDay { panels, panel, samples }
    every at in 0..samples.size {
      if day.is_dip(at) { day.is_under_cloud(at) }
    }
  }
}

pub spec fn never_shows_shadow(panels: [Panel], panel: Int, days: [AddedDay]) -> Bool {
  every added in days {
    every at in 0..added.samples.size {
      not PanelDay { panels, panel, samples: added.samples }.is_shadow(at)
    }
  }
}

// ## Dirt

// A panel shows no shadow on a day when it's always at least `dirt` thousandths behind
// its neighbors, and never by more than that over the cosine of the sun's angle. The dirt may vary
// in any way between the two.
pub proof fn dirt_is_no_shadow(day: PanelDay, dirt: Int, at: Int) {
  require every other in 0..day.samples.size {
    if day.shortfall(other) is some(behind) { behind >= dirt }
  }

  require day.scene(at) is some(scene)
    and scene.lost(day.panel) * scene.clear().incidence <= scene.expected(day.panel) * dirt

  claim not day.is_shadow(at)
}
