// Relates each panel's history to the days that were added to it.
part of survey

spec fn is_tally(history: History, panels: [Panel], position: Int, days: [AddedDay]) -> Bool {
  history.produced == produced_by(panels, position, days)
    and history.lost == lost_by(panels, position, days)
}

// Whether each day that the history counts toward shade has samples that show it.
spec fn is_witnessed(history: History, panels: [Panel], panel: Int, days: [AddedDay]) -> Bool {
  every cell: Cell, counted: Day {
    if history.counts(cell, counted) { shadows.is_seen_on(counted, panels, panel, cell, days) }
  }
}

proof fn stays_witnessed(
  before: History,
  after: History,
  panels: [Panel],
  panel: Int,
  days: [AddedDay],
  today: AddedDay,
) {
  require is_witnessed(before, panels, panel, days)
  require every cell: Cell, counted: Day {
    if after.counts(cell, counted) and not before.counts(cell, counted) {
      counted == today.day and shadows.shows_shadow(panels, panel, today.samples, cell)
    }
  }

  claim is_witnessed(after, panels, panel, days + [today])
}

proof fn declared_shade_recurs(
  history: History,
  panels: [Panel],
  panel: Int,
  cell: Cell,
  days: [AddedDay],
) {
  require 0 <= panel < panels.size,
    is_witnessed(history, panels, panel, days),
    history.declares(cell)

  claim recurs(panels, panel, cell, days)

  if history.spots.get(cell) is some(spot) {
    three = shadows.ThreeDays {
      first: spot.streak[0],
      second: spot.streak[1],
      third: spot.streak[2],
    }

    prove history.counts(cell, spot.streak[0])
      and history.counts(cell, spot.streak[1])
      and history.counts(cell, spot.streak[2])
    prove three.all_show(panels, panel, cell, days)
  }
}

proof fn made_of_recurring(
  obstacle: Obstacle,
  patches: [Patch],
  panels: [Panel],
  days: [AddedDay],
) {
  require obstacles.is_made_of(obstacle, patches)
  require every patch in patches { recurs(panels, patch.panel, patch.cell, days) }

  claim has_recurred(obstacle, panels, days)
}

proof fn no_shadow_no_shade(history: History, panels: [Panel], panel: Int, days: [AddedDay]) {
  require is_witnessed(history, panels, panel, days), never_shows_shadow(panels, panel, days)

  claim history.shade() == 0

  prove every cell, spot in history.spots { spot.streak.size == 0 } by {
    shadows.is_never_seen(panels, panel, cell, days)
    if spot.streak.first() is some(first) { prove history.counts(cell, first) }
  }
}

proof fn no_shadow_no_obstacle(obstacle: Obstacle, panels: [Panel], days: [AddedDay], panel: Int) {
  require has_recurred(obstacle, panels, days), never_shows_shadow(panels, panel, days)

  claim every named in obstacle.panels { named != panel }

  prove every cell: Cell { not recurs(panels, panel, cell, days) }
}

proof fn obstacle_has_a_shadow(obstacle: Obstacle, panels: [Panel], days: [AddedDay]) {
  require has_recurred(obstacle, panels, days)

  claim not every added in days { only_dips_under_cloud(panels, added.samples) }

  if every added in days { only_dips_under_cloud(panels, added.samples) } {
    prove every panel: Size, cell: Cell { not recurs(panels, panel, cell, days) }
  }
}
