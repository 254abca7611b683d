part of shadows

pub proof fn one_shadow_shows(panels: [Panel], panel: Int, samples: [Sample], at: Int) {
  require 0 <= at < samples.size, PanelDay { panels, panel, samples }.is_shadow(at)

  claim shows_shadow(panels, panel, samples, sky.cell_of(samples[at].sun))

  still_shows(panels, panel, samples, sky.cell_of(samples[at].sun), at, samples.size - 1)
}

proof fn still_shows(
  panels: [Panel],
  panel: Int,
  samples: [Sample],
  cell: Cell,
  at: Int,
  later: Int,
) {
  require at <= later < samples.size, shows_through(panels, panel, samples, cell, at)
  decreases later - at

  claim shows_through(panels, panel, samples, cell, later)

  if at < later { still_shows(panels, panel, samples, cell, at, later - 1) }
}

proof fn nothing_shows(panels: [Panel], panel: Int, samples: [Sample], cell: Cell, last: Int) {
  require every at in 0..samples.size { not PanelDay { panels, panel, samples }.is_shadow(at) }

  claim not shows_through(panels, panel, samples, cell, last)

  if last >= 0 { nothing_shows(panels, panel, samples, cell, last - 1) }
}

pub proof fn is_never_seen(panels: [Panel], panel: Int, cell: Cell, days: [AddedDay]) {
  require never_shows_shadow(panels, panel, days)

  claim every added in days { not shows_shadow(panels, panel, added.samples, cell) } by {
    nothing_shows(panels, panel, added.samples, cell, added.samples.size - 1)
  }
}

pub proof fn cloud_is_no_shadow(panels: [Panel], panel: Int, days: [AddedDay]) {
  require 0 <= panel < panels.size,
    every added in days { only_dips_under_cloud(panels, added.samples) }

  claim never_shows_shadow(panels, panel, days)

  prove every added in days {
    every at in 0..added.samples.size {
      not PanelDay { panels, panel, samples: added.samples }.is_shadow(at)
    }
  } by {
    unfold PanelDay { panels, panel, samples: added.samples }.is_shadow(at) 1
  }
}

proof fn dirt_explains(output: Int, lost: Int, incidence: Int, dirt: Int, behind: Int) {
  require output > 0,
    lost > 0,
    incidence >= 0,
    behind >= dirt,
    lost * incidence <= (output + lost) * dirt

  claim output * incidence * 100 >= (output + lost) * (incidence - behind) * 85
}
