part of shadows

pub proof fn one_shadow_shows(panels: [Panel], panel: Int, samples: [Sample], at: Int) {
  require 0 <= at < samples.size, PanelDay { panels, panel, samples }.is_shadow(at)

  claim shows_shadow(panels, panel, samples, sky.cell_of(samples[at].sun))
}

pub proof fn is_never_seen(panels: [Panel], panel: Int, cell: Cell, days: [AddedDay]) {
  require never_shows_shadow(panels, panel, days)

  claim every added in days { not shows_shadow(panels, panel, added.samples, cell) }
}
