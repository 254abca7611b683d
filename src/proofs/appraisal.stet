// Relates each panel's gaps to the days that were added to them.
part of appraisal

spec fn days_of(survey: Survey, position: Int, covered: Set<Cell>, days: [AddedDay]) -> PanelDays {
  peak = survey.histories.get(position)?.peak else 0
  PanelDays { panels: survey.panels, panel: position, days, covered, peak }
}

spec fn is_tally(gaps: Gaps, days: PanelDays) -> Bool {
  every cell in days.covered {
    gaps.tally(cell).bright_days == days.bright_days(cell)
      and gaps.tally(cell).dark_days == days.dark_days(cell)
      and gaps.tally(cell).shortfall == days.shortfall(cell)
  }
}

proof fn stays_tally(before: Gaps, after: Gaps, days: PanelDays, today: AddedDay) {
  require is_tally(before, days)
  require every cell in days.covered {
    gaps.has_added(before.tally(cell), after.tally(cell), days.on(today), cell)
  }

  claim is_tally(after, PanelDays { ..days, days: days.days + [today] })
}

spec fn Appraisal.shade(self, position: Int, cell: Cell) -> Int {
  if @survey.histories.get(position) is some(history) { history.shade_in(cell) } else { 0 }
}

spec fn Appraisal.likely_cost(self, position: Int, cell: Cell) -> Int {
  days_of(@survey, position, @covered, @added).likely_cost(cell, @shade(position, cell))
}

// Whether some panel found the cell dark on three days.
spec fn Appraisal.was_dark(self, cell: Cell) -> Bool {
  any position in 0..@survey.panels.size {
    days_of(@survey, position, @covered, @added).dark_days(cell) >= 3
  }
}

proof fn shade_is_covered(appraisal: Appraisal) {
  spec (histories, cells) = (appraisal.survey.histories, appraisal.covered.keys())
  claim cells.sum(cell => histories.sum(each => each.shade_in(cell)))
    == appraisal.report.roof.losses.shade

  prove every each in histories { cells.sum(cell => each.shade_in(cell)) == each.shade() } by {
    history.shade_adds_up(each, appraisal.covered)
  }

  sum_by_rows_or_columns(
    cells,
    histories,
    (cell, each) => each.shade_in(cell),
    cell => histories.sum(each => each.shade_in(cell)),
    each => each.shade(),
  )
}
