// Works out what each covered cell of the sky likely cost a roof. Which cells are covered isn't
// known until a survey has seen the whole period, so this goes through the same days again.
part proofs/appraisal

import ./cuts { Cost, Cut }
import ./gaps { Gaps }
import ./history { Day }
import ./planes
import ./samples { Sample }
import ./sensors
import ./sky { Arc, Cell }
import ./specs/likely_costs { PanelDays }
import ./specs/misreadings
import ./specs/scenes { AddedDay }
import ./survey { Findings, Survey }

pub type Appraisal {
  survey: Survey,
  report: ProofOnly<Findings>,  // what the survey found
  covered: Set<Cell>,
  gaps: List<Gaps>,                   // one for each panel
  pub readonly days: List<Day> = [],  // those with a compared reading
  added: ProofOnly<List<AddedDay>> = proof_only([]),
}
  claim @gaps.size == @survey.panels.size
  claim every cell: Cell {
    @covered.has(cell) == cuts.is_covered(cell, @report.obstacles)
  }
  claim every history in @survey.histories { history.is_shaded_within(@covered) }
  claim @report.roof.losses.shade == @survey.histories.sum(history => history.shade())
  claim @days == @added.map(added => added.day)
  claim every at in 1..@days.size { @days[at - 1] < @days[at] }
  claim every added in @added {
    misreadings.is_screened(added.samples, @survey.panels, added.sent)
  }
  claim every added in @added { scenes.has_compared(@survey.panels, added.samples) }
  claim every position, gaps in @gaps {
    is_tally(gaps, days_of(@survey, position, @covered, @added))
  }

pub fn Appraisal.new(take survey: Survey) -> Appraisal {
  claim identical(result.survey, old survey) and result.days.is_empty()
  claim identical(result.report, (old survey).findings())

  found = survey.findings()
  covered = cuts.covered_by(found.obstacles)
  Appraisal {
    report: proof_only(found),
    covered,
    gaps: List.filled(survey.panels.size, Gaps()),
    survey,
  }
}

// The days have to be the survey's, in the same order.
pub fn Appraisal.add_day(edit self, day: Day, sent: [Sample]) {
  proved require every earlier in @days { earlier < day }

  claim identical(@survey, old @survey) and identical(@report, old @report)

  // **Days that count.** A day with no compared reading changes nothing, and any other counts once.
  spec left = sensors.screen((old @survey).panels, sent).samples
  claim if scenes.has_compared(@survey.panels, left) {
    @days == old @days + [day] and @added == old @added + [AddedDay { day, sent, samples: left }]
  } else {
    identical(self, old self)
  }

  panels = @survey.panels
  samples = sensors.screen(panels, sent).samples
  spec today = AddedDay { day, sent, samples }
  spec with_today = @added + [today]
  by_plane = planes.benchmarks_by_plane(panels, samples)
  if not planes.compares_any(panels, samples, by_plane) { return }

  for position, panel in panels {
    invariant every at in position..panels.size { identical(@gaps[at], (old @gaps)[at]) }

    // The panels that are done have today in their tallies.
    invariant every at in 0..position {
      is_tally(@gaps[at], days_of(@survey, at, @covered, with_today))
    }

    readings = planes.sunlit(panels, position, samples, by_plane[panel.plane])
    spec before = @gaps[position]
    @gaps[position].add_day(readings, @covered, @survey.histories[position].peak)
    proof stays_tally(before, @gaps[position], days_of(@survey, position, @covered, @added), today)
  }

  @days.push(day)
  @added = proof_only(with_today)
}

pub fn Appraisal.cuts_across(self, arc: Arc) -> List<Cut> {
  claim result == cuts.across(arc, @costs())
  claim every cut in result { cut.likely >= cut.measured }

  // **No obstacle, no cut.** The cuts begin at the arc's highest obstacle cell.
  claim every obstacle in @report.obstacles {
    every cell in obstacle.cells {
      if cuts.is_cut(cell, arc, 0) { cell.band < result.size }
    }
  }

  claim result.is_empty() or any obstacle in @report.obstacles {
    any cell in obstacle.cells { cuts.is_cut(cell, arc, result.size - 1) }
  }

  // **Counted once.** The whole sky's shade is the report's.
  claim if arc == Arc { from: 0, to: 72 } {
    (result.last()?.measured else 0) == @report.roof.losses.shade
  }

  costs = @costs()
  proof shade_is_covered(self)
  prove every obstacle in @report.obstacles {
    every cell in obstacle.cells {
      @covered.has(cell) and any cost in costs { cost.cell == cell }
    }
  }

  prove cuts.measured_in(Arc { from: 0, to: 72 }, 0, costs) == @report.roof.losses.shade by {
    sum_same(
      costs,
      cost => if cuts.is_cut(cost.cell, Arc { from: 0, to: 72 }, 0) { cost.measured } else { 0 },
      cost => @survey.histories.sum(each => each.shade_in(cost.cell)),
    )
  }

  cuts.across(arc, costs)
}

// Returns a cost for each covered cell.
fn Appraisal.costs(self) -> List<Cost> {
  claim result.map(cost => cost.cell) == @covered.keys()

  // **Likely cost.** It's just what specs/likely_costs.stet says.
  claim every cost in result {
    cost.measured == @survey.histories.sum(history => history.shade_in(cost.cell))
      and cost.likely
        == range_list(0, @gaps.size).sum(position => @likely_cost(position, cost.cell))
  }

  // It's never below the shade, and is only more where a cell was dark on three separate days.
  claim every cost in result {
    cost.likely == cost.measured or (cost.likely > cost.measured and @was_dark(cost.cell))
  }

  @covered.keys().map(cell => @cost_of(cell))
}

// A panel's gap takes in its shade, so the two are never added together.
fn Appraisal.cost_of(self, cell: Cell) -> Cost {
  proved require @covered.has(cell)

  claim result.cell == cell
  claim result.measured == @survey.histories.sum(history => history.shade_in(cell))
  claim result.likely == range_list(0, @gaps.size).sum(position => @likely_cost(position, cell))
  claim result.likely == result.measured or (result.likely > result.measured and @was_dark(cell))

  var measured: Size = 0, likely: Size = 0
  for position, history in @survey.histories {
    invariant measured == @survey.histories[..position].sum(each => each.shade_in(cell))
    invariant likely == range_list(0, position).sum(done => @likely_cost(done, cell))
    invariant likely == measured or (likely > measured and @was_dark(cell))

    shade = history.shade_in(cell)
    measured += shade
    likely += if @gaps[position].get(cell) is some(gap) { max(shade, gap) } else { shade }
  }

  Cost { cell, measured, likely }
}
