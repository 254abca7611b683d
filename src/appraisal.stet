// Works out what each covered cell of the sky likely cost a roof. Which cells are covered isn't
// known until a survey has seen the whole period, so this goes through the same days again.
import ./cuts { Cost }
import ./gaps { Gaps }
import ./history { Day }
import ./planes
import ./samples { Sample }
import ./sensors
import ./sky { Cell }
import ./survey { Survey }

pub type Appraisal {
  survey: Survey,
  covered: Set<Cell>,
  gaps: List<Gaps>,  // one for each panel
  pub readonly days: List<Day> = [],
}

pub fn Appraisal.new(take survey: Survey) -> Appraisal {
  covered = cuts.covered_by(survey.findings().obstacles)
  Appraisal { covered, gaps: List.filled(survey.panels.size, Gaps()), survey }
}

// The days have to be the survey's, in the same order.
pub fn Appraisal.add_day(edit self, day: Day, sent: [Sample]) {
  panels = @survey.panels
  samples = sensors.screen(panels, sent).samples
  by_plane = planes.benchmarks_by_plane(panels, samples)
  for position, panel in panels {
    readings = planes.sunlit(panels, position, samples, by_plane[panel.plane])
    @gaps[position].add_day(readings, @covered, @survey.histories[position].peak)
  }

  @days.push(day)
}

// Returns a cost for each covered cell.
pub fn Appraisal.costs(self) -> List<Cost> { @covered.keys().map(cell => @cost_of(cell)) }

// A panel's gap takes in its shade, so the two are never added together.
fn Appraisal.cost_of(self, cell: Cell) -> Cost {
  var measured: Size = 0, likely: Size = 0
  for position, history in @survey.histories {
    shade = history.shade_in(cell)
    measured += shade
    likely += if @gaps[position].get(cell) is some(gap) { max(shade, gap) } else { shade }
  }

  Cost { cell, measured, likely }
}
