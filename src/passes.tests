// Takes days through the passes with no store, for the tests that need no server.
import ./roofs { Panel }
import ./survey { Findings }

pub fn survey_of(panels: [Panel], days: [List<Sample>]) -> Survey {
  var survey = Survey(panels)
  for day, sent in days { survey.add_day(day, sent) }

  survey
}

// Returns what the first pass found, and the second pass.
pub fn appraisal_of(panels: [Panel], days: [List<Sample>]) -> (Findings, Appraisal) {
  survey = survey_of(panels, days)
  found = survey.findings()
  var appraisal = Appraisal(survey)
  for day, sent in days { appraisal.add_day(day, sent) }

  (found, appraisal)
}
