// Takes a roof's stored days through a pass. REPORT makes one, with a Survey, and TRIM goes on to a
// second, with an Appraisal.
import server/store
import ./appraisal { Appraisal }
import ./commands { Period }
import ./history { Day }
import ./roofs { RoofName }
import ./samples { Sample }
import ./state { DayOfSamples, State }
import ./survey { Survey }

type Pass = surveying(Survey) | appraising(Appraisal)

pub fn survey_roof(snapshot: Frozen<State>, name: RoofName, period: Period) -> Survey {
  claim if succeeds { has_made_one_pass(snapshot, name, period) }

  empty = Survey(snapshot.roof(name).layout.panels)
  :surveying(survey) = add_days(:surveying(empty), snapshot, name, period) else never
  survey
}

// The survey has to be of the same version of the store, roof and period.
pub fn appraise_roof(
  take survey: Survey,
  snapshot: Frozen<State>,
  name: RoofName,
  period: Period,
) -> Appraisal {
  claim if succeeds { has_made_one_pass(snapshot, name, period) }

  empty = Appraisal(survey)
  :appraising(appraisal) = add_days(:appraising(empty), snapshot, name, period) else never
  appraisal
}

spec fn has_made_one_pass(snapshot: Frozen<State>, name: RoofName, period: Period) -> Bool {
  add_days.calls.size == 1 and any add_days(_, version, asked, dates) returned _ {
    identical(version, snapshot) and asked == name and dates == period
  }
}

// Reads one version of the store, a day at a time, while samples go on arriving.
fn add_days(take pass: Pass, snapshot: Frozen<State>, name: RoofName, period: Period) -> Pass {
  proved require pass.can_take(period.first)

  // The pass is only given days that were read for this roof and period, and none of them twice.
  claim before read_day(_, asked, first, last) {
    asked == name and first >= period.first and last == period.last
  }

  claim before Pass.add_day(_, day, samples) {
    last read_day returned some(stored) and stored.day == day and stored.samples == samples
  }

  claim before Pass.add_day(_, day, _) {
    every Pass.add_day(_, earlier, _) returned _ { earlier < day }
  }

  // No day is left out.
  claim before read_day(_, _, first, _) {
    (read_day never called and first == period.first)
      or (last Pass.add_day(_, day, _) returned _ and first == day + 1)
  }

  claim if succeeds {
    last read_day returned none and read_day.calls.size == Pass.add_day.calls.size + 1
  }

  var next = period.first
  while read_day(snapshot, name, next, period.last) is some(found) {
    invariant next >= period.first
      and pass.can_take(next)
      and every Pass.add_day(_, earlier, _) returned _ { earlier < next }

    pass.add_day(found.day, found.samples)
    next = found.day + 1
  }

  pass
}

fn Pass.add_day(edit self, day: Day, sent: [Sample]) {
  proved require @can_take(day)

  claim Survey.add_day(_, day, sent) called or Appraisal.add_day(_, day, sent) called
  claim Survey.add_day.calls.size + Appraisal.add_day.calls.size == 1

  match edit self {
    :surveying(survey) => survey.add_day(day, sent)
    :appraising(appraisal) => appraisal.add_day(day, sent)
  }
}

// An appraisal's days have to come in order.
spec fn Pass.can_take(self, day: Int) -> Bool {
  if self is :appraising(appraisal) {
    every earlier in appraisal.days { earlier < day }
  }
}

fn read_day(snapshot: Frozen<State>, name: RoofName, first: Day, last: Day) -> DayOfSamples? {
  claim if succeeds { snapshot.is_earliest_day(name, first, last, result) }

  store.read_state(copy snapshot, state => state.earliest_day(name, first, last))
}
