// Says when a day's samples show that a panel's sensor is bad, for the claims of sensors.stet and
// survey.stet. Like scenes.stet, none of this is run, and it has its own numbers.
import ./roofs { Panel }
import ./samples { Output, Sample }
import ./scenes { AddedDay, Scene }

// `sent` is one day's samples, with every reading that the gateway sent, however high.
pub spec fn is_bad(panels: [Panel], panel: Int, sent: [Sample]) -> Bool {
  opaque
  is_stuck(panels, panel, sent)
}

// Whether `kept` is `sent` without any of the bad sensors' readings, and with all the others.
pub spec fn is_screened(kept: [Sample], panels: [Panel], sent: [Sample]) -> Bool {
  kept.size == sent.size and every at, sample in sent {
    kept[at].sun == sample.sun
      and kept[at].outputs.size == sample.outputs.size
      and every panel, output in sample.outputs {
        kept[at].outputs[panel] == if is_bad(panels, panel, sent) { none } else { output }
      }
  }
}

pub spec fn bad_days(panels: [Panel], panel: Int, days: [AddedDay]) -> Int {
  days.count(added => is_bad(panels, panel, added.sent))
}

// Whether the panel makes at least 3% of its rating.
pub spec fn is_producing(panels: [Panel], panel: Int, sample: Sample) -> Bool {
  scene = scenes.of(panels, panel, sample)
  scene.output(panel) * 12 * 100 >= 3 * scene.rating(panel) * 1_000
}

// ## Stuck

// The panel gives 36 or more readings of at least 3% of its rating, and those are all the same.
pub spec fn is_stuck(panels: [Panel], panel: Int, sent: [Sample]) -> Bool {
  sent.count(sample => is_producing(panels, panel, sample)) >= 36
    and any same: Output { only_gives(same, panels, panel, sent) }
}

pub spec fn only_gives(same: Int, panels: [Panel], panel: Int, sent: [Sample]) -> Bool {
  every sample in sent {
    if is_producing(panels, panel, sample) {
      scenes.of(panels, panel, sample).output(panel) == same
    }
  }
}
