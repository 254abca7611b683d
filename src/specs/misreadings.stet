// Says when a day's samples show that a panel's sensor is bad, for the claims of sensors.stet and
// survey.stet. Like scenes.stet, none of this is run, and it has its own numbers.
import ../roofs { Panel }
import ../samples { Output, Sample }
import ./scenes { AddedDay, Scene }

// `sent` is one day's samples, with every reading that the gateway sent, however high.
pub spec fn is_bad(panels: [Panel], panel: Int, sent: [Sample]) -> Bool {
  opaque
  is_stuck(panels, panel, sent) or is_high(panels, panel, sent) or is_frozen(panels, panel, sent)
}

// Whether `kept` is `sent` without any of the bad sensors' readings, and with all the others.
pub spec fn is_screened(kept: [Sample], panels: [Panel], sent: [Sample]) -> Bool {
  kept.size == sent.size and every at, sample in sent {
    kept[at].sun == sample.sun
      and kept[at].outputs.size == sample.outputs.size
      and every panel, output in sample.outputs {
        kept[at].outputs[panel] == if is_bad(panels, panel, sent) { none } else { output }
      }
  }
}

pub spec fn bad_days(panels: [Panel], panel: Int, days: [AddedDay]) -> Int {
  days.count(added => is_bad(panels, panel, added.sent))
}

// **Bad sensors.** A bad sensor adds nothing to `produced` or `lost`. Whatever another panel is
// said to have lost, a neighbor with a sound sensor sent a reading that shows it.
pub proof fn bad_sensor_costs_nothing(
  kept: [Sample],
  panels: [Panel],
  sent: [Sample],
  panel: Int,
  at: Int,
) {
  require is_screened(kept, panels, sent), 0 <= at < sent.size

  spec scene = scenes.of(panels, panel, kept[at])
  spec as_sent = scenes.of(panels, panel, sent[at])
  claim if is_bad(panels, panel, sent) { scene.produced(panel) == 0 and scene.lost(panel) == 0 }
  claim if scene.lost(panel) != 0 {
    any other in 0..panels.size {
      other != panel
        and as_sent.is_read(other)
        and not is_bad(panels, other, sent)
        and as_sent.output(panel) + scene.lost(panel) == as_sent.if_as_bright(panel, other)
    }
  }

  if scene.lost(panel) != 0 { scenes.loss_is_limited(scene, panel) }
}

// Whether the panel makes at least 3% of its rating.
pub spec fn is_producing(panels: [Panel], panel: Int, sample: Sample) -> Bool {
  scene = scenes.of(panels, panel, sample)
  scene.output(panel) * 12 * 100 >= 3 * scene.rating(panel) * 1_000
}

// ## Stuck

// The panel gives 36 or more readings of at least 3% of its rating, and those are all the same.
pub spec fn is_stuck(panels: [Panel], panel: Int, sent: [Sample]) -> Bool {
  sent.count(sample => is_producing(panels, panel, sample)) >= 36
    and any same: Output { only_gives(same, panels, panel, sent) }
}

pub spec fn only_gives(same: Int, panels: [Panel], panel: Int, sent: [Sample]) -> Bool {
  every sample in sent {
    if is_producing(panels, panel, sample) {
      scenes.of(panels, panel, sample).output(panel) == same
    }
  }
}

// ## High

// The panel is ahead in over half of the samples that can tell, and in at least 36.
pub spec fn is_high(panels: [Panel], panel: Int, sent: [Sample]) -> Bool {
  telling = sent.count(sample => can_tell(panels, panel, sample))
  ahead = sent.count(sample => can_tell(panels, panel, sample) and is_ahead(panels, panel, sample))
  ahead * 2 > telling and ahead >= 36
}

// The panel makes at least 3% of its rating, and three or more of its neighbors are working.
pub spec fn can_tell(panels: [Panel], panel: Int, sample: Sample) -> Bool {
  is_producing(panels, panel, sample)
    and neighbors(panels, panel).count(other => is_working(panels, panel, other, sample)) >= 3
}

// The panel is over 25% ahead of every working neighbor.
pub spec fn is_ahead(panels: [Panel], panel: Int, sample: Sample) -> Bool {
  scene = scenes.of(panels, panel, sample)
  every other in neighbors(panels, panel) {
    if is_working(panels, panel, other, sample) {
      scene.output(panel) * scene.rating(other) * 100
        > 125 * scene.output(other) * scene.rating(panel)
    }
  }
}

pub spec fn neighbors(panels: [Panel], panel: Int) -> [Int] {
  range_list(0, panels.size)
    .filter(other => other != panel and panels.get(other)?.plane == panels.get(panel)?.plane)
}

// Whether `other` makes at least 2% as much as the panel, per rated watt.
pub spec fn is_working(panels: [Panel], panel: Int, other: Int, sample: Sample) -> Bool {
  scene = scenes.of(panels, panel, sample)
  scene.output(other) * scene.rating(panel) * 100 >= 2 * scene.output(panel) * scene.rating(other)
}

// ## Frozen

// Some twelve of the panel's readings in a row are frozen, skipping the samples without one.
pub spec fn is_frozen(panels: [Panel], panel: Int, sent: [Sample]) -> Bool {
  given = with_reading(panel, sent)
  any first in 0..given.size - 11 { is_frozen_run(panels, panel, given[first..first + 12]) }
}

pub spec fn with_reading(panel: Int, sent: [Sample]) -> [Sample] {
  sent.filter(sample => sample.outputs.get(panel) is some(some(_)))
}

// Each reading is at least 3% of the rating, none is over 1% above another, and the sun is under
// 5 degrees high in one.
pub spec fn is_frozen_run(panels: [Panel], panel: Int, run: [Sample]) -> Bool {
  (any sample in run { sample.sun.height < 50 }) and every sample in run {
    is_producing(panels, panel, sample) and every other in run {
      scenes.of(panels, panel, sample).output(panel) * 100
        <= 101 * scenes.of(panels, panel, other).output(panel)
    }
  }
}
