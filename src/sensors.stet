// Leaves out the readings of a sensor that's stuck. It would outshine its neighbors under every
// cloud, and fall behind them every noon.
import ./neighbors { Reading }
import ./roofs { Panel }
import ./samples { Output, Sample }

// No panel makes the same for this long, unless it's at its inverter's limit, and then it makes
// less at other times of the day.
const min_stuck_samples = 36

// The samples are one day's.
pub fn without_stuck(panels: [Panel], samples: [Sample]) -> List<Sample> {
  // A reading is never changed, and it's only left out if its panel didn't follow the sun.
  claim result.size == samples.size
  claim every at, sample in samples {
    result[at].sun == sample.sun
      and result[at].outputs.size == sample.outputs.size
      and every position, output in sample.outputs {
        result[at].outputs[position] == output
          or (result[at].outputs[position] is none
            and panels.get(position) is some(panel)
            and never_varies(panel, position, samples))
      }
  }

  stuck = List.filled_by(panels.size, position => is_stuck(panels[position], position, samples))
  samples.map(sample => Sample {
    sun: sample.sun,
    outputs: List.filled_by(sample.outputs.size, position => {
      if stuck[position] { none } else { sample.outputs[position] }
    }),
  })
}

// Whether all of the panel's readings of at least 3% of its rating are the same.
spec fn never_varies(panel: Panel, position: Int, samples: [Sample]) -> Bool {
  any same: Output { only_gives(same, panel, position, samples) }
}

spec fn only_gives(same: Int, panel: Panel, position: Int, samples: [Sample]) -> Bool {
  every sample in samples {
    if sample.outputs.get(position) is some(some(output)) {
      output == same or output * 12 / panel.rating < 30
    }
  }
}

// Faint readings don't count, since a dead panel repeats those, and so does a sleeping inverter.
fn is_stuck(panel: Panel, position: Size, samples: [Sample]) -> Bool {
  claim if result { never_varies(panel, position, samples) }

  var repeated: Output = 0, count: Size = 0
  for done, sample in samples {
    invariant only_gives(repeated, panel, position, samples[..done])
    invariant count > 0 or only_gives(0, panel, position, samples[..done])

    output = sample.outputs[position] else continue
    if Reading { panel: position, rating: panel.rating, output }.is_faint() { continue }
    if count > 0 and output != repeated { return false }
    repeated = output
    count += 1
  }

  count >= min_stuck_samples
}
