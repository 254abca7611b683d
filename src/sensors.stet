// Finds the sensors that are bad for a day, and leaves out their readings. One that's stuck would
// outshine its neighbors under every cloud, and fall behind them every noon.
import ./misreadings { is_producing, only_gives }
import ./planes { sent_reading }
import ./roofs { Panel }
import ./samples { Output, Sample }

// No panel makes the same for this long, unless it's at its inverter's limit, and then it makes
// less at other times of the day.
const min_stuck_samples = 36

// `is_bad` has an entry for each panel, and `samples` has no reading from those that are.
pub data Screened { is_bad: List<Bool>, samples: List<Sample> }

// The samples are one day's.
pub fn screen(panels: [Panel], sent: [Sample]) -> Screened {
  claim result.is_bad.size == panels.size
  claim every position, is_bad in result.is_bad {
    is_bad == misreadings.is_bad(panels, position, sent)
  }

  claim misreadings.is_screened(result.samples, panels, sent)

  is_bad = List.filled_by(panels.size, position => is_bad_sensor(panels, position, sent))
  samples = sent.map(sample => Sample {
    sun: sample.sun,
    outputs: List.filled_by(sample.outputs.size, position => {
      if is_bad[position] { none } else { sample.outputs[position] }
    }),
  })

  Screened { is_bad, samples }
}

fn is_bad_sensor(panels: [Panel], position: Size, sent: [Sample]) -> Bool {
  claim result == misreadings.is_bad(panels, position, sent)

  is_stuck(panels, position, sent)
}

// Faint readings don't count, since a dead panel repeats those, and so does a sleeping inverter.
fn is_stuck(panels: [Panel], position: Size, sent: [Sample]) -> Bool {
  claim result == misreadings.is_stuck(panels, position, sent)

  var repeated: Output = 0, count: Size = 0
  for done, sample in sent {
    invariant only_gives(repeated, panels, position, sent[..done])
    invariant count == sent[..done].count(each => is_producing(panels, position, each))

    reading = sent_reading(panels, position, sample) else continue
    if reading.is_faint() { continue }
    if count > 0 and reading.output != repeated { return false }
    repeated = reading.output
    count += 1
  }

  count >= min_stuck_samples
}
