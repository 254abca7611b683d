// Finds the sensors that are bad for a day, and leaves out their readings. One that's stuck or
// frozen would outshine its neighbors under every cloud, and one that reads high would do so all
// day.
part proofs/sensors

import ./neighbors { Reading, sent_reading }
import ./roofs { Panel }
import ./samples { Height, Output, Sample }
import ./specs/misreadings { is_producing, only_gives }
import ./specs/scenes

// No panel makes the same for this long, unless it's at its inverter's limit, and then it makes
// less at other times of the day.
const min_stuck_samples = 36

// The last panel in the sun is far ahead too, but seldom for this long and for most of the day.
const min_high_samples = 36
const high_lead_percent = 25
const min_working_neighbors = 3
const min_working_percent = 2  // The last working panel is far ahead of the dead ones all day.

// A panel can hold steady for an hour at noon, or at its inverter's limit, but not with the sun
// at the horizon.
const frozen_samples = 12
const max_frozen_spread_percent = 1
const low_sun: Height = 50

// `is_bad` has an entry for each panel, and `samples` has no reading from those that are.
pub data Screened { is_bad: List<Bool>, samples: List<Sample> }

// The samples are one day's.
pub fn screen(panels: [Panel], sent: [Sample]) -> Screened {
  claim result.is_bad.size == panels.size
  claim every position, is_bad in result.is_bad {
    is_bad == misreadings.is_bad(panels, position, sent)
  }

  claim misreadings.is_screened(result.samples, panels, sent)

  is_bad = List.filled_by(panels.size, position => is_bad_sensor(panels, position, sent))
  samples = sent.map(sample => Sample {
    sun: sample.sun,
    outputs: List.filled_by(sample.outputs.size, position => {
      if is_bad[position] { none } else { sample.outputs[position] }
    }),
  })

  Screened { is_bad, samples }
}

fn is_bad_sensor(panels: [Panel], position: Size, sent: [Sample]) -> Bool {
  claim result == misreadings.is_bad(panels, position, sent)

  is_stuck(panels, position, sent)
    or is_high(panels, position, sent)
    or is_frozen(panels, position, sent)
}

// Faint readings don't count, since a dead panel repeats those, and so does a sleeping inverter.
fn is_stuck(panels: [Panel], position: Size, sent: [Sample]) -> Bool {
  claim result == misreadings.is_stuck(panels, position, sent)

  var repeated: Output = 0, count: Size = 0
  for done, sample in sent {
    invariant only_gives(repeated, panels, position, sent[..done])
    invariant count == sent[..done].count(each => is_producing(panels, position, each))

    reading = sent_reading(panels, position, sample) else continue
    if reading.is_faint() { continue }
    if count > 0 and reading.output != repeated { return false }
    repeated = reading.output
    count += 1
  }

  count >= min_stuck_samples
}

fn is_high(panels: [Panel], position: Size, sent: [Sample]) -> Bool {
  claim result == misreadings.is_high(panels, position, sent)

  neighbors = neighbors_of(panels, position)
  if neighbors.size < min_working_neighbors { return false }
  ahead = sent.count(sample => {
    is_ahead(panels, position, neighbors, sample) and can_tell(panels, position, neighbors, sample)
  })

  ahead >= min_high_samples
    and 2 * ahead > sent.count(sample => can_tell(panels, position, neighbors, sample))
}

// They start from the next panel, so that a search for one that keeps up is short, even when a
// whole run of panels is shaded.
fn neighbors_of(panels: [Panel], position: Size) -> List<Int> {
  claim is_permutation(result, misreadings.neighbors(panels, position))

  in_order = List
    .filled_by(panels.size, other => Int(other))
    .filter(other => other != position and panels[other].plane == panels[position].plane)
  earlier = in_order.count(other => other < position)
  in_order[earlier..] + in_order[..earlier]
}

fn can_tell(panels: [Panel], position: Size, neighbors: [Int], sample: Sample) -> Bool {
  proved require is_permutation(neighbors, misreadings.neighbors(panels, position))

  claim result == misreadings.can_tell(panels, position, sample)

  reading = sent_reading(panels, position, sample) else return false
  if reading.is_faint() { return false }
  working = neighbors.count(other => {
    sent_reading(panels, other, sample) is some(neighbor) and is_working(neighbor, reading)
  })

  prove working == neighbors.count(other => misreadings.is_working(panels, position, other, sample))
  working >= min_working_neighbors
}

// A neighbor that isn't working is far behind anyway.
fn is_ahead(panels: [Panel], position: Size, neighbors: [Int], sample: Sample) -> Bool {
  proved require is_permutation(neighbors, misreadings.neighbors(panels, position))

  claim if is_producing(panels, position, sample) {
    result == misreadings.is_ahead(panels, position, sample)
  }

  reading = sent_reading(panels, position, sample) else return false
  not neighbors.any(other => {
    sent_reading(panels, other, sample) is some(neighbor) and keeps_up(neighbor, reading)
  })
}

fn is_working(neighbor: Reading, reading: Reading) -> Bool {
  neighbor.output * reading.rating * 100 >= min_working_percent * reading.output * neighbor.rating
}

fn keeps_up(neighbor: Reading, reading: Reading) -> Bool {
  neighbor.output * reading.rating * (100 + high_lead_percent)
    >= 100 * reading.output * neighbor.rating
}

data SunReading { height: Height, reading: Reading }

fn is_frozen(panels: [Panel], position: Size, sent: [Sample]) -> Bool {
  claim result == misreadings.is_frozen(panels, position, sent)

  given = sent.filter_map(sample => {
    some(SunReading {
      height: sample.sun.height,
      reading: try sent_reading(panels, position, sample),
    })
  })

  spec read = misreadings.with_reading(position, sent)
  for first in 0..given.size - frozen_samples + 1 {
    prove is_frozen_run(given[first..first + 12])
        == misreadings.is_frozen_run(panels, position, read[first..first + 12]) by {
      frozen_alike(given[first..first + 12], panels, position, read[first..first + 12])
    }

    if is_frozen_run(given[first..first + frozen_samples]) { return true }
  }

  false
}

fn is_frozen_run(run: [SunReading]) -> Bool {
  if not run.any(each => each.height < low_sun) { return false }
  smallest = run.min_by(each => each.reading.output)?.reading else panic("the run isn't empty")
  not smallest.is_faint()
    and run.all(
      each => each.reading.output * 100 <= smallest.output * (100 + max_frozen_spread_percent)
    )
}
