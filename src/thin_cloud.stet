// The rule for thin cloud, which dims the whole roof but leaves the moment sunny. Where it falls
// unevenly it looks like a shadow. But a shadow leaves the brightest panels alone, so a cloud is
// seen in the reference's own readings, in two steps:
//
// 1. `undimmed_level` says what level the reference has dropped from, within an hour of a sample.
// 2. `find` marks the moments that are well below that level, and follows any long cloud from them.
//
// Each level is a Clearness, so it's measured against the estimate of a clear sky.
import ./dimming { Clearness, Glimpse, highest_near, is_dimmer }
import ./neighbors { Comparison, Reading, sent_reading }
import ./roofs { Panel }
import ./samples { Output, Sample }
import ./sky { ClearLight, Daylight }
import ./specs/long_clouds { covers_long_clouds }
import ./specs/shadows { PanelDay }

// If the reference dims by more than this, there's a cloud.
const cloud_percent = 8

// A cloudless sky doesn't lose this much to the estimate from one sample to the next.
const sudden_percent = 8

// A smaller difference between two of a panel's outputs could be noise.
const min_change_percent = 4

// A level is settled once it has lasted for this many samples on either side. The glare at a
// cloud's edge is briefer.
const settling = 2

// Against the estimate, a cloudless sky changes by no more than this from one sample to the next.
const drift_percent = 5

// ## Within the hour

// Returns the highest level that a panel has dropped from, in the hour before or after a sample, or
// 0 if there's none. It has to be the reference's own level. Another panel's wouldn't do, since
// when a shadow covers the clean panels and leaves a dirty one as the reference, nothing has
// dimmed.
pub fn undimmed_level(
  panels: [Panel],
  position: Size,
  samples: [Sample],
  daylights: [Daylight],
  at: Size,
) -> Clearness {
  proved require are_daylights_on(panels, position, samples, daylights)

  spec day = PanelDay { panels, panel: position, samples }
  claim if day.has_dimmed(at) { day.clearness(at) * 100 < 92 * result }

  max(
    undimmed_on_one_side(panels, position, samples, daylights, at, way: -1),
    undimmed_on_one_side(panels, position, samples, daylights, at, way: 1),
  )
}

pub spec fn are_daylights_on(
  panels: [Panel],
  position: Size,
  samples: [Sample],
  daylights: [Daylight],
) -> Bool {
  position < panels.size and daylights.size == samples.size and every at, sample in samples {
    sky.estimate_daylight(sample.sun, panels[position].plane) == daylights[at]
  }
}

// Backward or forward through a day.
type Way = Int where it == -1 or it == 1

// Walks out from the sample. A cloudless sky can gain on the estimate as the sun sinks, so a time
// only counts if the light falls suddenly from it, or the output has really dropped and is still
// down. A reading that's too high to believe counts too, since it still shows that this sensor has
// dimmed.
fn undimmed_on_one_side(
  panels: [Panel],
  position: Size,
  samples: [Sample],
  daylights: [Daylight],
  at: Size,
  way: Way,
) -> Clearness {
  proved require are_daylights_on(panels, position, samples, daylights)

  spec day = PanelDay { panels, panel: position, samples }
  claim every near in min(at, at + 12 * way)..=max(at, at + 12 * way) {
    if day.has_dropped(near, at) { day.clearness(at) * 100 < 92 * result }
  }

  now = sent_reading(panels, position, samples[at]) else return 0
  var undimmed: Clearness = 0
  var walked = Stretch { highest_level: now.clearness(daylights[at]), dropped_to: now.output }
  for steps in 1..=dimming.reach {
    spec last = at + (steps - 1) * way
    spec is_dimmed = day.clearness(at) * 100 < 92 * undimmed

    invariant walked.highest_level >= day.clearness(at)
    invariant not day.is_read(at)
      or any done in min(at, last)..=max(at, last) { walked.highest_level == day.clearness(done) }

    invariant is_dimmed or not day.is_read(at) or every done in min(at, last)..=max(at, last) {
      not day.has_dropped(done, at)
        and if day.stays_down(done, at) { walked.dropped_to <= day.output(done) }
    }

    near = at + steps * way
    sample = samples.get(near) else break
    reading = sent_reading(panels, position, sample) else continue
    level = reading.clearness(daylights[near])
    is_edge = samples[near - way].outputs[position] is not none and walked.is_far_below(level)
    if is_edge or walked.has_dropped_from(reading.output) { undimmed = max(undimmed, level) }
    walked.extend(reading, level, is_edge)
  }

  undimmed
}

// What a panel read over the samples that have been walked so far.
data Stretch {
  highest_level: Clearness,  // of the readings that can be believed
  dropped_to: Output,        // the lowest output that the light hasn't come back from
}

fn Stretch.is_far_below(self, level: Clearness) -> Bool {
  is_dimmer(@highest_level, level, sudden_percent)
}

fn Stretch.has_dropped_from(self, output: Output) -> Bool {
  @dropped_to * 100 < output * (100 - min_change_percent)
}

// Takes in the next reading. Beyond a cloud's sudden edge, a drop has to be on the way to that
// edge.
fn Stretch.extend(edit self, reading: Reading, level: Clearness, is_edge: Bool) {
  has_come_back = is_dimmer(level, @highest_level, min_change_percent)
  if is_edge or (reading.output < @dropped_to and not has_come_back) {
    @dropped_to = reading.output
  }

  if reading.is_credible() { @highest_level = max(@highest_level, level) }
}

// ## Over the day

// Says for each of a panel's comparisons whether it's under thin cloud. `keeps_up` says for each
// whether the panel kept up with its neighbors in sunshine.
pub fn find(day: [Comparison], keeps_up: [Bool]) -> List<Bool> {
  require keeps_up.size == day.size

  claim result.size == day.size
  claim covers_long_clouds(day, keeps_up, result)
  claim every at, moment in day {
    if not result[at] {
      moment.neighbors_clearness * 100 >= 92 * moment.neighbors_undimmed
    }
  }

  is_dimmed = day.map(
    moment => is_dimmer(moment.neighbors_clearness, moment.neighbors_undimmed, cloud_percent)
  )
  glimpses = glimpses_of(day, is_dimmed, keeps_up)
  if glimpses.all(glimpse => glimpse.undimmed == 0) { return is_dimmed }

  // A cloud has only lifted once it has both with and without the sky's gain, since what's taken
  // for a gain may not be one.
  as_seen = long_clouds(glimpses)
  steadied = long_clouds(without_gain(glimpses, day.map(moment => moment.clear_light)))
  List.filled_by(day.size, at => is_dimmed[at] or as_seen[at] or steadied[at])
}

// A long cloud only begins from a level that two samples in a row have dimmed from, since one may
// just lack the usual reference's reading. Dawn and dusk, with no direct sun, begin none.
fn glimpses_of(day: [Comparison], is_dimmed: [Bool], keeps_up: [Bool]) -> List<Glimpse> {
  fell_from: List<Clearness> = List.filled_by(day.size, at => {
    if is_dimmed[at] and day[at].neighbors_clearness > 0 { day[at].neighbors_undimmed } else { 0 }
  })

  List.filled_by(day.size, at => Glimpse {
    level: day[at].neighbors_clearness,
    undimmed: min(fell_from[at], max(fell_from.get(at - 1) else 0, fell_from.get(at + 1) else 0)),
    keeps_up: keeps_up[at],
  })
}

// Any cloud is followed for as long as the panel stays behind. One that comes out of settled
// sunshine is followed even where it dims all the panels alike.
fn long_clouds(day: [Glimpse]) -> List<Bool> {
  uneven = dimming.find(day, cloud_percent)
  lingering = find_lingering(day)
  List.filled_by(day.size, at => uneven[at] or lingering[at])
}

// Says for each moment whether the light has dimmed from a settled level and hasn't lifted since,
// or the same looking back from later in the day.
fn find_lingering(day: [Glimpse]) -> List<Bool> {
  claim result.size == day.size

  levels = day.map(glimpse => glimpse.level)
  settled = List.filled_by(day.size, at => lowest_near(levels, at))
  undimmed: List<Clearness> = List.filled_by(day.size, at => capped(day[at].undimmed, settled, at))
  since_it_came = until_lifted(levels, undimmed)
  until_it_goes = until_lifted(levels.reversed(), undimmed.reversed()).reversed()
  List.filled_by(day.size, at => since_it_came[at] or until_it_goes[at])
}

// A cloud starts at a level that's well below its undimmed one. It ends when the light is back, or
// is as far above that first level, since heat may keep it from coming all the way back.
fn until_lifted(levels: [Clearness], undimmed: [Clearness]) -> List<Bool> {
  claim result.size == levels.size

  var dimmed = List<Bool>(), fell_from: Clearness = 0, fell_to: Clearness = 0
  for at, level in levels {
    if is_dimmer(level, fell_from, cloud_percent) and not is_dimmer(fell_to, level, cloud_percent) {
      fell_from = max(fell_from, undimmed[at])
    } else {
      fell_from = if is_dimmer(level, undimmed[at], cloud_percent) { undimmed[at] } else { 0 }
      fell_to = level
    }

    dimmed.push(fell_from > 0)
  }

  dimmed
}

// Limits a moment's undimmed level to the highest of these levels within reach. Most moments have
// none, and need no search.
fn capped(undimmed: Clearness, levels: [Clearness], at: Size) -> Clearness {
  if undimmed == 0 { 0 } else { min(undimmed, highest_near(levels, at)) }
}

fn lowest_near(levels: [Clearness], at: Size) -> Clearness {
  var lowest = levels[at]
  for level in levels[max(at - settling, 0)..min(at + settling + 1, levels.size)] {
    lowest = min(lowest, level)
  }

  lowest
}

// ## The sky's own gain

// What a cloudless sky has gained on the estimate since the estimate's peak, in millionths.
const no_gain = 1_000_000
type Gain = Int where it >= no_gain

// In clean air, or as hot panels cool, the light gains on the estimate toward each end of the day,
// and under a cloud that looks just like its lifting. This takes that gain out.
fn without_gain(day: [Glimpse], estimates: [ClearLight]) -> List<Glimpse> {
  require estimates.size == day.size

  claim result.size == day.size

  // The gain is followed along the top of the levels, so that a flicker doesn't hide it.
  seen = day.map(glimpse => glimpse.level)
  tops = List.filled_by(day.size, at => highest_near(seen, at, within: settling))
  to_dusk = gains_since_peak(tops, estimates)
  to_dawn = gains_since_peak(tops.reversed(), estimates.reversed()).reversed()
  gains = List.filled_by(day.size, at => max(to_dusk[at], to_dawn[at]))

  levels: List<Clearness> = List.filled_by(day.size, at => seen[at] * no_gain / gains[at])
  List.filled_by(day.size, at => Glimpse {
    level: levels[at],
    undimmed: capped(day[at].undimmed * no_gain / gains[at], levels, at),
    keeps_up: day[at].keeps_up,
  })
}

// Adds up the slow changes. A sky can't gain more than the estimate has fallen from its peak, since
// the light itself would then have risen.
fn gains_since_peak(levels: [Clearness], estimates: [ClearLight]) -> List<Gain> {
  claim result.size == levels.size

  var gains = List<Gain>(), gain: Gain = no_gain, before: Clearness = 0, peak: ClearLight = 0
  for at, level in levels {
    peak = max(peak, estimates[at])
    is_slow =
      not is_dimmer(level, before, drift_percent) and not is_dimmer(before, level, drift_percent)
    if is_slow and before > 0 and estimates[at] > 0 {
      gain = (gain * level / before).clamp(no_gain, no_gain * peak / estimates[at])
    }

    gains.push(gain)
    before = level
  }

  gains
}
