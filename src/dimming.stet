// Finds the moments of a day at which a panel's light had dimmed.
import ./sky { ClearLight }

// Heat, and errors in a roof's description, move a panel away from the clear sky's estimate by as
// much as a thin cloud does, but they take hours. So a moment is only measured against this many
// samples, or an hour, on either side of it.
pub const reach = 12

// A level is settled once it has lasted for this many samples on either side. The glare at a
// cloud's edge is briefer.
const settling = 2

// Against the estimate, a cloudless sky changes by no more than this from one sample to the next.
const drift_percent = 5

// What a cloudless sky has gained on the estimate since the estimate's peak, in millionths.
const no_gain = 1_000_000
type Gain = Int where it >= no_gain

// A panel's output, in thousandths of the clear sky's estimate.
pub type Clearness = Int where 0 <= it <= 120_000_000

pub type Percent = Int where 0 <= it <= 100

// One moment of a panel's light. `undimmed` is the level nearby from which a dimming could begin
// here, or 0 if none can. `keeps_up` says that the panel being judged keeps up with its neighbors,
// so that there's nothing to explain.
pub data Glimpse { level: Clearness, undimmed: Clearness, keeps_up: Bool }

pub spec fn Glimpse.is_below(self, other: Int, percent: Int) -> Bool {
  not @keeps_up and @level * 100 < other * (100 - percent)
}

pub spec fn stays_below(day: [Glimpse], first: Int, last: Int, other: Int, percent: Int) -> Bool {
  every at, glimpse in day {
    if first <= at <= last { glimpse.is_below(other, percent) }
  }
}

// Says for each moment whether it's over `percent` below its undimmed level. Once the light has
// dimmed it stays so, however long it takes to come back, unless the panel keeps up first.
pub fn find(day: [Glimpse], percent: Percent) -> List<Bool> {
  claim result.size == day.size
  claim every at, glimpse in day {
    if glimpse.is_below(glimpse.undimmed, percent) { result[at] }
  }

  claim every at, glimpse in day {
    if result[at] {
      any other in day { glimpse.is_below(other.undimmed, percent) }
    }
  }

  // A dimming of any length is found, from either of its ends.
  claim every last in 0..day.size {
    every first in 0..=last {
      (if stays_below(day, first, last, day[first].undimmed, percent) { result[last] })
        and (if stays_below(day, first, last, day[last].undimmed, percent) { result[first] })
    }
  }

  var dimmed = List.filled(day.size, false)
  var fell_from: Clearness = 0
  for at, glimpse in day {
    invariant fell_from == 0 or any other in day { other.undimmed == fell_from }
    invariant every first in 0..at {
      if stays_below(day, first, at - 1, day[first].undimmed, percent) {
        fell_from >= day[first].undimmed
      }
    }

    fell_from = glimpse.dimmed_from(fell_from, percent)
    if fell_from > 0 { dimmed[at] = true }
  }

  // A day may begin dimmed, so the same goes for the time before the light rises.
  var rises_to: Clearness = 0
  for at, glimpse in reverse day {
    invariant rises_to == 0 or any other in day { other.undimmed == rises_to }
    invariant every last in at..day.size {
      if stays_below(day, at, last, day[last].undimmed, percent) { rises_to >= day[last].undimmed }
    }

    invariant every last in 0..day.size {
      every first in 0..=last {
        (if stays_below(day, first, last, day[first].undimmed, percent) { dimmed[last] })
          and (if first >= at and stays_below(day, first, last, day[last].undimmed, percent) {
            dimmed[first]
          })
      }
    }

    rises_to = glimpse.dimmed_from(rises_to, percent)
    if rises_to > 0 { dimmed[at] = true }
  }

  dimmed
}

// Returns the level that the light has dimmed from, or 0 if it hasn't. `held` is the same for the
// moment next to this one.
fn Glimpse.dimmed_from(self, held: Clearness, percent: Percent) -> Clearness {
  from = max(held, @undimmed)
  if not @keeps_up and is_dimmer(@level, from, percent) { from } else { 0 }
}

// Says for each moment whether the light has dimmed from a settled level and hasn't lifted since,
// or the same looking back from later in the day. A panel that keeps up doesn't end this, since
// they all do under an even cloud.
pub fn find_lingering(day: [Glimpse], percent: Percent) -> List<Bool> {
  claim result.size == day.size

  levels = day.map(glimpse => glimpse.level)
  settled = List.filled_by(day.size, at => lowest_near(levels, at))
  undimmed: List<Clearness> = List.filled_by(day.size, at => capped(day[at].undimmed, settled, at))
  since_it_came = until_lifted(levels, undimmed, percent)
  until_it_goes = until_lifted(levels.reversed(), undimmed.reversed(), percent).reversed()
  List.filled_by(day.size, at => since_it_came[at] or until_it_goes[at])
}

// A dimming starts at a level that's over `percent` below its undimmed one. It ends when the light
// is back, or is as far above that first level, since heat may keep it from coming all the way
// back.
fn until_lifted(levels: [Clearness], undimmed: [Clearness], percent: Percent) -> List<Bool> {
  claim result.size == levels.size

  var dimmed = List<Bool>(), fell_from: Clearness = 0, fell_to: Clearness = 0
  for at, level in levels {
    if is_dimmer(level, fell_from, percent) and not is_dimmer(fell_to, level, percent) {
      fell_from = max(fell_from, undimmed[at])
    } else {
      fell_from = if is_dimmer(level, undimmed[at], percent) { undimmed[at] } else { 0 }
      fell_to = level
    }

    dimmed.push(fell_from > 0)
  }

  dimmed
}

// In clean air, or as hot panels cool, the light gains on the estimate toward each end of the day,
// and under a cloud that looks just like its lifting. This takes that gain out.
pub fn without_gain(day: [Glimpse], estimates: [ClearLight]) -> List<Glimpse> {
  require estimates.size == day.size

  claim result.size == day.size

  // The gain is followed along the top of the levels, so that a flicker doesn't hide it.
  seen = day.map(glimpse => glimpse.level)
  tops = List.filled_by(day.size, at => highest_near(seen, at, within: settling))
  to_dusk = gains_since_peak(tops, estimates)
  to_dawn = gains_since_peak(tops.reversed(), estimates.reversed()).reversed()
  gains = List.filled_by(day.size, at => max(to_dusk[at], to_dawn[at]))

  levels: List<Clearness> = List.filled_by(day.size, at => seen[at] * no_gain / gains[at])
  List.filled_by(day.size, at => Glimpse {
    level: levels[at],
    undimmed: capped(day[at].undimmed * no_gain / gains[at], levels, at),
    keeps_up: day[at].keeps_up,
  })
}

// Adds up the slow changes. A sky can't gain more than the estimate has fallen from its peak, since
// the light itself would then have risen.
fn gains_since_peak(levels: [Clearness], estimates: [ClearLight]) -> List<Gain> {
  claim result.size == levels.size

  var gains = List<Gain>(), gain: Gain = no_gain, before: Clearness = 0, peak: ClearLight = 0
  for at, level in levels {
    peak = max(peak, estimates[at])
    is_slow =
      not is_dimmer(level, before, drift_percent) and not is_dimmer(before, level, drift_percent)
    if is_slow and before > 0 and estimates[at] > 0 {
      gain = (gain * level / before).clamp(no_gain, no_gain * peak / estimates[at])
    }

    gains.push(gain)
    before = level
  }

  gains
}

pub fn is_dimmer(level: Clearness, other: Clearness, percent: Percent) -> Bool {
  level * 100 < other * (100 - percent)
}

// Limits a moment's undimmed level to the highest of these levels within reach. Most moments have
// none, and need no search.
fn capped(undimmed: Clearness, levels: [Clearness], at: Size) -> Clearness {
  if undimmed == 0 { 0 } else { min(undimmed, highest_near(levels, at)) }
}

pub fn highest_near(levels: [Clearness], at: Size, within: Size = reach) -> Clearness {
  claim result == 0 or levels.has(result)

  var highest: Clearness = 0
  for level in levels[max(at - within, 0)..min(at + within + 1, levels.size)] {
    highest = max(highest, level)
  }

  highest
}

fn lowest_near(levels: [Clearness], at: Size) -> Clearness {
  var lowest = levels[at]
  for level in levels[max(at - settling, 0)..min(at + settling + 1, levels.size)] {
    lowest = min(lowest, level)
  }

  lowest
}
