// Finds the moments of a day at which a panel's light had dimmed.

// Heat, and errors in a roof's description, move a panel away from the clear sky's estimate by as
// much as a thin cloud does, but they take hours. So a moment is only measured against this many
// samples, or an hour, on either side of it.
pub const reach = 12

// A level is settled once it has lasted for this many samples on either side. The glare at a
// cloud's edge is briefer.
const settling = 2

// A panel's output, in thousandths of the clear sky's estimate.
pub type Clearness = Int where 0 <= it <= 120_000_000

pub type Percent = Int where 0 <= it <= 100

// `best` is the highest level within reach. A moment `is_clear` if there's nothing to explain.
pub data Glimpse { level: Clearness, best: Clearness, is_clear: Bool }

pub spec fn Glimpse.is_below(self, other: Int, percent: Int) -> Bool {
  not @is_clear and @level * 100 < other * (100 - percent)
}

pub spec fn stays_below(day: [Glimpse], first: Int, last: Int, other: Int, percent: Int) -> Bool {
  every at, glimpse in day {
    if first <= at <= last { glimpse.is_below(other, percent) }
  }
}

// Says for each moment whether it's over `percent` below its best. Once the light has dimmed it
// stays so, however long it takes to come back, unless a clear moment comes first.
pub fn find(day: [Glimpse], percent: Percent) -> List<Bool> {
  claim result.size == day.size
  claim every at, glimpse in day {
    if glimpse.is_below(glimpse.best, percent) { result[at] }
  }

  claim every at, glimpse in day {
    if result[at] {
      any other in day { glimpse.is_below(other.best, percent) }
    }
  }

  // A dimming of any length is found, from either of its ends.
  claim every last in 0..day.size {
    every first in 0..=last {
      (if stays_below(day, first, last, day[first].best, percent) { result[last] })
        and (if stays_below(day, first, last, day[last].best, percent) { result[first] })
    }
  }

  var dimmed = List.filled(day.size, false)
  var fell_from: Clearness = 0
  for at, glimpse in day {
    invariant fell_from == 0 or any other in day { other.best == fell_from }
    invariant every first in 0..at {
      if stays_below(day, first, at - 1, day[first].best, percent) { fell_from >= day[first].best }
    }

    fell_from = glimpse.dimmed_from(fell_from, percent)
    if fell_from > 0 { dimmed[at] = true }
  }

  // A day may begin dimmed, so the same goes for the time before the light rises.
  var rises_to: Clearness = 0
  for at, glimpse in reverse day {
    invariant rises_to == 0 or any other in day { other.best == rises_to }
    invariant every last in at..day.size {
      if stays_below(day, at, last, day[last].best, percent) { rises_to >= day[last].best }
    }

    invariant every last in 0..day.size {
      every first in 0..=last {
        (if stays_below(day, first, last, day[first].best, percent) { dimmed[last] })
          and (if first >= at and stays_below(day, first, last, day[last].best, percent) {
            dimmed[first]
          })
      }
    }

    rises_to = glimpse.dimmed_from(rises_to, percent)
    if rises_to > 0 { dimmed[at] = true }
  }

  dimmed
}

// Returns the level that the light has dimmed from, or 0 if it hasn't. `held` is the same for the
// moment next to this one.
fn Glimpse.dimmed_from(self, held: Clearness, percent: Percent) -> Clearness {
  from = max(held, @best)
  if not @is_clear and is_dimmer(@level, from, percent) { from } else { 0 }
}

// Says for each moment whether the light has dimmed from a settled level and hasn't lifted since,
// or the same looking back from later in the day. A clear moment doesn't end this, since all the
// panels keep up under an even cloud.
pub fn find_lingering(day: [Glimpse], percent: Percent) -> List<Bool> {
  claim result.size == day.size

  levels = day.map(glimpse => glimpse.level)
  settled = List.filled_by(day.size, at => lowest_near(levels, at))
  bests: List<Clearness> = List.filled_by(day.size, at => min(day[at].best, best_near(settled, at)))
  since_it_came = until_lifted(levels, bests, percent)
  until_it_goes = until_lifted(levels.reversed(), bests.reversed(), percent).reversed()
  List.filled_by(day.size, at => since_it_came[at] or until_it_goes[at])
}

// A dimming starts at a level that's over `percent` below its best. It ends when the light is back,
// or is as far above that first level, since heat may keep it from coming all the way back.
fn until_lifted(levels: [Clearness], bests: [Clearness], percent: Percent) -> List<Bool> {
  claim result.size == levels.size

  var dimmed = List<Bool>(), fell_from: Clearness = 0, fell_to: Clearness = 0
  for at, level in levels {
    if is_dimmer(level, fell_from, percent) and not is_dimmer(fell_to, level, percent) {
      fell_from = max(fell_from, bests[at])
    } else {
      fell_from = if is_dimmer(level, bests[at], percent) { bests[at] } else { 0 }
      fell_to = level
    }

    dimmed.push(fell_from > 0)
  }

  dimmed
}

fn is_dimmer(level: Clearness, other: Clearness, percent: Percent) -> Bool {
  level * 100 < other * (100 - percent)
}

pub fn best_near(levels: [Clearness], at: Size) -> Clearness {
  claim result == 0 or levels.has(result)

  var best: Clearness = 0
  for level in levels[max(at - reach, 0)..min(at + reach + 1, levels.size)] {
    best = max(best, level)
  }

  best
}

fn lowest_near(levels: [Clearness], at: Size) -> Clearness {
  var lowest = levels[at]
  for level in levels[max(at - settling, 0)..min(at + settling + 1, levels.size)] {
    lowest = min(lowest, level)
  }

  lowest
}
