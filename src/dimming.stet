// Finds the moments of a day at which a panel's light had dimmed.

// Heat, and errors in a roof's description, move a panel away from the clear sky's estimate by as
// much as a thin cloud does, but they take hours. So a moment is only measured against this many
// samples, or an hour, on either side of it.
pub const reach = 12

// A panel's output, in thousandths of the clear sky's estimate.
pub type Clearness = Int where 0 <= it <= 120_000_000

pub type Percent = Int where 0 <= it <= 100

// `best` is the highest level within reach. A moment `is_clear` if there's nothing to explain.
pub data Glimpse { level: Clearness, best: Clearness, is_clear: Bool }

pub spec fn Glimpse.is_below(self, other: Int, percent: Int) -> Bool {
  not @is_clear and @level * 100 < other * (100 - percent)
}

pub spec fn stays_below(day: [Glimpse], first: Int, last: Int, other: Int, percent: Int) -> Bool {
  every at, glimpse in day {
    if first <= at <= last { glimpse.is_below(other, percent) }
  }
}

// Says for each moment whether it's over `percent` below its best. Once the light has dimmed it
// stays so, however long it takes to come back, unless a clear moment comes first.
pub fn find(day: [Glimpse], percent: Percent) -> List<Bool> {
  claim result.size == day.size
  claim every at, glimpse in day {
    if glimpse.is_below(glimpse.best, percent) { result[at] }
  }

  claim every at, glimpse in day {
    if result[at] {
      any other in day { glimpse.is_below(other.best, percent) }
    }
  }

  // A dimming of any length is found, from either of its ends.
  claim every last in 0..day.size {
    every first in 0..=last {
      (if stays_below(day, first, last, day[first].best, percent) { result[last] })
        and (if stays_below(day, first, last, day[last].best, percent) { result[first] })
    }
  }

  var dimmed = List.filled(day.size, false)
  var fell_from: Clearness = 0
  for at, glimpse in day {
    invariant fell_from == 0 or any other in day { other.best == fell_from }
    invariant every first in 0..at {
      if stays_below(day, first, at - 1, day[first].best, percent) { fell_from >= day[first].best }
    }

    fell_from = glimpse.dimmed_from(fell_from, percent)
    if fell_from > 0 { dimmed[at] = true }
  }

  // A day may begin dimmed, so the same goes for the time before the light rises.
  var rises_to: Clearness = 0
  for at, glimpse in reverse day {
    invariant rises_to == 0 or any other in day { other.best == rises_to }
    invariant every last in at..day.size {
      if stays_below(day, at, last, day[last].best, percent) { rises_to >= day[last].best }
    }

    invariant every last in 0..day.size {
      every first in 0..=last {
        (if stays_below(day, first, last, day[first].best, percent) { dimmed[last] })
          and (if first >= at and stays_below(day, first, last, day[last].best, percent) {
            dimmed[first]
          })
      }
    }

    rises_to = glimpse.dimmed_from(rises_to, percent)
    if rises_to > 0 { dimmed[at] = true }
  }

  dimmed
}

// Returns the level that the light has dimmed from, or 0 if it hasn't. `held` is the same for the
// moment next to this one.
fn Glimpse.dimmed_from(self, held: Clearness, percent: Percent) -> Clearness {
  from = max(held, @best)
  if not @is_clear and @level * 100 < from * (100 - percent) { from } else { 0 }
}
