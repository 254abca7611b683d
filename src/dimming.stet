// Follows a dimming of one panel's light through a day. thin_cloud.stet does that for the
// reference, and causes.stet for the panel that it's judging.

// Heat, and errors in a roof's description, move a panel away from the clear sky's estimate by as
// much as a thin cloud does, but they take hours. So a moment is only measured against this many
// samples, or an hour, on either side of it.
pub const reach = 12

// A panel's output, in thousandths of the clear sky's estimate.
pub type Clearness = Int where 0 <= it <= 120_000_000

pub type Percent = Int where 0 <= it <= 100

// One moment of a panel's light. `undimmed` is the level nearby from which a dimming could begin
// here, or 0 if none can. `keeps_up` says that the panel being judged keeps up with its neighbors,
// so that there's nothing to explain.
pub data Glimpse { level: Clearness, undimmed: Clearness, keeps_up: Bool }

pub spec fn Glimpse.is_below(self, other: Int, percent: Int) -> Bool {
  not @keeps_up and @level * 100 < other * (100 - percent)
}

pub spec fn stays_below(day: [Glimpse], first: Int, last: Int, other: Int, percent: Int) -> Bool {
  every at, glimpse in day {
    if first <= at <= last { glimpse.is_below(other, percent) }
  }
}

// Says for each moment whether it's over `percent` below its undimmed level. Once the light has
// dimmed it stays so, however long it takes to come back, unless the panel keeps up first.
pub fn find(day: [Glimpse], percent: Percent) -> List<Bool> {
  claim result.size == day.size
  claim every at, glimpse in day {
    if glimpse.is_below(glimpse.undimmed, percent) { result[at] }
  }

  claim every at, glimpse in day {
    if result[at] {
      any other in day { glimpse.is_below(other.undimmed, percent) }
    }
  }

  // A dimming of any length is found, from either of its ends.
  claim every last in 0..day.size {
    every first in 0..=last {
      (if stays_below(day, first, last, day[first].undimmed, percent) { result[last] })
        and (if stays_below(day, first, last, day[last].undimmed, percent) { result[first] })
    }
  }

  var dimmed = List.filled(day.size, false)
  var fell_from: Clearness = 0
  for at, glimpse in day {
    invariant fell_from == 0 or any other in day { other.undimmed == fell_from }
    invariant every first in 0..at {
      if stays_below(day, first, at - 1, day[first].undimmed, percent) {
        fell_from >= day[first].undimmed
      }
    }

    fell_from = glimpse.dimmed_from(fell_from, percent)
    if fell_from > 0 { dimmed[at] = true }
  }

  // A day may begin dimmed, so the same goes for the time before the light rises.
  var rises_to: Clearness = 0
  for at, glimpse in reverse day {
    invariant rises_to == 0 or any other in day { other.undimmed == rises_to }
    invariant every last in at..day.size {
      if stays_below(day, at, last, day[last].undimmed, percent) { rises_to >= day[last].undimmed }
    }

    invariant every last in 0..day.size {
      every first in 0..=last {
        (if stays_below(day, first, last, day[first].undimmed, percent) { dimmed[last] })
          and (if first >= at and stays_below(day, first, last, day[last].undimmed, percent) {
            dimmed[first]
          })
      }
    }

    rises_to = glimpse.dimmed_from(rises_to, percent)
    if rises_to > 0 { dimmed[at] = true }
  }

  dimmed
}

// Returns the level that the light has dimmed from, or 0 if it hasn't. `held` is the same for the
// moment next to this one.
fn Glimpse.dimmed_from(self, held: Clearness, percent: Percent) -> Clearness {
  from = max(held, @undimmed)
  if not @keeps_up and is_dimmer(@level, from, percent) { from } else { 0 }
}

pub fn is_dimmer(level: Clearness, other: Clearness, percent: Percent) -> Bool {
  level * 100 < other * (100 - percent)
}

pub fn highest_near(levels: [Clearness], at: Size, within: Size = reach) -> Clearness {
  claim result == 0 or levels.has(result)

  var highest: Clearness = 0
  for level in levels[max(at - within, 0)..min(at + within + 1, levels.size)] {
    highest = max(highest, level)
  }

  highest
}
