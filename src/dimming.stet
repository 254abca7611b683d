// Finds the moments of a day at which a panel's light had dimmed.
//
// Heat, and errors in a roof's description, move a panel away from the clear sky's estimate by as
// much as a thin cloud does, but they take hours. So a moment is only measured against the hour on
// either side of it.

const samples_per_hour = 12

// A panel's output, in thousandths of the clear sky's estimate.
pub type Clearness = Int where 0 <= it <= 120_000_000

pub type Percent = Int where 0 <= it <= 100

// Says for each moment whether it's over `percent` dimmer than one in the hour before or after it.
// Once the light has dimmed it stays so, however long it takes to come back, unless a moment that
// `is_clear` comes first.
pub fn find(levels: [Clearness], is_clear: [Bool], percent: Percent) -> List<Bool> {
  require is_clear.size == levels.size

  has_fallen = since_brighter(levels, is_clear, percent)
  will_rise = since_brighter(levels.reversed(), is_clear.reversed(), percent)
  List.filled_by(levels.size, at => has_fallen[at] or will_rise[levels.size - 1 - at])
}

// Like `find`, but only looks back.
fn since_brighter(levels: [Clearness], is_clear: [Bool], percent: Percent) -> List<Bool> {
  require is_clear.size == levels.size

  var dimmed = List.filled(levels.size, false)
  var fell_from: Clearness = 0  // It's 0 while the light isn't dimmed.
  for at, level in levels {
    if is_clear[at] {
      fell_from = 0
    } else if not is_dimmer(level, fell_from, percent) {
      brightest = levels[max(at - samples_per_hour, 0)..at].max() else 0
      fell_from = if is_dimmer(level, brightest, percent) { brightest } else { 0 }
    }

    dimmed[at] = fell_from > 0
  }

  dimmed
}

fn is_dimmer(level: Clearness, other: Clearness, percent: Percent) -> Bool {
  level * 100 < other * (100 - percent)
}
