// Says which moments a long thin cloud has to cover, for the claims of thin_cloud.stet and
// causes.stet. Like scenes.stet, none of this is run, and it has its own numbers.
import ../neighbors { Comparison }

// Whether `is_marked` holds at every moment of each cloud that was seen to come or to go, however
// long it stays. `keeps_up` says when the panel kept up with its neighbors in sunshine.
pub spec fn covers_long_clouds(day: [Comparison], keeps_up: [Bool], is_marked: [Bool]) -> Bool {
  is_marked.size == day.size and every last in 0..day.size {
    every first in 0..=last {
      (if stays_dimmed(day, keeps_up, first, last, cloud_edge(day, first)) { is_marked[last] })
        and (if stays_dimmed(day, keeps_up, first, last, cloud_edge(day, last)) {
          is_marked[first]
        })
    }
  }
}

// The level that the neighbors have dimmed from in direct sun, or 0 if they haven't.
spec fn dimmed_from(day: [Comparison], at: Int) -> Int {
  moment = day.get(at) else return 0
  is_dimmed = 0 < moment.neighbors_clearness * 100 < 92 * moment.neighbors_undimmed
  if is_dimmed { moment.neighbors_undimmed } else { 0 }
}

// The highest level that they've dimmed from both at a moment and at one that's next to it.
spec fn cloud_edge(day: [Comparison], at: Int) -> Int {
  min(dimmed_from(day, at), max(dimmed_from(day, at - 1), dimmed_from(day, at + 1)))
}

// Whether, from one moment through another, the neighbors stay over 8% below a level, and the
// panel is never seen to keep up with them in sunshine.
spec fn stays_dimmed(
  day: [Comparison],
  keeps_up: [Bool],
  first: Int,
  last: Int,
  level: Int,
) -> Bool {
  every at, moment in day {
    if first <= at <= last {
      moment.neighbors_clearness * 100 < 92 * level and at < keeps_up.size and not keeps_up[at]
    }
  }
}
