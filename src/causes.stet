// Explains one panel's losses over one day. Whether a dip is shade can't be known from one day, so
// that's left to history.stet.
import ./dimming { Glimpse }
import ./dirt { Dirt, share_of_reference, Shortfall }
import ./neighbors { Comparison, Expected }
import ./samples { Output }
import ./sky { Cell }
import ./specs/long_clouds { covers_long_clouds }
import ./thin_cloud

// Even in deep shade a panel gets scattered light, so one that makes less than this isn't working.
const dead_percent = 2
const min_dip_percent = 15

// An inverter at its limit may wander by this much.
const near_peak_percent = 8

// A shortfall has to last for three hours of samples before it's called steady.
const min_steady_samples = 36

// A panel that's further behind than this even at its best may have been shaded whenever the sun
// was out.
const max_judged_shortfall = 500

type Condition = healthy | dirty | faulty | doubtful

// What the panel falls short by even at its best times of the day.
data Baseline { shortfall: Shortfall, condition: Condition }

// What a moment says about whether something stands between the panel and the sun. `unblocked`
// means that the panel is behind, but not in the way that a shadow would leave it.
pub type Sighting = blocked | clear | unblocked | unknown

// One comparison's loss, split by cause. A `dip` is a loss in sunshine that may turn out to be
// shade. A `thin_cloud_dip` is one under thin cloud, which may have fallen unevenly.
pub data Verdict {
  cell: Cell,
  sighting: Sighting = :unknown,
  dip: Expected = 0,
  thin_cloud_dip: Expected = 0,
  cloud: Expected = 0,
  dirt: Expected = 0,
  fault: Expected = 0,
  unexplained: Expected = 0,
}

pub fn Verdict.total(self) -> Size {
  @dip + @thin_cloud_dip + @cloud + @dirt + @fault + @unexplained
}

// Whether the panel, though working, was behind its neighbors in sunshine.
pub spec fn could_be_shade(comparison: Comparison) -> Bool {
  comparison.light is :sunny
    and comparison.output < comparison.expected
    and comparison.output * 100 >= 2 * comparison.expected
}

// Whether a moment of the day is a dip that no cloud, dirt or limit could account for.
pub spec fn shows_shadow(day: [Comparison], moment: Comparison) -> Bool {
  could_be_shade(moment)
    and moment.output * 100 <= 85 * moment.expected
    and moment.neighbors_clearness * 100 >= 92 * moment.neighbors_undimmed
    and (any other in day { moment.clearness * 100 < 85 * other.clearness })
    and (any other in day { moment.output * 100 < 92 * other.output })
    and (any other in day { is_too_clean_for(other, moment) })
}

// Whether the panel was so close to its neighbors at the moment `clean` that dirt can't come within
// 15% of explaining `dip`.
pub spec fn is_too_clean_for(clean: Comparison, dip: Comparison) -> Bool {
  clean.light is not :faint and clean.expected > 0 and {
    shortfall = (clean.expected - clean.output) * 1_000 / clean.expected
    dip.output * dip.incidence * 100 < dip.expected * (dip.incidence - shortfall) * 85
  }
}

// The comparisons are one panel's, in order of time.
pub fn judge_day(day: [Comparison]) -> List<Verdict> {
  claim result.size == day.size
  claim every i, verdict in result {
    verdict.cell == day[i].cell and verdict.total() == day[i].expected - day[i].output
  }

  claim every i, verdict in result {
    if verdict.dip > 0 or verdict.thin_cloud_dip > 0 or verdict.sighting is :blocked {
      could_be_shade(day[i])
    }
  }

  claim every i, verdict in result {
    if verdict.sighting is :blocked { shows_shadow(day, day[i]) }
  }

  // Cloud is only blamed if the neighbors were dimmed, and a dead panel's loss is all a fault.
  claim every i, verdict in result {
    if verdict.cloud > 0 { day[i].light is :cloudy }
  }

  claim every i, verdict in result {
    if day[i].light is not :faint and day[i].output * 100 < 2 * day[i].expected {
      verdict.fault == verdict.total()
    }
  }

  // **Long cloud.** A thin cloud that was seen to come or to go is no sighting, however long it
  // stays.
  claim covers_long_clouds(
    day,
    result.map(verdict => verdict.sighting is :clear),
    result.map(verdict => verdict.sighting is not :blocked),
  )

  baseline = baseline_of(day)
  verdicts = day.map(comparison => judge(comparison, baseline))
  if verdicts.all(verdict => verdict.dip == 0) { return verdicts }

  is_under_thin_cloud = thin_cloud.find(day, verdicts.map(verdict => verdict.sighting is :clear))
  has_fallen = fallen_moments(day, verdicts)
  dirt = Dirt(day, baseline.shortfall)
  peak = peak_of(day)
  looks_shaded = List.filled_by(day.size, i => {
    verdicts[i].dip > 0
      and has_fallen[i]
      and not dirt.could_explain(day[i])
      and is_below_peak(day[i], peak)
  })

  is_shadow = List.filled_by(day.size, i => looks_shaded[i] and not is_under_thin_cloud[i])
  judged = List.filled_by(day.size, i => {
    var verdict = verdicts[i]
    if is_under_thin_cloud[i] { swap(edit verdict.dip, edit verdict.thin_cloud_dip) }

    // A shadow takes a while to cross a panel. A dip in just one sample is more likely a bird or
    // the edge of a cloud.
    if lasts(is_shadow, i) {
      verdict.sighting = :blocked
    } else if verdicts[i].dip > 0
        and not looks_shaded[i]
        and dirt.against_reference <= max_judged_shortfall {
      verdict.sighting = :unblocked
    }

    verdict
  })

  judged
}

// Whether something holds at a moment, and at the one before or after it too.
fn lasts(holds: [Bool], at: Size) -> Bool {
  holds[at] and ((at > 0 and holds[at - 1]) or (at + 1 < holds.size and holds[at + 1]))
}

// Says for each moment whether the panel itself was dimmed. It can also fall behind because its
// neighbors brighten, as a dirty one does when a shadow leaves them.
fn fallen_moments(day: [Comparison], verdicts: [Verdict]) -> List<Bool> {
  require verdicts.size == day.size

  claim result.size == day.size
  claim every i, moment in day {
    if result[i] {
      any other in day { moment.clearness * 100 < 85 * other.clearness }
    }
  }

  // A shaded panel seems to keep up for a sample if the only one in the sun isn't read.
  is_clear = verdicts.map(verdict => verdict.sighting is :clear)
  levels = day.map(comparison => comparison.clearness)
  glimpses = List.filled_by(day.size, i => {
    keeps_up = lasts(is_clear, i)
    Glimpse {
      level: levels[i],
      undimmed: if keeps_up { 0 } else { dimming.highest_near(levels, i) },
      keeps_up,
    }
  })

  dimming.find(glimpses, min_dip_percent)
}

pub fn peak_of(day: [Comparison]) -> Output {
  claim result == 0 or any moment in day { moment.output == result }
  claim every moment in day { moment.output <= result }

  var peak: Output = 0
  for comparison in day { peak = max(peak, comparison.output) }

  peak
}

// A panel that's held to a limit falls behind at the same hours each day, but it's then making the
// most that it ever does.
fn is_below_peak(comparison: Comparison, peak: Output) -> Bool {
  comparison.output * 100 < peak * (100 - near_peak_percent)
}

fn judge(comparison: Comparison, baseline: Baseline) -> Verdict {
  claim result.cell == comparison.cell
    and result.sighting is not :blocked
    and result.thin_cloud_dip == 0
  claim result.total() == comparison.expected - comparison.output
  claim if result.dip > 0 {
    could_be_shade(comparison)
      and comparison.output * 100 <= 85 * comparison.expected
      and result.sighting is :unknown
      and baseline.condition is not :doubtful
  }

  cell = comparison.cell
  lost = comparison.lost()
  if comparison.light is :faint { return Verdict { cell, unexplained: lost } }
  if is_dead(comparison) { return Verdict { cell, fault: lost } }

  steady = min(lost, comparison.expected * baseline.shortfall / 1_000)
  var verdict = match baseline.condition {
    :healthy => Verdict { cell, unexplained: steady }
    :dirty => Verdict { cell, dirt: steady }
    :faulty => Verdict { cell, fault: steady }
    :doubtful => {
      sighting: Sighting = if could_be_dirt(comparison, baseline) { :unblocked } else { :unknown }
      return Verdict { cell, sighting, unexplained: lost }
    }
  }

  extra = lost - steady
  is_dip = extra * 100 >= min_dip_percent * (comparison.expected - steady)
  match comparison.light {
    :sunny if is_dip => verdict.dip = extra
    :sunny => {
      verdict.unexplained += extra
      verdict.sighting = :clear
    }
    :cloudy if is_dip => verdict.cloud = extra
    :cloudy | :indirect | :faint => verdict.unexplained += extra
  }

  verdict
}

// Whether the sun is out, and the loss would be dirt's if the day had enough samples to say so.
fn could_be_dirt(comparison: Comparison, baseline: Baseline) -> Bool {
  comparison.light is :sunny
    and condition_of(baseline.shortfall, is_steady: true) is :dirty
    and not share_of_reference(comparison).is_beyond(baseline.shortfall, comparison.incidence)
}

pub fn is_dead(comparison: Comparison) -> Bool {
  comparison.output * 100 < dead_percent * comparison.expected
}

// Dirt and faults last all day, and a shadow moves on. So the baseline is the shortfall that nine
// tenths of the day's samples reach.
fn baseline_of(day: [Comparison]) -> Baseline {
  claim result.condition is :doubtful or any moment in day {
    moment.light is not :faint
      and moment.expected > 0
      and result.shortfall == (moment.expected - moment.output) * 1_000 / moment.expected
  }

  var shortfalls = List<Shortfall>()
  for comparison in day {
    if comparison.light is :faint or comparison.expected == 0 or is_dead(comparison) { continue }
    shortfalls.push(share_of_reference(comparison).shortfall())
  }

  if shortfalls.is_empty() { return Baseline { shortfall: 0, condition: :doubtful } }
  shortfalls.sort()
  shortfall = shortfalls[shortfalls.size / 10]
  Baseline { shortfall, condition: condition_of(shortfall, shortfalls.size >= min_steady_samples) }
}

// A failed bypass diode costs a third of a panel. A steady loss of over half could as well be snow,
// or a shadow that lasts a whole winter's day.
table condition_of(shortfall: Shortfall, is_steady: Bool) -> Condition {
  0..=39    | _    => :healthy
  40..=249  | true => :dirty
  250..=500 | true => :faulty
  _         | _    => :doubtful
}
