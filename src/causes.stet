// Explains one panel's losses over one day. Whether a dip is shade can't be known from one day, so
// that's left to history.stet.
import ./dimming { Glimpse }
import ./dirt { Dirt, share_of_reference, Shortfall }
import ./neighbors { Comparison, Expected }
import ./samples { Output }
import ./sky { Cell }
import ./specs/long_clouds { covers_long_clouds }
import ./thin_cloud

// Even in deep shade a panel gets scattered light, so one that makes less than this isn't working.
const dead_percent = 2
const min_dip_percent = 15

// An inverter at its limit may wander by this much.
const near_peak_percent = 8

// A shortfall has to last for three hours of samples before it's called steady.
const min_steady_samples = 36

// A panel that's further behind than this even at its best may have been shaded whenever the sun
// was out.
const max_judged_shortfall = 500

// What a moment says about whether something stands between the panel and the sun. Both of the
// middle two say that nothing does, and break a cell's three days. But only `keeps_up` shows that a
// dimming is over, since a panel that's behind for another reason may be under a cloud as well.
pub type Sighting =
  | blocked
  | keeps_up
  | behind_without_shadow  // Dirt or a limit could explain it, or only the neighbors have changed.
  | unknown

// One comparison's loss, split by cause. A `dip` is a loss in sunshine that may turn out to be
// shade. A `thin_cloud_dip` is one under thin cloud, which may have fallen unevenly.
pub data Verdict {
  cell: Cell,
  sighting: Sighting = :unknown,
  dip: Expected = 0,
  thin_cloud_dip: Expected = 0,
  cloud: Expected = 0,
  dirt: Expected = 0,
  fault: Expected = 0,
  unexplained: Expected = 0,
}

pub fn Verdict.total(self) -> Size {
  @dip + @thin_cloud_dip + @cloud + @dirt + @fault + @unexplained
}

// Whether the panel, though working, was behind its neighbors in sunshine.
pub spec fn could_be_shade(comparison: Comparison) -> Bool {
  comparison.light is :sunny
    and comparison.output < comparison.expected
    and comparison.output * 100 >= 2 * comparison.expected
}

// Whether a moment of the day is a dip that no cloud, dirt or limit could account for.
pub spec fn shows_shadow(day: [Comparison], moment: Comparison) -> Bool {
  could_be_shade(moment)
    and moment.output * 100 <= 85 * moment.expected
    and moment.neighbors_clearness * 100 >= 92 * moment.neighbors_undimmed
    and (any other in day { moment.clearness * 100 < 85 * other.clearness })
    and (any other in day { moment.output * 100 < 92 * other.output })
    and (any other in day { is_too_clean_for(other, moment) })
}

// Whether the panel was so close to its neighbors at the moment `clean` that dirt can't come within
// 15% of explaining `dip`.
pub spec fn is_too_clean_for(clean: Comparison, dip: Comparison) -> Bool {
  clean.light is not :faint and clean.expected > 0 and {
    shortfall = (clean.expected - clean.output) * 1_000 / clean.expected
    dip.output * dip.incidence * 100 < dip.expected * (dip.incidence - shortfall) * 85
  }
}

// The comparisons are one panel's, in order of time.
pub fn judge_day(day: [Comparison]) -> List<Verdict> {
  claim result.size == day.size
  claim every i, verdict in result {
    verdict.cell == day[i].cell and verdict.total() == day[i].expected - day[i].output
  }

  claim every i, verdict in result {
    if verdict.dip > 0 or verdict.thin_cloud_dip > 0 or verdict.sighting is :blocked {
      could_be_shade(day[i])
    }
  }

  claim every i, verdict in result {
    if verdict.sighting is :blocked { shows_shadow(day, day[i]) }
  }

  // Cloud is only blamed if the neighbors were dimmed, and a dead panel's loss is all a fault.
  claim every i, verdict in result {
    if verdict.cloud > 0 { day[i].light is :cloudy }
  }

  claim every i, verdict in result {
    if day[i].light is not :faint and day[i].output * 100 < 2 * day[i].expected {
      verdict.fault == verdict.total()
    }
  }

  // **Long cloud.** A thin cloud that was seen to come or to go is no sighting, however long it
  // stays.
  claim covers_long_clouds(
    day,
    result.map(verdict => verdict.sighting is :keeps_up),
    result.map(verdict => verdict.sighting is not :blocked),
  )

  baseline = baseline_of(day)
  standings = day.map(moment => standing_of(moment, baseline))
  dips = examine_dips(day, baseline, standings)
  verdicts = List.filled_by(day.size, i => judge(day[i], baseline, standings[i], dips[i]))

  // These carry the claim about long clouds from the dips over to the verdicts.
  prove verdicts.map(verdict => verdict.sighting is :keeps_up)
    == standings.map(standing => standing is :keeps_up)
  prove verdicts.map(verdict => verdict.sighting is not :blocked)
    == dips.map(dip => dip.sighting is not :blocked)
  verdicts
}

// The baseline's part of the loss goes to the panel's condition, and the rest by how it stands.
fn judge(moment: Comparison, baseline: Baseline, standing: Standing, dip: Dip) -> Verdict {
  claim result.cell == moment.cell
  claim result.total() == moment.expected - moment.output
  claim (result.sighting is :blocked) == (standing is :dips and dip.sighting is :blocked)

  var verdict = Verdict { cell: moment.cell }
  steady = if standing is :too_dark | :dead { 0 } else { baseline.steady_loss(moment) }
  match baseline.condition {
    :dirty => verdict.dirt = steady
    :faulty => verdict.fault = steady
    :healthy | :maybe_dirty | :doubtful => verdict.unexplained = steady
  }

  rest = moment.lost() - steady
  match standing {
    :dips if dip.is_under_thin_cloud => verdict.thin_cloud_dip = rest
    :dips => verdict.dip = rest
    :dips_in_cloud => verdict.cloud = rest
    :dead => verdict.fault += rest
    :too_dark | :keeps_up | :looks_dirty | :unjudged => verdict.unexplained += rest
  }

  verdict.sighting = match standing {
    :dips => dip.sighting
    :keeps_up => :keeps_up
    :looks_dirty => :behind_without_shadow
    :too_dark | :dead | :dips_in_cloud | :unjudged => :unknown
  }

  verdict
}

// ## The baseline

type Condition = healthy | dirty | faulty | maybe_dirty | doubtful

// What the panel falls short by even at its best times of the day.
data Baseline { shortfall: Shortfall, condition: Condition }

// Dirt and faults last all day, and a shadow moves on. So the baseline is the shortfall that nine
// tenths of the day's samples reach.
fn baseline_of(day: [Comparison]) -> Baseline {
  claim result.condition is :doubtful or any moment in day {
    moment.light is not :faint
      and moment.expected > 0
      and result.shortfall == (moment.expected - moment.output) * 1_000 / moment.expected
  }

  var shortfalls = List<Shortfall>()
  for moment in day {
    if moment.light is :faint or moment.expected == 0 or is_dead(moment) { continue }
    shortfalls.push(share_of_reference(moment).shortfall())
  }

  if shortfalls.is_empty() { return Baseline { shortfall: 0, condition: :doubtful } }
  shortfalls.sort()
  shortfall = shortfalls[shortfalls.size / 10]
  Baseline { shortfall, condition: condition_of(shortfall, shortfalls.size >= min_steady_samples) }
}

// A failed bypass diode costs a third of a panel. A steady loss of over half could as well be snow,
// or a shadow that lasts a whole winter's day.
table condition_of(shortfall: Shortfall, is_steady: Bool) -> Condition {
  0..=39    | _     => :healthy
  40..=249  | true  => :dirty
  40..=249  | false => :maybe_dirty
  250..=500 | true  => :faulty
  _         | _     => :doubtful
}

fn Baseline.steady_loss(self, moment: Comparison) -> Expected {
  min(moment.lost(), moment.expected * @shortfall / 1_000)
}

// Whether the panel is well below what its baseline leaves it.
fn Baseline.is_dip(self, moment: Comparison) -> Bool {
  steady = @steady_loss(moment)
  rest = moment.lost() - steady
  rest > 0 and rest * 100 >= min_dip_percent * (moment.expected - steady)
}

// Whether the loss is no more than dirt of the baseline's size could cost at this moment.
fn Baseline.covers_as_dirt(self, moment: Comparison) -> Bool {
  not share_of_reference(moment).is_beyond(@shortfall, moment.incidence)
}

// ## One moment

// How a panel stands at one moment, going by that moment and the baseline alone.
type Standing =
  | too_dark
  | dead
  | keeps_up       // The sun is out, and the panel is near its baseline.
  | dips           // The sun is out, and the panel is well below its baseline.
  | dips_in_cloud  // It's that far below, but the moment is cloudy.
  | looks_dirty    // The sun is out and dirt could explain it, but the day is too short to tell.
  | unjudged

fn standing_of(moment: Comparison, baseline: Baseline) -> Standing {
  claim if result is :dips {
    could_be_shade(moment)
      and moment.output * 100 <= 85 * moment.expected
      and baseline.condition is not :doubtful
  }

  if moment.light is :faint { return :too_dark }
  if is_dead(moment) { return :dead }

  match (baseline.condition, moment.light) {
    (:healthy | :dirty | :faulty, :sunny) => if baseline.is_dip(moment) { :dips } else { :keeps_up }
    (:healthy | :dirty | :faulty, :cloudy) if baseline.is_dip(moment) => :dips_in_cloud
    (:maybe_dirty, :sunny) if baseline.covers_as_dirt(moment) => :looks_dirty
    else => :unjudged
  }
}

pub fn is_dead(moment: Comparison) -> Bool { moment.output * 100 < dead_percent * moment.expected }

// ## Dips in sunshine

// What the rest of the day says about a dip.
data Dip { is_under_thin_cloud: Bool = false, sighting: Sighting = :unknown }

// Returns a Dip for each moment, which only means something where the panel dips.
fn examine_dips(day: [Comparison], baseline: Baseline, standings: [Standing]) -> List<Dip> {
  require standings.size == day.size

  claim result.size == day.size
  claim every i, dip in result {
    dip.sighting is not :keeps_up and if dip.sighting is :blocked { standings[i] is :dips }
  }

  claim covers_long_clouds(
    day,
    standings.map(standing => standing is :keeps_up),
    result.map(dip => dip.sighting is not :blocked),
  )

  if not standings.has(:dips) { return List.filled(day.size, Dip {}) }

  keeps_up = standings.map(standing => standing is :keeps_up)
  is_under_thin_cloud = thin_cloud.find(day, keeps_up)
  has_fallen = fallen_moments(day, keeps_up)
  dirt = Dirt(day, baseline.shortfall)
  peak = peak_of(day)
  looks_shaded = List.filled_by(day.size, i => {
    standings[i] is :dips
      and has_fallen[i]
      and not dirt.could_explain(day[i])
      and is_below_peak(day[i], peak)
  })

  is_shadow = List.filled_by(day.size, i => looks_shaded[i] and not is_under_thin_cloud[i])
  can_rule_out = dirt.against_reference <= max_judged_shortfall
  List.filled_by(day.size, i => {
    // A shadow takes a while to cross a panel. A dip in just one sample is more likely a bird or
    // the edge of a cloud.
    sighting: Sighting = if lasts(is_shadow, i) {
      :blocked
    } else if can_rule_out and not looks_shaded[i] {
      :behind_without_shadow
    } else {
      :unknown
    }

    Dip { is_under_thin_cloud: is_under_thin_cloud[i], sighting }
  })
}

// Says for each moment whether the panel itself was dimmed. It can also fall behind because its
// neighbors brighten, as a dirty one does when a shadow leaves them.
fn fallen_moments(day: [Comparison], keeps_up: [Bool]) -> List<Bool> {
  require keeps_up.size == day.size

  claim result.size == day.size
  claim every i, moment in day {
    if result[i] {
      any other in day { moment.clearness * 100 < 85 * other.clearness }
    }
  }

  levels = day.map(moment => moment.clearness)
  glimpses = List.filled_by(day.size, i => {
    // A shaded panel seems to keep up for a sample if the only one in the sun isn't read.
    really_keeps_up = lasts(keeps_up, i)
    Glimpse {
      level: levels[i],
      undimmed: if really_keeps_up { 0 } else { dimming.highest_near(levels, i) },
      keeps_up: really_keeps_up,
    }
  })

  dimming.find(glimpses, min_dip_percent)
}

// Whether something holds at a moment, and at the one before or after it too.
fn lasts(holds: [Bool], at: Size) -> Bool {
  holds[at] and ((at > 0 and holds[at - 1]) or (at + 1 < holds.size and holds[at + 1]))
}

pub fn peak_of(day: [Comparison]) -> Output {
  claim result == 0 or any moment in day { moment.output == result }
  claim every moment in day { moment.output <= result }

  var peak: Output = 0
  for moment in day { peak = max(peak, moment.output) }

  peak
}

// A panel that's held to a limit falls behind at the same hours each day, but it's then making the
// most that it ever does.
fn is_below_peak(moment: Comparison, peak: Output) -> Bool {
  moment.output * 100 < peak * (100 - near_peak_percent)
}
