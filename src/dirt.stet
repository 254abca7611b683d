// Says whether dirt could explain a panel's dip. Slanting light takes a longer path through dirt,
// so a dirty panel falls further behind at the same hours each day, just as a shaded one does.
import ./dimming { Clearness }
import ./neighbors { Comparison }
import ./sky { Incidence }

// A dip has to be this much deeper than dirt could make it.
const margin_percent = 15

// How far a panel is behind its neighbors, in thousandths.
pub type Shortfall = Int where 0 <= it <= 1_000

// What a panel made beside what a neighbor did. Only the ratio matters, so it has no unit.
pub data Share { own: Size, theirs: Size }

pub fn share_of_reference(moment: Comparison) -> Share {
  Share { own: moment.output, theirs: moment.expected }
}

fn share_of_brightest(moment: Comparison) -> Share {
  Share { own: moment.clearness, theirs: moment.brightest_clearness }
}

pub fn Share.shortfall(self) -> Shortfall {
  if @own >= @theirs { 0 } else { (@theirs - @own) * 1_000 / @theirs }
}

// `dirt` is what it costs with the sun square on. At worst, that grows in proportion to the light's
// path through it.
pub fn Share.is_beyond(self, dirt: Shortfall, incidence: Incidence) -> Bool {
  left_by_dirt = @theirs * (incidence - dirt)
  @own * incidence * 100 < left_by_dirt * (100 - margin_percent)
}

// The most that dirt could be costing a panel on one day, with the sun square on. It's measured
// against the brightest panels as well as the reference, since the reference is dirty too where
// just one panel is clean.
pub data Dirt { against_reference: Shortfall, against_brightest: Shortfall }

// Each is how far the panel's best of the day is behind the other's best. `steady` is what the
// panel falls short by all day, which misses dirt when a shadow holds the neighbors back for hours.
pub fn Dirt.new(day: [Comparison], steady: Shortfall) -> Dirt {
  claim result.against_reference >= steady

  var own: Clearness = 0, reference: Clearness = 0, brightest: Clearness = 0, before: Clearness = 0
  for moment in day {
    own = max(own, moment.clearness)
    reference = max(reference, moment.neighbors_clearness)

    // This has to last for two samples, or one wild reading would make every other panel look
    // dirty.
    brightest = max(brightest, min(before, moment.brightest_clearness))
    before = moment.brightest_clearness
  }

  Dirt {
    against_reference: max(steady, Share { own, theirs: reference }.shortfall()),
    against_brightest: Share { own, theirs: brightest }.shortfall(),
  }
}

pub fn Dirt.could_explain(self, dip: Comparison) -> Bool {
  not share_of_reference(dip).is_beyond(@against_reference, dip.incidence)
    or not share_of_brightest(dip).is_beyond(@against_brightest, dip.incidence)
}
