// Compares the panels in one plane with the brightest of them, at one moment.
import ./dimming { Clearness }
import ./roofs { Panel, Watts }
import ./samples { Output, Sample }
import ./sky { Cell, ClearLight, Daylight, Incidence }

// Levels are in thousandths of a panel's rating, so they're on the same scale as Daylight.
const max_credible_level = 1_500
const min_useful_level = 30

pub const min_direct_light = 100  // With less than this, a shadow hardly shows.
const min_sunny_percent = 65      // of the clear sky's light. Heat alone can cost a fifth.
const min_panels_to_skip_brightest = 4

// `panel` is a position in the roof's layout.
pub data Reading { panel: Size, rating: Watts, output: Output }

pub fn sent_reading(panels: [Panel], position: Size, sample: Sample) -> Reading? {
  Reading { panel: position, rating: panels[position].rating, output: try sample.outputs[position] }
}

pub type Light =
  | sunny     // An obstacle would cast a shadow.
  | cloudy    // Even the brightest panels are well short of a clear day's output.
  | indirect  // The sun is behind the plane, or only grazes it.
  | faint     // It's too dark to tell one cause from another.

// `expected` is what the panel would have made if it were as bright as its brightest neighbors, or
// its own output if that's more. Both are in milliwatt-hours.
pub data Comparison {
  cell: Cell,
  light: Light,
  incidence: Incidence,
  clear_light: ClearLight,
  output: Output,
  expected: Expected,
  clearness: Clearness,
  neighbors_clearness: Clearness,
  neighbors_undimmed: Clearness,
  brightest_clearness: Clearness,
} where output <= expected

pub type Expected = Int where 0 <= it <= 999_999_000

pub fn Comparison.lost(self) -> Expected { @expected - @output }

// An hour has twelve intervals.
pub fn Reading.level(self) -> Int { @output * 12 / @rating }

pub fn Reading.is_credible(self) -> Bool { @level() <= max_credible_level }

pub fn Reading.is_faint(self) -> Bool { @level() < min_useful_level }

pub fn Reading.outshines(self, other: Reading) -> Bool {
  @output * other.rating > other.output * @rating
}

// What the panels in a plane are measured against at one moment.
pub data Benchmark {
  reference: Reading,
  cell: Cell,
  clear: Daylight,
  light: Light,
  clearness: Clearness,  // the reference's
  undimmed: Clearness,   // the level that the reference has dropped from within the hour, or 0
  brightest: Clearness,  // the brightest panel's, which needn't be the reference
}

pub fn Benchmark.new(
  leaders: Leaders,
  cell: Cell,
  clear: Daylight,
  undimmed: Clearness,
) -> Benchmark {
  Benchmark {
    reference: leaders.reference,
    cell,
    clear,
    light: light_at(leaders.reference.level(), clear),
    clearness: leaders.reference.clearness(clear),
    undimmed,
    brightest: leaders.brightest.clearness(clear),
  }
}

pub fn Benchmark.compare(self, reading: Reading) -> Comparison {
  claim result.output == reading.output

  Comparison {
    cell: @cell,
    light: @light,
    incidence: @clear.incidence,
    clear_light: @clear.direct + @clear.scattered,
    output: reading.output,
    expected: expected_output(reading, @reference),
    clearness: reading.clearness(@clear),
    neighbors_clearness: @clearness,
    neighbors_undimmed: @undimmed,
    brightest_clearness: @brightest,
  }
}

pub proof fn clouds_over(readings: [Reading], cell: Cell, clear: Daylight, undimmed: Clearness) {
  require readings.size >= 2

  // **Even cloud.** If the panels are all dimmed alike, by however much, none has lost anything.
  claim if every a in readings {
    every b in readings { a.output * b.rating == b.output * a.rating }
  } {
    every reading in readings {
      Benchmark(leaders_of(readings, clear), cell, clear, undimmed).compare(reading).expected
        == reading.output
    }
  }

  // **Uneven cloud.** If every panel is well short of a clear day, the moment isn't sunny.
  claim if every reading in readings {
    reading.output * 12 * 100 < 65 * (clear.direct + clear.scattered) * reading.rating
  } {
    every reading in readings {
      Benchmark(leaders_of(readings, clear), cell, clear, undimmed).compare(reading).light
        is not :sunny
    }
  }
}

fn expected_output(reading: Reading, reference: Reading) -> Expected {
  claim result >= reading.output
  claim if not reference.outshines(reading) { result == reading.output }

  max(reading.output, reference.output * reading.rating / reference.rating)
}

// The brightest of a moment's readings, and the one that the others are measured against.
pub data Leaders { brightest: Reading, reference: Reading }

// Where enough panels are working, the reference is the second brightest, so that one sensor that
// reads high can't put all the others in shade. But if the brightest is far ahead, and a clear sky
// could explain it, it's the only one in the sun.
pub fn leaders_of(readings: [Reading], clear: Daylight) -> Leaders {
  require readings.size >= 2

  claim readings.has(result.brightest) and readings.has(result.reference)
  claim every reading in readings { not is_brighter(reading, result.brightest) }
  claim any at, reading in readings {
    reading == result.reference and is_believed(readings, at, clear)
  }

  claim every at, reading in readings {
    if is_believed(readings, at, clear) { not is_brighter(reading, result.reference) }
  }

  var first = 0, second = 1
  if readings[second].outshines(readings[first]) { swap(edit first, edit second) }
  for at in 2..readings.size {
    invariant 0 <= first < at and 0 <= second < at and first != second
    invariant every done in 0..at { not is_brighter(readings[done], readings[first]) }
    invariant every done in 0..at {
      done == first or not is_brighter(readings[done], readings[second])
    }

    if readings[at].outshines(readings[first]) {
      second = first
      first = at
    } else if readings[at].outshines(readings[second]) {
      second = at
    }
  }

  working = readings.count(reading => reading.output > 0)
  is_believed_alone = working < min_panels_to_skip_brightest
    or readings[first].stands_out_from(readings[second], clear)
  Leaders {
    brightest: readings[first],
    reference: readings[if is_believed_alone { first } else { second }],
  }
}

// A sensor's error, or a real sky's lead over the estimate, is taken to be a half at most.
fn Reading.stands_out_from(self, other: Reading, clear: Daylight) -> Bool {
  @output * other.rating * 2 > 3 * other.output * @rating
    and @level() * 2 <= 3 * (clear.direct + clear.scattered)
}

pub spec fn is_brighter(reading: Reading, other: Reading) -> Bool {
  reading.output * other.rating > other.output * reading.rating
}

proof fn brightness_is_ordered(a: Reading, b: Reading, c: Reading) {
  about is_brighter(a, b), is_brighter(b, c)
  claim if not is_brighter(a, b) and not is_brighter(b, c) { not is_brighter(a, c) }
}

spec fn is_far_brighter(reading: Reading, other: Reading) -> Bool {
  reading.output * other.rating * 2 > 3 * other.output * reading.rating
}

proof fn lead_is_ordered(a: Reading, b: Reading, c: Reading) {
  about is_far_brighter(a, b), is_brighter(c, b)
  claim if is_far_brighter(a, b) and not is_brighter(c, b) { is_far_brighter(a, c) }
}

spec fn stands_out(readings: [Reading], at: Int, clear: Daylight) -> Bool {
  readings.get(at) is some(reading)
    and reading.output * 12 / reading.rating * 2 <= 3 * (clear.direct + clear.scattered)
    and every other in 0..readings.size { other == at or is_far_brighter(reading, readings[other]) }
}

pub spec fn is_believed(readings: [Reading], at: Int, clear: Daylight) -> Bool {
  readings.get(at) is some(reading)
    and (readings.count(each => each.output > 0) < 4
      or stands_out(readings, at, clear)
      or any other in 0..readings.size {
        other != at and not is_brighter(reading, readings[other])
      })
}

// Without direct sun the estimate is too poor to measure against, so the clearness is 0.
pub fn Reading.clearness(self, clear: Daylight) -> Clearness {
  if clear.direct < min_direct_light { return 0 }
  @level() * 1_000 / (clear.direct + clear.scattered)
}

fn light_at(level: Int, clear: Daylight) -> Light {
  if level < min_useful_level { return :faint }
  if clear.direct < min_direct_light { return :indirect }
  if level * 100 < min_sunny_percent * (clear.direct + clear.scattered) { :cloudy } else { :sunny }
}
