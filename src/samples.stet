// What a gateway measures in one five-minute interval.

// Intervals have a fixed length and start at its multiples, so two of them can't partly overlap.
pub const interval_seconds = 300

// The start of an interval, in seconds since 1970.
pub type StartTime = Int where 0 <= it < 100_000_000_000 and it % interval_seconds == 0

// Both angles are in tenths of a degree.
pub type Azimuth = Int where 0 <= it < 3_600  // clockwise from north
pub type Height = Int where 0 <= it <= 900    // above the horizon
pub data Sun { azimuth: Azimuth, height: Height }

// The energy that one panel made in the interval, in milliwatt-hours.
pub type Output = Int where 0 <= it <= 999_999

// There's an output for each of the roof's panels, which is none if the gateway couldn't read it.
pub data Sample { sun: Sun, outputs: List<Output?> }

// What a sample is to the one that's stored for its interval.
pub type Arrival =
  | first  // None is stored.
  | repeat
  | late_readings     // It only fills in some of the stored one's `-`s.
  | late_but_altered  // It has the same sun and fewer `-`s, but changes or drops a stored reading.
  | rival             // It differs, and either moves the sun or has no fewer `-`s.

pub fn Sample.arrival_after(self, stored: Sample?) -> Arrival {
  earlier = stored else return :first
  if self == earlier { return :repeat }
  if @sun != earlier.sun or @missing_readings() >= earlier.missing_readings() { return :rival }
  if @keeps_readings_of(earlier) { :late_readings } else { :late_but_altered }
}

fn Sample.missing_readings(self) -> Int { @outputs.count(output => output is none) }

// Whether it differs from `earlier` only where that has no reading.
pub fn Sample.keeps_readings_of(self, earlier: Sample) -> Bool {
  claim result == @has_all_of(earlier)

  if @sun != earlier.sun or @outputs.size != earlier.outputs.size { return false }
  for panel, output in earlier.outputs {
    if output is not none and @outputs[panel] != output { return false }
  }

  true
}

// The same rule, stated apart from the code for the claims that check it.
pub spec fn Sample.has_all_of(self, earlier: Sample) -> Bool {
  @sun == earlier.sun
    and @outputs.size == earlier.outputs.size
    and every at, sent in earlier.outputs {
      if sent is some(reading) { @outputs[at] == reading }
    }
}
