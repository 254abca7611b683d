// The stored data, and the ways to change it.
part proofs/state

import server/saved_state
import server/store
import ./datagrams { Signed }
import ./history { Day }
import ./rejection { Rejection }
import ./roofs { Layout, RoofName }
import ./samples { Arrival, Sample }

const seconds_per_day = 86_400
const max_roofs = 100_000

// A sample outside these limits comes from a gateway whose clock is wrong.
const max_lead = 10m
const max_age = 24h * 730

// The secret with which a roof's gateway signs its datagrams.
pub type GatewayKey = Text where it.size == 32

pub data Roof { layout: Layout, key: GatewayKey }

// Samples are kept as they came, and nothing is worked out until a report is asked for. So the
// order in which they arrive doesn't matter, and correcting a layout corrects the past too.
pub type State {
  roofs: store.Table<RoofName, Roof> = store.Table(max_rows: max_roofs),
  samples: store.Table<(RoofName, Int), Sample, store.OnDisk> = store.Table(),
}

pub State is store.Tables

pub State is saved_state.Stored {
  fn rules(before: State, after: State, edit tx: saved_state.Tx) {
    // A reading belongs to a panel only by its position.
    panels_stay = after.roofs.all_changes(before.roofs, (_, old_roof, new_roof) => {
      old_roof is none or old_roof?.layout.panels.size == new_roof?.layout.panels.size
    })

    kept_panels_stay = tx.keeps_rule("a roof keeps its number of panels", panels_stay)
    proved require kept_panels_stay

    readings_stay = after.samples.all_changes(before.samples, (_, old_sample, new_sample) => {
      earlier = old_sample else return true
      new_sample is some(later) and later.keeps_readings_of(earlier)
    })

    kept_readings_stay = tx.keeps_rule("a reading is never changed or removed", readings_stay)
    proved require kept_readings_stay

    samples_fit = after.samples.all_changes(before.samples, ((name, _), _, sample) => {
      after.roofs.get(name)?.layout.panels.size == sample?.outputs.size
    })

    kept_samples_fit =
      tx.keeps_rule("a sample has an output for each of its roof's panels", samples_fit)
    proved require kept_samples_fit
  }
}

pub const database = saved_state.Database<State>.new()

// ## Roofs

pub fn State.roof(self, name: RoofName) -> Roof { @roofs.get(name) else fail Rejection.missing }

// Returns the roof's key. Adding the same roof again returns the key that it already has, so that
// it's safe to retry.
pub fn State.add_roof(edit self, name: RoofName, layout: Layout, key: GatewayKey) -> GatewayKey {
  if @roofs.get(name) is some(roof) {
    if roof.layout != layout { fail Rejection.exists }
    return roof.key
  }

  if @roofs.size() >= max_roofs { fail Rejection.full }
  @roofs.insert(name, Roof { layout, key })
  key
}

pub fn State.correct_layout(edit self, name: RoofName, layout: Layout) {
  roof = @roof(name)
  if layout.panels.size != roof.layout.panels.size { fail Rejection.panels }
  @roofs.put(name, Roof { ..roof, layout })
}

pub fn State.replace_key(edit self, name: RoofName, key: GatewayKey) {
  @roofs.put(name, Roof { ..@roof(name), key })
}

// ## Samples

// The roof's key was replaced after the datagram's signature was checked.
pub data StaleKey {}

// Returns none unless the datagram is signed with the key of the roof that it names.
pub fn State.authenticate(self, datagram: [u8]) -> Signed? {
  from datagram

  claim if result is some(signed) { @roofs.row(signed.envelope.roof)?.key == signed.key }

  // A datagram that's signed with its roof's key is never ignored.
  claim if datagrams.parse(datagram) is some(sent)
      and @roofs.row(sent.roof) is some(roof)
      and sent.is_signed_with(roof.key) {
    result is some(signed) and identical(signed.envelope, sent)
  }

  envelope = try datagrams.parse(datagram)
  envelope.open((try @roofs.get(envelope.roof)).key)
}

// A repeat of a saved sample succeeds and changes nothing, since its first reply may have been
// lost. A sample that fills in some of the saved one's missing readings takes its place.
pub fn State.add_sample(edit self, signed: Signed, now: Moment) {
  spec interval = (signed.envelope.roof, Int(signed.envelope.start))

  // **Own gateway.** A sample is only accepted if it's signed with the key that its roof has now.
  claim if succeeds {
    @roofs.row(signed.envelope.roof) is some(roof) and signed.envelope.is_signed_with(roof.key)
  }

  claim if fails { identical(self, old self) }
  claim identical(@roofs, old @roofs)

  // **Counted once.** A sample that's accepted is the one that's stored for its interval.
  claim if succeeds {
    signed.sample() is some(sent) and @samples.row(interval) == sent
  }

  claim @samples.differs_only_at(old @samples, interval)

  // **Kept.** No reading that was stored is changed or lost, and nor is its sun position.
  claim if (old @samples).row(interval) is some(saved) {
    @samples.row(interval) is some(stored) and stored.has_all_of(saved)
  }

  spec is_on_time = now - 24h * 730 <= Moment.from_seconds(signed.envelope.start) <= now + 10m

  // Only a sample that's on time changes anything, whether it's new or brings late readings.
  claim if not is_on_time { @samples.row(interval) == (old @samples).row(interval) }

  // A sample that's signed and the right size is never refused if it's a repeat. Nor is it if it's
  // on time, and is either new or has all the readings that are stored for its interval.
  claim if (old @roofs).row(signed.envelope.roof) is some(roof)
      and roof.key == signed.key
      and signed.sample() is some(sent)
      and sent.outputs.size == roof.layout.panels.size {
    succeeds == match (old @samples).row(interval) {
      none => is_on_time
      some(saved) => sent == saved or (is_on_time and sent.has_all_of(saved))
    }
  }

  name = signed.envelope.roof
  start = signed.envelope.start
  roof = @roof(name)
  if roof.key != signed.key { fail StaleKey {} }

  sample = signed.sample() else fail Rejection.invalid
  if sample.outputs.size != roof.layout.panels.size { fail Rejection.panels }

  arrival = sample.arrival_after(@samples.get((name, start)))
  is_within_limits = now - max_age <= Moment.from_seconds(start) <= now + max_lead
  if refusal(arrival, is_within_limits) is some(reason) { fail reason }
  if arrival is not :repeat { @samples.put((name, start), sample) }
}

// The order of the rows decides what a gateway is told outside the limits on TIME. A repeat or a
// rival could never change the store, so its answer is the same at any age. An attempt at late
// readings gets `clock`, even if it alters a stored one, since mending that wouldn't get it saved.
table refusal(arrival: Arrival, is_within_limits: Bool) -> Rejection? {
  :repeat                  | _     => none
  :rival                   | _     => :conflict
  _                        | false => :clock
  :late_but_altered        | true  => :conflict
  :first or :late_readings | true  => none
}

// `starts` has the time of each sample.
pub data DayOfSamples { day: Day, samples: List<Sample>, starts: ProofOnly<List<Int>> }

// The roof's own day on which an interval starts.
pub spec fn State.day_of(self, name: RoofName, start: Int) -> Int {
  offset = @roofs.row(name)?.layout.utc_offset else 0
  (start + offset * 60).floor_div(86_400)
}

pub spec fn State.has_sample_in(self, name: RoofName, start: Int, first: Int, last: Int) -> Bool {
  @samples.row((name, start)) is not none and first <= @day_of(name, start) <= last
}

// Whether these are the roof's samples for their day, all of them, once each and in order of time.
pub spec fn State.is_whole_day(self, name: RoofName, found: DayOfSamples) -> Bool {
  found.starts.size == found.samples.size
    and (every at in 1..found.starts.size { found.starts[at - 1] < found.starts[at] })
    and (every at, start in found.starts {
      @day_of(name, start) == found.day and @samples.row((name, start)) == found.samples[at]
    })
    and (every start: Int {
      if @samples.row((name, start)) is not none and @day_of(name, start) == found.day {
        found.starts.has(start)
      }
    })
}

// **Counted once.** The day is whole, and no earlier one that has a sample was skipped.
pub spec fn State.is_earliest_day(
  self,
  name: RoofName,
  first: Int,
  last: Int,
  answer: DayOfSamples?,
) -> Bool {
  (if answer is some(found) {
    first <= found.day <= last and found.starts.size > 0 and @is_whole_day(name, found)
  })
    and every start: Int {
      if @has_sample_in(name, start, first, last) {
        answer is some(found) and found.day <= @day_of(name, start)
      }
    }
}

// Returns the earliest of the roof's own days, from `first` through `last`, that has any samples.
pub fn State.earliest_day(self, name: RoofName, first: Day, last: Day) -> DayOfSamples? {
  claim fails == (@roofs.row(name) is none)

  claim if succeeds { @is_earliest_day(name, first, last, result) }

  offset = @roof(name).layout.utc_offset * 60
  earliest = try @first_start(name, first * seconds_per_day - offset)
  day = (earliest + offset).floor_div(seconds_per_day)
  if day > last { return none }

  midnight = day * seconds_per_day - offset
  rows = @rows_between(name, midnight, midnight + seconds_per_day)
  DayOfSamples {
    day,
    samples: rows.map(row => row.1),
    starts: proof_only(rows.map(row => row.0.1)),
  }
}

fn State.first_start(self, name: RoofName, from: Int) -> Int? {
  claim if result is some(found) { found >= from and @samples.row((name, found)) is not none }
  claim every start: Int {
    if start >= from and @samples.row((name, start)) is not none {
      result is some(found) and found <= start
    }
  }

  for row in @samples.all().under(name).from((name, from)) { return row.key().1 }
  none
}

fn State.rows_between(
  self,
  name: RoofName,
  from: Int,
  end: Int,
) -> List<((RoofName, Int), Sample)> {
  claim every row in result {
    row.0.0 == name and from <= row.0.1 < end and @samples.row(row.0) == row.1
  }

  claim every at in 1..result.size { result[at - 1].0 < result[at].0 }
  claim every start: Int {
    if from <= start < end and @samples.row((name, start)) is not none {
      any row in result { row.0 == (name, start) }
    }
  }

  @samples.all().under(name).from((name, from)).before((name, end)).to_list()
}
