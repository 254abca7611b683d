part of state

// Whether both have the same layout, key and samples for a roof.
pub spec fn State.agrees_on(self, name: RoofName, other: State) -> Bool {
  identical(@roofs.row(name), other.roofs.row(name)) and every start: Int {
    identical(@samples.row((name, start)), other.samples.row((name, start)))
  }
}

pub spec fn State.has_as_many_roofs(self, other: State) -> Bool {
  @roofs.size() == other.roofs.size()
}

pub proof fn earliest_days_agree(
  one: State,
  other: State,
  name: RoofName,
  first: Int,
  last: Int,
  a: DayOfSamples?,
  b: DayOfSamples?,
) {
  require one.agrees_on(name, other),
    one.is_earliest_day(name, first, last, a),
    other.is_earliest_day(name, first, last, b)

  claim a?.day == b?.day and a?.samples == b?.samples

  if a is some(x) { prove other.has_sample_in(name, x.starts[0], first, last) }
  if b is some(y) { prove one.has_sample_in(name, y.starts[0], first, last) }
  if a is some(x) and b is some(y) {
    prove x.day == y.day
    prove every start in y.starts { x.starts.has(start) }
    same_members_sorted(x.starts, y.starts, (p, q) => p < q)
  }
}
