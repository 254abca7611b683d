// Proves that what a request learns from the store doesn't depend on another roof's key, layout or
// readings. Each proof makes one request of two stores that agree on its roof, and may differ in
// any other. Nothing calls this code, and main.stet only imports it to have it proved.
import ../datagrams
import ../history { Day }
import ../rejection { Rejection }
import ../roofs { Layout, RoofName }
import ../state { DayOfSamples, GatewayKey, StaleKey, State }

// The adviser's commands that write. REPORT has a proof of its own.
pub type Write = add_roof(Layout, GatewayKey) | correct(Layout) | rekey(GatewayKey)

type Outcome = silence | done | gave_key(GatewayKey) | refused(Rejection)

fn outcome_of_datagram(edit stored: State, datagram: [u8], now: Moment) -> Outcome {
  signed = stored.authenticate(datagram) else return :silence
  stored.add_sample(signed, now) catch e {
    return match e {
      StaleKey(_) => :silence
      Rejection(reason) => :refused(reason)
    }
  }

  :done
}

fn outcome_of_write(edit stored: State, name: RoofName, write: Write) -> Outcome {
  {
    match write {
      :add_roof(layout, key) => return :gave_key(stored.add_roof(name, layout, key))
      :correct(layout) => stored.correct_layout(name, layout)
      :rekey(key) => stored.replace_key(name, key)
    }
  } catch reason {
    return :refused(reason)
  }

  :done
}

pub fn datagram_ignores_other_roofs(
  edit one: State,
  edit other: State,
  datagram: [u8],
  now: Moment,
) -> ProofOnly<Bool> fails nothing {
  claim result

  named = datagrams.parse(datagram)?.roof
  spec agree = if named is some(name) { one.agrees_on(name, other) } else { true }
  first = outcome_of_datagram(edit one, datagram, now)
  second = outcome_of_datagram(edit other, datagram, now)
  proof_only(if agree { first == second })
}

// The number of roofs shows when there's no room for another.
pub fn write_ignores_other_roofs(
  edit one: State,
  edit other: State,
  name: RoofName,
  write: Write,
) -> ProofOnly<Bool> fails nothing {
  claim result

  spec agree = one.agrees_on(name, other) and one.has_as_many_roofs(other)
  first = outcome_of_write(edit one, name, write)
  second = outcome_of_write(edit other, name, write)
  proof_only(if agree { first == second })
}

type Read = found(DayOfSamples?) | refused(Rejection)

fn read_day(stored: State, name: RoofName, first: Day, last: Day) -> Read {
  :found(stored.earliest_day(name, first, last) catch reason { return :refused(reason) })
}

// A report is worked out from the roof's row and its days alone.
pub fn report_ignores_other_roofs(
  one: State,
  other: State,
  name: RoofName,
  first: Day,
  last: Day,
) -> ProofOnly<Bool> fails nothing {
  claim result

  reads = (read_day(one, name, first, last), read_day(other, name, first, last))
  proof if one.agrees_on(name, other) and reads is (:found(a), :found(b)) {
    state.earliest_days_agree(one, other, name, first, last, a, b)
  }

  is_same = match reads {
    (:found(a), :found(b)) => a?.day == b?.day and a?.samples == b?.samples
    (:refused(a), :refused(b)) => a == b
    else => false
  }

  proof_only(if one.agrees_on(name, other) { is_same })
}
