import codec
import sha256
import ./roofs { Panel, Plane }
import ./samples { Output, Sun }

fn roof_of(panels: Size) -> Roof {
  panel = Panel { plane: Plane(180, 30), rating: 400 }
  Roof { layout: Layout { utc_offset: 0, panels: List.filled(panels, panel) }, key: "0".repeat(32) }
}

fn sample_of(outputs: [Output?]) -> Sample {
  Sample { sun: Sun { azimuth: 1_800, height: 450 }, outputs: copy outputs }
}

// ## Rules

// The server never breaks a rule in `State.rules`, so only these would notice if one were weakened.

// Returns whether the rules allow an edit to a State in which elm has two panels and two samples.
// The one at 600 is missing a reading.
fn is_allowed(make_edit: fn(edit State)) -> Bool {
  var before = State {}
  before.roofs.put("elm", roof_of(2))
  before.samples.put(("elm", 0), sample_of([1, 1]))
  before.samples.put(("elm", 600), sample_of([0, none]))
  var after = copy before, tx = saved_state.fake_tx("", Moment.epoch())
  make_edit(edit after)
  saved_state.run_rules(before, after, edit tx)
  tx.broken_rule is none
}

test "a roof can't gain panels, lose them or be removed" {
  expect is_allowed(state => state.roofs.put("elm", Roof { ..roof_of(2), key: "1".repeat(32) }))
  expect not is_allowed(state => state.roofs.put("elm", roof_of(each(1, 3))))
  expect not is_allowed(state => state.roofs.remove("elm"))
}

test "a reading can't be changed or removed" {
  expect not is_allowed(state => state.samples.put(("elm", 0), sample_of([1, 2])))
  expect not is_allowed(state => state.samples.put(("elm", 0), sample_of([1, none])))
  expect not is_allowed(state => state.samples.remove(("elm", 0)))
}

test "a missing reading can be filled in, if the rest of its sample stays" {
  expect is_allowed(state => state.samples.put(("elm", 600), sample_of([0, 2])))
  expect not is_allowed(state => state.samples.put(("elm", 600), sample_of([1, 2])))
  expect not is_allowed(state => state.samples.put(("elm", 600), sample_of([none, 2])))

  moved = Sample { ..sample_of([0, 2]), sun: Sun { azimuth: 1_801, height: 450 } }
  expect not is_allowed(state => state.samples.put(("elm", 600), moved))
}

test "a new sample has to fit a roof" {
  expect is_allowed(state => state.samples.put(("elm", 300), sample_of([1, none])))
  expect not is_allowed(state => state.samples.put(("elm", 300), sample_of([1])))
  expect not is_allowed(state => state.samples.put(("oak", 300), sample_of([1, 1])))
}

// ## Late readings

// Gives the store a datagram for elm's interval at 0, and returns the reply's word.
fn word_for(edit state: State, azimuth: Int, outputs: [Str], now: Moment) -> Text {
  text = "elm 0 {azimuth} 45 {outputs.join(" ")}"
  signature = codec.hex(sha256.hmac_bytes(roof_of(3).key, text))
  signed = state.authenticate("{signature} {text}") else panic("it's signed")
  state.add_sample(signed, now) catch Rejection(reason) { return reason.name }
  "OK"
}

// The rules in NOTES.md, worked out from the datagrams' words alone.
fn model_word(stored: [Str], sent: [Str], is_same_sun: Bool, is_too_old: Bool) -> Str {
  if not is_same_sun { return "conflict" }
  if sent == stored { return "OK" }
  if sent.count(word => word == "-") >= stored.count(word => word == "-") { return "conflict" }
  if is_too_old { return "clock" }
  if [0, 1, 2].all(at => stored[at] == "-" or stored[at] == sent[at]) { "OK" } else { "conflict" }
}

test "every pair of small samples for one interval is answered and stored as the model says" {
  words: List<Str> = ["-", "0", "1"]
  rows = List.filled_by(27, n => [1, 3, 9].map(place => words[n / place % 3]))
  (azimuth, age) = (each(180, 181), each(24h * 730, 24h * 730 + 1s))
  for stored in rows {
    for sent in rows {
      var state = State {}
      state.roofs.put("elm", roof_of(3))
      expect word_for(edit state, 180, stored, Moment.epoch()) == "OK"

      word = word_for(edit state, azimuth, sent, Moment.epoch() + age)
      expect word == model_word(stored, sent, azimuth == 180, is_too_old: age > 24h * 730)
      kept = if word == "OK" { sent } else { stored }
      expect state.samples.get(("elm", 0)) == sample_of(kept.map(output => output.to_int()))
    }
  }
}
