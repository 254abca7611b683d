// Parses the lines that an adviser sends.
import time
import ./history { Day }
import ./payback { Amount, Money, Quote }
import ./rejection { Rejection }
import ./roofs { Facing, Layout, Panel, Plane, RoofName, Tilt, UtcOffset, Watts }
import ./sky { Arc, ArcEnd, Sector }

// Both days are included.
pub data Period { first: Day, last: Day }

// It runs from the year 0 to the year 9999, as dates do.
const all_time = Period { first: -719_528, last: 2_932_896 }

pub type Command =
  | add_roof(RoofName, Layout)
  | correct(RoofName, Layout)
  | rekey(RoofName)
  | report(RoofName, Period)
  | trim(RoofName, Arc, Quote, Period)

pub fn parse(line: [u8]) -> Command fails Rejection {
  words = (line.utf8() else fail :unknown).words().list()
  match words {
    ["ROOF", name, ..] => :add_roof(parse_name(name), parse_layout(words[2..]) else fail :invalid)
    ["CORRECT", name, ..] => :correct(parse_name(name), parse_layout(words[2..]) else fail :invalid)
    ["REKEY", name] => :rekey(parse_name(name))
    ["REPORT", name, ..] => :report(parse_name(name), parse_period(words[2..]) else fail :invalid)
    ["TRIM", name, from, to, price, cost, ..] => :trim(
      parse_name(name),
      parse_arc(from, to) else fail :invalid,
      parse_quote(price, cost) else fail :invalid,
      parse_period(words[6..]) else fail :invalid,
    )
    ["ROOF" | "CORRECT" | "REKEY" | "REPORT" | "TRIM", ..] => fail :invalid
    else => fail :unknown
  }
}

fn parse_name(word: Str) -> RoofName fails Rejection { RoofName.of(word) else fail :invalid }

fn parse_layout(words: [Str]) -> Layout? {
  utc_offset = try UtcOffset.of(try (try words.first()).to_int())
  var panels = List<Panel>()
  for word in words[1..] { panels.push(try parse_panel(word)) }

  if 1 <= panels.size <= roofs.max_panels { Layout { utc_offset, panels } } else { none }
}

// A panel is written FACING/TILT/WATTS, as in 180/30/400.
fn parse_panel(word: Str) -> Panel? {
  [facing, tilt, watts] = word.split('/').list()[..] else return none
  plane = Plane(try Facing.of(try facing.to_int()), try Tilt.of(try tilt.to_int()))
  Panel { plane, rating: try Watts.of(try watts.to_int()) }
}

fn parse_period(words: [Str]) -> Period? {
  if words.is_empty() { return all_time }
  [first, last] = words else return none
  period = Period {
    first: (try time.Date.parse(first)).day_number(),
    last: (try time.Date.parse(last)).day_number(),
  }

  if period.first <= period.last { period } else { none }
}

fn parse_arc(from_word: Str, to_word: Str) -> Arc? {
  from = try Sector.of(try parse_sectors(from_word))
  to = try ArcEnd.of(try parse_sectors(to_word))
  if from != to { Arc { from, to } } else { none }
}

// Reads an azimuth as a whole number of sectors.
fn parse_sectors(word: Str) -> u64? {
  degrees = try word.to_u64()
  if degrees % sky.cell_degrees == 0 { degrees / sky.cell_degrees } else { none }
}

fn parse_quote(price: Str, cost: Str) -> Quote? {
  Quote { price: try parse_money(price), cost: try parse_money(cost) }
}

// A Decimal by itself would also read a sign, an exponent or extra zeros.
fn parse_money(word: Str) -> Money? {
  (whole, places) = word.cut('.')
  if not is_digits(whole) { return none }
  if places is some(digits) and not (is_digits(digits) and digits.size <= 3) { return none }
  Money.of(try Amount.read(word))
}

fn is_digits(text: Str) -> Bool {
  not text.is_empty() and text.bytes.all(byte => byte.is_digit())
}
