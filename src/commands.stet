// Parses the lines that an adviser sends.
import time
import ./history { Day }
import ./rejection { Rejection }
import ./roofs { Facing, Layout, Panel, Plane, RoofName, Tilt, UtcOffset, Watts }

// Both days are included.
pub data Period { first: Day, last: Day }

// It runs from the year 0 to the year 9999, as dates do.
const all_time = Period { first: -719_528, last: 2_932_896 }

pub type Command =
  | add_roof(RoofName, Layout)
  | correct(RoofName, Layout)
  | rekey(RoofName)
  | report(RoofName, Period)

pub fn parse(line: [u8]) -> Command fails Rejection {
  words = (line.utf8() else fail :unknown).words().list()
  match words {
    ["ROOF", name, ..] => :add_roof(parse_name(name), parse_layout(words[2..]) else fail :invalid)
    ["CORRECT", name, ..] => :correct(parse_name(name), parse_layout(words[2..]) else fail :invalid)
    ["REKEY", name] => :rekey(parse_name(name))
    ["REPORT", name] => :report(parse_name(name), all_time)
    ["REPORT", name, first, last] =>
      :report(parse_name(name), parse_period(first, last) else fail :invalid)
    ["ROOF" | "CORRECT" | "REKEY" | "REPORT", ..] => fail :invalid
    else => fail :unknown
  }
}

fn parse_name(word: Str) -> RoofName fails Rejection { RoofName.of(word) else fail :invalid }

fn parse_layout(words: [Str]) -> Layout? {
  utc_offset = try UtcOffset.of(try (try words.first()).to_int())
  var panels = List<Panel>()
  for word in words[1..] { panels.push(try parse_panel(word)) }

  if 1 <= panels.size <= roofs.max_panels { Layout { utc_offset, panels } } else { none }
}

// A panel is written FACING/TILT/WATTS, as in 180/30/400.
fn parse_panel(word: Str) -> Panel? {
  [facing, tilt, watts] = word.split('/').list()[..] else return none
  plane = Plane(try Facing.of(try facing.to_int()), try Tilt.of(try tilt.to_int()))
  Panel { plane, rating: try Watts.of(try watts.to_int()) }
}

fn parse_period(first: Str, last: Str) -> Period? {
  period = Period {
    first: (try time.Date.parse(first)).day_number(),
    last: (try time.Date.parse(last)).day_number(),
  }

  if period.first <= period.last { period } else { none }
}
