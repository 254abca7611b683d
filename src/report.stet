// Writes a survey's findings, or a roof's cuts, as the lines of a reply.
import ./cuts { Cut }
import ./history { Day }
import ./obstacles { Obstacle }
import ./payback { Quote }
import ./sky { Band, Cell }
import ./survey { Account, Findings }

const letters = "ABCDEFGHIJKLMNOPQRSTUVWXYZ"

// The columns of the map's rows begin under the first N.
const compass = "map     N        NE       E        SE       S        SW       W        NW"

pub fn lines(findings: Findings) -> List<Text> {
  coverage = findings.coverage
  var written: List<Text> = [
    "days {coverage.days} readings {coverage.readings} compared {coverage.compared}",
    "roof {describe_account(findings.roof)}",
  ]
  for rank, obstacle in findings.obstacles {
    written.push("obstacle {label(rank)} {describe_obstacle(obstacle, findings.roof)}")
  }

  for position, account in findings.panels {
    written.push("panel {position + 1} {describe_account(account)}")
  }

  for position, days in findings.bad_days {
    if days > 0 { written.push("sensor {position + 1} days {days}") }
  }

  written + draw_map(findings)
}

// The days are those that have a compared reading, in order.
pub fn trim_lines(days: [Day], cuts: [Cut], quote: Quote) -> List<Text> {
  var written: List<Text> = ["days {days.size}"]
  for cut in cuts {
    energy = "measured {watt_hours(cut.measured)} likely {watt_hours(cut.likely)}"
    money = if payback.is_year(days) { describe_payback(cut, quote) } else { "saves - payback -" }
    written.push("cut {cut.band * sky.cell_degrees} {energy} {money}")
  }

  written
}

// Every cut takes in an obstacle's cell, so it's worth something.
fn describe_payback(cut: Cut, quote: Quote) -> Text {
  found = quote.payback(cut.likely)
  "saves {found.saves} payback {found.years}"
}

// Nothing is rounded, so the figures in a report add up exactly.
fn watt_hours(milliwatt_hours: Size) -> Text {
  "{milliwatt_hours / 1_000}.{(milliwatt_hours % 1_000).zero_pad(3)}"
}

fn describe_account(account: Account) -> Text {
  losses = account.losses
  figures: List<(Str, Size)> = [
    ("produced", account.produced),
    ("lost", account.lost),
    ("shade", losses.shade),
    ("cloud", losses.cloud),
    ("dirt", losses.dirt),
    ("fault", losses.fault),
    ("unexplained", losses.unexplained),
  ]
  figures.map(((name, energy)) => "{name} {watt_hours(energy)}").join(" ")
}

// The gain is how much more the roof would have produced without the obstacle.
fn describe_obstacle(obstacle: Obstacle, roof: Account) -> Text {
  gain = 100.0 * F64(obstacle.lost) / F64(roof.produced)
  (left, right) = obstacle.azimuths()
  (bottom, top) = obstacle.heights()
  panels = obstacle.panels.keys().sorted().map(position => "{position + 1}").join(",")
  place = "azimuth {left}-{right} height {bottom}-{top}"
  "lost {watt_hours(obstacle.lost)} gain {gain.to_fixed(1)}% {place} panels {panels}"
}

// The map shows only a label's first character.
fn label(rank: Size) -> Text {
  if rank < letters.size { letters[rank..rank + 1] } else { "#{rank + 1}" }
}

// Draws the sky from the highest band that the sun was seen in, down to the horizon.
fn draw_map(findings: Findings) -> List<Text> {
  top = findings.seen.map(cell => cell.band).max() else return []
  var rows = List<Text>()
  for band in reverse 0..=top { rows.push(draw_band(findings, band)) }

  rows.push(compass)
  rows
}

fn draw_band(findings: Findings, band: Band) -> Text {
  var row = "map {(band * sky.cell_degrees).zero_pad(2)} |"
  for sector in 0..sky.sectors { row.push(symbol(findings, Cell { sector, band })) }

  row + "|"
}

fn symbol(findings: Findings, cell: Cell) -> u8 {
  if findings.obstacles.find_where(obstacle => obstacle.cells.has(cell)) is some(rank) {
    return label(rank)[0]
  }

  if findings.suspected.has(cell) { '?' } else if findings.seen.has(cell) { '.' } else { ' ' }
}
