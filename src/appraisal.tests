import random
import ./passes
import ./roofs { Panel, Plane }
import ./samples { Output, Sun }

// The last has no neighbor, so it's never compared.
const panels: List<Panel> = [
  Panel { plane: Plane(180, 30), rating: 400 },
  Panel { plane: Plane(180, 30), rating: 333 },
  Panel { plane: Plane(180, 30), rating: 250 },
  Panel { plane: Plane(90, 30), rating: 400 },
]

// Four hours with the sun at one height. `percent` is given the panel and the sun, and says how
// much of a clear sky's estimate is made.
fn day_of(height: Int, percent: fn(Int, Sun) -> Int?) -> List<Sample> {
  List.filled_by(48, step => {
    sun = Sun { azimuth: 1_500 + step * 125 / 10, height }
    outputs: List<Output?> = List.filled_by(panels.size, i => {
      light = sky.clear_daylight(sun, panels[i].plane)
      Output.of((light.direct + light.scattered) * panels[i].rating * (try percent(i, sun)) / 1_200)
    })

    Sample { sun, outputs }
  })
}

fn costs_of(days: [List<Sample>]) -> List<Cost> { passes.appraisal_of(panels, days).1.costs() }

fn is_behind_tree(sun: Sun) -> Bool { 1_750 <= sun.azimuth < 1_900 }

// On three days, a tree's top shades the first panel. Then the sun is lower, and `percent` holds.
fn days_under_tree(count: Size, percent: fn(Int, Sun) -> Int?) -> List<List<Sample>> {
  top = day_of(550, (panel, sun) => if panel == 0 and is_behind_tree(sun) { 25 } else { 90 })
  [top, top, top] + List.filled(count, day_of(400, percent))
}

// How much more than its shade the tree likely cost.
fn excess(days: [List<Sample>]) -> Int {
  costs = costs_of(days)
  expect not costs.is_empty()
  costs.sum(cost => cost.likely - cost.measured)
}

test "a shadow over every panel is likely to have cost just what it did" {
  days = days_under_tree(3, (_, sun) => if is_behind_tree(sun) { 20 } else { 90 })
  unshaded = day_of(400, (_, _) => 90)
  truth = 3 * List.filled_by(48, at => Int(at)).sum(at => {
    [0, 1, 2].sum(i => (unshaded[at].outputs[i] else 0) - (days[3][at].outputs[i] else 0))
  })

  expect truth * 999 <= excess(days) * 1_000 <= truth * 1_000
}

test "a cloud, even dirt, a dead panel or a tripped inverter adds nothing below a tree" {
  expect excess(days_under_tree(5, (_, _) => 30)) == 0
  expect excess(days_under_tree(5, (panel, _) => if panel == 1 { 70 } else { 90 })) == 0
  expect excess(days_under_tree(5, (_, sun) => if is_behind_tree(sun) { 0 } else { 90 })) == 0
  expect excess(days_under_tree(5, (panel, sun) => {
    if panel == 1 and is_behind_tree(sun) { 1 } else { 90 }
  })) == 0
}

test "a daily cloud over the whole roof is no cost where there's no obstacle" {
  cloudy = day_of(400, (_, sun) => if is_behind_tree(sun) { 20 } else { 90 })
  expect costs_of(List.filled(5, cloudy)).is_empty()
}

test "a bad sensor adds nothing to a likely cost" {
  days = days_under_tree(3, (_, sun) => if is_behind_tree(sun) { 20 } else { 90 })
  var stuck = copy days, silent = copy days
  for day in 3..6 {
    for at in 0..48 {
      // It's stuck, though the readings under 3% of its rating dip just like a shadow.
      stuck[day][at].outputs[1] = if is_behind_tree(days[day][at].sun) { 800 } else { 26_000 }
      silent[day][at].outputs[1] = none
    }
  }

  expect costs_of(stuck) == costs_of(silent)
}

// ## A plain model

// Draws some days under a tree, with cloud, dirt, a limit, and readings that are odd or missing.
fn drawn_days(edit rng: random.Rng) -> List<List<Sample>> {
  (left, width) = (1_500 + 50 * rng.below(6), 50 + 50 * rng.below(9))
  top = day_of(550, (panel, sun) => {
    if panel == 0 and left <= sun.azimuth < left + width { 25 } else { 90 }
  })

  var days: List<List<Sample>> = [top, top, top]
  for _ in 0..3 + rng.below(8) {
    height = [400, 400, 400, 420, 550, 600, 45][rng.below(7)]
    (level, behind) = ([100, 90, 66, 40][rng.below(4)], [20, 20, 50, 84, 100, 130][rng.below(6)])
    odd = List.filled_by(4, _ => List.filled_by(72, _ => rng.below(40)))
    days.push(day_of(height, (panel, sun) => {
      percent = level * (if left <= sun.azimuth < left + width { behind } else { 100 }) / 100
      match odd[panel][sun.azimuth / 13 % 72] {
        0 => none
        1 => 0
        2 => 1
        3 => 300
        jitter => percent - jitter % 4
      }
    }))
  }

  days
}

data Compared { cell: Cell, output: Int, against: Int, direct: Int, clear: Int }

// Among three panels, a reading is measured against the brightest.
fn compared_readings(position: Int, sent: [Sample]) -> List<Compared> {
  rating = panels[position].rating
  sensors.screen(panels, sent).samples.filter_map(sample => {
    read = [0, 1, 2].filter(
      i => sample.outputs[i] is some(made) and made * 12 / panels[i].rating <= 1_500
    )
    if read.size < 2 or not read.has(position) { return none }
    light = sky.clear_daylight(sample.sun, panels[position].plane)
    some(Compared {
      cell: Cell { sector: sample.sun.azimuth / 50, band: sample.sun.height / 50 },
      output: try sample.outputs[position],
      against: try read.map(i => (sample.outputs[i] else 0) * rating / panels[i].rating).max(),
      direct: light.direct,
      clear: (light.direct + light.scattered) * rating,
    })
  })
}

fn is_covered(cell: Cell, mapped: [Cell]) -> Bool {
  mapped.any(above => above.sector == cell.sector and above.band >= cell.band)
}

// Follows README.md's words. `days` has one panel's compared readings.
fn plain_gap(cell: Cell, days: [List<Compared>], mapped: [Cell]) -> Int? {
  highest = days.flat_map(day => day.map(each => each.output)).max() else 0
  var bright = 0, dark = 0, gap = 0
  for day in days {
    used = day.filter(
      each => each.output > 0 and each.output * 50 >= each.against and each.direct >= 100
    )
    here = used.filter(each => each.cell == cell)
    if here.is_empty() { continue }
    open = used.filter(each => not is_covered(each.cell, mapped))
    if open.size < 12 { continue }

    (made, clear) = (open.sum(each => each.output), open.sum(each => each.clear))
    would = here.sum(each => min(each.clear * made / clear, highest))
    was = here.sum(each => each.output)
    gap += would - was
    if made * 12 * 20 >= 13 * clear {
      bright += 1
      if was * 20 <= 17 * would { dark += 1 }
    }
  }

  if dark >= 3 and dark * 4 >= 3 * bright { gap } else { none }
}

test "the costs are what a plain reading of the rules gives" (seed: u64) {
  var rng = random.new(seed)
  days = drawn_days(edit rng)
  (found, appraisal) = passes.appraisal_of(panels, days)
  mapped = found.obstacles.flat_map(obstacle => obstacle.cells.keys())
  by_panel = [0, 1, 2, 3].map(position => days.map(sent => compared_readings(position, sent)))

  var plain = List<Cost>()
  for cell in List.filled_by(72 * 18, i => Cell { sector: i / 18, band: i % 18 }) {
    if not is_covered(cell, mapped) { continue }
    var cost = Cost { cell, measured: 0, likely: 0 }
    for position, history in appraisal.survey.histories {
      shade =
        history.patches(position).sum(patch => if patch.cell == cell { patch.lost } else { 0 })
      cost.measured += shade
      cost.likely += max(shade, plain_gap(cell, by_panel[position], mapped) else 0)
    }

    plain.push(cost)
  }

  costs = appraisal.costs()
  expect costs.sorted_by(cost => (cost.cell.sector, cost.cell.band)) == plain
  expect (appraisal.cuts_across(Arc { from: 0, to: 72 }).last()?.measured else 0)
    == found.roof.losses.shade
}
