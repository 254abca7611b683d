// Tests a survey's findings on days whose readings are set shares of the server's own estimate of a
// clear sky. Each loss is then known exactly, and so is the cause that it should be given.
//
// A test of cloud or dirt goes here if it's about one rule or needs an exact figure. One that
// depends on how a real sky differs from the estimate goes in advice.tests.
import random
import ./passes
import ./roofs { Plane }
import ./samples { Output, Sun }

const south = Panel { plane: Plane(180, 30), rating: 400 }
const six_panels: List<Panel> = List.filled(6, south)
const samples_per_day = 96

// The sun moves from south-east to south-west, and is 50 degrees high at noon.
fn sun_at(step: Size) -> Sun {
  from_noon = step - samples_per_day / 2
  Sun { azimuth: 1_800 + from_noon * 14, height: 500 - from_noon * from_noon / 8 }
}

fn clear_output(panel: Panel, sun: Sun) -> Output {
  light = sky.clear_daylight(sun, panel.plane)
  (light.direct + light.scattered) * panel.rating / 14
}

// `percent` is given the day, the panel and the sun, and says how much of its clear output is made.
fn days_of(
  days: Size,
  panels: [Panel],
  percent: fn(Int, Int, Sun) -> Int,
  steps: Size = samples_per_day,
) -> List<List<Sample>> {
  List.filled_by(days, day => List.filled_by(steps, step => {
    sun = sun_at(step)
    outputs: List<Output?> = List.filled_by(
      panels.size,
      i => Output.of(clear_output(panels[i], sun) * percent(day, i, sun) / 100),
    )
    Sample { sun, outputs }
  }))
}

fn survey(days: Size, panels: [Panel], percent: fn(Int, Int, Sun) -> Int) -> Findings {
  passes.survey_of(panels, days_of(days, panels, percent)).findings()
}

// ## Trees

// A tree shades the first two panels from the south-west.
fn tree_percent(panel: Int, sun: Sun) -> Int {
  if panel < 2 and 2_100 <= sun.azimuth < 2_300 { 25 } else { 100 }
}

fn daily_cost_of_tree() -> Int {
  2 * List.filled_by(samples_per_day, step => sun_at(step)).sum(sun => {
    clear = clear_output(south, sun)
    clear - clear * tree_percent(0, sun) / 100
  })
}

test "a tree is found where it stands, with all that it cost" {
  found = survey(3, six_panels, (_, panel, sun) => tree_percent(panel, sun))
  [tree] = found.obstacles[..] else panic("there's one obstacle")
  expect tree.azimuths() == (210, 230) and tree.panels.keys() == [0, 1]
  expect tree.lost == 3 * daily_cost_of_tree()
  expect found.roof.losses == Losses { shade: tree.lost }
}

test "a tree that shades three panels of four is found" {
  found = survey(3, six_panels[..4], (_, panel, sun) => tree_percent(panel - 1, sun))
  expect found.obstacles.map(obstacle => obstacle.panels.keys()) == [[0, 1, 2]]
  expect found.roof.losses == Losses { shade: 3 * daily_cost_of_tree() * 3 / 2 }
}

test "three dead panels of four are faults, even if they show a trickle" {
  found = survey(3, six_panels[..4], (_, panel, _) => if panel == 0 { 100 } else { 1 })
  expect found.roof.losses == Losses { fault: found.roof.lost } and found.roof.lost > 0
}

test "one panel in the sun shows what all the others lose to a tree or a fault" (seed: u64) {
  var rng = random.new(seed)
  count = 2 + rng.below(5)
  shaded = 1 + rng.below(count - 1)
  (in_shade, trickle) = (5 + rng.below(60), rng.below(2))
  found = survey(3, six_panels[..count], (_, panel, sun) => {
    if panel == count - 1 { return 100 }
    if panel >= shaded { trickle } else if tree_percent(0, sun) < 100 { in_shade } else { 100 }
  })

  expect found.obstacles.map(obstacle => (obstacle.panels.size, obstacle.azimuths()))
    == [(shaded, (210, 230))]
  for panel, account in found.panels {
    expect account.produced + account.lost == found.panels[count - 1].produced
    expect account.lost == if panel < shaded { account.losses.shade } else { account.losses.fault }
  }
}

test "after two days a tree is only suspected" {
  found = survey(2, six_panels, (_, panel, sun) => tree_percent(panel, sun))
  expect found.obstacles.is_empty() and not found.suspected.is_empty()
  expect found.roof.losses == Losses { unexplained: 2 * daily_cost_of_tree() }
}

// ## Clouds

test "a cloud over the whole roof at the same time every day is no obstacle, and no loss" {
  dimmed = each(0, 5, 30, 60, 90)
  found = survey(7, six_panels, (_, _, sun) => if sun.azimuth > 2_000 { dimmed } else { 100 })
  expect found.obstacles.is_empty() and found.roof.lost == 0
}

test "a daily cloud that dims one end of the roof more than the other is cloud" {
  found = survey(7, six_panels, (_, panel, sun) => {
    if sun.azimuth <= 2_000 { 100 } else if panel < 3 { 20 } else { 60 }
  })

  expect found.obstacles.is_empty() and found.roof.lost > 0
  expect found.roof.losses == Losses { cloud: found.roof.lost }
}

test "no pattern of cloud over the whole roof makes an obstacle" (seed: u64) {
  var rng = random.new(seed)
  pattern = List.filled_by(6 * 72, _ => rng.below(70))
  found = survey(3, six_panels, (_, panel, sun) => {
    if sun.azimuth > 1_500 { pattern[panel * 72 + sun.azimuth / 50] } else { 100 }
  })

  expect found.obstacles.is_empty()
}

// Says whether the sun is between two steps of the day.
fn is_during(sun: Sun, steps: (Size, Size)) -> Bool {
  sun_at(steps.0).azimuth <= sun.azimuth < sun_at(steps.1).azimuth
}

test "a thin, uneven cloud at the same time every day is cloud, however long it stays" {
  steps: (Size, Size) = each((48, 56), (0, 70), (26, 96), (14, 82))
  percents = each([80, 80, 70, 60], [90, 90, 70, 40])
  found = survey(3, six_panels[..4], (_, panel, sun) => {
    if is_during(sun, steps) { percents[panel] } else { 100 }
  })

  expect found.obstacles.is_empty() and found.suspected.is_empty()
  expect found.panels[3].losses == Losses { cloud: found.panels[3].lost }
}

fn survey_under_thin_cloud(seed: u64) -> Findings {
  var rng = random.new(seed)
  pattern = List.filled_by(6 * 72, _ => 50 + rng.below(42))
  first = 1 + rng.below(70)
  steps: (Size, Size) = (first, first + 1 + rng.below(24))
  survey(3, six_panels, (_, panel, sun) => {
    if is_during(sun, steps) { pattern[panel * 72 + sun.azimuth / 50] } else { 100 }
  })
}

test "no pattern of thin cloud for up to two hours makes an obstacle" (seed: u64) {
  expect survey_under_thin_cloud(seed).obstacles.is_empty()
}

test "a patchy cloud is still one after the climbing sun has made up for it" {
  expect survey_under_thin_cloud(16_990_253_183_246_704_768).obstacles.is_empty()
}

test "a thin cloud is seen when it comes as the sun climbs fastest" {
  expect survey_under_thin_cloud(16_056_469_314_531_097_165).obstacles.is_empty()
}

test "a cloud that's even for over an hour on both sides of its uneven part is cloud" {
  found = survey(3, six_panels[..4], (_, panel, sun) => {
    if not is_during(sun, (24, 72)) { return 100 }
    if panel == 0 and is_during(sun, (45, 51)) { 55 } else { 80 }
  })

  expect found.obstacles.is_empty() and found.suspected.is_empty()
  expect found.roof.losses == Losses { cloud: found.roof.lost } and found.roof.lost > 0
}

fn survey_under_long_cloud(seed: u64, patches: Size = 0) -> Findings {
  var rng = random.new(seed)
  (comes, goes) = (10 + rng.below(20), 66 + rng.below(20))
  steps: (Size, Size) = [(comes, goes), (0, goes), (comes, samples_per_day)][rng.below(3)]
  left = 76 + rng.below(12)
  uneven_from = 30 + rng.below(30)
  uneven: (Size, Size) = (uneven_from, uneven_from + 2 + rng.below(5))
  pattern = List.filled_by(6, _ => if rng.below(2) == 0 { left } else { 10 + rng.below(left - 10) })
  thicker = List.filled_by(patches, _ => sun_at(comes + 1 + rng.below(goes - comes - 2)))
  survey(3, six_panels, (_, panel, sun) => {
    if thicker.has(sun) { return left / 2 }
    if is_during(sun, uneven) { pattern[panel] } else if is_during(sun, steps) { left } else { 100 }
  })
}

test "a long cloud hasn't lifted when another panel becomes the reference" {
  expect survey_under_long_cloud(6_457_454_648_570_080_112).obstacles.is_empty()
}

test "no cloud that's seen to come or go makes an obstacle, wherever it's uneven" (seed: u64) {
  found = survey_under_long_cloud(seed, patches: each(0, 3))
  expect found.obstacles.is_empty() and found.suspected.is_empty()
}

test "a long cloud hasn't lifted when a thicker patch of it has passed" {
  found = survey(3, six_panels[..4], (_, panel, sun) => {
    if not is_during(sun, (12, 84)) { return 100 }
    if is_during(sun, (30, 33)) or is_during(sun, (63, 66)) { return 50 }
    if panel == 0 and is_during(sun, (46, 50)) { 55 } else { 80 }
  })

  expect found.obstacles.is_empty() and found.suspected.is_empty()
}

test "a cloud that has gone, or the glare at its edges, doesn't hide a later shadow" {
  glare = each(100, 125)
  found = survey(3, six_panels, (_, panel, sun) => {
    if is_during(sun, (20, 26)) { return 40 }
    if is_during(sun, (19, 28)) { glare } else { tree_percent(panel, sun) }
  })

  expect found.roof.losses == Losses { shade: 3 * daily_cost_of_tree() }
}

test "a tree's shadow under thin cloud adds to its cost, but not to its three days" {
  clear_days = each(2, 3)
  found = survey(5, six_panels, (day, panel, sun) => {
    is_under_thin_cloud = day >= clear_days and sun.azimuth >= 2_050
    tree_percent(panel, sun) * (if is_under_thin_cloud { 80 } else { 100 }) / 100
  })

  expect found.roof.losses.shade == if clear_days == 3 { found.roof.lost } else { 0 }
}

test "a shadow that leaves only a dirty panel in the sun isn't taken for a cloud" {
  found = survey(3, six_panels[..3], (_, panel, sun) => {
    if panel == 2 { 88 } else { tree_percent(panel, sun) }
  })

  expect found.obstacles.map(obstacle => obstacle.panels.keys()) == [[0, 1]]
  expect found.obstacles[0].azimuths() == (210, 230)
}

test "heat that costs a fifth by noon isn't taken for a cloud" {
  found = survey(3, six_panels, (_, panel, sun) => {
    heat = 20 - (sun.azimuth - 1_800).abs() * 20 / 672
    (100 - heat) * (if panel == 0 and is_during(sun, (10, 55)) { 25 } else { 100 }) / 100
  })

  expect found.roof.losses.shade == found.roof.lost > 0
}

// In clean air, or on a roof that faces a little off its description, a cloudless sky gives more
// and more above the estimate as the sun sinks. This adds `extra` percent at each end of the day.
fn clean_air_percent(extra: Int, sun: Sun) -> Int {
  100 + extra * (sun.azimuth - 1_800).pow(2) / (672 * 672)
}

test "in clean air, a shadow that lasts until sunset is shade and not cloud" {
  found = survey(3, six_panels, (_, panel, sun) => {
    clean_air_percent(40, sun) * (if panel < 2 and sun.azimuth >= 2_000 { 25 } else { 100 }) / 100
  })

  expect found.roof.losses == Losses { shade: found.roof.lost } and found.roof.lost > 0
}

test "under any cloudless sky, what a shadow costs is shade and never cloud" (seed: u64) {
  var rng = random.new(seed)
  (at_dawn, at_dusk) = (rng.below(60), rng.below(60))
  edge = 1_500 + 50 * rng.below(13)
  is_in_the_east = rng.below(2) == 0
  found = survey(3, six_panels, (_, panel, sun) => {
    air = clean_air_percent(if sun.azimuth < 1_800 { at_dawn } else { at_dusk }, sun)
    if panel < 2 and (sun.azimuth < edge) == is_in_the_east { air / 4 } else { air }
  })

  // If the sky is only this far ahead while the panel is shaded, the panel looks dirty, and dirt
  // could explain the most slanting light.
  lead = if is_in_the_east { at_dawn - at_dusk } else { at_dusk - at_dawn }
  unexplained = if lead > 45 { found.roof.losses.unexplained } else { 0 }
  expect found.roof.losses == Losses { shade: found.roof.lost - unexplained, unexplained }
  expect unexplained * 10 < found.roof.lost
}

// ## Dirt, faults and limits

test "a tree, dirt and faults on one roof are told apart" {
  found = survey(3, six_panels, (_, panel, sun) => match panel {
    1 => 0
    2 => 90
    3 => 67
    else => tree_percent(panel, sun)
  })

  expect found.obstacles.map(obstacle => obstacle.panels.keys()) == [[0]]
  expect found.panels[0].losses == Losses { shade: 3 * daily_cost_of_tree() / 2 }
  expect found.panels[1].losses == Losses { fault: found.panels[1].lost }
  expect found.panels[2].losses.dirt * 100 > found.panels[2].lost * 98
  expect found.panels[3].losses.fault * 100 > found.panels[3].lost * 98
}

test "a dirty panel gets no obstacle from being the brightest while its neighbors are shaded" {
  dirty = each(84, 80, 60)
  found = survey(3, six_panels[..3], (_, panel, sun) => {
    if panel == 2 { dirty } else { tree_percent(panel, sun) }
  })

  // At 60% the moment isn't sunny, so the tree goes unseen too.
  expect found.obstacles.map(obstacle => (obstacle.panels.keys(), obstacle.azimuths()))
    == if dirty == 60 { [] } else { [([0, 1], (210, 230))] }
}

test "a dirty panel gets no obstacle from catching up while the inverters limit its neighbors" {
  limit = clear_output(south, sun_at(samples_per_day / 2)) * 80 / 100
  found = survey(3, six_panels, (_, panel, sun) => {
    min(if panel == 0 { 80 } else { 100 }, limit * 100 / clear_output(south, sun))
  })

  expect found.obstacles.is_empty() and found.panels[0].lost > 0
}

test "a dirty panel gets no obstacle from passing clouds that favor it" (seed: u64) {
  var rng = random.new(seed)
  is_cloudy = List.filled_by(72, _ => rng.below(3) == 0)
  found = survey(3, six_panels, (_, panel, sun) => {
    if is_cloudy[sun.azimuth / 50] { 40 } else if panel == 0 { 78 } else { 100 }
  })

  expect found.obstacles.is_empty()
}

// What's left by dirt that costs `percent` when the sun is square on, and more as it slants.
fn dirt_percent(percent: Int, panel: Panel, sun: Sun) -> Int {
  incidence = sky.clear_daylight(sun, panel.plane).incidence
  if incidence > percent * 10 { 100 - percent * 1_000 / incidence } else { 0 }
}

test "dirt that costs more in slanting light is no obstacle" {
  percent = each(2, 3, 8, 15, 24, 40)
  panel = Panel { plane: Plane(each(90, 180, 270), 30), rating: 400 }
  found = survey(3, List.filled(4, panel), (_, position, sun) => {
    if position == 0 { dirt_percent(percent, panel, sun) } else { 100 }
  })

  expect found.obstacles.is_empty() and found.suspected.is_empty()
}

test "dirt in slanting light is no obstacle when a tree shades the panel's only neighbor" {
  west = Panel { plane: Plane(240, 30), rating: 400 }
  percent = each(10, 15)
  found = survey(3, [west, west], (_, panel, sun) => {
    if panel == 0 { tree_percent(panel, sun) } else { dirt_percent(percent, west, sun) }
  })

  expect found.obstacles.map(obstacle => obstacle.panels.keys()) == [[0]]
}

test "a tree is still found behind dirt that costs more in slanting light" {
  found = survey(3, six_panels, (_, panel, sun) => {
    tree_percent(panel, sun) * (if panel == 0 { dirt_percent(15, south, sun) } else { 100 }) / 100
  })

  [tree] = found.obstacles[..] else panic("there's one obstacle")
  expect tree.azimuths() == (210, 230) and tree.panels.keys() == [0, 1]
}

test "an inverter that trips every noon isn't an obstacle" {
  found =
    survey(7, six_panels, (_, panel, sun) => if panel == 0 and sun.height > 480 { 0 } else { 100 })
  expect found.obstacles.is_empty() and found.roof.losses.fault == found.roof.lost > 0
}

// What's left of a south-facing panel's output, if it can't pass `cap` percent of its best.
fn capped_percent(cap: Int, sun: Sun) -> Int {
  min(100, clear_output(south, sun_at(samples_per_day / 2)) * cap / clear_output(south, sun))
}

test "an inverter that can't pass 60% of its panel's best isn't an obstacle" {
  found = survey(3, six_panels, (_, panel, sun) => {
    if panel == 0 { capped_percent(60, sun) } else { 100 }
  })

  expect found.obstacles.is_empty() and found.suspected.is_empty() and found.panels[0].lost > 0
}

test "no cap makes an obstacle, or hides a tree on the same panel" (seed: u64) {
  var rng = random.new(seed)
  cap = 45 + rng.below(55)
  jitter = List.filled_by(72, _ => 100 - rng.below(3))
  found = survey(3, six_panels, (_, panel, sun) => {
    limit = if panel < 3 { capped_percent(cap, sun) * jitter[sun.azimuth / 50] / 100 } else { 100 }
    min(limit, tree_percent(panel, sun))
  })

  expect found.obstacles.map(obstacle => (obstacle.panels.keys(), obstacle.azimuths()))
    == [([0, 1], (210, 230))]
}

// ## What is compared

test "panels that face different ways aren't compared" {
  east = Panel { plane: Plane(90, 30), rating: 400 }
  found = survey(3, [south, east, south, east], (_, _, _) => 100)
  expect found.roof.lost == 0 and found.coverage.compared == found.coverage.readings
}

test "a reading that's missing or incredible is neither a loss nor a reference" {
  var surveyed = Survey(six_panels[..4])
  surveyed.add_day(0, [Sample { sun: sun_at(48), outputs: [none, 999_999, 30_000, 30_000] }])
  found = surveyed.findings()
  expect found.roof == Account { produced: 60_000, lost: 0, losses: Losses {} }
  expect found.coverage == Coverage { days: 1, readings: 4, compared: 2 }
}

// ## Bad sensors

const samples_to_sunset = 112

// Three days on a roof of `count` panels, each until sunset. `percent` is given the panel and the
// sun.
fn days_to_sunset(count: Size, percent: fn(Int, Sun) -> Int) -> List<List<Sample>> {
  days_of(3, six_panels[..count], (_, panel, sun) => percent(panel, sun), samples_to_sunset)
}

// The last panel's sensor is given the step and the true output, and says what's sent for it.
fn with_sensor(take days: List<List<Sample>>, sensor: fn(Int, Int) -> Int?) -> List<List<Sample>> {
  for edit day in days {
    for step, edit sample in day {
      last = sample.outputs.size - 1
      output = sample.outputs[last] else panic("every panel was read")
      sample.outputs[last] = sensor(step, output).map(sent => Output(sent))
    }
  }

  days
}

test "a stuck sensor doesn't make a cloud over the whole roof an obstacle" {
  at_noon = clear_output(south, sun_at(samples_per_day / 2))
  days = days_to_sunset(3, (_, sun) => if is_during(sun, (45, 51)) { 20 } else { 100 })
  found = passes.survey_of(six_panels[..3], with_sensor(days, (_, _) => at_noon)).findings()
  expect found.obstacles.is_empty() and found.roof.lost == 0
}

test "a sensor that reads high by any amount makes no cloud an obstacle" (seed: u64) {
  var rng = random.new(seed)
  count = 2 + rng.below(5)
  (gain, left) = (100 + rng.below(200), 20 + rng.below(70))
  first = 1 + rng.below(70)
  steps: (Size, Size) = (first, first + 1 + rng.below(24))
  found = survey(3, six_panels[..count], (_, panel, sun) => {
    (if panel == 0 { gain } else { 100 }) * (if is_during(sun, steps) { left } else { 100 }) / 100
  })

  expect found.obstacles.is_empty()
}

// Draws the weather, and compares a roof of `sound` panels with one that also has a bad sensor.
fn expect_harmless(edit rng: random.Rng, sound: Size, sensor: fn(Int, Int) -> Int?) {
  clouds = List.filled_by(72, _ => if rng.below(4) == 0 { 10 + rng.below(80) } else { 100 })
  by_size = [sound, sound + 1].map(count => days_to_sunset(count, (panel, sun) => {
    min(clouds[sun.azimuth / 50], tree_percent(panel + 1, sun))
  }))

  without = passes.survey_of(six_panels[..sound], by_size[0]).findings()
  found = passes.survey_of(six_panels[..sound + 1], with_sensor(by_size[1], sensor)).findings()
  expect found.obstacles == without.obstacles and found.panels[..sound] == without.panels
  expect found.roof == without.roof
  expect found.seen == without.seen and found.suspected == without.suspected
  expect found.bad_days == List.filled(sound, 0) + [3]
}

test "a stuck sensor changes nothing that's found about the other panels" (seed: u64) {
  var rng = random.new(seed)
  (sound, stuck) = (2 + rng.below(4), 1_000 + rng.below(49_000))

  // One that falls silent before sunset is stuck without being frozen.
  silent_from = each(samples_per_day, samples_to_sunset)
  expect_harmless(edit rng, sound, (step, _) => if step < silent_from { stuck } else { none })
}

test "a high sensor changes nothing that's found about three or more other panels" (seed: u64) {
  var rng = random.new(seed)
  (sound, percent) = (3 + rng.below(3), 126 + rng.below(each(100, 2_000)))
  expect_harmless(edit rng, sound, (_, output) => output * percent / 100)
}

// It freezes at any time and stays so until sunset, and may waver.
test "a frozen sensor changes nothing that's found about the other panels" (seed: u64) {
  var rng = random.new(seed)
  (sound, frozen) = (2 + rng.below(4), 1_000 + rng.below(99_000))
  from = rng.below(samples_to_sunset - 11)
  wavering = List.filled_by(samples_to_sunset, _ => frozen + rng.below(frozen / 100 + 1))
  expect_harmless(edit rng, sound, (step, output) => if step < from {
    output
  } else {
    wavering[step]
  })
}

// ## A plain model

test "the loss is what a plain count gives" (days: List<List<(Sun, [u16; 3])>>) {
  var surveyed = Survey(six_panels[..3]), lost = 0
  for day, moments in days {
    surveyed.add_day(day, moments.map(((sun, outputs)) => {
      Sample { sun, outputs: outputs.map(output => some(Output(output / 2))) }
    }))

    // None of three panels can be high.
    sound = [0, 1, 2].filter(panel => {
      sent = moments.map(((_, outputs)) => Int(outputs[panel] / 2))
      lit = sent.filter(output => output >= 1_000)
      is_stuck = lit.size >= 36 and Set.of(lit).size == 1
      is_frozen = List.filled_by(max(sent.size - 11, 0), first => Int(first)).any(first => {
        run = sent[first..first + 12].sorted()
        run[0] >= 1_000
          and run[11] * 100 <= run[0] * 101
          and moments[first..first + 12].any(((sun, _)) => sun.height < 50)
      })

      not is_stuck and not is_frozen
    })

    for (_, outputs) in moments {
      halves = sound.map(panel => Int(outputs[panel] / 2))
      lost += halves.size * (halves.max() else 0) - halves.sum()
    }
  }

  expect surveyed.findings().roof.losses.total() == lost
}
