// Compares each panel's readings over one day with those of the panels in its plane.
part proofs/planes

import ./causes
import ./gaps { Sunlit }
import ./neighbors { Benchmark, Comparison, Leaders, Reading, sent_reading }
import ./roofs { Panel, Plane }
import ./samples { Sample }
import ./sky { Daylight }
import ./specs/likely_costs
import ./specs/scenes { Scene }
import ./specs/shadows { PanelDay }
import ./thin_cloud

pub fn benchmarks_by_plane(panels: [Panel], samples: [Sample]) -> Map<Plane, List<Benchmark?>> {
  claim every plane, found in result { are_benchmarks(found, panels, plane, samples) }

  var by_plane = Map<Plane, List<Benchmark?>>()
  for panel in panels {
    if not by_plane.has(panel.plane) {
      by_plane[panel.plane] = benchmarks(panels, panel.plane, samples)
    }
  }

  by_plane
}

// Whether any of the day's readings is compared.
pub fn compares_any(
  panels: [Panel],
  samples: [Sample],
  by_plane: Map<Plane, List<Benchmark?>>,
) -> Bool {
  proved require every plane, found in by_plane { are_benchmarks(found, panels, plane, samples) }

  claim result == scenes.has_compared(panels, samples)

  panels.any(panel => by_plane[panel.plane].any(benchmark => benchmark is not none))
}

// Returns a benchmark for each sample, which is none if under two of the plane's panels were read.
fn benchmarks(panels: [Panel], plane: Plane, samples: [Sample]) -> List<Benchmark?> {
  claim are_benchmarks(result, panels, plane, samples)

  members = List
    .filled_by(panels.size, position => Int(position))
    .filter(position => panels[position].plane == plane)
  prove are_members(members, panels, plane)
  if members.size < 2 { return List.filled(samples.size, none) }

  daylights = samples.map(sample => sky.clear_daylight(sample.sun, plane))
  List.filled_by(samples.size, at => {
    leaders = try leaders_in(panels, plane, members, samples[at], daylights[at])
    undimmed = thin_cloud.undimmed_level(panels, leaders.reference.panel, samples, daylights, at)
    some(Benchmark(leaders, sky.cell_of(samples[at].sun), daylights[at], undimmed))
  })
}

// Returns one panel's comparisons in order, given its plane's benchmarks.
pub fn compare(
  panels: [Panel],
  position: Size,
  samples: [Sample],
  by_sample: [Benchmark?],
) -> List<Comparison> {
  proved require position < panels.size
    and are_benchmarks(by_sample, panels, panels[position].plane, samples)

  claim result.size
    == samples.count(sample => scenes.of(panels, position, sample).is_compared(position))
  claim result.sum(each => each.output)
    == samples.sum(sample => scenes.of(panels, position, sample).produced(position))
  claim result.sum(each => each.expected - each.output)
    == samples.sum(sample => scenes.of(panels, position, sample).lost(position))

  claim result.map(each => Int(each.output)) == scenes.compared_outputs(panels, position, samples)

  spec day = PanelDay { panels, panel: position, samples }
  claim every moment in result {
    if causes.shows_shadow(result, moment) {
      shadows.shows_shadow(panels, position, samples, moment.cell)
    }
  }

  var comparisons = List<Comparison>()
  comparisons.reserve(samples.size)
  for at, sample in samples {
    invariant are_from(comparisons, day)
    invariant comparisons.map(each => Int(each.output))
      == scenes.compared_outputs(panels, position, samples[..at])
    invariant comparisons.sum(each => each.expected - each.output)
      == samples[..at].sum(done => scenes.of(panels, position, done).lost(position))

    proof if by_sample[at] is some(benchmark) {
      scenes.any_reference_will_do(
        scenes.of(panels, position, sample),
        position,
        benchmark.reference.panel,
      )
    }

    if by_sample[at] is some(benchmark) and reading_of(panels, position, sample) is some(reading) {
      comparison = benchmark.compare(reading)
      prove if comparison.neighbors_clearness * 100 >= 92 * comparison.neighbors_undimmed {
        not PanelDay { ..day, panel: benchmark.reference.panel }.has_dimmed(at)
      }

      prove is_comparison_at(comparison, day, at)
      comparisons.push(comparison)
    }
  }

  prove every moment in comparisons {
    if causes.shows_shadow(comparisons, moment) {
      shadows.shows_shadow(panels, position, samples, moment.cell)
    }
  } by {
    shadow_is_in_the_samples(comparisons, moment, panels, position, samples)
  }

  comparisons
}

// Returns those of one panel's compared readings that can show what it makes of the sun. A dead
// panel's can't, even if its neighbors are dead too.
pub fn sunlit(
  panels: [Panel],
  position: Size,
  samples: [Sample],
  by_sample: [Benchmark?],
) -> List<Sunlit> {
  proved require position < panels.size
    and are_benchmarks(by_sample, panels, panels[position].plane, samples)

  claim result == likely_costs.used(panels, position, samples)

  var readings = List<Sunlit>()
  readings.reserve(samples.size)
  for at, sample in samples {
    invariant readings == likely_costs.used(panels, position, samples[..at])

    benchmark = by_sample[at] else continue
    proof scenes.any_reference_will_do(
      scenes.of(panels, position, sample),
      position,
      benchmark.reference.panel,
    )
    reading = reading_of(panels, position, sample) else continue
    if benchmark.clear.direct < neighbors.min_direct_light { continue }
    if reading.output == 0 or causes.is_dead(benchmark.compare(reading)) { continue }

    estimate = (benchmark.clear.direct + benchmark.clear.scattered) * reading.rating
    readings.push(Sunlit { cell: benchmark.cell, output: reading.output, estimate })
  }

  readings
}

fn readings_of(panels: [Panel], plane: Plane, members: [Int], sample: Sample) -> List<Reading> {
  proved require are_members(members, panels, plane)

  spec scene = Scene { panels, plane, sample }
  claim are_readings_of(scene, result)

  prove every later in 0..members.size {
    every at in 0..later { members[at] < members[later] }
  }

  prove members.count(panel => scene.is_read(panel) and scene.output(panel) > 0) == scene.working()
  var readings = List<Reading>()
  readings.reserve(members.size)
  for done, position in members {
    invariant every reading in readings { is_reading_of(scene, reading) }
    invariant every reading in readings {
      every later in done..members.size { reading.panel < members[later] }
    }

    invariant every at in 0..done {
      if scene.is_read(members[at]) {
        any reading in readings { reading.panel == members[at] }
      }
    }

    invariant every later in 0..readings.size {
      every at in 0..later { readings[at].panel < readings[later].panel }
    }

    invariant readings.count(reading => reading.output > 0)
      == members[..done].count(panel => scene.is_read(panel) and scene.output(panel) > 0)

    if reading_of(panels, position, sample) is some(reading) { readings.push(reading) }
  }

  readings
}

fn leaders_in(
  panels: [Panel],
  plane: Plane,
  members: [Int],
  sample: Sample,
  clear: Daylight,
) -> Leaders? {
  proved require are_members(members, panels, plane)
  proved require sky.estimate_daylight(sample.sun, plane) == clear

  spec scene = Scene { panels, plane, sample }
  claim is_reference_of(scene, result?.reference)

  readings = readings_of(panels, plane, members, sample)
  if readings.size < 2 { return none }
  leaders = neighbors.leaders_of(readings, clear)
  prove every at, reading in readings {
    scene.is_believed(reading.panel) == neighbors.is_believed(readings, at, clear)
  } by {
    believed_alike(scene, readings, at)
  }

  prove scene.is_believed(leaders.reference.panel)
  prove scene.is_read(readings[0].panel)
    and scene.is_read(readings[1].panel)
    and readings[0].panel != readings[1].panel

  leaders
}

fn reading_of(panels: [Panel], position: Size, sample: Sample) -> Reading? {
  reading = try sent_reading(panels, position, sample)
  if reading.is_credible() { reading } else { none }
}
