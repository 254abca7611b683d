// Compares each panel's readings over one day with those of the panels in its plane.
import ./dimming { Clearness }
import ./neighbors { Benchmark, Comparison, Reading }
import ./roofs { Panel, Plane }
import ./samples { Sample }
import ./sky { Daylight }

// Returns a benchmark for each sample, which is none if under two of the plane's panels were read.
pub fn benchmarks(panels: [Panel], plane: Plane, samples: [Sample]) -> List<Benchmark?> {
  members = List
    .filled_by(panels.size, position => Size(position))
    .filter(position => panels[position].plane == plane)
  if members.size < 2 { return List.filled(samples.size, none) }

  daylights = samples.map(sample => sky.clear_daylight(sample.sun, plane))
  List.filled_by(samples.size, at => {
    readings = members.filter_map(position => reading_of(panels, position, samples[at]))
    if readings.size < 2 { return none }
    reference = neighbors.reference(readings)
    best = best_clearness(panels, reference.panel, samples, daylights, at)
    some(Benchmark(reference, sky.cell_of(samples[at].sun), daylights[at], best))
  })
}

// Returns one panel's comparisons in order, given its plane's benchmarks.
pub fn compare(
  panels: [Panel],
  position: Size,
  samples: [Sample],
  by_sample: [Benchmark?],
) -> List<Comparison> {
  var comparisons = List<Comparison>()
  comparisons.reserve(samples.size)
  for at, sample in samples {
    if by_sample[at] is some(benchmark) and reading_of(panels, position, sample) is some(reading) {
      comparisons.push(benchmark.compare(reading))
    }
  }

  comparisons
}

fn reading_of(panels: [Panel], position: Size, sample: Sample) -> Reading? {
  output = try sample.outputs[position]
  reading = Reading { panel: position, rating: panels[position].rating, output }
  if reading.is_credible() { reading } else { none }
}

// The best that a panel did in the hour on either side of a sample.
fn best_clearness(
  panels: [Panel],
  position: Size,
  samples: [Sample],
  daylights: [Daylight],
  at: Size,
) -> Clearness {
  var best: Clearness = 0
  for near in max(at - dimming.reach, 0)..min(at + dimming.reach + 1, samples.size) {
    if reading_of(panels, position, samples[near]) is some(reading) {
      best = max(best, reading.clearness(daylights[near]))
    }
  }

  best
}
