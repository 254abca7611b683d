// Relates the values of planes.stet to the scenes that they were made from.
part of planes

pub spec fn are_benchmarks(
  by_sample: [Benchmark?],
  panels: [Panel],
  plane: Plane,
  samples: [Sample],
) -> Bool {
  by_sample.size == samples.size and every at, sample in samples {
    scene = Scene { panels, plane, sample }
    is_reference_of(scene, by_sample[at]?.reference)
      and if by_sample[at] is some(benchmark) {
        is_benchmark_at(benchmark, panels, plane, samples, at)
      }
  }
}

spec fn is_benchmark_at(
  benchmark: Benchmark,
  panels: [Panel],
  plane: Plane,
  samples: [Sample],
  at: Int,
) -> Bool {
  sample = samples.get(at) else return false
  scene = Scene { panels, plane, sample }
  panel = benchmark.reference.panel
  benchmark.cell == sky.cell_of(sample.sun)
    and benchmark.clear == scene.clear()
    and benchmark.clearness == scene.clearness(panel)
    and (benchmark.light is :faint or scene.level(panel) >= 30)
    and (benchmark.light is not :sunny
      or (scene.clear().direct >= 100 and scene.is_in_sunshine(panel)))
    and is_undimmed_level(benchmark.undimmed, PanelDay { panels, panel, samples }, at)
}

spec fn is_undimmed_level(undimmed: Int, day: PanelDay, at: Int) -> Bool {
  if day.has_dimmed(at) { day.clearness(at) * 100 < 92 * undimmed }
}

spec fn is_comparison_at(comparison: Comparison, day: PanelDay, at: Int) -> Bool {
  scene = day.scene(at) else return false
  scene.is_compared(day.panel)
    and comparison.cell == sky.cell_of(scene.sample.sun)
    and comparison.output == scene.output(day.panel)
    and comparison.expected == scene.expected(day.panel)
    and comparison.incidence == scene.clear().incidence
    and comparison.clearness == day.clearness(at)
    and (comparison.light is :faint or scene.is_lit())
    and if comparison.light is :sunny
        and comparison.neighbors_clearness * 100 >= 92 * comparison.neighbors_undimmed {
          scene.clear().direct >= 100 and not day.is_under_cloud(at)
        }
}

spec fn are_from(comparisons: [Comparison], day: PanelDay) -> Bool {
  every comparison in comparisons {
    any at in 0..day.samples.size { is_comparison_at(comparison, day, at) }
  }
}

proof fn shadow_is_in_the_samples(
  comparisons: [Comparison],
  moment: Comparison,
  panels: [Panel],
  panel: Int,
  samples: [Sample],
) {
  spec day = PanelDay { panels, panel, samples }

  require are_from(comparisons, day),
    comparisons.has(moment),
    causes.shows_shadow(comparisons, moment)

  claim shadows.shows_shadow(panels, panel, samples, moment.cell)

  prove every at in 0..samples.size {
    if is_comparison_at(moment, day, at) {
      shadows.shows_shadow(panels, panel, samples, moment.cell)
    }
  } by {
    shadow_is_at(comparisons, moment, day, at)
    shadows.one_shadow_shows(panels, panel, samples, at)
  }
}

proof fn shadow_is_at(comparisons: [Comparison], moment: Comparison, day: PanelDay, at: Int) {
  require are_from(comparisons, day),
    is_comparison_at(moment, day, at),
    causes.shows_shadow(comparisons, moment)

  claim day.is_shadow(at)

  // There's a step for each part of `is_shadow`.
  prove day.is_dip(at)
  prove not day.is_under_cloud(at)  // The moment is sunny, and the reference hasn't dimmed.
  prove day.has_fallen(at)          // The panel was brighter in another comparison.
  prove day.is_below_its_peak(at)
  prove every clean in comparisons {
    every other in 0..day.samples.size {
      if causes.is_too_clean_for(clean, moment) and is_comparison_at(clean, day, other) {
        day.shortfall(other) is some(dirt) and day.is_deeper_than(dirt, at)
      }
    }
  } by {
    cleanness_is_at(clean, other, moment, at, day)
  }

  prove day.is_beyond_dirt(at)  // That's the last part.
}

proof fn cleanness_is_at(
  clean: Comparison,
  other: Int,
  moment: Comparison,
  at: Int,
  day: PanelDay,
) {
  require is_comparison_at(clean, day, other),
    is_comparison_at(moment, day, at),
    causes.is_too_clean_for(clean, moment)

  claim day.shortfall(other) is some(dirt) and day.is_deeper_than(dirt, at)

  dirt = (clean.expected - clean.output) * 1_000 / clean.expected
  prove day.shortfall(other) is some(behind) and behind == dirt
}

spec fn is_reference_of(scene: Scene, reference: Reading?) -> Bool {
  if reference is some(reading) {
    is_reading_of(scene, reading)
      and scene.is_reference(reading.panel)
      and scene.is_compared(reading.panel)
  } else {
    every panel in 0..scene.panels.size { not scene.is_compared(panel) }
  }
}

spec fn is_reading_of(scene: Scene, reading: Reading) -> Bool {
  scene.is_read(reading.panel)
    and reading.output == scene.output(reading.panel)
    and reading.rating == scene.rating(reading.panel)
}

spec fn are_members(members: [Int], panels: [Panel], plane: Plane) -> Bool {
  members == range_list(0, panels.size).filter(position => panels[position].plane == plane)
}

// Whether these are the scene's readings, each once.
spec fn are_readings_of(scene: Scene, readings: [Reading]) -> Bool {
  (every reading in readings { is_reading_of(scene, reading) })
    and (every panel in 0..scene.panels.size {
      if scene.is_read(panel) {
        any reading in readings { reading.panel == panel }
      }
    })
    and (every later in 0..readings.size {
      every at in 0..later { readings[at].panel < readings[later].panel }
    })
    and readings.count(reading => reading.output > 0) == scene.working()
}

proof fn believed_alike(scene: Scene, readings: [Reading], at: Int) {
  require are_readings_of(scene, readings), 0 <= at < readings.size

  claim scene.is_believed(readings[at].panel) == neighbors.is_believed(readings, at, scene.clear())
}
