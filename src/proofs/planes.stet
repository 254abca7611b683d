// Relates the values of planes.stet to the scenes that they were made from.
part of planes

pub spec fn are_benchmarks(
  by_sample: [Benchmark?],
  panels: [Panel],
  plane: Plane,
  samples: [Sample],
) -> Bool {
  by_sample.size == samples.size and every at, sample in samples {
    scene = Scene { panels, plane, sample }
    is_reference_of(scene, by_sample[at]?.reference)
  }
}

spec fn is_reference_of(scene: Scene, reference: Reading?) -> Bool {
  if reference is some(reading) {
    is_reading_of(scene, reading)
      and scene.is_reference(reading.panel)
      and scene.is_compared(reading.panel)
  } else {
    every panel in 0..scene.panels.size { not scene.is_compared(panel) }
  }
}

spec fn is_reading_of(scene: Scene, reading: Reading) -> Bool {
  scene.is_read(reading.panel)
    and reading.output == scene.output(reading.panel)
    and reading.rating == scene.rating(reading.panel)
}

spec fn are_members(members: [Int], panels: [Panel], plane: Plane) -> Bool {
  members == range_list(0, panels.size).filter(position => panels[position].plane == plane)
}

// Whether these are the scene's readings, each once.
spec fn are_readings_of(scene: Scene, readings: [Reading]) -> Bool {
  (every reading in readings { is_reading_of(scene, reading) })
    and (every panel in 0..scene.panels.size {
      if scene.is_read(panel) {
        any reading in readings { reading.panel == panel }
      }
    })
    and (every later in 0..readings.size {
      every at in 0..later { readings[at].panel < readings[later].panel }
    })
    and readings.count(reading => reading.output > 0) == scene.working()
}

proof fn believed_alike(scene: Scene, readings: [Reading], at: Int) {
  require are_readings_of(scene, readings), 0 <= at < readings.size

  claim scene.is_believed(readings[at].panel) == neighbors.is_believed(readings, at)

  prove every other in 0..readings.size {
    (other == at) == (readings[other].panel == readings[at].panel)
      and scene.outshines(readings[at].panel, readings[other].panel)
        == neighbors.is_brighter(readings[at], readings[other])
  }
}
