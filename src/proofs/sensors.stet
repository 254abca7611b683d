// Relates a panel's run of readings to the samples that they came from.
part of sensors

spec fn are_readings_of(given: [SunReading], panels: [Panel], panel: Int, read: [Sample]) -> Bool {
  given.size == read.size and every at, each in given {
    each.height == read[at].sun.height
      and each.reading.output == scenes.of(panels, panel, read[at]).output(panel)
      and each.reading.rating == scenes.of(panels, panel, read[at]).rating(panel)
  }
}

proof fn frozen_alike(run: [SunReading], panels: [Panel], panel: Int, read: [Sample]) {
  require run.size == 12, are_readings_of(run, panels, panel, read)

  claim is_frozen_run(run) == misreadings.is_frozen_run(panels, panel, read)
}
