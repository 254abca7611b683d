// Says what a sample shows, for the claims of planes.stet and survey.stet. None of this is run.
// It's written apart from the code that it checks, with its own numbers, and shares only sky.stet.
part proofs/scenes

import ../roofs { Panel, Plane }
import ../samples { Sample }
import ../sky

// One sample, as far as it concerns the panels in one plane. A panel is given by its position.
pub spec data Scene { panels: List<Panel>, plane: Plane, sample: Sample }

// The scene of the plane that a panel is in.
pub spec fn of(panels: [Panel], panel: Int, sample: Sample) -> Scene {
  Scene { panels, plane: panels.get(panel)?.plane else Plane { facing: 0, tilt: 0 }, sample }
}

// Whether the panel is in the plane, and has a reading of no more than 150% of its rating.
pub spec fn Scene.is_read(self, panel: Int) -> Bool {
  @panels.get(panel)?.plane == @plane
    and @sample.outputs.get(panel) is some(some(_))
    and @level(panel) <= 1_500
}

pub spec fn Scene.is_compared(self, panel: Int) -> Bool {
  @is_read(panel) and any other in 0..@panels.size { other != panel and @is_read(other) }
}

pub spec fn Scene.output(self, panel: Int) -> Int {
  claim result >= 0

  if @sample.outputs.get(panel) is some(some(output)) { output } else { 0 }
}

pub spec fn Scene.rating(self, panel: Int) -> Int {
  claim result >= 1

  if @panels.get(panel) is some(found) { found.rating } else { 1 }
}

// In thousandths of the panel's rating.
pub spec fn Scene.level(self, panel: Int) -> Int { @output(panel) * 12 / @rating(panel) }

pub spec fn Scene.outshines(self, panel: Int, other: Int) -> Bool {
  @output(panel) * @rating(other) > @output(other) * @rating(panel)
}

// What a panel would have made, had it been as bright as another.
pub spec fn Scene.if_as_bright(self, panel: Int, other: Int) -> Int {
  @output(other) * @rating(panel) / @rating(other)
}

pub spec fn Scene.working(self) -> Int {
  range_list(0, @panels.size).count(panel => @is_read(panel) and @output(panel) > 0)
}

// Where four panels are working, a reading is only believed if another is at least as bright, or if
// it stands out.
pub spec fn Scene.is_believed(self, panel: Int) -> Bool {
  @is_read(panel)
    and (@working() < 4 or @stands_out(panel) or any other in 0..@panels.size {
      other != panel and @is_read(other) and not @outshines(panel, other)
    })
}

// Whether the panel is over half as bright again as every other, and no more than that above a
// clear sky's estimate. It's then the others that are shaded or dead.
pub spec fn Scene.stands_out(self, panel: Int) -> Bool {
  @level(panel) * 2 <= 3 * (@clear().direct + @clear().scattered)
    and every other in 0..@panels.size {
      if other != panel and @is_read(other) {
        @output(panel) * @rating(other) * 2 > 3 * @output(other) * @rating(panel)
      }
    }
}

pub spec fn Scene.is_reference(self, panel: Int) -> Bool {
  @is_believed(panel) and every other in 0..@panels.size {
    if @is_believed(other) { not @outshines(other, panel) }
  }
}

// What a panel adds to `produced` in a report.
pub spec fn Scene.produced(self, panel: Int) -> Int {
  if @is_compared(panel) { @output(panel) } else { 0 }
}

// What it adds to `lost`, which is how far it's behind the brightest reading that's believed.
pub spec fn Scene.lost(self, panel: Int) -> Int {
  if not @is_compared(panel) { return 0 }
  reference = range_list(0, @panels.size).find_where(other => @is_reference(other)) else return 0
  max(@if_as_bright(panel, reference) - @output(panel), 0)
}

pub spec fn Scene.expected(self, panel: Int) -> Int { @output(panel) + @lost(panel) }

pub spec fn Scene.clear(self) -> sky.Daylight {
  sky.estimate_daylight(@sample.sun, @plane)
    else sky.Daylight { direct: 0, scattered: 0, incidence: 0 }
}

// Whether any panel makes 3% of its rating.
pub spec fn Scene.is_lit(self) -> Bool {
  any panel in 0..@panels.size { @is_read(panel) and @level(panel) >= 30 }
}

pub spec fn Scene.is_in_sunshine(self, panel: Int) -> Bool {
  @is_read(panel) and @level(panel) * 100 >= 65 * (@clear().direct + @clear().scattered)
}

// In thousandths of a clear sky's estimate. It's 0 without a reading, or without direct sun.
pub spec fn Scene.clearness(self, panel: Int) -> Int {
  light = @clear().direct + @clear().scattered
  if @is_read(panel) and @clear().direct >= 100 and light > 0 {
    @level(panel) * 1_000 / light
  } else {
    0
  }
}

// One call of Survey.add_day. `samples` is what's left of `sent` without the bad sensors' readings.
pub spec data AddedDay { day: Int, sent: List<Sample>, samples: List<Sample> }

pub spec fn produced_by(panels: [Panel], position: Int, days: [AddedDay]) -> Int {
  days.sum(added => added.samples.sum(sample => of(panels, position, sample).produced(position)))
}

pub spec fn lost_by(panels: [Panel], position: Int, days: [AddedDay]) -> Int {
  days.sum(added => added.samples.sum(sample => of(panels, position, sample).lost(position)))
}

pub spec fn has_compared(panels: [Panel], samples: [Sample]) -> Bool {
  any sample in samples {
    any position in 0..panels.size { of(panels, position, sample).is_compared(position) }
  }
}

pub spec fn compared_outputs(panels: [Panel], position: Int, samples: [Sample]) -> [Int] {
  samples
    .filter(sample => of(panels, position, sample).is_compared(position))
    .map(sample => of(panels, position, sample).output(position))
}

// Whether `peak` is the panel's highest compared reading, or is 0 if it has none.
pub spec fn is_peak(peak: Int, panels: [Panel], position: Int, days: [AddedDay]) -> Bool {
  (every added in days {
    every output in compared_outputs(panels, position, added.samples) { output <= peak }
  })
    and (peak == 0
      or any added in days { compared_outputs(panels, position, added.samples).has(peak) })
}

// **Size of a loss.** A panel is never said to have lost more than a neighbor shows it could have
// made, or more than would take it past 150% of its rating.
pub proof fn loss_is_limited(scene: Scene, panel: Int) {
  require scene.lost(panel) != 0

  spec could_have_made = scene.output(panel) + scene.lost(panel)
  claim scene.lost(panel) > 0 and could_have_made * 12 / scene.rating(panel) <= 1_500
  claim any other in 0..scene.panels.size {
    other != panel and scene.is_read(other) and could_have_made == scene.if_as_bright(panel, other)
  }

  if range_list(0, scene.panels.size).find_where(other => scene.is_reference(other))
      is some(other) {
    shares_are_ordered(
      could_have_made,
      scene.rating(panel),
      scene.output(other),
      scene.rating(other),
      12,
    )
  }
}
