import ./samples { Output, Sun }

const south = Panel { plane: Plane(180, 30), rating: 400 }
const east = Panel { plane: Plane(90, 30), rating: 400 }

// A clear sky makes 33,270 mWh in a 400 W panel that faces south here.
const noon = Sun { azimuth: 1_800, height: 600 }

fn at_noon(count: Size, outputs: [Output?]) -> List<Sample> {
  List.filled(count, Sample { sun: noon, outputs: copy outputs })
}

fn first_panel(panels: [Panel], samples: [Sample]) -> List<Comparison> {
  compare(panels, 0, samples, benchmarks(panels, panels[0].plane, samples))
}

test "a panel on its own isn't compared" {
  expect first_panel([south], at_noon(1, [10_000])).is_empty()
  expect first_panel([south, east], at_noon(1, [10_000, 30_000])).is_empty()
  expect first_panel([south, south], at_noon(1, [10_000, none])).is_empty()
}

test "the neighbors' undimmed level is one that the reference itself has had within an hour" {
  bright = at_noon(1, [33_270, 26_640])
  day = bright + at_noon(25, [10_000, 19_970]) + bright
  undimmed = first_panel([south, south], day).map(comparison => Int(comparison.neighbors_undimmed))
  expect undimmed == [0] + List.filled(12, 800) + [0] + List.filled(12, 800) + [0]
}
