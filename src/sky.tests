fn cell(sector: Sector, band: Band) -> Cell { Cell { sector, band } }

test "a cell includes its lower edges, and the top band includes the zenith" {
  expect cell_of(Sun { azimuth: 49, height: 49 }) == cell(0, 0)
  expect cell_of(Sun { azimuth: 50, height: 50 }) == cell(1, 1)
  expect cell_of(Sun { azimuth: 3_599, height: 900 }) == cell(71, 17)
}

test "cells touch at their corners, across north, and from further away overhead" {
  expect cell(30, 4).touches(cell(31, 5))
  expect cell(71, 4).touches(cell(0, 4))
  expect cell(18, 17).touches(cell(54, 17))
  expect not cell(30, 4).touches(cell(32, 4))
  expect not cell(30, 4).touches(cell(30, 6))
}

test "touching goes both ways" (a: Cell, b: Cell) { expect a.touches(b) == b.touches(a) }

test "a flat panel under an overhead sun gets about its rated light" {
  expect clear_daylight(Sun { azimuth: 0, height: 900 }, Plane(0, 0))
    == Daylight { direct: 947, scattered: 94, incidence: 1_000 }
}

test "a low sun lights the plane that faces it, and not the one that faces away" {
  morning = Sun { azimuth: 900, height: 200 }
  expect 500 < clear_daylight(morning, Plane(90, 40)).direct < 600
  expect clear_daylight(morning, Plane(270, 40)).direct == 0
  expect clear_daylight(morning, Plane(90, 40)).incidence == 866
  expect clear_daylight(morning, Plane(270, 40)).incidence == 0
}

test "every sun gives every plane some light" (sun: Sun, plane: Plane) {
  expect clear_daylight(sun, plane).scattered > 0
}
