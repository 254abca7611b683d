import ./history { Losses }
import ./survey { Coverage }

test "a report has the totals, the obstacles, the panels, the bad sensors and the map" {
  losses = Losses { shade: 5_000, cloud: 400, dirt: 30, fault: 2, unexplained: 10_000 }
  shaded = Account { produced: 40_000, lost: 15_432, losses }
  tree: List<Cell> = [Cell { sector: 45, band: 1 }, Cell { sector: 46, band: 0 }]
  findings = Findings {
    coverage: Coverage { days: 3, readings: 20, compared: 18 },
    roof: Account { ..shaded, produced: 100_000 },
    panels: [Account { produced: 60_000, lost: 0, losses: Losses {} }, shaded],
    bad_days: [0, 2],
    obstacles: [Obstacle { cells: Set.of(tree), panels: Set.of([1]), lost: 5_000 }],
    seen: Set.of(tree + [Cell { sector: 18, band: 0 }, Cell { sector: 36, band: 2 }]),
    suspected: Set.of([Cell { sector: 18, band: 0 }]),
  }

  expect lines(findings).join("\n") == """
    days 3 readings 20 compared 18
    roof produced 100.000 lost 15.432 shade 5.000 cloud 0.400 dirt 0.030 fault 0.002 unexplained 10.000
    obstacle A lost 5.000 gain 5.0% azimuth 225-235 height 0-10 panels 2
    panel 1 produced 60.000 lost 0.000 shade 0.000 cloud 0.000 dirt 0.000 fault 0.000 unexplained 0.000
    panel 2 produced 40.000 lost 15.432 shade 5.000 cloud 0.400 dirt 0.030 fault 0.002 unexplained 10.000
    sensor 2 days 2
    map 10 |                                    .                                   |
    map 05 |                                             A                          |
    map 00 |                  ?                           A                         |
    map     N        NE       E        SE       S        SW       W        NW
    """
}

test "obstacles after the 26th are numbered" {
  expect [0, 25, 26].map(rank => label(rank)) == ["A", "Z", "#27"]
}

test "watt-hours are written exactly" (energy: Size) {
  expect watt_hours(energy).replace(".", "").to_int() == energy
}
