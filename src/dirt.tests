import ./comparisons { run }

fn beside_brightest(count: Size, brightest: Clearness) -> List<Comparison> {
  run(count, 900).map(each => Comparison { ..each, brightest_clearness: brightest })
}

test "dirt costs the steady shortfall, or the gap between the day's bests if that's more" {
  day = run(5, 800, expected: 800) + run(1, 700)
  expect Dirt(day, steady: 0).against_reference == 200
  expect Dirt(day, steady: 250).against_reference == 250
}

test "the brightest panels' best has to last for two samples" {
  expect Dirt(run(5, 900) + beside_brightest(1, 1_200), steady: 0).against_brightest == 100
  expect Dirt(run(5, 900) + beside_brightest(2, 1_200), steady: 0).against_brightest == 250
}
