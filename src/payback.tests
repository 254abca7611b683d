fn written(energy: Size, price: Money, cost: Money) -> Text {
  payback = Quote { price, cost }.payback(energy)
  "{payback.saves} {payback.years}"
}

test "the payback comes from the worth before it's rounded" {
  expect written(649_800, 0.25, 2) == "0.16 12.3"
  expect written(1_516_200, 0.25, 2) == "0.38 5.3"
}

test "halves round up" {
  expect written(500_000, 0.25, 1) == "0.13 8.0" and written(499_999, 0.25, 1) == "0.12 8.0"
  expect written(4_000_000, 0.25, 0.25) == "1.00 0.3"
  expect written(4_000_001, 0.25, 0.25) == "1.00 0.2"
}

test "the largest and smallest figures are exact" {
  expect written(1, 0.001, 1_000_000) == "0.00 1000000000000000.0"
  expect written(1_700_000_000_001, 1_000_000, 0.001) == "1700000000001.00 0.0"
}

test "a year is at least 330 days, all within 366" {
  run = List.filled_by(329, day => Int(day))
  expect not is_year([]) and not is_year(run)
  expect is_year(run + [329]) and is_year(run + [365]) and not is_year(run + [366])
}
