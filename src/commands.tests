test "a roof is a name, an offset and its panels" {
  panels: List<Panel> = [
    Panel { plane: Plane(180, 30), rating: 400 },
    Panel { plane: Plane(270, 45), rating: 350 },
  ]
  expect parse("ROOF elm-12 -480 180/30/400 270/45/350")
    == :add_roof("elm-12", Layout { utc_offset: -480, panels })
}

test "a field that's missing or out of range is refused" {
  line = each(
    "ROOF",
    "ROOF elm",
    "ROOF elm 0",
    "ROOF Elm 0 180/30/400",
    "ROOF elm 841 180/30/400",
    "ROOF elm 0 360/30/400",
    "ROOF elm 0 180/91/400",
    "ROOF elm 0 180/30/0",
    "ROOF elm 0 180/30/1001",
    "ROOF elm 0 180/30",
    "REKEY elm oak",
    "REPORT elm 2027-01-01",
    "REPORT elm 2027-01-02 2027-01-01",
    "REPORT elm 2027-02-29 2027-03-01",
    "REPORT",
    "TRIM",
    "TRIM Elm 0 360 0.25 800",
    "TRIM elm 0 360 0.25 800 2027-01-02 2027-01-01",
    "TRIM elm 0 360 0.25 800 2027-01-01 2027-01-02 2027-01-03",
  )
  expect parse(line) fails :invalid
}

test "a roof may have 128 panels, and no more" {
  expect parse("ROOF elm 0{" 180/30/400".repeat(128)}") is :add_roof(_, _)
  expect parse("ROOF elm 0{" 180/30/400".repeat(129)}") fails :invalid
}

test "a report without dates covers every date" {
  expect parse("REPORT elm") == parse("REPORT elm 0000-01-01 9999-12-31")
}

test "a trim is a name, an arc, a quote and perhaps a period" {
  expect parse("TRIM elm 355 5 0.001 1000000.000")
    == :trim("elm", Arc { from: 71, to: 1 }, Quote { price: 0.001, cost: 1_000_000 }, all_time)

  (whole_sky, period) = (Arc { from: 0, to: 72 }, Period { first: 1, last: 2 })
  expect parse("TRIM elm 0 360 0.25 800 1970-01-02 1970-01-03")
    == :trim("elm", whole_sky, Quote { price: 0.25, cost: 800 }, period)
}

test "a trim's azimuths are different multiples of 5, in range" {
  azimuths = each("5 5", "0 0", "360 360", "0 365", "0 7", "-5 10", "+5 10", "5.0 10", "0 x")
  expect parse("TRIM elm {azimuths} 0.25 800") fails :invalid
}

test "a price or a cost is a plain decimal, in range" {
  word = each(
    "0.000",
    "1000000.001",
    "0.2500",
    "-1",
    "+1",
    ".25",
    "5.",
    "1.5e1",
    "1_0",
    "1,5",
    "1.2.3",
    "9".repeat(30),
  )
  expect parse("TRIM elm 0 360 {word} 800") fails :invalid
  expect parse("TRIM elm 0 360 0.25 {word}") fails :invalid
}

test "no line makes the parser panic" (line: [u8]) {
  _ = parse(line) catch _ {}
}
