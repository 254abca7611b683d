test "a roof is a name, an offset and its panels" {
  panels: List<Panel> = [
    Panel { plane: Plane(180, 30), rating: 400 },
    Panel { plane: Plane(270, 45), rating: 350 },
  ]
  expect parse("ROOF elm-12 -480 180/30/400 270/45/350")
    == :add_roof("elm-12", Layout { utc_offset: -480, panels })
}

test "a field that's missing or out of range is refused" {
  line = each(
    "ROOF",
    "ROOF elm",
    "ROOF elm 0",
    "ROOF Elm 0 180/30/400",
    "ROOF elm 841 180/30/400",
    "ROOF elm 0 360/30/400",
    "ROOF elm 0 180/91/400",
    "ROOF elm 0 180/30/0",
    "ROOF elm 0 180/30/1001",
    "ROOF elm 0 180/30",
    "REKEY elm oak",
    "REPORT elm 2027-01-01",
    "REPORT elm 2027-01-02 2027-01-01",
    "REPORT elm 2027-02-29 2027-03-01",
  )
  expect parse(line) fails :invalid
}

test "a roof may have 128 panels, and no more" {
  expect parse("ROOF elm 0{" 180/30/400".repeat(128)}") is :add_roof(_, _)
  expect parse("ROOF elm 0{" 180/30/400".repeat(129)}") fails :invalid
}

test "a report without dates covers every date" {
  expect parse("REPORT elm") == parse("REPORT elm 0000-01-01 9999-12-31")
}

test "no line makes the parser panic" (line: [u8]) {
  _ = parse(line) catch _ {}
}
