import ./editing { with_entry, without_rows }
import ./reading
import ./samples

fn names(marks: [Mark]) -> Text { marks.map(mark => "{mark.line}").join(", ") }

test "a section's marks run from the keel to the sheer" {
  heron = reading.read(samples.fair_heron())
  expect panels(heron, edges(heron), 4).map(names) == [
    "rabbet, buttock 0-6-0, diagonal 1-3-0 1-3-0, buttock 1-0-0, buttock 1-6-0, waterline 0-6-0, "
      + "diagonal 1-9-0 3-0-0, waterline 0-9-0, waterline 1-0-0, waterline 1-3-0, waterline 1-6-0, sheer",
  ]
}

test "a chine divides the marks between two panels" {
  skiff = reading.read("""
    {samples.skiff()}
    heights
    buttock 1-0-0    - - - 0-1-3 - - -
    half-breadths
    waterline 1-0-0  - - - 1-10-1 - - -
    """)

  expect panels(skiff, edges(skiff), 3).map(names)
    == ["bottom, buttock 1-0-0, chine", "chine, waterline 1-0-0, sheer"]
}

test "a diagonal is measured down its slope from the centerline" {
  wedge = reading.read("{samples.skiff()}\ndiagonals\ndiagonal 1-6-0 2-0-0  - - - 2-1-0 - - -")
  spot = panels(wedge, edges(wedge), 3)[1][1].spot
  expect (spot - vec2(20.0, 3.0)).length() < 1e-9
}

fn tangle_with(rows: Str) -> Text {
  skiff = reading.read("{samples.skiff()}\n{rows}")
  first_tangle(skiff, edges(skiff)).map(tangle => "{tangle.station}: {tangle.from}, {tangle.to}")
    else ""
}

test tangle_with {
  "half-breadths\nwaterline 1-6-1 - - - 2-0-4 - - -" => ""  // That's only rounding.
  "half-breadths\nwaterline 1-6-2 - - - 2-0-4 - - -" => "3: waterline 1-6-2, sheer"
  "half-breadths\nwaterline 0-1-0 - 0-0-4 - - - - -" => "1: bottom, waterline 0-1-0"
}

test "a deck is a tangle" {
  expect tangle_with("""
    heights
    deck 2-2-0 2-0-0 1-10-0 1-9-0 1-8-4 1-9-0 1-10-0
    half-breadths
    deck {"0-0-0 ".repeat(7)}
    """)
    == "1: deck, sheer"
}

test "a raked stem runs straight between the ends that are given" {
  text = without_rows(samples.skiff(), ["end of sheer"])
  skiff = reading.read("{text}\nhalf-breadths\nwaterline 1-3-4  0-0-4 - - - - - -")
  stem = battens(skiff, edges(skiff), 0)[1]
  expect stem.part_way(0.0) == vec3(9.0, 0.5, 5.0)
  expect (stem.part_way(0.5) - vec3(4.5, 0.5, 15.5)).length() < 1e-9
  expect stem.part_way(1.0) == vec3(0.0, 0.5, 26.0)
}

test "a transom is plumb between the lines that end at one position, however it rakes below" {
  heron = reading.read(samples.heron_ending_at(List.filled(5, "14-0-0")))
  for point in battens(heron, edges(heron), 8)[0].trace() {
    expect if point.z > 6.125 { point.x == 168.0 } else { point.x <= 168.0 }
  }
}

test "a mark with no end of its own keeps to the curve of the stem" {
  text = with_entry(samples.fair_heron(), "end of waterline 1-0-0 at station stem", "-")
  heron = reading.read(text)

  // It was 4 1/2 inches. A straight line between its neighbors would put it at 4 13/16.
  expect (position_at_height(battens(heron, edges(heron), 0)[0], 12.0) - 4.5).abs() < 0.125
}
