import ./reading

fn stray_among(positions: Str, ends: Str = "- -") -> Text {
  row = "0-0-0 ".repeat(positions.words().count())
  offsets = reading.read("""
    station {row}
    position {positions}
    heights
    sheer {row}
    keel {row}
    half-breadths
    sheer {row}
    keel {row}
    ends
    keel {ends}
    """)
  stray(offsets).map(((station, place)) => "{station}: {place}") else ""
}

fn stray_in(positions: Str) -> Text { stray_among(positions) }

test stray_in {
  "0-0-0 2-0-0 4-0-0 6-0-0 8-0-0 10-0-0" => ""
  "0-0-0 2-0-0 4-0-1 6-0-0 8-0-0 10-0-0" => ""  // That's still even.
  "0-0-0 2-0-0 4-0-2 6-0-0 8-0-0 10-0-0" => "2: 4-0-0"
  "1-0-0 3-0-0 5-0-0 7-0-0 8-0-0 11-0-0" => "4: 9-0-0"
  "0-0-0 3-0-0 4-0-1 6-0-1 8-0-1 10-0-2" => "1: 2-0-1"  // Rounded to the nearest eighth.
  "0-0-0 3-0-0 4-0-0 6-0-1 8-0-0 10-0-0" => "1: 2-0-0"
  "0-0-0 3-0-0 4-0-0 6-0-2 8-0-0 10-0-0" => ""  // It isn't alone.
  "0-0-0 1-0-0 2-0-0 4-0-0 6-0-0 8-0-0"  => ""  // A half station.
  "0-0-0 2-0-0 4-0-0 6-0-0 8-0-0 11-0-0" => ""
}

test "a station isn't moved to where the table couldn't be read" {
  expect stray_among("0-0-0 3-0-0 4-0-0 6-0-0 8-0-0", "1-11-7 -") == "1: 2-0-0"
  expect stray_among("0-0-0 3-0-0 4-0-0 6-0-0 8-0-0", "2-0-0 -") == ""
  expect stray_among("0-0-0 2-0-0 4-0-0 5-0-0 8-0-0", "- 6-0-1") == "3: 6-0-0"
  expect stray_among("0-0-0 2-0-0 4-0-0 5-0-0 8-0-0", "- 6-0-0") == ""
}
