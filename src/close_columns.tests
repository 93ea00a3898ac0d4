import ./editing { with_entry }
import ./reading
import ./samples

fn jog_in(text: Str) -> Text {
  offsets = reading.read(text)
  first_jog(offsets, section.edges(offsets)).map(jog => "{jog.from}, {jog.to}: {jog.line}") else ""
}

// The skiff's sheer widens by 1 in 6 ahead of station 3, so in an inch it may step by 2/3.
fn jog_with_sheer(position: Str, half_breadth: Str) -> Text {
  text = samples.skiff_with_bulkhead(position)
  jog_in(with_entry(text, "half-breadth of sheer at station bulkhead", half_breadth))
}

test jog_with_sheer {
  "6-0-1", "2-0-6" => ""
  "6-0-1", "2-0-7" => "3, bulkhead: sheer"
  "6-1-0", "2-1-1" => ""
  "6-1-0", "2-1-2" => "3, bulkhead: sheer"
  "6-6-0", "2-6-4" => ""  // These aren't close, so it's only a suspect.
}

test "a line that's measured at just one of two close columns has to fit the other's section" {
  text = samples.skiff_with_bulkhead("6-0-2") + "\nhalf-breadths\nwaterline 1-0-0 - - - "
  expect jog_in(text + "1-10-1 - - - -") == ""
  expect jog_in(text + each("1-11-1 - - - -", "- 1-11-1 - - -")) == "3, bulkhead: waterline 1-0-0"
}

test "a waterline's end can be too close to a station, as an edge's can" {
  text = samples.heron_with_foot("1-8-7", "0-3-6")
  expect jog_in(with_entry(text, "end of waterline 0-6-0 at station stem", "1-8-6"))
    == "stem, 1: waterline 0-6-0"
}
