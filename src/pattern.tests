import vectors { vec3 }
import ./designs { distance }
import ./hull { Hull }
import ./reading
import ./samples
import ./svg_reader { attribute, curves, number }

fn pattern_svg(text: Str, position: Str, plank: Str) -> Text {
  offsets = reading.read(text)
  (at, thickness) = (measure.parse(position), measure.parse(plank))
  sheet(offsets, Mold(Hull(offsets), at.in_inches(), thickness.in_inches()), at, thickness).svg()
}

test "an inch of the pattern is an inch of paper" {
  svg = pattern_svg(samples.heron(), "5-0-0", "0-0-3")
  [_, _, width, height] = attribute(svg, "viewBox").words().map(number) else panic("it has four")
  expect (attribute(svg, "width"), attribute(svg, "height")) == ("{width}in", "{height}in")
  expect curves(svg) is [ruler, _]
    and (ruler.points[2] - ruler.points[0] - vec3(12.0, 2.0, 0.0)).length() < 0.002
}

test "with no planking, a station's pattern is closed and has the table's corners on both sides" {
  [_, outline] = curves(pattern_svg(samples.skiff(), "6-0-0", "0-0-0")) else panic("it has two")
  expect outline.points.first() == outline.points.last()
  (out, up) = each((18.0, 1.375), (24.5, 18.0))
  expect outline.points.has(vec3(each(out, -out), up, 0.0))
}

test "the heavy line is inside the planking" {
  [_, outline] = curves(pattern_svg(samples.skiff(), "6-0-0", "0-0-4")) else panic("it has two")
  expect distance(vec3(9.0, 1.875, 0.0), outline.points) < 0.002
}

test "a pattern says where it goes, and has level lines to set it up by" {
  svg = pattern_svg(samples.skiff(), "4-0-0", "0-0-4")
  expect svg.contains("skiff: mold at 4-0-0 (station 2)<")
  expect svg.contains(">WL {each("0-6-0", "1-0-0", "1-6-0")}<")
}
