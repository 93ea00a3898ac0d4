import vectors { vec3 }
import ./designs { Design, Form, distance }
import ./reading
import ./samples
import ./svg_reader { attribute, curves, number }

fn pattern_svg(
  text: Str,
  position: Str,
  plank: Str,
  finish: Finish = Finish {},
  is_paged: Bool = false,
) -> Text {
  offsets = reading.read(text)
  (at, thickness) = (measure.parse(position), measure.parse(plank))
  Pattern(Hull(offsets), at, thickness, finish, is_paged).sheet(offsets).svg()
}

test "an inch of the pattern is an inch of paper" {
  svg = pattern_svg(samples.heron(), "5-0-0", "0-0-3")
  [_, _, width, height] = attribute(svg, "viewBox").words().map(number) else panic("it has four")
  expect (attribute(svg, "width"), attribute(svg, "height")) == ("{width}in", "{height}in")
  expect curves(svg) is [ruler, _]
    and (ruler.points[2] - ruler.points[0] - vec3(12.0, 2.0, 0.0)).length() < 0.002
}

test "with no planking, a station's pattern is closed and has the table's corners on both sides" {
  [_, outline] = curves(pattern_svg(samples.skiff(), "6-0-0", "0-0-0")) else panic("it has two")
  expect outline.points.first() == outline.points.last()
  (out, up) = each((18.0, 1.375), (24.5, 18.0))
  expect outline.points.has(vec3(each(out, -out), up, 0.0))
}

test "the heavy line is inside the planking" {
  [_, outline] = curves(pattern_svg(samples.skiff(), "6-0-0", "0-0-4")) else panic("it has two")
  expect distance(vec3(9.0, 1.875, 0.0), outline.points) < 0.002
}

test "a pattern says where it goes, and has level lines to set it up by" {
  svg = pattern_svg(samples.skiff(), "4-0-0", "0-0-4")
  expect svg.contains("skiff: mold at 4-0-0 (station 2)<")
  expect svg.contains(">WL {each("0-6-0", "1-0-0", "1-6-0")}<")
}

test "a mold that's clear of the only waterline still has it to be set up by" {
  text = "{samples.skiff()}\nhalf-breadths\nwaterline 0-3-0  - - 1-2-3 1-6-5 1-7-3 - -"
  expect pattern_svg(text, "10-0-0", "0-0-4").contains(">WL 0-3-0<")
}

// Checks that a pattern prints its whole mold, at full size and square to its guides.
fn check_pattern(text: Str, position: F64, plank: F64) {
  svg = pattern_svg(text, designs.spell(position), designs.spell(plank))
  paper = svg_reader.paper(svg)
  [view] = svg_reader.views(svg) else panic("it has one view")
  expect paper.holds(view)

  // The builder sets a mold up by its centerline and a waterline, so it's measured from those.
  center = view.guides.first_where(guide => guide.name == "CL") else panic("it has a centerline")
  level =
    view.guides.first_where(guide => guide.name.starts_with("WL ")) else panic("it has a level")
  height = measure.parse(level.name.trim_prefix("WL ")).in_inches()
  origin =
    vec2(paper.place(view, center.points[0]).x, paper.place(view, level.points[0]).y - height)
  [_, outline] = view.curves else panic("it has two")
  printed = outline.points
    .map(point => paper.place(view, point) - origin)
    .map(spot => vec3(spot.x, spot.y, 0.0))

  // The two lines have to meet, to be squared off from each other.
  expect distance(vec3(0.0, height, 0.0), center.points) < 0.002

  inside = Mold(Hull(reading.read(text)), position, plank).inside
  edge = inside.map(spot => vec3(spot.x, spot.y, 0.0))
  for point in printed {
    expect distance(vec3(point.x.abs(), point.y, 0.0), edge) < 0.002
  }

  for point in edge {
    for side in [-1.0, 1.0] {
      expect distance(vec3(side * point.x, point.y, 0.0), printed) < 0.002
    }
  }
}

// Returns a position that's a `share` of the way along a design, to the nearest eighth.
fn along(design: Design, share: F64) -> F64 { (design.length * share * 8.0).round() / 8.0 }

test "any design's pattern prints its whole mold, at full size and square to its guides" (
  seed: Int,
  form: Form,
  place: u8,
) {
  set_time_limit(120s)
  design = Design(seed, form)
  check_pattern(design.offsets(), along(design, 0.08 + 0.84 * F64(place) / 255.0), 0.375)
}

test "a pattern prints whole and square at the very ends, and wherever the waterlines are" (
  seed: Int,
  form: Form,
  level: u8,
) {
  set_time_limit(120s)
  design = Design(seed, form)
  bare = designs.without_slices(design.offsets())
  blanks = "- ".repeat(reading.read(bare).stations.size)
  one_waterline = "{bare}\nhalf-breadths\nwaterline {designs.spell(F64(level % 96))} {blanks}"
  check_pattern(
    each(design.offsets(), bare, one_waterline),
    along(design, each(0.005, 0.5, 0.995)),
    0.0,
  )
}

test "on a strongback, a pattern closes there, and its centerline meets that level and the sheer's" {
  svg = pattern_svg(samples.punt, "4-0-0", "0-0-4", Finish { strongback: measure.parse("2-6-0") })
  [view] = svg_reader.views(svg) else panic("it has one view")
  expect svg_reader.paper(svg).holds(view)
  expect svg.contains("of planking. Strongback at 2-6-0. Cut")
  expect distance(vec3(0.0, 30.0, 0.0), view.line("mold")) < 0.002
  expect distance(vec3(0.0, 20.0, 0.0), view.line("mold")) == 10.0

  (name, height) = each(("sheer", 20.0), ("strongback", 30.0))
  expect svg.contains(">{name}</text>")
  expect distance(vec3(0.0, height, 0.0), view.line("CL")) < 0.002
  expect distance(vec3(each(-23.5, 23.5), height, 0.0), view.line(name)) < 0.002
}

test "a notch is in the heavy line and the caption, and the outside of the hull stays" {
  notch = finish.Notch { width: measure.parse("0-3-0"), depth: measure.parse("0-1-4") }
  svg = pattern_svg(samples.punt, "4-0-0", "0-0-4", Finish { notch })
  [view] = svg_reader.views(svg) else panic("it has one view")
  [plain] = svg_reader.views(pattern_svg(samples.punt, "4-0-0", "0-0-4")) else panic("it has one")
  expect svg.contains("of planking. Notch 0-3-0 wide, 0-1-4 deep. Cut")
  expect view.guides == plain.guides
  expect view.line("mold").has(vec3(each(-1.5, 1.5), each(2.5, 4.0), 0.0))
  expect distance(vec3(0.0, 2.5, 0.0), view.line("mold")) == 1.5
}

test "a pattern that's in pages has a key to them, clear of its ruler, and the same heavy line" {
  svg = pattern_svg(samples.barge, "4-0-0", "0-0-4", is_paged: true)
  [view] = svg_reader.views(svg) else panic("it has one view")
  expect svg_reader.paper(svg).holds(view)
  expect view.curves[1] == curves(pattern_svg(samples.barge, "4-0-0", "0-0-4"))[1]
  expect not svg.contains("r3-c3")

  (name, left, top) = each(("r1-c1", -0.5, 24.5), ("r2-c3", 13.5, 15.5), ("r3-c2", 6.5, 6.5))
  expect svg.contains(">{name}</text>")
  expect view.line(name).has(vec3(left + each(0.0, 7.0), top - each(0.0, 9.0), 0.0))
  expect view.line("ruler").all(point => point.y < top - 9.25)
}
