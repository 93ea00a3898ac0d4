import vectors { Vec3, vec3 }
import ./designs { Design, Form, distance }
import ./editing { reworded, with_level_rows }
import ./finish { Finish, Notch }
import ./hull { Hull }
import ./measure
import ./reading
import ./samples
import ./svg_reader { Curve, attribute }

data Page { row: Int, column: Int, svg: Text }
data Printout { whole: Text, pages: List<Page> }

fn printout(text: Str, position: Str, finish: Finish, paper: Paper) -> Printout {
  offsets = reading.read(text)
  cut = Pattern(Hull(offsets), measure.parse(position), measure.parse("0-0-4"), finish, true)
  Printout {
    whole: cut.sheet(offsets).svg(),
    pages: cut.cells.map(cell => Page {
      row: cell.row,
      column: cell.column,
      svg: svg(offsets, cut, cell, paper),
    }),
  }
}

fn notched_on(strongback: Str, width: Str = "0-3-0") -> Finish {
  Finish {
    notch: Notch { width: measure.parse(width), depth: measure.parse("0-1-4") },
    strongback: measure.parse(strongback),
  }
}

// Returns a page's lines as they print, in inches from the paper's lower left corner.
fn Page.printed(self) -> List<Curve> {
  [view] = svg_reader.views(@svg) else panic("it has one view")
  paper = svg_reader.paper(@svg)
  (view.curves + view.guides).map(line => Curve {
    name: line.name,
    points: line.points
      .map(point => paper.place(view, point))
      .map(spot => vec3(spot.x, spot.y, 0.0)),
  })
}

// Where a page's top left cross belongs, going by its number and the height of the mold's top.
fn Page.home(self, top: F64) -> Vec3<F64> {
  vec3(7.0 * F64(@column - 1) - 0.5, top + 0.5 - 9.0 * F64(@row - 1), 0.0)
}

// Lays a page down with that cross at `home`, and returns the pattern's lines on it.
fn Page.taped(self, home: Vec3<F64>) -> List<Curve> {
  lines = @printed()
  crosses =
    lines.filter(line => line.name == "cross").map(arm => arm.points[0].mix(arm.points[1], 0.5))
  border = lines.first_where(line => line.name == "border") else panic("it has a border")
  first = crosses.min_by(cross => cross.x - cross.y) else panic("it has crosses")
  for (across, down) in [(0.0, 0.0), (7.0, 0.0), (0.0, 9.0), (7.0, 9.0)] {
    corner = first + vec3(across, -down, 0.0)
    expect crosses.count(cross => (cross - corner).length() < 0.002) == 2
    expect border.points.any(point => (point - corner).length() < 0.002)
  }

  lines
    .filter(line => line.name != "cross" and line.name != "border")
    .map(line => Curve { name: line.name, points: line.points.map(point => point - first + home) })
}

// How far a point is outside the cell whose top left corner is `home`.
fn past_cell(home: Vec3<F64>, point: Vec3<F64>) -> F64 {
  max((point.x - home.x - 3.5).abs() - 3.5, (point.y - home.y + 4.5).abs() - 4.5)
}

// Returns a line's own points, and more between them, at most half an inch apart.
fn steps_along(line: Curve) -> List<Vec3<F64>> {
  var steps: List<Vec3<F64>> = [line.points[0]]
  for i in 1..line.points.size {
    (from, to) = (line.points[i - 1], line.points[i])
    count = (2.0 * (to - from).length() + 1.0).to_int() else panic("it's finite")
    for step in 1..=count { steps.push(from.mix(to, F64(step) / F64(count))) }
  }

  steps
}

fn shows(lines: [Curve], name: Str, point: Vec3<F64>) -> Bool {
  lines.any(line => line.name == name and distance(point, line.points) < 1.0 / 256.0)
}

fn Printout.check_taped(self) {
  [view] = svg_reader.views(@whole) else panic("it has one view")
  key = @pages.map(page => "r{page.row}-c{page.column}")
  whole = (view.curves + view.guides).filter(line => not key.has(line.name))
  top = (view.line("mold").max_by(point => point.y) else panic("it has points")).y
  steps = whole.map(steps_along)
  for page in @pages {
    home = page.home(top)
    expect view.line("r{page.row}-c{page.column}").any(point => (point - home).length() < 0.002)

    taped = page.taped(home)
    for line in taped {
      expect steps_along(line)
        .all(point => past_cell(home, point) < 0.252 and shows(whole, line.name, point))
    }

    for i, line in whole {
      expect steps[i].all(point => past_cell(home, point) > 0.248 or shows(taped, line.name, point))
    }
  }

  // No part of the half's cutting line is left off the pages.
  for point in steps_along(view.curves[1]).filter(step => step.x >= 0.0) {
    expect @pages.any(page => past_cell(page.home(top), point) < 0.125)
  }
}

test "a page is exactly the size of its paper" {
  (paper, size) = each((Paper.letter, "8.5in 11in"), (Paper.a4, "210mm 297mm"))
  for page in printout(samples.barge, "4-0-0", Finish {}, paper).pages {
    expect "{attribute(page.svg, "width")} {attribute(page.svg, "height")}" == size
  }
}

test "taped together by their crosses, the pages give the whole sheet's right half" {
  set_time_limit(120s)
  (finish, paper) = each((Finish {}, Paper.letter), (notched_on("2-6-0"), Paper.a4))
  printout(each(samples.punt, samples.barge, samples.fair_heron()), "3-6-0", finish, paper)
    .check_taped()
}

fn design_printout(seed: Int, form: Form, place: u8, rise: u8?, paper: Paper) -> Printout {
  design = Design(seed, form)
  finish = rise.map(
    eighths => notched_on(designs.spell(32.0 * design.scale + F64(eighths % 72) / 8.0))
  ) else Finish {}
  printout(
    design.offsets(),
    designs.spell(design.length * (0.08 + 0.84 * F64(place) / 255.0)),
    finish,
    paper,
  )
}

test "taped together, any design's pages give the whole sheet's right half" (
  seed: Int,
  form: Form,
  place: u8,
  rise: u8?,
  paper: Paper,
) {
  set_time_limit(120s)
  design_printout(seed, form, place, rise, paper).check_taped()
}

// The punt, just 10 inches wide, with its bottom and its sheer at other heights.
fn narrow_punt(bottom: Str, sheer: Str) -> Text {
  narrow =
    with_level_rows(samples.punt, ["half-breadth of sheer", "half-breadth of chine"], "0-5-0")
  raised = with_level_rows(narrow, ["height of chine", "height of bottom"], bottom)
  with_level_rows(raised, ["height of sheer"], sheer)
}

test "a page says what it's part of, and names only the neighbors that have pages" {
  pages = printout(samples.punt, "4-0-0", notched_on("2-6-0"), :letter).pages
  expect svg_reader.texts(pages[4].svg).map(line => line.text).first_items(5).join("\n") == """
    Punt
    Page r2-c1 (row 2, column 1) of the mold at 4-0-0. Turn the half over for the left side.
    Full size, less 0-0-4 of planking. Notch 0-3-0 wide, 0-1-4 deep. Strongback at 2-6-0.
    Check that the box between the crosses is 7 by 9 inches. Then cut to the heavy line.
    Adjoining pages: r1-c1 above, r3-c1 below.
    """

  expect pages[1].svg.contains(">Adjoining pages: r1-c1 to the left, r1-c3 to the right.<")

  small = narrow_punt("0-2-0", "0-8-0")
  expect printout(small, "4-0-0", Finish {}, :a4).pages is [only]
    and only.svg.contains(">Adjoining pages: none.<")
}

fn Page.check_ink(self) {
  paper = svg_reader.paper(@svg)
  lines = @printed()
  for line in lines {
    // The heavy line's ink reaches this far past its points.
    expect line.points.all(
      point => min(min(point.x, paper.size.x - point.x), min(point.y, paper.size.y - point.y))
        > 0.25 + 0.023
    )
  }

  cutting = lines
    .filter(line => line.name == "mold")
    .map(line => line.points.map(point => vec2(point.x, point.y)))
  texts = svg_reader.texts(@svg)
  for i, text in texts {
    expect min(text.low.x, text.low.y) > 0.25
    expect min(paper.size.x - text.high.x, paper.size.y - text.high.y) > 0.25
    expect not cutting.any(
      line => clipping.meets(line, Bounds { low: text.low, high: text.high }.grown(0.023))
    )
    expect texts[..i].all(other => {
      shared = text.high.min(other.high) - text.low.max(other.low)
      shared.x <= 0.0 or shared.y <= 0.0
    })
  }
}

test "ink stays off the margins, and lettering in the clear, however long the name" {
  name = each(
    "Salt & <Pepper>",
    "Wave ".repeat(41),
    "Wave ".repeat(400),
    "W".repeat(300),
    "波".repeat(300),
  )
  text = reworded(samples.barge, "Vee barge", name)
  for page in printout(text, "9-11-7+", notched_on("2-11-7+", "999-11-7+"), each(Paper.all)).pages {
    page.check_ink()
  }
}

test "a name is cut short only if two lines won't hold it" {
  name = "Wave ".repeat(41) + "Wave"
  expect name_lines(name).join(" ") == name
  expect name_lines("{name} Rider") is [_, last] and last.ends_with("…")
  expect name_lines("W".repeat(208)).join("") == "W".repeat(208)
  expect name_lines("").is_empty()
}

// Checks that the centerline and each level on a page has one label, `within` inches of its line.
fn Page.check_labels(self, within: F64) {
  @check_ink()
  texts = svg_reader.texts(@svg)
  for line in @printed() {
    if ["border", "cross", "mold", "outside of planking"].any(name => name == line.name) {
      continue
    }

    expect texts.filter(text => text.text == line.name) is [label]
      and [label.low, label.high].any(
        corner => distance(vec3(corner.x, corner.y, 0.0), line.points) < within
      )
  }
}

test "levels that are close together, or the same, or on the cutting line, each have a label" {
  set_time_limit(120s)
  rows = ["1-8-0", "1-7-7", "0-4-0", "0-2-4"].map(level => "waterline {level} - - - - - -\n")
  text = "{samples.punt}\n{rows.join("")}"

  // As the strongback rises, these levels pass the cells' borders and the edges of the overlap.
  strongback = designs.spell(each(20.0, 28.125, 28.75) + F64(each(0..5)) / 8.0)
  for page in printout(text, "4-0-0", notched_on(strongback), :letter).pages {
    page.check_labels(0.25)
  }
}

test "any design's levels each have a label, on every page that shows them" (
  seed: Int,
  form: Form,
  place: u8,
  rise: u8?,
  paper: Paper,
) {
  set_time_limit(120s)
  for page in design_printout(seed, form, place, rise, paper).pages { page.check_labels(0.25) }
}

test "there's room to label every waterline that a table can spell" {
  set_time_limit(120s)
  var text = narrow_punt("999-2-2", "999-11-0")
  for eighths in 0..96 {
    for shade in ["-", "", "+"] {
      text += "\nwaterline 999-{eighths / 8}-{eighths % 8}{shade} - - - - - -"
    }
  }

  [page] = printout(text, "4-0-0", notched_on("999-11-0"), :a4).pages else panic("it fits on one")
  page.check_labels(0.5)
}
