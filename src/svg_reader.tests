// Reads the program's SVG back, so that tests can measure what's really drawn.
import unicode
import vectors { Vec2, Vec3, vec2, vec3 }

// The points are in the SVG's units, with y turned to run upward and z zero.
pub data Curve { name: Text, points: List<Vec3<F64>> }

fn between(text: Str, before: Str, after: Str) -> Text {
  (_, some(rest)) = text.cut_text(before) else panic("there's no {before}")
  rest.cut_text(after).0
}

// The value of the first attribute with this name.
pub fn attribute(svg: Str, name: Str) -> Text { between(svg, " {name}=\"", "\"") }

pub fn number(text: Str) -> F64 { text.to_float() else panic("{text} isn't a number") }

fn polylines(svg: Str, class: Str) -> List<Curve> {
  svg.lines().filter(line => line.starts_with("<polyline class=\"{class}\"")).map(line => Curve {
    name: between(line, "<title>", "</title>"),
    points: attribute(line, "points").words().map(pair => {
      (x, some(y)) = pair.cut(',') else panic("{pair} isn't a point")
      vec3(number(x), -number(y), 0.0)
    }),
  })
}

// Returns every curve, and leaves out the straight guides.
pub fn curves(svg: Str) -> List<Curve> { polylines(svg, "curve") }

// One picture on a sheet. Its points are measured from `origin`.
pub data View { name: Text, origin: Vec3<F64>, curves: List<Curve>, guides: List<Curve> }

// The points of the first curve or guide with this name.
pub fn View.line(self, name: Str) -> List<Vec3<F64>> {
  lines = @curves + @guides
  (lines.first_where(line => line.name == name) else panic("there's no {name}")).points
}

pub fn views(svg: Str) -> List<View> {
  groups = svg.split_text("<g").list()[1..].map(rest => rest.cut_text("</g>").0)
  if svg.count("transform") != groups.size { panic("something else is moved or scaled") }
  groups.map(group => {
    [x, y] = attribute(group, "transform")
        .trim_prefix("translate(")
        .trim_suffix(")")
        .words()
        .map(number)
      else panic("a view is only moved")
    View {
      name: attribute(group, "class"),
      origin: vec3(x, -y, 0.0),
      curves: curves(group),
      guides: polylines(group, "guide"),
    }
  })
}

// The sheet as it prints: its size in inches, and the part of the drawing that's fitted to that.
pub data Paper { size: Vec2<F64>, corner: Vec2<F64>, span: Vec2<F64> }

fn in_inches(length: Str) -> F64 {
  if length.strip_suffix("mm") is some(millimeters) { return number(millimeters) / 25.4 }
  number(length.strip_suffix("in") else panic("{length} has no unit"))
}

pub fn paper(svg: Str) -> Paper {
  [width, height] =
    ["width", "height"].map(name => in_inches(attribute(svg, name))) else panic("there are two")
  [left, top, across, down] =
    attribute(svg, "viewBox").words().map(number) else panic("it has four")
  Paper { size: vec2(width, height), corner: vec2(left, -top - down), span: vec2(across, down) }
}

// Where a point of a view prints, in inches from the paper's lower left corner.
pub fn Paper.place(self, view: View, point: Vec3<F64>) -> Vec2<F64> {
  (x, y) = (view.origin.x + point.x - @corner.x, view.origin.y + point.y - @corner.y)
  vec2(x * @size.x / @span.x, y * @size.y / @span.y)
}

// The lower left and upper right corners of what a view prints.
pub fn Paper.extent(self, view: View) -> (Vec2<F64>, Vec2<F64>) {
  places =
    (view.curves + view.guides).flat_map(curve => curve.points.map(point => @place(view, point)))
  var low = places[0], high = places[0]
  for place in places { (low, high) = (low.min(place), high.max(place)) }
  (low, high)
}

pub fn Paper.holds(self, view: View) -> Bool {
  (low, high) = @extent(view)
  low.x > 0.0 and low.y > 0.0 and high.x < @size.x and high.y < @size.y
}

// Returns 12 if the caption says 1:12.
pub fn stated_scale(svg: Str) -> F64 { number(between(svg, ">Scale 1:", ".")) }

// A line of lettering, and the corners of the paper that it takes up.
pub data Printed { text: Text, low: Vec2<F64>, high: Vec2<F64> }

// Reads a page's lettering. A monospaced letter is 0.6 of the font's size wide, and reaches at most
// 0.93 of it above the base line and 0.25 below.
pub fn texts(svg: Str) -> List<Printed> {
  (size, corner) = (number(attribute(svg, "font-size")), paper(svg).corner)
  svg.lines().filter(line => line.starts_with("<text")).map(line => {
    text =
      between(line, ">", "</text>").replace("&lt;", "<").replace("&gt;", ">").replace("&amp;", "&")
    start = vec2(number(attribute(line, "x")), -number(attribute(line, "y"))) - corner
    width =
      max(number(attribute(line, "textLength")), 0.6 * size * F64(unicode.display_width(text)))
    Printed { text, low: start - vec2(0.0, 0.25 * size), high: start + vec2(width, 0.93 * size) }
  })
}
