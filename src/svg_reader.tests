// Reads the program's SVG back, so that tests can measure what's really drawn.
import vectors { Vec3, vec3 }

// The points are in the SVG's units, with y turned to run upward and z zero.
pub data Curve { name: Text, points: List<Vec3<F64>> }

fn between(text: Str, before: Str, after: Str) -> Text {
  (_, some(rest)) = text.cut_text(before) else panic("there's no {before}")
  rest.cut_text(after).0
}

// The value of the first attribute with this name.
pub fn attribute(svg: Str, name: Str) -> Text { between(svg, " {name}=\"", "\"") }

pub fn number(text: Str) -> F64 { text.to_float() else panic("{text} isn't a number") }

// Returns every curve, and leaves out the straight guides.
pub fn curves(svg: Str) -> List<Curve> {
  svg.lines().filter(line => line.starts_with("<polyline class=\"curve\"")).map(line => Curve {
    name: between(line, "<title>", "</title>"),
    points: attribute(line, "points").words().map(pair => {
      (x, some(y)) = pair.cut(',') else panic("{pair} isn't a point")
      vec3(number(x), -number(y), 0.0)
    }),
  })
}
