// Hulls that are fair by construction, and whose true shape is known everywhere. Each is made of
// Bezier curves, and uses none of the program's code.
import random
import vectors { Vec2, Vec3, vec2, vec3 }

// Every form but `round` has nearly straight panels between its edges. They're named from the keel
// up.
pub table Form | edges: Str {
  round        | "rabbet sheer"
  wedge        | "rabbet sheer"
  vee          | "rabbet chine sheer"
  flat         | "bottom chine sheer"
  double_chine | "rabbet chine knuckle sheer"
}

// A section's control points, or its corners if it has straight panels, as fractions of its width
// and depth.
type Shape = List<Vec2<F64>>

// The sections at the bow, amidships and at the stern.
data Body { bow: Shape, midship: Shape, stern: Shape }

// A boat with straight panels is often published with just its edges. One that `has_slices` also
// has waterlines, buttocks and a diagonal in its table.
pub type Design {
  form: Form,
  pub readonly has_slices: Bool,
  pub readonly length: F64,
  pub readonly scale: F64,
  bays: Int,
  stem_rake: F64,
  stem_curve: F64 = 0.7,
  transom_rake: F64,
  beam: List<F64>,
  sheer: List<F64>,
  rabbet: List<F64>,
  body: Body,
}

const round_bow: Shape = [
  vec2(0.0, 0.0),
  vec2(0.3, 0.1),
  vec2(0.65, 0.3),
  vec2(0.9, 0.65),
  vec2(1.0, 1.0),
]

// `r` has numbers from -1 to 1 that vary the shape.
fn round_body(r: [F64]) -> Body {
  Body {
    bow: round_bow,
    midship: [
      vec2(0.0, 0.0),
      vec2(0.55 + 0.2 * r[14], 0.07),
      vec2(1.02, 0.06),
      vec2(1.0 + 0.06 * r[15], 0.4),
      vec2(1.0, 1.0),
    ],
    stern: [
      vec2(0.0, 0.0),
      vec2(0.02, 0.5),
      vec2(0.25 + 0.1 * r[0], 0.45),
      vec2(1.08, 0.42 + 0.1 * r[1]),
      vec2(1.0, 1.0),
    ],
  }
}

// Returns the corners of a section. `fullness` is 0 at the bow and 1 amidships.
fn corners(form: Form, r: [F64], fullness: F64) -> Shape {
  (out, up) = (0.55 + (0.25 + 0.1 * r[14]) * fullness, 0.4 - (0.22 + 0.1 * r[15]) * fullness)
  chines: Shape = match form {
    :round | :wedge => []
    :vee => [vec2(out, up)]
    :flat => [vec2(out, 0.0)]
    :double_chine => [vec2(0.7 * out, 0.5 * up), vec2(out + 0.08, up + 0.25)]
  }

  [vec2(0.0, 0.0)] + chines + [vec2(1.0, 1.0)]
}

fn body_of(form: Form, r: [F64]) -> Body {
  if form is :round { return round_body(r) }
  Body {
    bow: corners(form, r, 0.0),
    midship: corners(form, r, 1.0),
    stern: corners(form, r, 0.8 + 0.2 * r[0]),
  }
}

pub fn Design.new(seed: Int, form: Form = :round) -> Design {
  var rng = random.new(seed)
  r = List.filled_by(16, _ => rng.float() * 2.0 - 1.0)
  scale = [0.75, 1.0, 1.5, 2.5][rng.below(4)]
  is_double_ended = rng.below(4) == 0
  rake = if rng.below(3) == 0 { 0.0 } else { scale }
  body = body_of(form, r)
  Design {
    form,
    length: (scale * (168.0 + 24.0 * r[2])).round(),
    scale,
    bays: 8 + rng.below(5),
    stem_rake: rake * (7.0 + 3.0 * r[3]),
    transom_rake: rake * (4.0 + 3.0 * r[4]),
    beam: [
      0.5,
      24.0 + 6.0 * r[5],
      33.0 + 4.0 * r[6],
      29.0 + 4.0 * r[7],
      if is_double_ended { 0.5 } else { 17.0 + 4.0 * r[8] },
    ],
    sheer: [29.0 + 3.0 * r[9], 20.0, 18.5 + 2.0 * r[10], 25.0 + 2.0 * r[11]],
    rabbet: [5.0 + r[12], 1.0, 2.0, 3.0 + r[13]],
    has_slices: form is :round or rng.below(2) == 0,
    body: if is_double_ended { Body { ..body, stern: body.bow } } else { body },
  }
}

// The offsets of the same boat with a straight stem and transom, both well raked. Only the sheer
// and the lowest edge have their ends given, since those fix the rest.
pub fn Design.offsets_with_few_ends(self) -> Text {
  raked = Design { ..self, stem_rake: 10.0 * @scale, stem_curve: 0.0, transom_rake: 10.0 * @scale }
  text = raked.offsets()
  (body, some(ends)) = text.cut_text("ends\n") else panic("a design has ends")
  outermost =
    ends.lines().filter(line => ["sheer", "rabbet", "bottom"].any(edge => line.starts_with(edge)))
  "{body}ends\n{outermost.join("\n")}"
}

const wineglass: Shape = [
  vec2(0.0, 0.0),
  vec2(0.0, 0.6),
  vec2(0.1, 0.3),
  vec2(0.95, 0.3),
  vec2(1.0, 1.0),
]

// A round hull with overhangs, and a wide, hollow transom whose foot is raised by `lift` inches.
pub fn Design.with_overhangs(seed: Int, lift: F64) -> Design {
  plain = Design(seed)
  Design {
    ..plain,
    beam: plain.beam[..4] + [plain.beam[3] - 8.0],
    rabbet: [plain.rabbet[0] + 7.0, -2.0, 0.0, plain.rabbet[3] + lift],
    body: Body { ..plain.body, stern: wineglass },
  }
}

fn bezier(controls: [F64], t: F64) -> F64 {
  var values = copy controls
  for size in reverse 1..values.size {
    for i in 0..size { values[i] += (values[i + 1] - values[i]) * t }
  }

  values[0]
}

fn Design.trace(self, shape: Shape, girth: F64) -> Vec2<F64> {
  if @form is :round {
    return vec2(
      bezier(shape.map(point => point.x), girth),
      bezier(shape.map(point => point.y), girth),
    )
  }

  panels = girth * F64(shape.size - 1)
  panel = panels.floor().to_int_clamped(0, shape.size - 2)
  shape[panel].mix(shape[panel + 1], panels - F64(panel))
}

// Returns the true section at a position, or along the stem or the transom for the first or last.
pub fn Design.section(self, position: F64) -> List<Vec3<F64>> {
  List.filled_by(121, step => {
    girth = F64(step) / 120.0
    (fore, aft) = (@trace(@body.bow, girth), @trace(@body.stern, girth))
    start =
      @stem_rake * ((1.0 - @stem_curve) * (1.0 - fore.y) + @stem_curve * (1.0 - fore.y).powi(4))
    end = @length - @transom_rake * (1.0 - aft.y)
    x = position.clamp(start, end)
    t = (x - start) / (end - start)
    ends = fore.mix(aft, t * t * (3.0 - 2.0 * t))
    share = @trace(@body.midship, girth).mix(ends, (2.0 * t - 1.0).powi(2))
    (low, high) = (bezier(@rabbet, t), bezier(@sheer, t))

    // A flat bottom is planked right across, where the others stop at a keel.
    siding = if @form is :flat { min(girth, 0.5) } else { 0.5 }
    vec3(
      x,
      @scale * (siding + (bezier(@beam, t) - 0.5) * share.x),
      @scale * (low + (high - low) * share.y),
    )
  })
}

// Returns the points where the edges cross a section, from the keel up.
pub fn Design.edge_points(self, section: [Vec3<F64>]) -> List<Vec3<F64>> {
  panels = @form.edges.words().count() - 1
  List.filled_by(panels + 1, edge => section[edge * (section.size - 1) / panels])
}

pub fn spell(inches: F64) -> Text {
  eighths = (inches * 8.0).round().to_int() else panic("a design's lengths are small")
  "{eighths / 96}-{eighths / 8 % 12}-{eighths % 8}"
}

// Returns the first point of a curve at which `level` is zero.
fn find_level(curve: [Vec3<F64>], level: fn(Vec3<F64>) -> F64) -> Vec3<F64>? {
  for i in 1..curve.size {
    (before, after) = (level(curve[i - 1]), level(curve[i]))
    if (before > 0.0) != (after > 0.0) {
      return curve[i - 1].mix(curve[i], before / (before - after))
    }
  }

  none
}

fn row(label: Str, sections: [List<Vec3<F64>>], cell: fn([Vec3<F64>]) -> F64?) -> Text {
  "{label} {sections.map(curve => cell(curve).map(spell) else "-").join(" ")}\n"
}

// Returns a row for each edge, from the sheer down.
fn Design.edge_rows(self, sections: [List<Vec3<F64>>], cell: fn(Vec3<F64>) -> F64) -> Text {
  var text = ""
  for edge, name in reverse @form.edges.words().list() {
    text += row(name, sections, curve => cell(@edge_points(curve)[edge]))
  }

  text
}

// The positions of the evenly spaced stations.
pub fn Design.stations(self) -> List<F64> {
  List.filled_by(@bays + 1, i => (@length * F64(i) / F64(@bays)).round())
}

// The same boat, raked so far that the feet of its stem and transom are `gap` from a station.
pub fn Design.with_feet_at(self, gap: F64) -> Design {
  stations = @stations()
  Design { ..self, stem_rake: stations[1] - gap, transom_rake: @length - stations[@bays - 1] - gap }
}

// Takes off the design's offsets, to the nearest eighth, with a bulkhead at each `extra` position.
pub fn Design.offsets(self, extra: [F64] = []) -> Text {
  even = @stations()
  positions = (even + extra).sorted_by(position => position)
  names = positions.map(position => even.find(position).map(i => "{i}") else "bulkhead")
  sections = positions.map(position => @section(position))
  ends = [sections[0], sections[sections.size - 1]]
  waterlines = [6.0, 9.0, 12.0, 15.0, 18.0].map(height => height * @scale)

  var text = "station {names.join(" ")}\n"
  text += "position {positions.map(spell).join(" ")}\nheights\n"
  text += @edge_rows(sections, p => p.z)
  for y in [6.0 * @scale, 12.0 * @scale, 18.0 * @scale] {
    text += row("buttock {spell(y)}", sections, curve => find_level(curve, p => p.y - y)?.z)
  }

  text += "half-breadths\n"
  text += @edge_rows(sections, p => p.y)
  for z in waterlines {
    text += row("waterline {spell(z)}", sections, curve => find_level(curve, p => p.z - z)?.y)
  }

  // This one slopes 3 in 4, so it's 5 long for every 4 out.
  (top, reach) = (18.0 * @scale, 24.0 * @scale)
  text += "diagonals\n" + row(
    "diagonal {spell(top)} {spell(reach)}",
    sections,
    curve => find_level(curve, p => p.y / reach + p.z / top - 1.0).map(p => p.y * 1.25),
  )

  text += "ends\n" + @edge_rows(ends, p => p.x)
  for z in waterlines {
    text += row("waterline {spell(z)}", ends, curve => find_level(curve, p => p.z - z)?.x)
  }

  if @has_slices { text } else { without_slices(text) }
}

pub fn without_slices(text: Str) -> Text {
  slices = ["waterline", "buttock", "diagonal"]
  text.lines().filter(line => not slices.any(word => line.starts_with(word))).join("\n")
}

// How far a point is from the nearest part of a curve.
pub fn distance(point: Vec3<F64>, curve: [Vec3<F64>]) -> F64 {
  var nearest = (point - curve[0]).length()
  for i in 1..curve.size {
    step = curve[i] - curve[i - 1]
    if step.length() == 0.0 { continue }
    share = ((point - curve[i - 1]).dot(step) / step.dot(step)).clamp(0.0, 1.0)
    nearest = min(nearest, (point - curve[i - 1].mix(curve[i], share)).length())
  }

  nearest
}
