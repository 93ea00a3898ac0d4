// Round-bilged hulls that are fair by construction, and whose true shape is known everywhere. Each
// is made of Bezier curves, and uses none of the program's code.
import random
import vectors { Vec2, Vec3, vec2, vec3 }

// A section's control points are fractions of its width and depth.
type Shape = List<Vec2<F64>>

pub type Design {
  pub readonly length: F64,
  pub readonly scale: F64,
  bays: Int,
  stem_rake: F64,
  transom_rake: F64,
  beam: List<F64>,
  sheer: List<F64>,
  rabbet: List<F64>,
  midship: Shape,
  stern: Shape,
}

const bow: Shape = [
  vec2(0.0, 0.0),
  vec2(0.3, 0.1),
  vec2(0.65, 0.3),
  vec2(0.9, 0.65),
  vec2(1.0, 1.0),
]

pub fn Design.new(seed: Int) -> Design {
  var rng = random.new(seed)
  r = List.filled_by(16, _ => rng.float() * 2.0 - 1.0)
  scale = [0.75, 1.0, 1.5, 2.5][rng.below(4)]
  is_double_ended = rng.below(4) == 0
  rake = if rng.below(3) == 0 { 0.0 } else { scale }
  wineglass: Shape = [
    vec2(0.0, 0.0),
    vec2(0.02, 0.5),
    vec2(0.25 + 0.1 * r[0], 0.45),
    vec2(1.08, 0.42 + 0.1 * r[1]),
    vec2(1.0, 1.0),
  ]
  Design {
    length: (scale * (168.0 + 24.0 * r[2])).round(),
    scale,
    bays: 8 + rng.below(5),
    stem_rake: rake * (7.0 + 3.0 * r[3]),
    transom_rake: rake * (4.0 + 3.0 * r[4]),
    beam: [
      0.5,
      24.0 + 6.0 * r[5],
      33.0 + 4.0 * r[6],
      29.0 + 4.0 * r[7],
      if is_double_ended { 0.5 } else { 17.0 + 4.0 * r[8] },
    ],
    sheer: [29.0 + 3.0 * r[9], 20.0, 18.5 + 2.0 * r[10], 25.0 + 2.0 * r[11]],
    rabbet: [5.0 + r[12], 1.0, 2.0, 3.0 + r[13]],
    midship: [
      vec2(0.0, 0.0),
      vec2(0.55 + 0.2 * r[14], 0.07),
      vec2(1.02, 0.06),
      vec2(1.0 + 0.06 * r[15], 0.4),
      vec2(1.0, 1.0),
    ],
    stern: if is_double_ended { bow } else { wineglass },
  }
}

fn bezier(controls: [F64], t: F64) -> F64 {
  var values = copy controls
  for size in reverse 1..values.size {
    for i in 0..size { values[i] += (values[i + 1] - values[i]) * t }
  }

  values[0]
}

fn trace_shape(shape: Shape, girth: F64) -> Vec2<F64> {
  vec2(bezier(shape.map(point => point.x), girth), bezier(shape.map(point => point.y), girth))
}

// Returns the true section at a position, or along the stem or the transom for the first or last.
pub fn Design.section(self, position: F64) -> List<Vec3<F64>> {
  List.filled_by(121, step => {
    girth = F64(step) / 120.0
    (fore, aft) = (trace_shape(bow, girth), trace_shape(@stern, girth))
    start = @stem_rake * (0.3 * (1.0 - fore.y) + 0.7 * (1.0 - fore.y).powi(4))
    end = @length - @transom_rake * (1.0 - aft.y)
    x = position.clamp(start, end)
    t = (x - start) / (end - start)
    ends = fore.mix(aft, t * t * (3.0 - 2.0 * t))
    share = trace_shape(@midship, girth).mix(ends, (2.0 * t - 1.0).powi(2))
    (low, high) = (bezier(@rabbet, t), bezier(@sheer, t))
    vec3(
      x,
      @scale * (0.5 + (bezier(@beam, t) - 0.5) * share.x),
      @scale * (low + (high - low) * share.y),
    )
  })
}

pub fn spell(inches: F64) -> Text {
  eighths = (inches * 8.0).round().to_int() else panic("a design's lengths are small")
  "{eighths / 96}-{eighths / 8 % 12}-{eighths % 8}"
}

// Returns the first point of a curve at which `level` is zero.
fn find_level(curve: [Vec3<F64>], level: fn(Vec3<F64>) -> F64) -> Vec3<F64>? {
  for i in 1..curve.size {
    (before, after) = (level(curve[i - 1]), level(curve[i]))
    if (before > 0.0) != (after > 0.0) {
      return curve[i - 1].mix(curve[i], before / (before - after))
    }
  }

  none
}

fn row(label: Str, sections: [List<Vec3<F64>>], cell: fn([Vec3<F64>]) -> F64?) -> Text {
  "{label} {sections.map(curve => cell(curve).map(spell) else "-").join(" ")}\n"
}

// Takes off the design's offsets, to the nearest eighth.
pub fn Design.offsets(self) -> Text {
  positions = List.filled_by(@bays + 1, i => (@length * F64(i) / F64(@bays)).round())
  sections = positions.map(position => @section(position))
  ends = [sections[0], sections[@bays]]
  waterlines = [6.0, 9.0, 12.0, 15.0, 18.0].map(height => height * @scale)

  var text = "station {List.filled_by(@bays + 1, i => "{i}").join(" ")}\n"
  text += "position {positions.map(spell).join(" ")}\nheights\n"
  text += row("sheer", sections, curve => curve.last()?.z)
    + row("rabbet", sections, curve => curve[0].z)
  for y in [6.0 * @scale, 12.0 * @scale, 18.0 * @scale] {
    text += row("buttock {spell(y)}", sections, curve => find_level(curve, p => p.y - y)?.z)
  }

  text += "half-breadths\n"
  text += row("sheer", sections, curve => curve.last()?.y)
    + row("rabbet", sections, curve => curve[0].y)
  for z in waterlines {
    text += row("waterline {spell(z)}", sections, curve => find_level(curve, p => p.z - z)?.y)
  }

  // This one slopes 3 in 4, so it's 5 long for every 4 out.
  (top, reach) = (18.0 * @scale, 24.0 * @scale)
  text += "diagonals\n" + row(
    "diagonal {spell(top)} {spell(reach)}",
    sections,
    curve => find_level(curve, p => p.y / reach + p.z / top - 1.0).map(p => p.y * 1.25),
  )

  text += "ends\n"
    + row("sheer", ends, curve => curve.last()?.x)
    + row("rabbet", ends, curve => curve[0].x)
  for z in waterlines {
    text += row("waterline {spell(z)}", ends, curve => find_level(curve, p => p.z - z)?.x)
  }

  text
}

// How far a point is from the nearest part of a curve.
pub fn distance(point: Vec3<F64>, curve: [Vec3<F64>]) -> F64 {
  var nearest = (point - curve[0]).length()
  for i in 1..curve.size {
    step = curve[i] - curve[i - 1]
    if step.length() == 0.0 { continue }
    share = ((point - curve[i - 1]).dot(step) / step.dot(step)).clamp(0.0, 1.0)
    nearest = min(nearest, (point - curve[i - 1].mix(curve[i], share)).length())
  }

  nearest
}
