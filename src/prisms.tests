// Hulls whose molds can be worked out by hand.
import vectors { vec2, vec3 }
import ./designs { distance }
import ./hull { Hull }
import ./mold { Mold }
import ./reading
import ./section { Spot }

// A hull of flat panels, 8 feet long. Each corner is a half-breadth and a height amidships, and
// those off the centerline get `taper` inches wider in 4 feet.
pub fn prism(corners: [(F64, F64)], taper: F64 = 0.0) -> Hull {
  var text = "station a b c\nposition 0-0-0 4-0-0 8-0-0\n"
  for i, (out, up) in corners {
    widths =
      [-taper, 0.0, taper].map(more => designs.spell(if out > 0.0 { out + more } else { 0.0 }))
    text += "heights\nedge{i} {"{designs.spell(up)} ".repeat(3)}\n"
    text += "half-breadths\nedge{i} {widths.join(" ")}\n"
  }

  Hull(reading.read(text))
}

pub fn are_alike(one: [Spot], other: [Spot], within: F64) -> Bool {
  first = one.map(spot => vec3(0.0, spot.x, spot.y))
  second = other.map(spot => vec3(0.0, spot.x, spot.y))
  first.all(point => distance(point, second) < within)
    and second.all(point => distance(point, first) < within)
}

// Says whether the mold's edge runs straight from each of these corners to the next.
pub fn has_corners(mold: Mold, corners: [(F64, F64)]) -> Bool {
  are_alike(mold.inside, corners.map(((out, up)) => vec2(out, up)), 0.01)
}
