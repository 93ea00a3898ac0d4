// The shape of a building frame: a cut across the hull, less the thickness of the planking.
//
// Each short piece of the section is moved inward. The pieces then overrun each other at a chine or
// a tight bilge, so whatever is left inside the planking, or past the centerline, is trimmed away.
import vectors { vec2 }
import ./hull { Crossing, Hull }
import ./section { Spot, from_end }

// Both curves are of one side, from the bottom up. `inside` is the edge of the mold.
pub data Mold { outside: List<Spot>, inside: List<Spot> }

// The height at which the planking stops.
pub fn Mold.sheer(self) -> F64 { @outside[@outside.size - 1].y }

// The height at which the mold's bottom crosses the centerline.
pub fn Mold.keel(self) -> F64 { @inside[0].y }

pub fn Mold.top_corner(self) -> Spot { @inside[@inside.size - 1] }

pub table Problem | message: Str {
  off_the_boat    | "that's beyond the end of the hull"
  no_room         | "there's no room inside the planking"
}

// A straight piece of the section. `depth` is how far the planking reaches in from it.
data Facet { from: Spot, to: Spot, inward: Spot, depth: F64 }

// The position and the plank's thickness are in inches.
pub fn Mold.new(hull: Hull, position: F64, plank: F64) -> Mold {
  if hull.flaw is some(flaw) { fail flaw }
  crossings = hull.cut_across(position)
  outside = crossings.map(crossing => from_end(crossing.point))
  top = outside.last() else fail Problem.off_the_boat
  facets = facets_of(crossings, plank)
  faces = trim(moved_inward(facets), spot => spot.x >= 0.0 and spot.y <= top.y)
  var inside = trim(faces, spot => is_clear(facets, spot))
  if inside.all(spot => spot.x < fineness) { fail Problem.no_room }

  // A deeper facet nearby may have trimmed a corner away. That one slides along the centerline, or
  // the level of the sheer, until it's clear.
  (foot, head) = (faces[0], faces[faces.size - 1])
  if foot.x < fineness and slide_clear(facets, foot, vec2(0.0, inside[0].y)) is some(corner) {
    inside.insert(0, corner)
  }

  if slide_clear(facets, head, vec2(0.0, head.y)) is some(corner) { inside.push(corner) }
  Mold { outside, inside }
}

// Less than this, in inches, can't be drawn or sawn.
pub const fineness = 0.002

fn facets_of(crossings: [Crossing], plank: F64) -> List<Facet> {
  var facets = List<Facet>(), start = crossings[0]
  for end in crossings[1..] {
    (from, to) = (from_end(start.point), from_end(end.point))
    length = (to - from).length()
    if length < fineness { continue }

    // A plank that crosses the mold at a slant takes up more than its own thickness.
    inward = vec2(from.y - to.y, to.x - from.x).scale(1.0 / length)
    run = start.run + end.run
    slant = from_end(run).dot(inward) / run.x
    facets.push(Facet { from, to, inward, depth: plank * slant.hypot(1.0) })
    start = end
  }

  facets
}

// Returns the inner faces of the facets, joined into one line.
fn moved_inward(facets: [Facet]) -> List<Spot> {
  var line = List<Spot>()
  for i, facet in facets {
    shift = facet.inward.scale(facet.depth)
    for share in [0.0, 0.5, 1.0] { line.push(facet.from.mix(facet.to, share) + shift) }
    if facets.get(i + 1) is some(next) {
      line.extend(around_hollow(facet, next))
    } else {
      // A side that leans inward has been moved down, so it's carried on to the height of the
      // sheer.
      line.push(facet.to + shift + vec2(shift.y, -shift.x))
    }
  }

  line
}

// Two facets part at a hollow corner, and this bridges the gap with an arc.
fn around_hollow(facet: Facet, next: Facet) -> List<Spot> {
  angle = next.inward.cross(facet.inward).atan2(next.inward.dot(facet.inward))
  var arc = List<Spot>(), turned = 0.1
  while turned < angle {
    depth = facet.depth + (next.depth - facet.depth) * turned / angle
    arc.push(facet.to + facet.inward.rotate(vec2(turned.cos(), -turned.sin())).scale(depth))
    turned += 0.1
  }

  arc
}

fn is_clear(facets: [Facet], spot: Spot) -> Bool {
  facets.all(facet => {
    share = section.nearest_share(facet.from, facet.to, spot)
    (spot - facet.from.mix(facet.to, share)).length() > facet.depth - fineness
  })
}

// Returns where a spot comes out of the planking on its way `to` another. That's none if it's clear
// already, or never is.
fn slide_clear(facets: [Facet], from: Spot, to: Spot) -> Spot? {
  if is_clear(facets, from) { return none }
  trim([from, to], spot => is_clear(facets, spot)).first()
}

// Keeps the parts of a line that are allowed, and joins them up.
fn trim(line: [Spot], is_allowed: fn(Spot) -> Bool) -> List<Spot> {
  allowed = line.map(is_allowed)
  var kept = List<Spot>()
  for i, spot in line {
    if i > 0 and allowed[i - 1] != allowed[i] {
      var before = line[i - 1], after = spot
      for _ in 0..24 {
        middle = before.mix(after, 0.5)
        if is_allowed(middle) == allowed[i] { after = middle } else { before = middle }
      }

      kept.push(if allowed[i] { after } else { before })
    }

    if allowed[i] { kept.push(spot) }
  }

  kept
}
