import vectors { vec3 }
import ./designs { Design, Form, distance }
import ./hull { Hull }
import ./prisms { has_corners, prism }
import ./reading
import ./samples

fn inches(length: F64) -> Measure { measure.parse(designs.spell(length)) }

test "a mold goes plumb to the strongback, whether its side flares or leans in" {
  finish = Finish { strongback: inches(30.0) }
  flared = finish.apply(Mold(prism([(0.0, 0.0), (15.0, 20.0)]), 48.0, 0.6))
  expect has_corners(flared, [(0.0, 1.0), (14.25, 20.0), (14.25, 30.0)])

  leaning = finish.apply(Mold(prism([(0.0, 0.0), (40.0, 0.0), (25.0, 20.0)]), 48.0, 1.0))
  expect has_corners(leaning, [(0.0, 1.0), (38.0, 1.0), (23.75, 20.0), (23.75, 30.0)])
}

test "a strongback may be level with any station's sheer, but not a sixteenth below it" {
  offsets = reading.read(each(samples.heron(), samples.skiff(), samples.yacht, samples.barge))
  hull = Hull(offsets)
  for station in 1..offsets.stations.size - 1 {
    bare = Mold(hull, offsets.stations[station].position.in_inches(), 0.375)
    sheer = inches(offsets.inches(:heights, :edge("sheer"), station) else panic("it has a sheer"))
    expect Finish { strongback: sheer }.apply(bare) succeeds
    expect Finish { strongback: Measure { ..sheer, shade: :under } }.apply(
      bare
    ) fails Problem.below_the_sheer
  }
}

test "any design's molds all reach the strongback, and are the same below the sheer" (
  seed: Int,
  form: Form,
) {
  set_time_limit(120s)
  design = Design(seed, form)
  hull = Hull(reading.read(design.offsets()))
  for share in [0.03, 0.4, 0.97] {
    bare = Mold(hull, design.length * share, 0.375)
    expect Finish { strongback: inches(96.0) }.apply(bare)
      == Mold { ..bare, inside: bare.inside + [vec2(bare.top_corner().x, 96.0)] }
  }
}

fn notched(bare: Mold, width: F64, depth: F64) -> Mold {
  Finish { notch: Notch { width: inches(width), depth: inches(depth) } }.apply(bare)
}

fn unplanked(corners: [(F64, F64)]) -> Mold { Mold(prism(corners), 48.0, 0.0) }

test "a notch is measured from the mold's bottom, and takes just the tip off a sharp mold" {
  vee = Mold(prism([(0.0, 0.0), (15.0, 20.0)]), 48.0, 0.6)
  expect has_corners(notched(vee, 3.0, 4.0), [(0.0, 5.0), (1.5, 5.0), (1.5, 3.0), (14.25, 20.0)])
  expect has_corners(notched(vee, each(6.0, 8.0, 900.0), 4.0), [
    (0.0, 5.0),
    (3.0, 5.0),
    (14.25, 20.0),
  ])
}

test "a notch that's just as wide as a box keel takes it all, and leaves no whisker" {
  plank = each(0.0, 0.375, 0.5)
  box = Mold(prism([(0.0, 0.0), (3.0, 0.0), (3.0, 20.0)]), each(30.0, 48.0), plank)
  expect has_corners(notched(box, 6.0 - 2.0 * plank, 4.0), [
    (0.0, 4.0 + plank),
    (3.0 - plank, 4.0 + plank),
    (3.0 - plank, 20.0),
  ])
}

test "a notch doesn't fill in a tunnel that rises above its floor" {
  tunnel = unplanked([(0.0, 2.0), (4.0, 6.0), (16.0, 0.0), (16.0, 20.0)])
  expect has_corners(notched(tunnel, 28.0, 2.0), [
    (0.0, 4.0),
    (2.0, 4.0),
    (4.0, 6.0),
    (8.0, 4.0),
    (14.0, 4.0),
    (14.0, 1.0),
    (16.0, 0.0),
    (16.0, 20.0),
  ])
}

test "a notch that would cut off a bulge is refused, even if it would hang by a point" {
  leaning = unplanked([(0.0, 0.0), (10.0, 0.0), (5.0, 20.0)])
  expect notched(leaning, 18.0, 3.875) succeeds
  expect notched(leaning, 18.0, each(4.0, 4.125, 19.0)) fails Problem.loose_pieces
  expect notched(leaning, 20.0, 19.875) succeeds
  expect notched(leaning, 20.0, each(20.0, 21.0)) fails Problem.notch_too_deep
}

test "a notch that would leave some of a piece that the planking has pinched off is refused" {
  bulb = Mold(prism([(0.0, 0.0), (3.0, 0.0), (0.25, 8.0), (20.0, 20.0)]), 48.0, 0.5)
  expect notched(bulb, 1.0, 1.0) fails Problem.loose_pieces
  expect notched(bulb, 6.0, 9.0) succeeds
}

// Counts how often a ray to the right crosses the edge.
fn is_wood(mold: Mold, spot: Spot) -> Bool {
  var crossings = 0
  for i in 1..mold.inside.size {
    (from, to) = (mold.inside[i - 1], mold.inside[i])
    if (from.y > spot.y) != (to.y > spot.y)
        and from.mix(to, (spot.y - from.y) / (to.y - from.y)).x > spot.x {
      crossings += 1
    }
  }

  crossings % 2 == 1
}

// Checks that the wood in the notch is gone, and that nothing else has changed.
fn expect_only_notch_removed(bare: Mold, cut: Mold, width: F64, depth: F64) {
  corner = vec2(width / 2.0, bare.inside[0].y + depth)
  gaps = [-11.3, -5.71, -2.37, -1.13, -0.311, -0.0103, 0.0107, 0.293, 1.19, 4.87]
  for across in gaps {
    for up in gaps {
      spot = vec2((corner.x + across).abs(), corner.y + up * 1.0137)
      expect is_wood(cut, spot)
        == (is_wood(bare, spot) and (spot.x > corner.x or spot.y > corner.y))
    }
  }

  old_edge = ([vec2(0.0, bare.inside[0].y)] + bare.inside).map(spot => vec3(spot.x, spot.y, 0.0))
  new_edge = cut.inside.map(spot => vec3(spot.x, spot.y, 0.0))
  for point in old_edge {
    // A sliver that's right at the wall goes with the notch.
    allowed = if (point.x - corner.x).abs() < 0.125 and point.y < corner.y { 0.005 } else { 0.001 }
    expect max(point.x - corner.x, point.y - corner.y) < 0.01 or distance(point, new_edge) < allowed
  }

  for point in new_edge {
    expect max(point.x - corner.x, point.y - corner.y).abs() < 0.001
      or distance(point, old_edge) < 0.001
  }
}

type Turns = List<(u8, u8)> where it.size <= 4

// The corners of a section that may run downhill, or lean in, on its way up to the sheer.
fn winding_section(turns: Turns) -> List<(F64, F64)> {
  var corners: List<(F64, F64)> = [(0.0, 12.0)]
  for (breadth, rise) in turns {
    (last_out, last_up) = corners[corners.size - 1]
    out = 1.0 + F64(breadth % 10)
    corners.push((out, last_up + last_out - out + 1.0 + F64(rise % 8)))
  }

  corners + [(12.0, 60.0)]
}

test "on any section, a notch removes just its own wood, or is refused for a loose piece" (
  turns: Turns,
) {
  set_time_limit(120s)
  corners = winding_section(turns)
  bare = unplanked(corners)
  (width, depth) = (each(3.0, 8.0, 14.0), each(1.0, 6.0, 12.0))

  // This walks along the section, to see whether it passes the wall and then comes back in.
  var has_passed = false, is_loose = false
  for i in 1..corners.size {
    (from, to) = (vec2(corners[i - 1].0, corners[i - 1].1), vec2(corners[i].0, corners[i].1))
    steps = ((to.y - from.y).abs() + 0.5).to_int_clamped(1, 99)
    for step in 1..=steps {
      spot = from.mix(to, F64(step) / F64(steps))
      if spot.x > width / 2.0 + 1e-9 {
        has_passed = true
      } else if has_passed and spot.y < 12.0 + depth + 1e-9 {
        is_loose = true
      }
    }
  }

  if is_loose {
    expect notched(bare, width, depth) fails Problem.loose_pieces
  } else {
    expect_only_notch_removed(bare, notched(bare, width, depth), width, depth)
  }
}

test "any design's mold takes a keelson's notch, and is the same elsewhere" (
  seed: Int,
  form: Form,
  place: u8,
  size: (u8, u8),
) {
  set_time_limit(120s)
  design = Design(seed, form)
  bare = Mold(
    Hull(reading.read(design.offsets())),
    design.length * (0.08 + 0.84 * F64(place) / 255.0),
    each(0.375, 1.0),
  )
  (width, depth) = (F64(1 + size.0 % 64) / 8.0, F64(1 + size.1 % 32) / 8.0)
  expect_only_notch_removed(bare, notched(bare, width, depth), width, depth)
}

test "the wavering of a real edge is never taken for a loose piece" {
  set_time_limit(120s)
  bare = Mold(
    Hull(reading.read(samples.fair_heron())),
    each(6.0, 21.0, 84.0, 147.0, 162.0),
    each(0.375, 1.0),
  )
  for width in 1..=48 {
    for depth in 1..=16 {
      expect notched(bare, F64(width) / 8.0, F64(depth) / 4.0) succeeds
    }
  }
}

test "a wall that falls where the edge wavers back takes only a sliver with it" {
  design = Design(-329858121837484, :round)
  position = design.length * (0.08 + 0.84 * 11.0 / 255.0)
  bare = Mold(Hull(reading.read(design.offsets())), position, 1.0)
  expect_only_notch_removed(bare, notched(bare, 7.75, 2.0), 7.75, 2.0)
}
