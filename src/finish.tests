import ./designs { Design, Form }
import ./hull { Hull }
import ./prisms { has_corners, prism }
import ./reading
import ./samples

fn inches(length: F64) -> Measure { measure.parse(designs.spell(length)) }

test "a mold goes plumb to the strongback, whether its side flares or leans in" {
  finish = Finish { strongback: inches(30.0) }
  flared = finish.apply(Mold(prism([(0.0, 0.0), (15.0, 20.0)]), 48.0, 0.6))
  expect has_corners(flared, [(0.0, 1.0), (14.25, 20.0), (14.25, 30.0)])

  leaning = finish.apply(Mold(prism([(0.0, 0.0), (40.0, 0.0), (25.0, 20.0)]), 48.0, 1.0))
  expect has_corners(leaning, [(0.0, 1.0), (38.0, 1.0), (23.75, 20.0), (23.75, 30.0)])
}

test "a strongback may be level with any station's sheer, but not a sixteenth below it" {
  offsets = reading.read(each(samples.heron(), samples.skiff(), samples.yacht, samples.barge))
  hull = Hull(offsets)
  for station in 1..offsets.stations.size - 1 {
    bare = Mold(hull, offsets.stations[station].position.in_inches(), 0.375)
    sheer = inches(offsets.inches(:heights, :edge("sheer"), station) else panic("it has a sheer"))
    expect Finish { strongback: sheer }.apply(bare) succeeds
    expect Finish { strongback: Measure { ..sheer, shade: :under } }.apply(
      bare
    ) fails Problem.below_the_sheer
  }
}

test "any design's molds all reach the strongback, and are the same below the sheer" (
  seed: Int,
  form: Form,
) {
  set_time_limit(120s)
  design = Design(seed, form)
  hull = Hull(reading.read(design.offsets()))
  for share in [0.03, 0.4, 0.97] {
    bare = Mold(hull, design.length * share, 0.375)
    expect Finish { strongback: inches(96.0) }.apply(bare)
      == Mold { ..bare, inside: bare.inside + [vec2(bare.top_corner().x, 96.0)] }
  }
}
