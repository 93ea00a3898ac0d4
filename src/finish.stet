// Finishes a mold for setting up: notches it for the keelson, and carries it to the strongback.
import vectors { vec2 }
import ./clipping
import ./measure { Measure }
import ./mold { Mold, fineness }
import ./picture { Bounds }
import ./section { Spot }

pub type NotchSize = Measure where it.sixteenths() > 0, "must be above zero"
pub data Notch { width: NotchSize, depth: NotchSize }

// `strongback` is a height above the base line. The boat is built upside down on it.
pub data Finish { notch: Notch? = none, strongback: Measure? = none }

pub table Problem | message: Str {
  below_the_sheer | "the strongback is below the sheer"
  notch_too_deep  | "there's no room for the notch, which would reach the sheer"
  loose_pieces    | "there's no room for the notch, which would leave loose pieces"
}

pub fn Finish.apply(self, take mold: Mold) -> Mold {
  // Every mold ends at the strongback's own height, whatever its sheer.
  claim if succeeds and @strongback is some(height) {
    identical(result.top_corner().y, height.in_inches())
  }

  // Only a notch moves any of the edge that it had.
  claim if succeeds and @notch is none {
    every i, spot in (old mold).inside { identical(result.inside[i], spot) }
  }

  claim if succeeds { identical(result.outside, (old mold).outside) }

  if @notch is some(notch) { mold.inside = notched_edge(mold, notch) }
  if @strongback is some(height) { carry_up(edit mold, height.in_inches()) }
  mold
}

// Lengths that should be equal can differ by this much, in inches, after the battens' arithmetic.
const float_error = 1e-6

fn notched_edge(mold: Mold, notch: Notch) -> List<Spot> {
  // It's a hair oversize, so that an edge that lies right along its wall or its floor goes with it.
  corner = vec2(notch.width.in_inches() / 2.0, mold.keel() + notch.depth.in_inches())
    + vec2(float_error, float_error)
  if corner.y > mold.top_corner().y - fineness { fail Problem.notch_too_deep }

  // A bottom that runs downhill goes below the keel, and can pass in and out of the notch.
  whole = [vec2(0.0, mold.keel())] + mold.inside
  kept =
    clipping.beyond(whole, Bounds { low: Bounds.around(whole).low - vec2(1.0, 1.0), high: corner })
  var edge: List<Spot> = [vec2(0.0, corner.y)]
  for i, stretch in kept {
    comes_back = i < kept.size - 1
    if comes_back and encloses_wood(stretch, corner) { fail Problem.loose_pieces }

    leaves_by_wall = stretch[0].y < corner.y - float_error
    if leaves_by_wall and comes_back { continue }  // It's only a sliver.
    if leaves_by_wall { edge.push(corner) }
    edge.extend(stretch)
  }

  if is_pinched_off(edge) { fail Problem.loose_pieces }
  edge
}

// Says whether a stretch of the edge that leaves the notch and comes back has gone around a piece
// of the mold. The wood is on its left. An edge wavers by thousandths, which mustn't count.
fn encloses_wood(stretch: [Spot], corner: Spot) -> Bool {
  var area = 0.0
  for i in 1..stretch.size {
    area += (stretch[i - 1] - corner).cross(stretch[i] - corner) / 2.0
  }

  area > fineness * clipping.length(stretch)
}

// Where the planking of the two sides meets, as in the neck of a keel, any wood below is loose.
fn is_pinched_off(edge: [Spot]) -> Bool {
  parts = edge.split_where(spot => spot.x < fineness)
  wider_than_a_saw_cut = parts.filter(part => part.any(spot => spot.x > 1.0 / 32.0))
  wider_than_a_saw_cut.size > 1
}

fn carry_up(edit mold: Mold, height: F64) {
  if height < mold.sheer() - float_error { fail Problem.below_the_sheer }
  mold.inside.push(vec2(mold.top_corner().x, height))
}

// What the builder should measure on a mold that has been carried to the strongback.
pub fn measurements(mold: Mold) -> Text {
  top = mold.top_corner()
  width = measure.spell_nearest(2.0 * top.x)
  sheer = measure.spell_nearest(top.y - mold.sheer())
  keel = measure.spell_nearest(top.y - mold.keel())
  "width {width}, sheer {sheer}, keel {keel}"
}
