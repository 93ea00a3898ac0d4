// Slices the hull lengthwise, for its waterlines, buttocks and diagonals.
//
// The surface is split into triangles, two between each pair of steps on neighboring ribbands. The
// plane goes into a triangle through one side and out through another, and following those sides
// from triangle to triangle traces the curve.
import ./batten { Point }
import ./hull { Hull }
import ./section { Track, from_end }

// A point of the surface, as its ribband and its step along that.
type Corner = (Size, Size)

// A side of a triangle that the plane passes through.
data Side { left: Corner, right: Corner }

// Returns the curves where the hull meets the fore-and-aft plane through a track. There can be
// several, as when a waterline runs out at the sheer and comes back.
pub fn slice(hull: Hull, track: Track) -> List<List<Point>> {
  // How far each point of the surface is to the left of the plane.
  distances = hull.ribbands.map(ribband => ribband.map(point => track.offset(from_end(point))))
  var exits = Map<Side, Side>()
  for row in 1..distances.size {
    for step in 1..distances[row].size {
      link(edit exits, distances, [(row - 1, step - 1), (row - 1, step), (row, step)])
      link(edit exits, distances, [(row - 1, step - 1), (row, step), (row, step - 1)])
    }
  }

  chains(exits).map(chain => chain.map(side => {
    (left, right) = (distances[side.left.0][side.left.1], distances[side.right.0][side.right.1])
    from = hull.ribbands[side.left.0][side.left.1]
    from.mix(hull.ribbands[side.right.0][side.right.1], left / (left - right))
  }))
}

// Records the way through a triangle, if the plane cuts it. Every triangle's corners are in the
// same sense, so the way out of one is the way into the next.
fn link(edit exits: Map<Side, Side>, distances: [List<F64>], corners: [Corner; 3]) {
  var way_in: Side? = none, way_out: Side? = none
  for i, from in corners {
    to = corners[(i + 1) % 3]
    (is_from_left, is_to_left) = (distances[from.0][from.1] > 0.0, distances[to.0][to.1] > 0.0)
    if is_from_left and not is_to_left { way_in = Side { left: from, right: to } }
    if is_to_left and not is_from_left { way_out = Side { left: to, right: from } }
  }

  if (way_in, way_out) is (some(entry), some(exit)) { exits[entry] = exit }
}

// Follows the links. Open curves go first, so that whatever is left belongs to a loop.
fn chains(take exits: Map<Side, Side>) -> List<List<Side>> {
  led_to = Set.of(exits.values())
  starts = exits.keys().filter(side => not led_to.has(side)) + exits.keys()
  var found = List<List<Side>>()
  for start in starts {
    var chain: List<Side> = [start]
    while exits.swap_remove(chain[chain.size - 1]) is some(next) { chain.push(next) }
    if chain.size > 1 { found.push(chain) }
  }

  found
}
