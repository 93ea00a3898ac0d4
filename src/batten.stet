// A thin wooden strip, sprung through a row of pins. It takes the shape that bends it least, which
// is the natural cubic spline, and runs out straight at its ends.
import vectors { Vec3 }
import ./closeness { Job }
import ./measure { rounding }

// In inches: x is along the boat, y is out from the centerline, and z is up from the base line.
pub type Point = Vec3<F64>

// `along` is how far along the batten the pin is. A pin with no `give` holds the batten exactly,
// and any other acts as a spring, which is weaker the more give it has.
pub data Pin { along: F64, point: Point, give: F64 = 0.0 }

// Returns the give of a pin that yields about as much as some length of batten does, held at one
// end. A beam's sag grows as the cube of its length.
pub fn give_over(length: F64) -> F64 { length.powi(3) }

// `bend` is the second derivative. `loose_pin` is the pin's own place, if the batten may stray from
// it.
data Knot { along: F64, point: Point, bend: Point, loose_pin: Point? }

// `knuckles` are the pins at which a mold at or near a plumb end may stop, as fractions of the way
// along the batten.
pub type Batten { knots: List<Knot>, pub readonly knuckles: List<F64> = [] }

// This is Reinsch's smoothing spline, which passes through every pin when none has any give.
pub fn Batten.new(pins: [Pin]) -> Batten {
  require pins.size >= 2, every i in 1..pins.size { pins[i - 1].along < pins[i].along }

  bends = solve_bends(pins)
  var knots = List<Knot>()
  for i, pin in pins {
    var force = Point.zero()
    for j in max(i - 1, 0)..min(i + 2, pins.size) { force += bends[j].scale(turn(pins, j, i)) }
    knots.push(Knot {
      along: pin.along,
      point: pin.point - force.scale(pin.give),
      bend: bends[i],
      loose_pin: if pin.give > 0.0 { pin.point } else { none },
    })
  }

  Batten { knots }
}

fn span(pins: [Pin], i: Int) -> F64 { pins[i + 1].along - pins[i].along }

// How much moving pin `moved` by an inch changes the angle between the chords that meet at
// `corner`.
fn turn(pins: [Pin], corner: Int, moved: Int) -> F64 {
  if corner == 0 or corner == pins.size - 1 { return 0.0 }
  before = 1.0 / span(pins, corner - 1)
  after = 1.0 / span(pins, corner)
  match moved - corner {
    -1 => before
    0 => -before - after
    1 => after
    else => 0.0
  }
}

// Finds the bend at each pin. The equations are symmetric, and each has five terms, so
// `bands[i][d]` holds the factor for pin i + d in pin i's equation.
fn solve_bends(pins: [Pin]) -> List<Point> {
  last = pins.size - 1
  var bands = List.filled(pins.size, [0.0, 0.0, 0.0]), bends = List.filled(pins.size, Point.zero())
  for i in 1..last {
    before = span(pins, i - 1)
    after = span(pins, i)
    bands[i] = [(before + after) / 3.0, after / 6.0, 0.0]
    for d in 0..min(3, last - i) {
      for k in i - 1..=i + 1 {
        bands[i][d] += turn(pins, i, k) * pins[k].give * turn(pins, i + d, k)
      }
    }

    bends[i] = (pins[i + 1].point - pins[i].point).scale(1.0 / after)
      - (pins[i].point - pins[i - 1].point).scale(1.0 / before)
  }

  for i in 1..last {
    for d in 1..min(3, last - i) {
      factor = bands[i][d] / bands[i][0]
      for e in d..3 { bands[i + d][e - d] -= factor * bands[i][e] }
      bends[i + d] -= bends[i].scale(factor)
    }
  }

  for i in reverse 1..last {
    for d in 1..min(3, last - i) { bends[i] -= bends[i + d].scale(bands[i][d]) }
    bends[i] = bends[i].scale(1.0 / bands[i][0])
  }

  bends
}

// Returns the point that's a `fraction` of the way from pin number `bay` to the next one.
pub fn Batten.between(self, bay: Int, fraction: F64) -> Point {
  (from, to) = (@knots[bay], @knots[bay + 1])
  if fraction == 1.0 { return to.point }  // The sum below could miss it by a rounding error.
  width = to.along - from.along
  sag = from.bend.scale(2.0 - fraction) + to.bend.scale(1.0 + fraction)
  point = from.point
    + (to.point - from.point).scale(fraction)
    - sag.scale(fraction * (1.0 - fraction) * width * width / 6.0)

  // It's plumb between two points at the same position, however it rakes beyond them.
  if from.point.x == to.point.x { Point { ..point, x: from.point.x } } else { point }
}

pub fn Batten.at(self, along: F64) -> Point {
  bay = @knots[1..@knots.size - 1].partition_point(knot => knot.along <= along)
  @between(bay, (along - @knots[bay].along) / (@knots[bay + 1].along - @knots[bay].along))
}

// Returns the point that's a `fraction` of the way from the first pin to the last.
pub fn Batten.part_way(self, fraction: F64) -> Point {
  @at(@knots[0].along * (1.0 - fraction) + @knots[@knots.size - 1].along * fraction)
}

// Returns points along the batten, near enough to join with straight lines.
pub fn Batten.trace(self) -> List<Point> {
  var points: List<Point> = [@knots[0].point]
  for bay in 0..@knots.size - 1 {
    for step in 1..=8 { points.push(@between(bay, F64(step) / 8.0)) }
  }

  points
}

// Points nearer than this, in inches, are the same point.
const same_point = 0.004

// The furthest that a close pin lets the batten stray, in inches. It's under an eighth.
const play = 0.115

// Springs a batten through points in order, however the curve turns.
//
// Two measurements can land almost on top of each other, as where a buttock crosses a waterline.
// Each was rounded, so a batten forced through both would swing out on either side. Such pins are
// given some play, and all others are met exactly.
pub fn spring_through(points: [Point]) -> Batten {
  require points.size >= 2

  var pins = spaced_pins(points)
  usual_span = pins[pins.size - 1].along / F64(pins.size - 1)
  for i in 1..pins.size - 1 {
    is_close = Job.springing_a_section.is_close(min(span(pins, i - 1), span(pins, i)), usual_span)

    // A fifth of a span's give holds the batten in place, without turning it. Rounding is no finer
    // on a narrow panel, so the give doesn't shrink below an inch's worth.
    if is_close { pins[i].give = give_over(max(usual_span / 5.0, 1.0)) }
  }

  loop {
    var batten = Batten(pins)
    var is_held = true
    for i, edit pin in pins {
      stray = batten.knots[i].point - pin.point
      if stray.length() > rounding {
        pin.give /= 2.0
        is_held = false
      } else if stray.length() > play {
        // A stiffer pin would make it swing, so it's moved at this one place, and keeps its bends.
        batten.knots[i].point = pin.point + stray.scale(play / stray.length())
      }
    }

    if is_held {
      batten.hold_knuckles(pins)
      return batten
    }
  }
}

// An end is nearly plumb where it rakes by less than this for each inch of its length.
const slight_rake = 0.125

// Where an end is nearly plumb or turns back, a little play fore and aft would move the bottom of a
// mold a long way. So the pins there have none.
fn Batten.hold_knuckles(edit self, pins: [Pin]) {
  for i in 1..pins.size - 1 {
    before = (pins[i].point.x - pins[i - 1].point.x) / span(pins, i - 1)
    after = (pins[i + 1].point.x - pins[i].point.x) / span(pins, i)
    if min(before, after) > slight_rake or max(before, after) < -slight_rake { continue }
    @knots[i].point.x = pins[i].point.x
    if before != 0.0 or after != 0.0 { @knuckles.push(pins[i].along / pins[pins.size - 1].along) }
  }
}

// Makes the batten cross a plane within its play of the pin that was measured in that plane, and
// says whether it had to move. `normal` is square to the plane, and an inch long.
//
// Where a waterline grazes a shallow bottom, a little play at a pin moves the crossing a long way,
// and the waterline's own curve would miss its entry. Stiffening that pin would make the batten
// swing, so it's pressed over at that one place, and keeps its bends.
pub fn Batten.press_to(edit self, pin: Point, normal: Point) -> Bool {
  at = @knots.find_where(
    knot => knot.loose_pin is some(loose) and (loose - pin).length() < same_point
  ) else return false
  along = @knots[at].along
  (from, to) = (@at(along - play), @at(along + play))
  (before, after) = ((from - pin).dot(normal), (to - pin).dot(normal))
  if before * after < 0.0 and (from.mix(to, before / (before - after)) - pin).length() <= play {
    return false
  }

  // It goes a hair past, or it might only touch the plane on its way to a chine at the same level.
  hair = (after - before).abs() / 4.0
  @knots[at].point = pin + normal.scale(if before + after < 0.0 { hair } else { -hair })
  @knots[at].loose_pin = none
  true
}

// Puts a pin at both ends and at each distinct point between, as far apart as the points are.
fn spaced_pins(points: [Point]) -> List<Pin> {
  end = points[points.size - 1]
  var pins: List<Pin> = [Pin { along: 0.0, point: points[0] }]
  for i in 1..points.size {
    before = pins[pins.size - 1]
    step = (points[i] - before.point).length()
    is_distinct = step >= same_point and (points[i] - end).length() >= same_point
    if is_distinct or i == points.size - 1 {
      pins.push(Pin { along: before.along + max(step, same_point), point: points[i] })
    }
  }

  pins
}
