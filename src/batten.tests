import math { pi }
import vectors { vec3 }

fn is_at(point: Point, y: F64, z: F64, tolerance: F64) -> Bool {
  (point.y - y).hypot(point.z - z) <= tolerance
}

fn graph(heights: [F64]) -> Batten {
  Batten(List.filled_by(heights.size, i => Pin {
    along: F64(i),
    point: vec3(F64(i), 0.0, heights[i]),
  }))
}

test "bends like a beam that's loaded in the middle" {
  // Beam tables give (3x - x^3) / 2 for the deflection.
  expect graph([0.0, 1.0, 0.0]).at(0.5).z == 0.6875
  expect graph([0.0, 1.0]).at(0.25).z == 0.25
}

type Steps = List<(u8, i8)> where 2 <= it.size <= 12

test "meets every pin, with no kink or jump in its curvature" (steps: Steps, has_give: Bool) {
  var pins = List<Pin>(), along = 0.0
  for (width, height) in steps {
    along += 1.0 + F64(width) / 16.0
    pins.push(Pin {
      along,
      point: vec3(along, 0.0, F64(height)),
      give: if has_give { 2.0 } else { 0.0 },
    })
  }

  batten = Batten(pins)
  for pin in pins { expect has_give or batten.at(pin.along) == pin.point }
  for pin in pins[1..pins.size - 1] {
    [far_left, left, here, right, far_right] = [-2e-4, -1e-4, 0.0, 1e-4, 2e-4].map(
      step => batten.at(pin.along + step).z
    ) else panic("there are five")
    expect ((right - here) - (here - left)).abs() / 1e-4 < 0.5
    expect ((far_right - 2.0 * right) - (far_left - 2.0 * left)).abs() / 1e-8 < 2.0
  }
}

test "follows a quarter circle" {
  arc = List.filled_by(
    9,
    i => vec3(0.0, 10.0 * (F64(i) * pi / 16.0).cos(), 10.0 * (F64(i) * pi / 16.0).sin()),
  )
  batten = spring_through(arc)
  for step in 0..=40 {
    expect (batten.part_way(F64(step) / 40.0).length() - 10.0).abs() < 0.025
  }
}

fn side(offsets: [(F64, F64)]) -> Batten {
  spring_through(offsets.map(((y, z)) => vec3(0.0, y, z)))
}

test "a batten isn't thrown out by two close points that differ by an eighth" {
  batten = side([(0.0, 0.0), (0.0, 5.0), (0.0, 10.0), (0.125, 10.125), (0.0, 15.0), (0.0, 20.0)])
  for step in 0..=100 { expect batten.part_way(F64(step) / 100.0).y.abs() < 0.125 }
}

test "a batten isn't thrown out by a point that's an eighth from its end, and square to the rest" {
  batten = side([(0.0, 5.0), (15.0, 5.0), (30.0, 5.0), (30.0, 5.125)])
  for step in 0..=100 {
    expect (batten.part_way(F64(step) / 100.0).z - 5.0).abs() < 0.13
  }
}

test "a close point that's really out of line is still met" {
  batten = side([(0.0, 0.0), (0.0, 10.0), (1.0, 10.0), (0.0, 20.0)])
  expect List
    .filled_by(2001, step => batten.part_way(F64(step) / 2000.0))
    .any(point => is_at(point, 1.0, 10.0, 0.125))
}

test "pressing a batten to a waterline that it grazes moves the crossing, and doesn't make it swing" {
  // The last point is a chine, which was rounded to the height of the waterline.
  loose = side([(0.0, 2.0), (7.0, 3.25), (14.0, 4.5), (21.5, 6.0), (22.0, 6.0)])
  var pressed = copy loose
  expect pressed.press_to(vec3(0.0, 21.5, 6.0), vec3(0.0, 0.0, 1.0))

  steps = List.filled_by(1001, step => F64(step) / 1000.0)
  [before, after] = [loose, pressed].map(
    batten => steps.map(step => batten.part_way(step)).first_where(point => point.z >= 6.0)
  ) else panic("there are two")
  expect before is some(far) and not is_at(far, 21.5, 6.0, 0.25)
  expect after is some(near) and is_at(near, 21.5, 6.0, 0.1)
  expect steps.all(step => (pressed.part_way(step) - loose.part_way(step)).length() < 0.125)
}

test "repeated points count once" {
  expect is_at(side([(1.0, 2.0), (1.0, 2.0), (1.0, 2.0)]).part_way(0.5), 1.0, 2.0, 0.0)
  expect is_at(side([(0.0, 0.0), (0.0, 0.0), (4.0, 2.0), (4.0, 2.0)]).part_way(0.5), 2.0, 1.0, 1e-9)
}
