import vectors { vec2, vec3 }
import ./designs { distance }

const square = Bounds { low: vec2(2.0, 2.0), high: vec2(6.0, 6.0) }

test "a line that cuts a corner is found, though both its ends are outside" {
  line = [vec2(0.0, 3.0), vec2(4.0, 7.0)]
  expect within(line, square) == [[vec2(2.0, 5.0), vec2(3.0, 6.0)]]
  expect beyond(line, square) == [[line[0], vec2(2.0, 5.0)], [vec2(3.0, 6.0), line[1]]]
}

// How far a place is outside the square. It's negative inside.
fn excess(place: Place) -> F64 { (place - vec2(4.0, 4.0)).max_abs_component() - 2.0 }

test "any line is parted at the border, and none of it is lost or moved" (corners: List<(u8, u8)>) {
  line = corners.map(((x, y)) => vec2(F64(x % 9), F64(y % 9)))
  whole = line.map(place => vec3(place.x, place.y, 0.0))
  var total = 0.0
  for (parts, sign) in [(within(line, square), -1.0), (beyond(line, square), 1.0)] {
    for part in parts {
      total += length(part)
      for i in 1..part.size {
        for tenth in 0..=10 {
          place = part[i - 1].mix(part[i], F64(tenth) / 10.0)
          expect sign * excess(place) > -1e-9
          expect distance(vec3(place.x, place.y, 0.0), whole) < 1e-9
        }
      }
    }
  }

  expect meets(line, square) != within(line, square).is_empty()
  expect (total - length(line)).abs() < 1e-9
}
