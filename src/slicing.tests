import vectors { vec2, vec3 }
import ./designs { distance }
import ./reading
import ./samples

fn waterline(height: F64) -> Track {
  Track { origin: vec2(0.0, height), direction: vec2(1.0, 0.0) }
}

fn buttock(out: F64) -> Track { Track { origin: vec2(out, 0.0), direction: vec2(0.0, 1.0) } }

test "a waterline runs in one piece from the stem to the transom, through its offsets" {
  [curve] =
    slice(Hull(reading.read(samples.fair_heron())), waterline(12.0)) else panic("it's in pieces")
  expect curve.all(point => (point.z - 12.0).abs() < 1e-9)
  for (x, y) in [(4.5, 0.5), (21.0, 7.875), (63.0, 23.125), (126.0, 23.75), (165.125, 6.0)] {
    expect distance(vec3(x, y, 12.0), curve) < 0.0625
  }
}

test "a waterline above the lowest of the sheer comes in two pieces" {
  expect slice(Hull(reading.read(samples.skiff())), waterline(19.0)).size == 2
}

test "a plane that misses the hull gives nothing" {
  expect slice(Hull(reading.read(samples.skiff())), each(waterline(40.0), buttock(30.0))).is_empty()
}

test "a buttock through the belly of a tumblehome side is a loop" {
  barrel = reading.read("""
    station a b c
    position 0-0-0 4-0-0 8-0-0
    heights
    sheer 2-0-0 2-0-0 2-0-0
    keel  0-0-0 0-0-0 0-0-0
    half-breadths
    sheer           0-0-0 1-0-0 0-0-0
    waterline 1-0-0 0-0-0 1-4-0 0-0-0
    keel            0-0-0 0-0-0 0-0-0
    """)

  [ring] = slice(Hull(barrel), buttock(15.0)) else panic("it's in pieces")
  expect ring.first() == ring.last()
  expect distance(vec3(48.0, 15.0, 12.0), ring) < 3.0
}
