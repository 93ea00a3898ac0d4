fn sampled(xs: [F64], f: fn(F64) -> F64) -> List<Spot> { xs.map(x => vec2(x, f(x))) }

test "a gentle curve is forecast closely" {
  samples = sampled([0.0, 18.0, 36.0, 72.0, 90.0, 108.0], x => 30.0 * (x / 60.0).sin())
  found = along(samples, 54.0) else panic("there are enough samples")
  expect (found.value - 30.0 * (0.9).sin()).abs() < 0.05
  expect found.margin < 0.5
}

test "the margin allows for a keel that sweeps up at the stem" {
  keel = sampled([0.0, 36.0, 54.0, 72.0, 90.0], x => if x == 0.0 { 12.0 } else { 0.0 })
  expect along(keel, 18.0) is some(found) and found.value.abs() < found.margin
}

expect along([vec2(0.0, 0.0), vec2(2.0, 2.0)], 1.0) is none

test "a bump in a parabola is blamed on its own pin, however the pins are spaced" {
  var samples = sampled([12.0, 21.0, 42.0, 63.0, 84.0, 100.0], x => x * x / 400.0)
  bumped = each(0..samples.size)
  expect blame(samples, bumped) < 1e-9
  samples[bumped].y += each(-1.0, 0.25)
  expect List.filled_by(samples.size, pin => blame(samples, pin)).find_max_by(share => share)
    == bumped
}

const level = Track { origin: vec2(0.0, -12.0), direction: vec2(1.0, 0.0) }

test "a curve that turns a corner is forecast where a track crosses it" {
  bilge = [0.0, 15.0, 30.0, 42.0, 64.0, 75.0, 90.0].map(
    degrees => vec2(degrees.to_radians().sin(), -degrees.to_radians().cos()).scale(20.0)
  )
  found = across(bilge, level, 99.0) else panic("it crosses")
  expect (found.value - 16.0).abs() < 0.05
  expect found.margin < 0.5
  expect across(bilge[..4], level, 16.0) is none
}

test "the surer of two forecasts counts for more, unless they contradict each other" {
  sure = Forecast { value: 10.0, margin: 0.25 }
  expect sure.joined(Forecast { value: 11.0, margin: 2.0 }) is some(both)
    and 10.0 < both.value < 10.05
  expect sure.joined(Forecast { value: 11.0, margin: 0.5 }) is none
}

test "a forecast favors a value only if it's well over halfway there" {
  expect Forecast { value: 10.9, margin: 5.0 }.favors(11.0, 10.0)
  expect not Forecast { value: 10.6, margin: 5.0 }.favors(11.0, 10.0)
}
