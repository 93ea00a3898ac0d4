// Pulls one pin from a batten, and says where the batten would lie without it.
//
// Only the nearest pins are asked, so that a tight turn or a second misprint further along doesn't
// sway the answer. The batten is then tried one pin further each way, and the more those answers
// differ, the less any of them is trusted.
import vectors { vec2 }
import ./closeness { Job }
import ./section { Spot, Track }

// A fair measurement is within `margin` of `value`. Both are in inches.
pub data Forecast { value: F64, margin: F64 }

// These were tuned on made-up hulls, to leave fair tables alone and still notice small misprints.
const rounding_margin = 0.07
const spread_margin = 1.3
const sag_margin = 0.18
const bulge_margin = 0.15
const gap_margin = 0.01

// `samples` are the other pins, in strict order of x. It takes three to say anything.
pub fn along(samples: [Spot], x: F64) -> Forecast? {
  if samples.size < 3 { return none }
  gap = samples.partition_point(sample => sample.x < x)
  count = min(4, samples.size - 1)
  first = (gap - count / 2).clamp(0, samples.size - count)
  nearest = samples[first..first + count]
  value = curve_through(nearest, x)

  var spread = 0.0
  for shifted in max(first - 1, 0)..=min(first + 1, samples.size - count) {
    spread = max(spread, (curve_through(samples[shifted..shifted + count], x) - value).abs())
  }

  var leverage = 1.0
  for pin in 0..count { leverage += weight(nearest, pin, x).abs() }

  chord = (gap - 1).clamp(0, samples.size - 2)
  sag = (curve_through(samples[chord..chord + 2], x) - value).abs()
  Forecast { value, margin: rounding_margin * leverage + spread_margin * spread + sag_margin * sag }
}

// Lagrange's polynomial.
pub fn curve_through(samples: [Spot], x: F64) -> F64 {
  var total = 0.0
  for pin, sample in samples { total += sample.y * weight(samples, pin, x) }
  total
}

// How far the curve moves at x for each inch that one pin moves.
fn weight(samples: [Spot], pin: Size, x: F64) -> F64 {
  var product = 1.0
  for other, sample in samples {
    if other != pin { product *= (x - sample.x) / (samples[pin].x - sample.x) }
  }

  product
}

// One bump makes several pins look wrong. This says how much of a line's unfairness would go if
// just this pin were moved to its best place. It's a least-squares fit to each run of four pins.
pub fn blame(samples: [Spot], pin: Size) -> F64 {
  require samples.size >= 4

  var pull = 0.0, stiffness = 0.0
  for first in max(pin - 3, 0)..=min(pin, samples.size - 4) {
    run = samples[first..first + 4]
    weights = kink_weights(run)
    var kink = 0.0
    for i, sample in run { kink += weights[i] * sample.y }
    pull += kink * weights[pin - first]
    stiffness += weights[pin - first].powi(2)
  }

  pull * pull / stiffness
}

// Weighs four pins so that any parabola adds up to nothing. The weights' squares add up to 1.
fn kink_weights(run: [Spot]) -> List<F64> {
  var weights = List.filled(run.size, 1.0)
  for pin, edit factor in weights {
    for other, sample in run {
      if other != pin { factor /= run[pin].x - sample.x }
    }
  }

  size = weights.map(factor => factor * factor).sum().sqrt()
  weights.map(factor => factor / size)
}

// Says how far along a track the curve through `spots` crosses it. The curve may turn any way. If
// it crosses more than once, this takes the crossing that's nearest to `near`.
pub fn across(spots: [Spot], track: Track, near: F64) -> Forecast? {
  gaps = List
    .filled_by(spots.size - 1, gap => gap)
    .filter(gap => (track.offset(spots[gap]) > 0.0) != (track.offset(spots[gap + 1]) > 0.0))
  gap = try gaps.min_by(
    each_gap => (spots[each_gap].mix(spots[each_gap + 1], 0.5) - track.at(near)).length()
  )
  chord = Track { origin: spots[gap], direction: try (spots[gap + 1] - spots[gap]).normalize() }
  width = (spots[gap + 1] - spots[gap]).length()
  samples = unroll(spots[..gap + 1].reversed(), chord, 0.0, -1.0, width).reversed()
    + unroll(spots[gap + 1..], chord, width, 1.0, width)
  if samples.size < 3 { return none }

  starts_left = track.offset(spots[gap]) > 0.0
  var low = 0.0, high = width
  for _ in 0..16 {
    middle = (low + high) / 2.0
    if (track.offset(beside(chord, samples, middle)) > 0.0) == starts_left {
      low = middle
    } else {
      high = middle
    }
  }

  // A track that meets the curve at a glancing angle turns a small doubt into a large one.
  crossing = beside(chord, samples, low)
  tangent = try (beside(chord, samples, low + width / 100.0) - crossing).normalize()
  steepness =
    min(track.direction.cross(tangent).abs(), track.direction.cross(chord.direction).abs())
  if steepness < 0.05 { return none }

  // A section turns much faster than a fore-and-aft line, and a wide gap can hide a whole bilge.
  bulge = try along(samples, low)
  margin = bulge.margin + bulge_margin * bulge.value.abs() + gap_margin * width
  Forecast { value: (crossing - track.origin).dot(track.direction), margin: margin / steepness }
}

// Straightens out the first few spots on one side of a gap. Each becomes its distance around the
// curve and its distance from the chord. Spots that are close to the one before, or within an
// inch of it, are left out, since their rounding would tilt the curve.
fn unroll(spots: [Spot], chord: Track, start: F64, sense: F64, width: F64) -> List<Spot> {
  var samples: List<Spot> = [vec2(start, 0.0)], last = spots[0], girth = start
  for spot in spots[1..] {
    step = (spot - last).length()
    if Job.forecasting_a_section.is_close(step, width) or step < 1.0 { continue }
    girth += sense * step
    samples.push(vec2(girth, chord.offset(spot)))
    last = spot
    if samples.size == 4 { break }
  }

  samples
}

fn beside(chord: Track, samples: [Spot], distance: F64) -> Spot {
  bulge = along(samples, distance) else panic("there are enough samples")
  chord.at(distance) + vec2(-chord.direction.y, chord.direction.x).scale(bulge.value)
}

// Weighs two forecasts of one entry, or returns none if they contradict each other.
pub fn Forecast.joined(self, other: Forecast) -> Forecast? {
  if (@value - other.value).abs() > @margin + other.margin { return none }
  (trust, other_trust) = (@margin.powi(-2), other.margin.powi(-2))
  Forecast {
    value: (@value * trust + other.value * other_trust) / (trust + other_trust),
    margin: 1.0 / (trust + other_trust).sqrt(),
  }
}

// Says whether `value` is a clearly better fit than `rival`.
pub fn Forecast.favors(self, value: F64, rival: F64) -> Bool {
  2.0 * (@value - value).abs() < (@value - rival).abs()
}
