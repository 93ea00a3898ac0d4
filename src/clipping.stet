// Cuts a line where it passes into or out of a rectangle.
import ./picture { Bounds, Place }

// The rectangle's own border counts as within it.
pub fn within(line: [Place], bounds: Bounds) -> List<List<Place>> {
  split(line, bounds).filter(stretch => stretch.is_within).map(stretch => stretch.points)
}

pub fn beyond(line: [Place], bounds: Bounds) -> List<List<Place>> {
  split(line, bounds).filter(stretch => not stretch.is_within).map(stretch => stretch.points)
}

pub fn meets(line: [Place], bounds: Bounds) -> Bool {
  for i in 1..line.size {
    if passage(line[i - 1], line[i], bounds) is not none { return true }
  }

  false
}

pub fn length(line: [Place]) -> F64 {
  var total = 0.0
  for i in 1..line.size { total += (line[i] - line[i - 1]).length() }
  total
}

data Stretch { is_within: Bool, points: List<Place> }

fn split(line: [Place], bounds: Bounds) -> List<Stretch> {
  var stretches = List<Stretch>()
  for i in 1..line.size {
    (from, to) = (line[i - 1], line[i])
    if passage(from, to, bounds) is some((start, end)) {
      (way_in, way_out) = (from.mix(to, start), from.mix(to, end))
      if start > 0.0 { carry_on(edit stretches, false, from, way_in) }
      carry_on(edit stretches, true, way_in, way_out)
      if end < 1.0 { carry_on(edit stretches, false, way_out, to) }
    } else {
      carry_on(edit stretches, false, from, to)
    }
  }

  stretches
}

fn carry_on(edit stretches: List<Stretch>, is_within: Bool, from: Place, to: Place) {
  if stretches.last()?.is_within != is_within {
    stretches.push(Stretch { is_within, points: [from] })
  }

  stretches[stretches.size - 1].points.push(to)
}

// Returns how far along a straight line goes into a rectangle and comes out, each from 0 to 1.
fn passage(from: Place, to: Place, bounds: Bounds) -> (F64, F64)? {
  var start = 0.0, end = 1.0
  for axis in 0..2 {
    step = (to - from).component(axis)
    (low, high) = ((bounds.low - from).component(axis), (bounds.high - from).component(axis))
    if step == 0.0 {
      if low > 0.0 or high < 0.0 { return none }
    } else {
      start = max(start, min(low / step, high / step))
      end = min(end, max(low / step, high / step))
    }
  }

  if start <= end { (start, end) } else { none }
}
