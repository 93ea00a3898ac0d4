// Finds the columns that are close for lofting, such as a bulkhead beside a station or the foot of
// a stem, and those that differ by too much to be lofted at all.
import ./batten { Point }
import ./closeness { Bay, Job }
import ./measure { rounding }
import ./offsets { Line, Table }
import ./section { Mark, from_end }

// A raked stem or transom is taken where it's nearest to the next station.
pub fn bays_of(offsets: Table, edge_lines: [Line]) -> List<Bay> {
  var places = offsets.stations.map(station => station.position.in_inches())
  last = places.size - 1
  [stem, transom] = [0, last].map(
    end => section.places(offsets, edge_lines, end).values().map(point => point.x).sorted_by(x => x)
  ) else panic("there are two")
  places[0] = stem[stem.size - 1]
  places[last] = transom[0]
  Job.lofting.bays(places)
}

// Two close columns that differ by more than a fair curve could, and the line that shows it.
pub data Jog { from: Text, to: Text, line: Text }

pub Jog is Shown {
  fn text(self) -> Text {
    "station {@from} is too close to station {@to} for {@line} to run fair between them"
  }
}

// Finds the first place where the hull steps too far between close columns. It goes by their
// sections, since a line that grazes the hull may move a long way while the planking hardly does.
pub fn first_jog(offsets: Table, edge_lines: [Line]) -> Jog? {
  bays = bays_of(offsets, edge_lines)
  if bays.all(bay => bay is :ordinary) { return none }
  sections = List.filled_by(
    offsets.stations.size,
    station => section.battens(offsets, edge_lines, station).map(curve => curve.trace()),
  )

  for bay in 0..bays.size {
    if bays[bay] is :ordinary { continue }
    columns = [bay, bay + 1].map(station => section.panels(offsets, edge_lines, station))
    for panel, lower_edge in edge_lines[..edge_lines.size - 1] {
      for mark in columns.flat_map(panels => panels[panel]) {
        // A stem has no width, so a step is measured from an end, and never to it.
        start = point_for(mark, lower_edge, sections[if bay == 0 { 0 } else { bay + 1 }][panel])
        moved = Mark { ..mark, spot: from_end(start) }
        if is_jog(bays, bay, station => point_for(moved, lower_edge, sections[station][panel])) {
          (from, to) = (offsets.stations[bay].name, offsets.stations[bay + 1].name)
          return Jog { from, to, line: offsets.label(mark.line) }
        }
      }
    }
  }

  none
}

// Between close columns the hull may step by their rounding, and may slope this much more steeply
// than it does in the bays beside them.
const steepening = 0.25

// `point_at` follows one part of the hull from station to station.
fn is_jog(bays: [Bay], bay: Size, point_at: fn(Size) -> Point) -> Bool {
  :close(usual) = bays[bay] else return false
  step = point_at(bay + 1) - point_at(bay)

  // Higher up a raked end, the columns are no longer close.
  if not Job.lofting.is_close(step.x, usual) { return false }

  ahead = bays[..bay].find_last_where(other => other is :ordinary)
  astern = bays[bay..].find_where(other => other is :ordinary).map(count => bay + count)
  var slope = 0.0
  for beside in [ahead, astern].filter_map(other => other) {
    run = point_at(beside + 1) - point_at(beside)
    slope = max(slope, from_end(run).length() / run.x)
  }

  from_end(step).length() > rounding + step.x.abs() * (slope + steepening)
}

// Returns the point of a panel's curve that answers to a mark at any station. That's the same edge,
// or else the nearest point as it's seen from the end of the boat.
fn point_for(mark: Mark, lower_edge: Line, curve: [Point]) -> Point {
  if mark.line == lower_edge { return curve[0] }
  if mark.line is :edge(_) { return curve[curve.size - 1] }

  var nearest = curve[0]
  for i in 1..curve.size {
    (from, to) = (from_end(curve[i - 1]), from_end(curve[i]))
    if (to - from).length_squared() == 0.0 { continue }
    point = curve[i - 1].mix(curve[i], section.nearest_share(from, to, mark.spot))
    (gap, least) = (from_end(point) - mark.spot, from_end(nearest) - mark.spot)
    if gap.length_squared() < least.length_squared() { nearest = point }
  }

  nearest
}
