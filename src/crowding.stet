// Columns that are close together, such as a bulkhead beside a station, or the foot of a stem.
//
// Their entries differ by little more than rounding, so they say nothing of which way a line runs.
// A batten that's forced through both would take its slope from that rounding, and swing wide.
import ./offsets { Line, Table }
import ./section

// Columns are close within this share of the usual bay.
const closeness = 0.25

// For each bay whose columns are close, returns the length of the usual bay there. A raked stem or
// transom is taken where it's nearest to the next station.
pub fn close_bays(offsets: Table, edge_lines: [Line]) -> List<F64?> {
  var places = offsets.stations.map(station => station.position.in_inches())
  last = places.size - 1
  [stem, transom] = [0, last].map(
    end => section.places(offsets, edge_lines, end).values().map(point => point.x).sorted_by(x => x)
  ) else panic("there are two")
  places[0] = stem[stem.size - 1]
  places[last] = transom[0]
  close_among(places)
}

// The usual bay is the one beside the columns, or the average if that's shorter. So neither
// stations that draw together by degrees are close, nor those beside one very long bay.
fn close_among(places: [F64]) -> List<F64?> {
  bays = places.size - 1
  average = (places[bays] - places[0]) / F64(bays)
  var found = List.filled(bays, 0.0)
  for beside in 0..bays {
    usual = min(places[beside + 1] - places[beside], average)
    for bay in reverse 0..beside {
      if places[beside] - places[bay] >= closeness * usual { break }
      found[bay] = max(found[bay], usual)
    }

    for bay in beside + 1..bays {
      if places[bay + 1] - places[beside + 1] >= closeness * usual { break }
      found[bay] = max(found[bay], usual)
    }
  }

  found.map(usual => if usual > 0.0 { some(usual) } else { none })
}
