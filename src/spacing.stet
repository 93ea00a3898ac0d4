// Most designers space their stations evenly, which gives away a misprint in one position.
import ./measure { Measure }
import ./offsets { Table }

// How far a bay can be from the average and still be even, in inches.
const slack = 0.125

// Returns the inner station that alone breaks an even spacing, and the place midway between its
// neighbors, to the nearest eighth.
pub fn stray(offsets: Table) -> (Size, Measure)? {
  places = offsets.stations.map(station => station.position.in_inches())
  last = places.size - 1
  usual = (places[last] - places[0]) / F64(last)
  uneven = List
    .filled_by(last, bay => bay)
    .filter(bay => (places[bay + 1] - places[bay] - usual).abs() > slack)
  if uneven.is_empty() { return none }

  [station] = List
      .filled_by(last - 1, i => i + 1)
      .filter(
        inner => uneven.all(bay => bay == inner - 1 or bay == inner)
          and ((places[inner + 1] - places[inner - 1]) / 2.0 - usual).abs() <= slack
      )
    else return none

  midway = try measure.nearest((places[station - 1] + places[station + 1]) / 2.0)
  if passes_an_end(offsets, station, midway.in_inches()) { none } else { (station, midway) }
}

// A table can't be read if a station is moved to where a line begins or finishes, or beyond.
fn passes_an_end(offsets: Table, station: Size, place: F64) -> Bool {
  offsets.rows.filter(row => row.block is :ends).any(row => {
    (start, finish) = (row.cells[station - 1], row.cells[station + 1])
    (start is some(first) and first.in_inches() >= place)
      or (finish is some(last) and last.in_inches() <= place)
  })
}
