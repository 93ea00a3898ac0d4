// The copy of a table that corrections are tried on.
part of fairness

// A copy of the table that trial corrections are made on, with the panels of each station, and the
// places where the lines meet the stem and the transom. It may leave out some of the stations, so
// `inner` has the positions of the whole table's second and second last.
type Draft {
  offsets: Table,
  edges: List<Line>,
  sections: List<List<List<Mark>>>,
  stem: Map<Line, Point>,
  transom: Map<Line, Point>,
  inner: (F64, F64),
}

fn Draft.new(whole: Table, stations: [Size]) -> Draft {
  offsets = whole.with_stations(stations)
  (second, second_last) = (whole.stations[1], whole.stations[whole.stations.size - 2])
  inner = (second.position.in_inches(), second_last.position.in_inches())
  edges = section.edges(offsets)
  sections =
    List.filled_by(offsets.stations.size, station => section.panels(offsets, edges, station))
  stem = section.places(offsets, edges, 0)
  transom = section.places(offsets, edges, offsets.stations.size - 1)
  Draft { offsets, edges, sections, stem, transom, inner }
}

// Returns the value that was there. Putting that back doesn't restore a spelling in millimeters, so
// entries are quoted from the builder's table, and never from a draft.
fn Draft.put(edit self, address: Address, value: Measure) -> Measure {
  Address { row, station } = address
  edit entry = @offsets.rows[row].cells[station] else panic("only entries are corrected")
  before = entry.set(value)
  @sections[station] = section.panels(@offsets, @edges, station)
  if station == 0 {
    @stem = section.places(@offsets, @edges, station)
  } else if @offsets.is_end(station) {
    @transom = section.places(@offsets, @edges, station)
  }

  before
}

fn Draft.inches(self, row: Size, station: Size) -> F64 {
  entry = @offsets.rows[row].cells[station] else panic("a blank is never judged")
  entry.in_inches()
}

// Says whether a row has an edge's heights or half-breadths.
fn Draft.is_edge(self, row: Size) -> Bool {
  @offsets.rows[row].line is :edge(_) and @offsets.rows[row].block is not :ends
}

// How far along the boat a line's entry is. That's the station's position, unless the end is raked.
fn Draft.position(self, line: Line, station: Size) -> F64 {
  usual = @offsets.stations[station].position.in_inches()
  if not @offsets.is_end(station) { return usual }
  place = if station == 0 { @stem.get(line) } else { @transom.get(line) }
  raked = (place else panic("an entry has a place")).x

  // A misprint can swing the stem past the next station, which would put the entries out of order.
  if @is_in_end_bay(station, raked) { raked } else { usual }
}

// A table can't be read if a line ends at or beyond the next station.
fn Draft.is_in_end_bay(self, station: Size, end: F64) -> Bool {
  if station == 0 { end < @inner.0 } else { end > @inner.1 }
}

// The entries that share a batten with this one, including itself.
fn Draft.neighbors(self, address: Address) -> List<Address> {
  var found = List<Address>()
  for row in 0..@offsets.rows.size { found.push(Address { ..address, row }) }
  for station in 0..@offsets.stations.size {
    if station != address.station { found.push(Address { ..address, station }) }
  }

  found
}
