// Finds the bumps, which can't be put down to one entry and one value, and so get no suggestion.
part of fairness

// In an edge, `stations` has two neighbors, either of which could be the misprint. It has just one
// if the entries beside that are suspects already, and in any other line.
pub data Bump { row: Size, stations: List<Size> }

fn Bump.addresses(self) -> List<Address> {
  @stations.map(station => Address { row: @row, station })
}

// Returns the bumps in the order of the file. The suspects have to be put right in the draft.
fn Draft.bumps(self, suspects: [Suspect], unclear: [Address]) -> List<Bump> {
  var found = List<Bump>()
  for row in 0..@offsets.rows.size {
    wrong = unclear.filter(address => address.row == row).map(address => address.station).sorted()
    if @is_edge(row) {
      named = suspects.filter(suspect => suspect.row == row).map(suspect => suspect.station)
      found.append(@bumps_in(row, named, wrong))
    } else {
      found.append(wrong.map(station => Bump { row, stations: [station] }))
    }
  }

  found
}

// The `named` stations are suspects already, and the `wrong` ones are known to be in a bump.
fn Draft.bumps_in(self, row: Size, named: [Size], wrong: [Size]) -> List<Bump> {
  samples = @samples(row, 0, @offsets.stations.size - 1, none)
  free =
    List.filled_by(samples.size, station => Size(station)).filter(station => not named.has(station))
  unfair = free.filter(station => @is_unfair(row, station))

  // One misprint puts the entries around it off their battens too, so the likeliest goes first.
  var found = List<Bump>()
  for station in wrong + unfair.sorted_by(each_station => -forecast.blame(samples, each_station)) {
    beside = free.filter(other => (other - station).abs() == 1)
    var stations: List<Size> = [station]
    if beside.max_by(other => forecast.blame(samples, other)) is some(other) {
      if @sweeps_up(row, other) { continue }
      stations = [min(station, other), max(station, other)]
    }

    is_known = found.any(bump => bump.stations.any(taken => stations.has(taken)))
    if not is_known { found.push(Bump { row, stations }) }
  }

  found.sorted_by(bump => bump.stations[0])
}

// Says whether an edge's entry is off its batten, in a way that a boat wouldn't really be.
fn Draft.is_unfair(self, row: Size, station: Size) -> Bool {
  if @offsets.is_end(station) {
    @is_off_line(row, station)
      and not @carries_on(row, station)
      and not @sweeps_up(row, station)
      and not @rounds_in(row, station)
  } else {
    @is_off_line(row, station) or @is_hump(row, station)
  }
}

// A keel's sweep widens the margins of several entries, enough to hide a hump among them. So an
// entry that stands above the line between its neighbors is judged again without the sweep.
fn Draft.is_hump(self, row: Size, station: Size) -> Bool {
  var first = 0, last = @offsets.stations.size - 1
  if @is_lowest(row, first) and @inches(row, first) > @inches(row, first + 1) { first += 1 }
  if @is_lowest(row, last) and @inches(row, last) > @inches(row, last - 1) { last -= 1 }
  if not first < station < last { return false }

  around = @samples(row, station - 1, station + 1, none)
  fair = forecast.along(@samples(row, first, last, station), around[1].x) else return false
  (around[2] - around[0]).cross(around[1] - around[0]) > 0.0 and is_off(around[1].y, fair)
}

// Words a bump, as in "height of keel has a bump at station 1 or 2".
pub fn Bump.describe(self, offsets: Table) -> Text {
  row = offsets.rows[@row]
  names = @stations.map(station => offsets.stations[station].name).join(" or ")
  "{row.block.noun} of {row.label} has a bump at station {names}"
}
