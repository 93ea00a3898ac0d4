// Finds the bumps, which can't be put down to one entry and one value, and so get no suggestion.
part of fairness

// In an edge, `stations` has two neighbors, either of which could be the misprint. It has just one
// if the entries beside that are suspects already, and in any other line.
pub data Bump { row: Size, stations: List<Size> }

fn Bump.addresses(self) -> List<Address> {
  @stations.map(station => Address { row: @row, station })
}

fn Bump.sites(self) -> List<Site> { @addresses().map(address => Site.entry(address)) }

// Returns the bumps in the order of the file. The suspects have to be put right in the draft.
fn Draft.bumps(self, verdicts: Verdicts) -> List<Bump> {
  suspects = verdicts.suspects.map(trial => trial.address)
  var found = List<Bump>()
  for row in 0..@offsets.rows.size {
    unclear = stations_in(row, verdicts.unclear)
    if @is_edge(row) {
      found.append(@edge_bumps(row, stations_in(row, suspects), unclear))
    } else {
      found.append(unclear.map(station => Bump { row, stations: [station] }))
    }
  }

  found
}

fn stations_in(row: Size, addresses: [Address]) -> List<Size> {
  addresses.filter(address => address.row == row).map(address => address.station).sorted()
}

// The `suspected` stations can't be in a bump, and the `unclear` ones are known to be.
fn Draft.edge_bumps(self, row: Size, suspected: [Size], unclear: [Size]) -> List<Bump> {
  samples = @samples(row, 0, @offsets.stations.size - 1)
  free = List
    .filled_by(samples.size, station => Size(station))
    .filter(station => not suspected.has(station))
  unfair = free.filter(station => @is_unfair(row, station))

  // One misprint puts the entries around it off their battens too, so the likeliest goes first.
  var found = List<Bump>()
  for station in unclear
      + unfair.sorted_by(each_station => -forecast.blame(samples, each_station)) {
    beside = free.filter(other => (other - station).abs() == 1)
    var stations: List<Size> = [station]
    if beside.max_by(other => forecast.blame(samples, other)) is some(other) {
      if @sweeps_up(row, other) { continue }
      stations = [min(station, other), max(station, other)]
    }

    is_known = found.any(bump => bump.stations.any(taken => stations.has(taken)))
    if not is_known { found.push(Bump { row, stations }) }
  }

  found.sorted_by(bump => bump.stations[0])
}

// Says whether an edge's entry is off its batten, in a way that a boat wouldn't really be.
fn Draft.is_unfair(self, row: Size, station: Size) -> Bool {
  if @offsets.is_end(station) {
    @is_unfair_end(row, station)
  } else {
    @is_off_line(row, station) or @is_hump(row, station)
  }
}

// A keel's sweep widens the margins of several entries, enough to hide a hump among them. So an
// entry that stands above the line between its neighbors is judged again without the sweep.
fn Draft.is_hump(self, row: Size, station: Size) -> Bool {
  (first, last) = @between_sweeps(row)
  if not first < station < last { return false }

  around = @samples(row, station - 1, station + 1)
  fair = forecast.along(@samples_to_judge(row, station, first, last), around[1].x) else return false
  (around[2] - around[0]).cross(around[1] - around[0]) > 0.0 and is_off(around[1].y, fair)
}

// Words a bump, as in "height of keel has a bump at station 1 or 2".
pub fn Bump.describe(self, offsets: Table) -> Text {
  row = offsets.rows[@row]
  names = @stations.map(station => offsets.stations[station].name).join(" or ")
  "{row.block.noun} of {row.label} has a bump at station {names}"
}
