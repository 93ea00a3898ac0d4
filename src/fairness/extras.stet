// Checks a table that has an extra station beside another, as for a bulkhead.
//
// A batten can't judge anything from two pins that are close together. So the main stations are
// judged as if the extra ones weren't there, and then each of those takes a turn among them.
part of fairness

// Returns the stations that are left when one of each close pair is set aside as an extra. The
// first and last always stay, and otherwise the one that leaves the bays more even.
pub fn main_stations(offsets: Table) -> List<Size> {
  var kept: List<Size> = List.filled_by(offsets.stations.size, station => station)
  loop {
    places = kept.map(station => offsets.stations[station].position.in_inches())
    lengths = List.filled_by(kept.size - 1, bay => places[bay + 1] - places[bay])
    bays = Job.checking_stations.bays(places)
    bay = List
        .filled_by(bays.size, each_bay => each_bay)
        .filter(each_bay => bays[each_bay] is :close(_))
        .min_by(each_bay => lengths[each_bay])
      else return kept
    is_first_extra = bay == bays.size - 1 or (bay > 0 and lengths[bay - 1] < lengths[bay + 1])
    _ = kept.remove(if is_first_extra { bay } else { bay + 1 })
  }
}

// Returns sets of stations in which each extra one takes a turn in the place of the nearest main
// one, or else beside it if that's an end.
fn turns(offsets: Table, main: [Size]) -> List<List<Size>> {
  places = offsets.stations.map(station => station.position.in_inches())
  var waiting = Map<Size, List<Size>>()
  for extra in 0..places.size {
    nearest = main.min_by(station => (places[station] - places[extra]).abs())
      else panic("the ends are main stations")
    if nearest != extra { waiting.get_or_insert(nearest, []).push(extra) }
  }

  count = waiting.values().map(extras => extras.size).max() else 0
  List.filled_by(count, turn => {
    var stations = List<Size>()
    for station in main {
      extra = waiting.get(station)?.get(turn)
      if extra is none or offsets.is_end(station) { stations.push(station) }
      if extra is some(standing_in) { stations.push(standing_in) }
    }

    stations.sorted()
  })
}

// Finds a stray position where it's only the extra stations that are meant to be uneven.
fn stray_among_main(offsets: Table) -> (Size, Measure)? {
  main = main_stations(offsets)
  (index, place) = try spacing.stray(offsets.with_stations(main))
  station = main[index]
  (before, after) = (offsets.stations[station - 1].position, offsets.stations[station + 1].position)
  if before.sixteenths() < place.sixteenths() < after.sixteenths() {
    (station, place)
  } else {
    none
  }
}

// Judges every entry of a table, and takes its positions as right.
fn judge_main_then_extras(offsets: Table) -> Findings {
  main = main_stations(offsets)
  var found = judge_in_one_draft(offsets, main)
  for stations in turns(offsets, main) {
    turn = judge_in_one_draft(offsets, stations)
    if turn.count() == 0 { continue }

    // An extra entry that's in line with the main ones isn't the misprint, whatever else may be.
    both = (stations + main.filter(station => not stations.has(station))).sorted()
    draft = Draft(offsets, both)
    strays = turn.sites().filter(site => {
      :entry(Address { row, station }) = site else panic("a draft never doubts a position")
      at = both.find(station) else panic("it took its turn")
      not main.has(station) and (draft.along_line(row, at) is none or draft.is_off_line(row, at))
    })

    found.suspects.append(turn.suspects.filter(suspect => strays.has(suspect.site)))
    for bump in turn.bumps {
      sites = bump.sites()
      if sites.any(site => strays.has(site)) and not sites.any(site => found.sites().has(site)) {
        found.bumps.push(bump)
      }
    }
  }

  found.bumps.sort_by(bump => (bump.row, bump.stations[0]))
  found
}
