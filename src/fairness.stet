// Finds the entries that spoil the flow of the hull.
//
// Most entries lie on two battens: their own line fore and aft, and their station's section. A
// misprint is off both, and in the same direction, where a real feature of the hull bends just one.
// It also drags the battens away from its neighbors. So each suspect is put right on a copy of the
// table before another is accused.
//
// That copy is the `draft`. The `witnesses` forecast an entry from each of its battens, and
// `doubts` weighs those, with the rules in `edge_ends` at the ends of an edge. The `search` decides
// which entries to blame, and `bumps` finds what it leaves. `extras` sets a bulkhead aside for its
// own turn.
part fairness/draft, fairness/witnesses, fairness/doubts, fairness/edge_ends
part fairness/search, fairness/bumps, fairness/extras

import vectors { vec2 }
import ./batten { Point }
import ./closeness { Job }
import ./forecast { Forecast }
import ./measure { Measure }
import ./offsets { Address, Line, Site, Table }
import ./section { Mark, Spot, Track }
import ./spacing

pub data Suspect { site: Site, printed: Measure, suggested: Measure }

// The suspects are worst first, after any position. The bumps are those that would be left if every
// suggestion were accepted. No entry is named twice.
pub data Findings { suspects: List<Suspect> = [], bumps: List<Bump> = [] }

pub fn Findings.count(self) -> Int { @suspects.size + @bumps.size }

// All that's named, the suspects first.
pub fn Findings.sites(self) -> List<Site> {
  @suspects.map(suspect => suspect.site) + @bumps.flat_map(bump => bump.sites())
}

// Checks the whole table: its positions as well as its entries.
//
// A station that's out of place puts a bump in every line. But a designer may have meant it, so
// it's a suspect only if the table is fairer with the station moved.
pub fn examine(offsets: Table) -> Findings {
  as_printed = judge_main_then_extras(offsets)
  (station, suggested) =
    (spacing.stray(offsets) else stray_among_main(offsets)) else return as_printed

  var respaced = copy offsets
  printed = respaced.stations[station].position.set(suggested)
  var rest = judge_main_then_extras(respaced)
  if rest.count() >= as_printed.count() { return as_printed }
  rest.suspects.insert(0, Suspect { site: :position(station), printed, suggested })
  rest
}

// Judges some of a table's stations together, as if it had no others. The findings have the whole
// table's numbers for them.
fn judge_in_one_draft(offsets: Table, stations: [Size]) -> Findings {
  var draft = Draft(offsets, stations)
  verdicts = draft.search()
  Findings {
    suspects: verdicts.suspects.map(trial => Suspect {
      site: :entry(Address { ..trial.address, station: stations[trial.address.station] }),
      printed: trial.printed,
      suggested: trial.doubt.suggested,
    }),
    bumps: draft.bumps(verdicts).map(bump => Bump {
      row: bump.row,
      stations: bump.stations.map(station => stations[station]),
    }),
  }
}
