// What counts as close together.
//
// Measurements that are close differ by little more than their rounding, so they say nothing of
// which way a curve runs. A batten that's forced through both takes its slope from that rounding,
// and swings wide. Several jobs have to allow for that, and they draw the line in different places.
// The less it costs to treat two points as close, the sooner a job does so.

// Two points are close if they're nearer than the usual gap divided by the job's `divisor`.
pub table Job           | divisor: F64 {
  // Two stations are checked one at a time, which costs little, as each still gets its turn. A half
  // station is just too far away. The one that's set aside is called extra.
  checking_stations     | 2.0

  // Two marks of a section let its batten stray from them, though by under 1/8 inch.
  springing_a_section   | 3.0

  // A mark is left out when its section forecasts an entry, and the next one along takes its place.
  forecasting_a_section | 4.0

  // Two columns let the ribbands take their slope from elsewhere, and the table is refused if they
  // differ by too much. These are the columns that README.md calls close.
  lofting               | 4.0

  // A line's raked end is left out when entries further along are judged. That loses it altogether,
  // and an ordinary rake may well take up most of its bay.
  judging_by_an_end     | 8.0
}

pub fn Job.is_close(self, gap: F64, usual_gap: F64) -> Bool { gap < usual_gap / @divisor }

// The space between two neighboring columns. A close one has the length that it was measured
// against.
pub type Bay = ordinary | close(usual_length: F64)

// Returns the bays between some places along the boat. The usual length for a run of close ones is
// that of the bay beside them, or the average if it's shorter. So neither stations that draw
// together by degrees are close, nor those beside one very long bay.
pub fn Job.bays(self, places: [F64]) -> List<Bay> {
  count = places.size - 1
  average = (places[count] - places[0]) / F64(count)
  var longest = List.filled(count, 0.0)
  for beside in 0..count {
    usual = min(places[beside + 1] - places[beside], average)
    for bay in reverse 0..beside {
      if not @is_close(places[beside] - places[bay], usual) { break }
      longest[bay] = max(longest[bay], usual)
    }

    for bay in beside + 1..count {
      if not @is_close(places[bay + 1] - places[beside + 1], usual) { break }
      longest[bay] = max(longest[bay], usual)
    }
  }

  longest.map(usual => if usual > 0.0 { Bay.close(usual) } else { Bay.ordinary })
}
