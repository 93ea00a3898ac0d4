// Tables for the tests to share.

pub const heron_bytes: [u8] = embed "../examples/heron.txt"
pub const skiff_bytes: [u8] = embed "../examples/skiff.txt"

// A round-bilged boat with two misprints.
pub fn heron() -> Text { heron_bytes.utf8() else panic("the example is UTF-8") }

// The same boat as it was designed.
pub fn fair_heron() -> Text {
  heron().replace("1-9-6   2-2-2", "1-9-6   2-1-2").replace("0-4-1   0-9-0", "0-4-7   0-9-0")
}

// A boat with a chine and a flat bottom.
pub fn skiff() -> Text { skiff_bytes.utf8() else panic("the example is UTF-8") }

// Its side leans in by more than 45 degrees above the shoulder, and then stands upright.
pub const canoe = """
  boat Shouldered canoe
  station a b c d e f
  position 0-0-0 3-0-0 6-0-0 9-0-0 12-0-0 15-0-0
  heights
  sheer 1-2-0 1-2-0 1-2-0 1-2-0 1-2-0 1-2-0
  keel 0-0-0 0-0-0 0-0-0 0-0-0 0-0-0 0-0-0
  half-breadths
  sheer 0-0-4 0-8-6 1-1-0 1-1-0 0-8-6 0-0-4
  waterline 0-11-0 0-0-4 0-8-6 1-1-0 1-1-0 0-8-6 0-0-4
  waterline 0-9-0 0-0-4 0-10-4 1-3-4 1-3-4 0-10-4 0-0-4
  waterline 0-6-0 0-0-4 0-10-1 1-3-0 1-3-0 0-10-1 0-0-4
  waterline 0-3-0 0-0-4 0-8-1 1-0-0 1-0-0 0-8-1 0-0-4
  keel 0-0-0 0-0-0 0-0-0 0-0-0 0-0-0 0-0-0
  """

// A fair boat with overhangs and a shallow, hollow transom.
pub const yacht = """
  boat Yacht with a hollow transom
  station 0 1 2 3 4 5 6
  position 0-0-0 2-9-0 5-6-0 8-3-0 11-0-0 13-9-0 16-6-0
  heights
  sheer 2-11-0 2-6-2 2-3-0 2-1-2 2-1-0 2-2-1 2-4-5
  rabbet 1-0-3 0-5-5 0-2-1 0-1-5 0-3-4 0-7-3 1-0-7
  buttock 0-9-0 - 1-1-6 0-5-0 0-4-0 0-6-3 0-11-3 1-6-2
  buttock 1-6-0 - - 0-10-7 0-6-7 0-8-5 1-1-4 1-8-2
  buttock 2-3-0 - - - 1-0-5 1-0-1 1-4-4 2-0-3
  half-breadths
  sheer 0-0-4 1-1-1 1-11-7 2-7-5 2-11-1 2-10-0 2-4-3
  rabbet 0-0-4 0-0-4 0-0-4 0-0-4 0-0-4 0-0-4 0-0-4
  waterline 0-7-0 - 0-2-7 1-1-1 1-6-3 0-11-3 - -
  waterline 1-0-0 - 0-8-0 1-7-0 2-2-3 2-2-6 0-11-4 -
  waterline 1-5-0 0-0-4 0-10-4 1-9-7 2-5-7 2-8-7 2-4-0 0-4-0
  waterline 1-10-0 0-0-4 0-11-7 1-11-2 2-7-3 2-11-0 2-9-4 1-11-3
  diagonals
  diagonal 1-11-0 3-6-0 0-0-5 1-0-0 1-10-0 2-3-2 2-2-3 1-8-0 0-9-7
  """

// A fair boat with only five stations.
pub const short_runabout = """
  boat Runabout
  station 0 1 2 3 4
  position 0-0-0 4-4-0 8-8-0 13-0-0 17-4-0
  heights
  sheer 3-4-7 3-1-5 2-11-0 2-8-7 2-7-6
  chine 1-5-2 0-11-3 0-8-5 0-7-5 0-7-5
  keel 1-5-2 0-3-3 0-0-3 0-0-0 0-0-0
  half-breadths
  sheer 0-0-4 2-1-1 3-0-0 3-2-3 3-0-7
  chine 0-0-4 1-8-0 2-6-0 2-9-5 2-10-1
  keel 0-0-4 0-0-4 0-0-4 0-0-4 0-0-4
  """

// A fair boat whose edges curve sharply at the bow, where its keel sweeps up to the chine.
pub const runabout = """
  boat Vee runabout
  station  0 1 2 3 4 5 6
  position 0-0-0 2-8-0 5-4-0 8-0-0 10-8-0 13-4-0 16-0-0
  heights
  sheer 3-2-0 3-0-4 2-10-6 2-9-0 2-7-3 2-6-0 2-5-0
  chine 1-8-0 1-3-2 0-11-4 0-9-0 0-7-6 0-7-4 0-7-4
  keel 1-8-0 0-3-4 0-0-4 0-0-0 0-0-0 0-0-0 0-0-0
  half-breadths
  sheer 0-0-4 1-11-0 2-9-4 3-1-0 3-1-2 3-0-0 2-9-4
  chine 0-0-4 1-3-0 2-1-4 2-6-4 2-8-2 2-8-4 2-8-0
  keel 0-0-4 0-0-4 0-0-4 0-0-4 0-0-4 0-0-4 0-0-4
  ends
  sheer 0-0-0 -
  chine 0-10-0 -
  keel 0-10-0 -
  """

// A box: 4 feet wide all along, from 2 inches up to 20.
pub const punt = """
  boat Punt
  station 0 1 2 3 4 5
  position 0-0-0 2-0-0 4-0-0 6-0-0 8-0-0 10-0-0
  heights
  sheer 1-8-0 1-8-0 1-8-0 1-8-0 1-8-0 1-8-0
  chine 0-2-0 0-2-0 0-2-0 0-2-0 0-2-0 0-2-0
  bottom 0-2-0 0-2-0 0-2-0 0-2-0 0-2-0 0-2-0
  half-breadths
  sheer 2-0-0 2-0-0 2-0-0 2-0-0 2-0-0 2-0-0
  chine 2-0-0 2-0-0 2-0-0 2-0-0 2-0-0 2-0-0
  bottom 0-0-0 0-0-0 0-0-0 0-0-0 0-0-0 0-0-0
  """

// It has one section all along: a vee that rises 3 in 4, and upright sides.
pub const barge = """
  boat Vee barge
  station 0 1 2 3 4 5
  position 0-0-0 2-0-0 4-0-0 6-0-0 8-0-0 10-0-0
  heights
  sheer 2-0-0 2-0-0 2-0-0 2-0-0 2-0-0 2-0-0
  chine 1-0-0 1-0-0 1-0-0 1-0-0 1-0-0 1-0-0
  keel 0-0-0 0-0-0 0-0-0 0-0-0 0-0-0 0-0-0
  half-breadths
  sheer 1-4-0 1-4-0 1-4-0 1-4-0 1-4-0 1-4-0
  chine 1-4-0 1-4-0 1-4-0 1-4-0 1-4-0 1-4-0
  keel 0-0-0 0-0-0 0-0-0 0-0-0 0-0-0 0-0-0
  """
