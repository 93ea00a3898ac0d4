// Tables for the tests to share.

pub const heron_bytes: [u8] = embed "../examples/heron.txt"
pub const skiff_bytes: [u8] = embed "../examples/skiff.txt"

// A round-bilged boat with two misprints.
pub fn heron() -> Text { heron_bytes.utf8() else panic("the example is UTF-8") }

// The same boat as it was designed.
pub fn fair_heron() -> Text {
  heron().replace("1-9-6   2-2-2", "1-9-6   2-1-2").replace("0-4-1   0-9-0", "0-4-7   0-9-0")
}

// A boat with a chine and a flat bottom.
pub fn skiff() -> Text { skiff_bytes.utf8() else panic("the example is UTF-8") }

// Its side leans in by more than 45 degrees above the shoulder, and then stands upright.
pub const canoe = """
  boat Shouldered canoe
  station a b c d e f
  position 0-0-0 3-0-0 6-0-0 9-0-0 12-0-0 15-0-0
  heights
  sheer 1-2-0 1-2-0 1-2-0 1-2-0 1-2-0 1-2-0
  keel 0-0-0 0-0-0 0-0-0 0-0-0 0-0-0 0-0-0
  half-breadths
  sheer 0-0-4 0-8-6 1-1-0 1-1-0 0-8-6 0-0-4
  waterline 0-11-0 0-0-4 0-8-6 1-1-0 1-1-0 0-8-6 0-0-4
  waterline 0-9-0 0-0-4 0-10-4 1-3-4 1-3-4 0-10-4 0-0-4
  waterline 0-6-0 0-0-4 0-10-1 1-3-0 1-3-0 0-10-1 0-0-4
  waterline 0-3-0 0-0-4 0-8-1 1-0-0 1-0-0 0-8-1 0-0-4
  keel 0-0-0 0-0-0 0-0-0 0-0-0 0-0-0 0-0-0
  """
