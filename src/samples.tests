// Tables for the tests to share.

pub const heron_bytes: [u8] = embed "../examples/heron.txt"
pub const skiff_bytes: [u8] = embed "../examples/skiff.txt"

// A round-bilged boat with two misprints.
pub fn heron() -> Text { heron_bytes.utf8() else panic("the example is UTF-8") }

// The same boat as it was designed.
pub fn fair_heron() -> Text {
  heron().replace("1-9-6   2-2-2", "1-9-6   2-1-2").replace("0-4-1   0-9-0", "0-4-7   0-9-0")
}

// A boat with a chine and a flat bottom.
pub fn skiff() -> Text { skiff_bytes.utf8() else panic("the example is UTF-8") }
