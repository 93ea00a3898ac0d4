// Tables for the tests to share.
import ./editing { with_entries, without_rows }

pub const heron_bytes: [u8] = embed "../examples/heron.txt"
pub const skiff_bytes: [u8] = embed "../examples/skiff.txt"

// A round-bilged boat with two misprints.
pub fn heron() -> Text { heron_bytes.utf8() else panic("the example is UTF-8") }

// The same boat as it was designed.
pub fn fair_heron() -> Text {
  with_entries(heron(), [
    ("height of buttock 1-0-0 at station 6", "0-4-7"),
    ("half-breadth of waterline 0-9-0 at station 4", "2-1-2"),
  ])
}

// A boat with a chine and a flat bottom.
pub fn skiff() -> Text { skiff_bytes.utf8() else panic("the example is UTF-8") }

// The skiff with a bulkhead at some position, whose entries are station 3's or an eighth more.
pub fn skiff_with_bulkhead(position: Str) -> Text {
  """
    station stem 1 2 3 bulkhead 4 5 transom
    position 0-0-0 2-0-0 4-0-0 6-0-0 {position} 8-0-0 10-0-0 12-0-0
    heights
    sheer 2-2-0 1-10-1 1-7-4 1-6-0 1-6-0 1-5-4 1-6-2 1-8-0
    chine 0-5-0 0-3-3 0-1-6 0-1-3 0-1-4 0-2-0 0-3-4 0-6-0
    bottom 0-5-0 0-3-3 0-1-6 0-1-3 0-1-4 0-2-0 0-3-4 0-6-0
    half-breadths
    sheer 0-0-4 1-0-5 1-8-4 2-0-4 2-0-5 2-1-1 1-11-0 1-7-0
    chine 0-0-4 0-6-5 1-1-7 1-6-0 1-6-0 1-7-0 1-5-5 1-2-4
    bottom 0-0-0 0-0-0 0-0-0 0-0-0 0-0-0 0-0-0 0-0-0 0-0-0
    ends
    sheer 0-0-0 12-0-0
    chine 0-9-0 11-8-0
    bottom 0-9-0 11-8-0
    """
}

// Takes the edge down the middle out of a skiff's table, so that its planking stops at the chine.
pub fn without_bottom(text: Str) -> Text {
  without_rows(text, ["height of bottom", "half-breadth of bottom", "end of bottom"])
}

// The fair heron, with its rabbet starting at another position and height.
pub fn heron_with_foot(position: Str, height: Str) -> Text {
  with_entries(fair_heron(), [
    ("end of rabbet at station stem", position),
    ("height of rabbet at station stem", height),
  ])
}

// The fair heron with its waterlines ending at other positions, from the highest down.
pub fn heron_ending_at(positions: [Str]) -> Text {
  heights = ["1-6-0", "1-3-0", "1-0-0", "0-9-0", "0-6-0"]
  with_entries(
    fair_heron(),
    List.filled_by(5, i => ("end of waterline {heights[i]} at station transom", "{positions[i]}")),
  )
}

// Its side leans in by more than 45 degrees above the shoulder, and then stands upright.
pub const canoe = """
  boat Shouldered canoe
  station a b c d e f
  position 0-0-0 3-0-0 6-0-0 9-0-0 12-0-0 15-0-0
  heights
  sheer 1-2-0 1-2-0 1-2-0 1-2-0 1-2-0 1-2-0
  keel 0-0-0 0-0-0 0-0-0 0-0-0 0-0-0 0-0-0
  half-breadths
  sheer 0-0-4 0-8-6 1-1-0 1-1-0 0-8-6 0-0-4
  waterline 0-11-0 0-0-4 0-8-6 1-1-0 1-1-0 0-8-6 0-0-4
  waterline 0-9-0 0-0-4 0-10-4 1-3-4 1-3-4 0-10-4 0-0-4
  waterline 0-6-0 0-0-4 0-10-1 1-3-0 1-3-0 0-10-1 0-0-4
  waterline 0-3-0 0-0-4 0-8-1 1-0-0 1-0-0 0-8-1 0-0-4
  keel 0-0-0 0-0-0 0-0-0 0-0-0 0-0-0 0-0-0
  """

// A fair boat with overhangs and a shallow, hollow transom.
pub const yacht = """
  boat Yacht with a hollow transom
  station 0 1 2 3 4 5 6
  position 0-0-0 2-9-0 5-6-0 8-3-0 11-0-0 13-9-0 16-6-0
  heights
  sheer 2-11-0 2-6-2 2-3-0 2-1-2 2-1-0 2-2-1 2-4-5
  rabbet 1-0-3 0-5-5 0-2-1 0-1-5 0-3-4 0-7-3 1-0-7
  buttock 0-9-0 - 1-1-6 0-5-0 0-4-0 0-6-3 0-11-3 1-6-2
  buttock 1-6-0 - - 0-10-7 0-6-7 0-8-5 1-1-4 1-8-2
  buttock 2-3-0 - - - 1-0-5 1-0-1 1-4-4 2-0-3
  half-breadths
  sheer 0-0-4 1-1-1 1-11-7 2-7-5 2-11-1 2-10-0 2-4-3
  rabbet 0-0-4 0-0-4 0-0-4 0-0-4 0-0-4 0-0-4 0-0-4
  waterline 0-7-0 - 0-2-7 1-1-1 1-6-3 0-11-3 - -
  waterline 1-0-0 - 0-8-0 1-7-0 2-2-3 2-2-6 0-11-4 -
  waterline 1-5-0 0-0-4 0-10-4 1-9-7 2-5-7 2-8-7 2-4-0 0-4-0
  waterline 1-10-0 0-0-4 0-11-7 1-11-2 2-7-3 2-11-0 2-9-4 1-11-3
  diagonals
  diagonal 1-11-0 3-6-0 0-0-5 1-0-0 1-10-0 2-3-2 2-2-3 1-8-0 0-9-7
  """

// A fair boat with only five stations.
pub const short_runabout = """
  boat Runabout
  station 0 1 2 3 4
  position 0-0-0 4-4-0 8-8-0 13-0-0 17-4-0
  heights
  sheer 3-4-7 3-1-5 2-11-0 2-8-7 2-7-6
  chine 1-5-2 0-11-3 0-8-5 0-7-5 0-7-5
  keel 1-5-2 0-3-3 0-0-3 0-0-0 0-0-0
  half-breadths
  sheer 0-0-4 2-1-1 3-0-0 3-2-3 3-0-7
  chine 0-0-4 1-8-0 2-6-0 2-9-5 2-10-1
  keel 0-0-4 0-0-4 0-0-4 0-0-4 0-0-4
  """

// A fair boat whose edges curve sharply at the bow, where its keel sweeps up to the chine.
pub const runabout = """
  boat Vee runabout
  station  0 1 2 3 4 5 6
  position 0-0-0 2-8-0 5-4-0 8-0-0 10-8-0 13-4-0 16-0-0
  heights
  sheer 3-2-0 3-0-4 2-10-6 2-9-0 2-7-3 2-6-0 2-5-0
  chine 1-8-0 1-3-2 0-11-4 0-9-0 0-7-6 0-7-4 0-7-4
  keel 1-8-0 0-3-4 0-0-4 0-0-0 0-0-0 0-0-0 0-0-0
  half-breadths
  sheer 0-0-4 1-11-0 2-9-4 3-1-0 3-1-2 3-0-0 2-9-4
  chine 0-0-4 1-3-0 2-1-4 2-6-4 2-8-2 2-8-4 2-8-0
  keel 0-0-4 0-0-4 0-0-4 0-0-4 0-0-4 0-0-4 0-0-4
  ends
  sheer 0-0-0 -
  chine 0-10-0 -
  keel 0-10-0 -
  """

// A box: 4 feet wide all along, from 2 inches up to 20.
pub const punt = """
  boat Punt
  station 0 1 2 3 4 5
  position 0-0-0 2-0-0 4-0-0 6-0-0 8-0-0 10-0-0
  heights
  sheer 1-8-0 1-8-0 1-8-0 1-8-0 1-8-0 1-8-0
  chine 0-2-0 0-2-0 0-2-0 0-2-0 0-2-0 0-2-0
  bottom 0-2-0 0-2-0 0-2-0 0-2-0 0-2-0 0-2-0
  half-breadths
  sheer 2-0-0 2-0-0 2-0-0 2-0-0 2-0-0 2-0-0
  chine 2-0-0 2-0-0 2-0-0 2-0-0 2-0-0 2-0-0
  bottom 0-0-0 0-0-0 0-0-0 0-0-0 0-0-0 0-0-0
  """

// It has one section all along: a vee that rises 3 in 4, and upright sides.
pub const barge = """
  boat Vee barge
  station 0 1 2 3 4 5
  position 0-0-0 2-0-0 4-0-0 6-0-0 8-0-0 10-0-0
  heights
  sheer 2-0-0 2-0-0 2-0-0 2-0-0 2-0-0 2-0-0
  chine 1-0-0 1-0-0 1-0-0 1-0-0 1-0-0 1-0-0
  keel 0-0-0 0-0-0 0-0-0 0-0-0 0-0-0 0-0-0
  half-breadths
  sheer 1-4-0 1-4-0 1-4-0 1-4-0 1-4-0 1-4-0
  chine 1-4-0 1-4-0 1-4-0 1-4-0 1-4-0 1-4-0
  keel 0-0-0 0-0-0 0-0-0 0-0-0 0-0-0 0-0-0
  """

// These three are written in millimeters, the heron and the punt with a few lengths that aren't.
pub const metric_skiff = """
  boat Teal, a 12-foot flat-bottomed skiff
  station stem 1 2 3 4 5 transom
  position 0mm 610mm 1219mm 1829mm 2438mm 3048mm 3658mm
  heights
  sheer 660mm 562mm 495mm 457mm 444mm 464mm 508mm
  chine 127mm 86mm 44mm 35mm 51mm 89mm 152mm
  bottom 127mm 86mm 44mm 35mm 51mm 89mm 152mm
  half-breadths
  sheer 13mm 321mm 521mm 622mm 638mm 584mm 483mm
  chine 13mm 168mm 352mm 457mm 483mm 448mm 368mm
  bottom 0mm 0mm 0mm 0mm 0mm 0mm 0mm
  ends
  sheer 0mm 3658mm
  chine 229mm 3556mm
  bottom 229mm 3556mm
  """

pub const metric_heron = """
  boat Heron, a 14-foot pulling boat
  station stem 1 2 3 4 5 6 7 transom
  position 0mm 533mm 1067mm 1600mm 2134mm 2667mm 3200mm 3734mm 4267mm
  heights
  sheer 737mm 660mm 600mm 562mm 540mm 533mm 549mm 581mm 635mm
  buttock 457mm - - 410mm 146mm 108mm 114mm 175mm 314mm -
  buttock 1-0-0 - - 165mm 98mm 83mm 86mm 0-4-1 229mm 368mm
  buttock 152mm - 232mm 105mm 76mm 67mm 67mm 89mm 168mm 305mm
  rabbet 114mm 92mm 67mm 60mm 54mm 51mm 51mm 51mm 51mm
  half-breadths
  sheer 13mm 276mm 473mm 606mm 679mm 692mm 654mm 565mm 432mm
  waterline 457mm 13mm 251mm 464mm 606mm 679mm 692mm 648mm 549mm 400mm
  waterline 381mm 13mm 229mm 451mm 600mm 676mm 686mm 635mm 514mm 324mm
  waterline 305mm 13mm 200mm 429mm 587mm 667mm 673mm 603mm 444mm 152mm
  waterline 0-9-0 13mm 149mm 381mm 552mm 2-2-2 638mm 543mm 302mm 51mm
  waterline 152mm 13mm 76mm 283mm 467mm 565mm 556mm 403mm 124mm 22mm
  rabbet 13mm 13mm 13mm 13mm 13mm 13mm 13mm 13mm 13mm
  diagonals
  diagonal 533mm 914mm 16mm 270mm 486mm 629mm 698mm 695mm 619mm 486mm 340mm
  diagonal 381mm 381mm 19mm 213mm 346mm 403mm 425mm 422mm 378mm 276mm 143mm
  ends
  sheer 0mm 4267mm
  waterline 457mm 51mm 4229mm
  waterline 381mm 76mm 4213mm
  waterline 305mm 114mm 4194mm
  waterline 229mm 168mm 4178mm
  waterline 152mm 251mm 4162mm
  rabbet 305mm 4140mm
  """

pub const metric_punt = """
  boat Punt
  station a b c
  position 0-0-0 4-0-0 8-0-0
  heights
  sheer 508mm 1-8-0 508mm
  chine 51mm 51mm 51mm
  bottom 51mm 51mm 51mm
  half-breadths
  sheer 611mm 611mm 611mm
  chine 611mm 611mm 611mm
  bottom 0mm 0mm 0-0-0
  """
