# Reviews

## 2027-01-08, at fae421a
I found three bugs, and none is caused by millimeters. Below, fair.txt is examples/heron.txt with both
suggestions accepted: `yes | loft fix examples/heron.txt --out fair.txt`.

### What I tried
- 500 made-up hulls of nine kinds, some in millimeters or with half stations, with their drawings
  measured against their entries, and their molds against their true sections.
- 1,754 lone misprints of 2 to 24 inches at Heron's inner stations, and 952 wrong metric digits in the
  two examples.
- 1,500 tables, most of them damaged at random, through `fix`, `draw` and `molds` with random options.
  There was no panic, no unreadable copy, and no mold that crossed itself or ran into the planking.
- The pages of 80 molds against their whole sheets, and 34 metric tables against their sixteenths.
  All agreed. So did `waterline 305mm` and `waterline 1-0-0` under `ends`.
- Lengths at and past the limits, odd boat names, CR LF, a byte-order mark, a table twice in one file,
  one cut short at every byte, and `table` piped into `check` and `fix`.
- A hull of nearly 1,000 feet, with 201 stations and 300 waterlines. `draw` was slowest, at 11 s.

### Bugs
**1. A misprint of up to 7 inches in a waterline or a buttock can pass in silence, and spoil a mold.**

    sed '/^buttock 1-6-0/s/0-5-6/0-9-6/' fair.txt > bad.txt
    loft check bad.txt
    loft molds bad.txt --plank 0-0-3 --at 5-3-0 --out plans

- Right: the height of buttock 1-6-0 at station 3 is pointed out, by rule 5 in NOTES.md. It's one wrong
  figure, 4 inches out, at an inner station. In the same column, waterline 0-6-0 is 1-6-3 out, so
  this buttock has to be just under 6 inches high. README.md's Limits name no such case.
- Seen: `check` prints "0 suspect entries" and exits with 0. `draw` rings nothing, though the buttock
  makes an S and the waterlines cross. `molds` gives no warning, and writes a mold with a hooked bite
  3 1/4 inches deep in each bilge.
- The same silence: waterline 0-6-0 as `0-11-7` for `0-4-7` at station 7, or as `0-10-7` for `1-3-7`
  at station 6. Of the 1,754 misprints, 20 got no word at all, and 11 of those were 3 inches or more.
  On my round hulls, so did 3% of 4-inch misprints in those lines, and 1.5% of 6-inch ones.

**2. The mold for a plumb transom whose rabbet ends further forward has lost most of its depth.**

    sed -E '/^ends/,$ { /^waterline/s/13-[0-9]+-[0-9]$/14-0-0/ }' fair.txt > plumb.txt
    loft molds plumb.txt --plank 0-0-3 --at 14-0-0 --at 13-11-7 --strongback 2-6-0 --out plans

Now the sheer and all five waterlines end at 14-0-0, and the rabbet still ends at 13-7-0.
- Right: the mold at 14-0-0 follows the entries that the table puts there, down to about waterline
  0-6-0, or else is refused (rule 8).
- Seen: `check` finds nothing, and `molds` exits with 0 and no warning. But "mold at 14-0-0 (station
  transom)" is a strip 7 inches deep, cut off square at waterline 1-6-0. The other four waterlines'
  entries aren't on it. It's measured as "keel 0-11-6", and the mold 1/8 inch ahead as "keel 2-0-2".
- If waterline 0-6-0 ends at 13-11-0 instead, the mold is refused, but for "no room inside the
  planking", on a transom that's 34 inches wide.

**3. A buttock that runs up a plumb side can stop short of its entry.** This one is minor.

    station            6      7      8
    position      1829mm 2134mm 2438mm
    heights
    rabbet          64mm   84mm  113mm
    sheer          304mm  317mm  339mm
    buttock 203mm   74mm  105mm  265mm
    half-breadths
    rabbet          13mm   13mm   13mm
    sheer          283mm  251mm  203mm
    waterline 203mm 282mm 249mm  200mm
    waterline 254mm 283mm 251mm  203mm
    diagonals
    diagonal 254mm 356mm 287mm 254mm 206mm

- Right: in `draw`'s side.svg, the buttock passes within 1/8 inch of 10 7/16 at station 8 (rule 3).
- Seen: it ends at 9.06, which is 1 3/8 inches short, with no suspect and no warning. This is cut down
  from a fair table of nine stations, where it was 3/4 inch short. No other of the 500 hulls missed.

### For the owner to decide
README.md or NOTES.md allows each of these, or says nothing, but they could cost wood.
- **Should `check` mention any position that alone breaks an even spacing?** With station 4 of fair.txt
  at `7-4-0` for `7-0-0`, it finds nothing, and that mold would be set up 4 inches out.
- **Should an edge's `ends`, or the last position, ever be doubted?** A sheer that ends at `41-0-0` for
  `14-0-0` passes, and gets molds with no warning. So does the skiff's transom at `13-0-0` for `12-0-0`.
- **Is it all right to miss 4 inches at the end of an edge?** At Heron's transom, a sheer of `535mm` for
  `635mm` passes, and so does a rabbet of `0-6-0` for `0-2-0`.
- **Should `check` exit with 0 for a section that doubles back?** With waterline 0-6-0 at station 7 as
  `0-7-7`, it prints "0 suspect entries" and warns on standard error, and then `molds` refuses the table.
- **Should a shoulder that's met out of order always be refused?** Take a keel at the origin, waterlines
  2, 4 and 8 inches up that are 12, 15 and 17 out, a chine 10 up and 14 out, and a sheer 24 up and 18
  out. With no warning, the mold goes up to the chine and then back down to the 8-inch waterline.
- **Should `molds` warn of old pages in its folder?** Cut Heron's mold at 7-0-0 with `--paper a4` and
  `--strongback 3-6-0`, and again with another plank and no strongback. Seven pages of the first stay
  among the ten of the second, named alike. Only their headings tell them apart.
- **Should a row's label be doubted?** With `waterline 0-8-0` for `0-9-0`, two good entries are
  accused, and accepting would spoil them.

## 2027-01-08, a second review, at de526d1
I looked where the first review didn't, and found two more bugs. Both need two columns close together,
which a table is allowed to have and README.md's Limits don't warn of. The first review's bugs and
questions still stand, since the code hasn't changed. fair.txt is as above.

### What I tried
- 540 fair hulls, among them prams, canoes, deep keels, nine-edged lapstrakes, spoon bows, planing
  hulls and barges. None was refused, and every curve met its inner stations' entries within 1/8 inch.
- 540 more with an extra station, or the foot of the stem or transom, 1/8 inch to 6 inches from a
  station. Their molds were measured against their true sections.
- Misprints at the end stations and in `ends`, swapped neighbors, a neighbor copied, feet swapped with
  inches, and `fix` run again on its own copy. One round always took all that it had to suggest.
- Each entry of both examples as 0, 22, 222 and 999 feet. Nothing panicked, or took over 2 s. A table
  of 81 stations with 711 suspects took 15 s for paged molds.
- Saving over the table by a link, a hard link and `..`, the table on standard input, UTF-16, Latin-1,
  bare CRs, and an answer that isn't text. The table was never harmed.

### Bugs
**1. If a line ends just clear of a station, a fair table gets a wavy keel and molds that are inches out.**

    sed -E 's/^(rabbet +)0-4-4/\10-3-6/; s/^(rabbet +)1-0-0/\11-8-7/' fair.txt > foot.txt
    loft check foot.txt
    loft molds foot.txt --plank 0-0-3 --at 1-9-0 --at 2-6-0 --at 3-6-0 --strongback 3-0-0 --out plans

Now the stem's foot is 1/8 inch ahead of station 1, and 1/8 inch higher, which may be just rounding.
- Right: the rabbet's heights are 3 3/4, 3 5/8, 2 5/8 and 2 3/8 inches, so at 2-6-0 it's about 3 1/8
  high, and that mold's keel is about 2-8-5, as it is for fair.txt. Or else the mold is refused, or
  there's a warning. SPEC.md asks for smooth curves, and see rules 6 and 8.
- Seen: "0 suspect entries", no warning, and keels of 2-8-1, **3-0-0** and 2-9-0. The middle mold has
  a spike 3 3/8 inches too deep, and in side.svg the rabbet dives through the base line and comes back.
  With the foot 1/4 inch ahead, that mold is 1 5/8 inches too deep, and with 1/2 inch, 5/8.
- A transom's foot does the same, and so do two stations. With an extra one 1/4 inch from a station
  amidships, 16 of 30 fair hulls had a mold over 1/2 inch out, and the worst was 2 1/8. With it 2 inches
  away, none did. It showed in molds between the stations, and not in Heron's at the stations.

**2. An extra station an inch or two from another hides an edge's misprints, or puts them on a good entry.**

This is the skiff with a bulkhead, taken from its own drawings, and one misprint: 1-10-5 for 1-5-5.

    station   stem      1     2     3 bulkhead     4      5 transom
    position 0-0-0  2-0-0 4-0-0 6-0-0    6-1-0 8-0-0 10-0-0  12-0-0
    heights
    sheer    2-2-0 1-10-1 1-7-4 1-6-0    1-6-0 1-5-4  1-6-2   1-8-0
    chine    0-5-0  0-3-3 0-1-6 0-1-3    0-1-3 0-2-0  0-3-4   0-6-0
    half-breadths
    sheer    0-0-4  1-0-5 1-8-4 2-0-4    2-0-5 2-1-1 1-11-0   1-7-0
    chine    0-0-4  0-6-5 1-1-7 1-6-0    1-6-1 1-7-0 1-10-5   1-2-4
    ends
    chine    0-9-0 11-8-0

- Right: the chine's half-breadth at station 5 is pointed out (rule 5). It's 5 inches out, at an inner
  station four feet from the bulkhead. Delete the bulkhead's column, and `check` suggests 1-5-5.
- Seen: "0 suspect entries" and exit code 0. `draw` rings nothing, and `molds` gives no warning, though
  the mold at 10-0-0 is 10 inches too wide at the chine.
- Now mend that, and move the bulkhead to 6-2-0, with a chine 1-6-2 out. Misprint the chine at station 1
  as `0-10-5` for `0-6-5`. `check` says only that the chine "at station stem is 0-0-4, but the batten
  suggests 1-0-4". Accept that, and the bow is two feet wide, the misprint stays, and `check` finds
  nothing. Without the bulkhead, it suggests 0-6-5 at station 1.

### For the owner to decide
README.md or NOTES.md allows each of these, but they could cost wood.
- **Should a boat with a straight middle be accused?** 9 of 100 fair barges were, and 3 of the other
  440 hulls. Take a sheer at even stations that's 0-0-4, 1-4-3, 2-1-0 and then 2-2-6 five times. That's
  a parabola running into a straight side, but `check` suggests 2-0-0 for the 2-1-0.
- **Should a steep spray rail be refused?** Take a keel at the origin, a chine 20 inches out and 6 up, a
  lip 21 out and 4 1/2 up, and a sheer 26 out and 24 up. With no warning, the mold's bottom runs to the
  lip and back in to the chine, so the hollow becomes a ledge. A buttock on the bottom and a waterline
  on the side don't change that.
- **Should `molds` warn when a wide bottom has no entries?** A pram's rabbet is 0-1-5 high, and its
  waterlines 0-4-0, 0-8-0 and 1-0-0 are 1-7-7, 1-9-4 and 1-9-6 out. With no buttocks, the bottom sags
  1 1/4 inches below the rabbet on each side. Heron's mold at 7-0-0 moves by 3/4 inch without its
  buttocks and diagonals, which README.md calls optional.
- **Should two swapped entries be recognized?** Swap the sheer's half-breadths at stations 3 and 4 of
  fair.txt. `fix` offers three changes, two of them to good entries, and if they're accepted, `check`
  passes a sheer that's 1 to 3 inches narrow at four stations.
