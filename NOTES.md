# Notes

## Rules that must always hold
1. A measurement is reprinted just as I wrote it, to the eighth of an inch.
2. No number in my table changes unless I accept the change, a position included, and then only that number does. A bump never changes one.
3. The curves go through my measurements, to within an eighth of an inch.
4. Where two views show the same point, they agree, within 1/32 inch on the full-size boat.
5. A misprint that makes a bump is pointed out, with a value that fairs it if it's clear which entry is wrong. No bump that the check notices is passed in silence, and a fair table is left alone.
6. With the planks laid on it, a mold has the size and shape of the hull that I measured, or else it's refused, however my stations are spaced.
7. A mold's pattern is full size. Taped together, its pages give its whole half with no gap, within 1/64 inch of the whole sheet.
8. Below the sheer, the cutting line moves only at the notch, which only removes wood.
9. Stood on the strongback, all the molds put the base line at the same height.
10. A length in millimeters gives the same curves, suspects, bumps and cutting lines as its nearest sixteenth does.

## Other rules

### Reading a table
- Lengths run from 0 to under 1,000 feet, so the base line has to be at or below the keel.
- Stations may share a name, and then a suspect's station is ambiguous. Of two `boat` lines, the last is used.
- A length in millimeters is rounded before it's compared with any other, so two positions that round to the same sixteenth are refused. A label with a minus names a different line from the same length with a plus, so `waterline 8mm` is `waterline 0-0-2+`, and isn't `waterline 0-0-3-`.
- The sheer and the lowest edge end at the station's own position unless `ends` says otherwise. Any other line with no end of its own ends on a batten through those that are given, in the drawings and in the check. So a curved stem that's given by just two ends is taken as straight, and the bump that this makes may be blamed on an entry.

### Suspects and bumps
- Nothing within a quarter of an inch of its batten is a suspect or a bump. It's better to miss a small misprint than to accuse a fair entry.
- An entry that lies on two battens, its own line and its section, is a suspect if it's off both in the same direction. So is one that's far off its section, by over 1 1/2 inches and twice the batten's margin, if its line could as well go where the section says. If its line fits neither, it's a bump at that one station.
- Where moving either of two entries would fair a section, the one that this brings nearer to its own line is blamed.
- A line needs three other entries before its batten can judge one. It turns a corner where it crosses a chine, so only the entries between two such corners count.
- Where a line meets a chine right at a station, the section allows its entry 3/4 inch either way.
- At the first and last stations, only the section can judge a waterline, a buttock or a diagonal, and its margin is half as wide again there, at a chine too.
- An edge's entry that's off its batten isn't a suspect if moving the one beside it would fair the edge better. The two are pointed out as a bump.
- A suggestion that changes just the feet or just the inches is preferred, if it's close to the batten.
- Each suspect and each bump is judged as if every other suggestion were accepted, a position's included.
- No entry is in two bumps, or in a bump and a suspect. So an edge's bump names just one station if the entries beside it are suspects already.

### The ends of an edge
- An edge's entry at the first or last station is a suspect only if it's out by a whole number of feet, give or take at most 3 inches, and only its feet are corrected. If that would leave a bump in the edge's three entries at that end, it gets no value, and makes a bump with the entry beside it. So it does if it's off its batten in any other way, unless it carries on the curve of the three entries before it.
- The lowest edge's height may sweep up at either end, and so may a chine that's level with it at the last two stations. That's neither a suspect nor a bump, unless a waterline, a buttock, a diagonal or a fair next edge is over an inch below it at that station. A hump near such a sweep is a bump.
- An edge may round in sharply to a stem, where its half-breadth is within an inch of the lowest edge's. That alone isn't a bump.

### The spacing of stations
- A station is extra if it's under half as far from another as both the average bay and a bay beside them. Of the two, it's the one whose absence leaves the bays more even, and never the first or last. The rest are checked as if it weren't there. Then it's checked in the other's place, and an entry of it is named only if it's also off the batten through all the rest. It doesn't count toward the six stations that avoid the warning of "too few stations".
- An inner station's position is a suspect if it alone breaks an even spacing, with or without the extra stations, and putting it midway between its neighbors leaves fewer other suspects and bumps. A bay is even if it's within 1/8 inch of the average. The suggestion is that place, to the nearest eighth. There's none if that would move the station to a line's `ends` or an extra station, or past one.
- The curves meet the entries of both of two close columns, but take their slope from the columns around them. So an eighth of rounding shows there as a small step, which the planks are taken to bridge.

### What the commands print and save
- `check` lists a suspect position first, then the other suspects, and then the bumps in the order of the file. Its last line counts the bumps only if there are any.
- `fix` asks in the order of the file, and prints the bumps after its questions. An answer may be in either case, and the end of the input declines the rest.
- For a suspect position, `draw` rings that station's sheer in all three views.
- `draw` and `molds` use the table as it's printed, and warn if it has suspects or bumps. A large misprint can make its section double back, and then there are no molds until it's fixed.
- Warnings go to standard error. A table is warned of or refused for just one flaw: its first section that doubles back, or else its first columns that are too close. If several molds would be refused, the first is named.
- An output replaces any file of the same name, other than the table. If `draw` or `molds` can't save or print partway through, it stops with exit code 2, and the folder may have both old and new files.
- A mold is always named in feet-inches-eighths, so `--at 1219mm` makes mold-4-0-0.svg.

### Sections
- A section is put in order by height plus half-breadth, whatever the order of the rows. So a side can't lean inward by more than 45 degrees, there's no deck, and no entry can be beyond the lowest edge or above the sheer. A section that breaks any of those doubles back.
- A section also doubles back if that order would meet its waterlines any way but lowest first, or would come down to or from a waterline's entry by over 1/8 inch and then turn inward. So a shoulder of exactly 45 degrees may be refused too. One that runs downhill between two chines is a spray rail, and isn't refused.
- An entry that's beyond the lowest edge or the sheer by no more than 1/8 inch counts as that edge's own point, and its line may stop short of it.

### Molds
- The plank is measured square to the planking, so more comes off a mold near the bow, where the planks cross it at a slant.
- A stem or a transom is plumb between two neighboring lines that end at the same position. A mold at or near it runs from the lowest line that reaches the mold to the highest, and follows the end's outline past any between them that fall short.
- A mold with no strongback ends level with the sheer. That level is the top of the planking at that mold, even where a raked end cuts the section short, and a strongback may be level with it.
- At the bottom, a mold closes straight across where the planking stops, and nothing but the notch is taken off for a keel, a stem or a transom.
- A notch leaves a loose piece if the mold bulges out past its wall, and comes back in at or below its floor. A sliver a few thousandths of an inch thick doesn't count, and goes with the notch. It also leaves one if it doesn't remove all of a piece, over 1/16 inch wide, that the planking pinches off at the centerline.

### Patterns and pages
- A pattern has the centerline, and the table's waterlines that cross the hull there, or a level every 6 inches if the table has none. If none crosses it, it has the nearest.
- An outline that only touches a page's cell, to within 0.003 inch, doesn't pass through it. One that runs along a border belongs to the cell to the left of it, or above it.
- Pages adjoin if they share a side. With `--paper`, the centerline and the levels run right across the cells, and the whole sheet's ruler is below them.
- On a page, the boat's name gets two lines of about 100 letters, and is cut short with "…" if it needs more.
