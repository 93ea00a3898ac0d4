# Notes

## Open questions
- SPEC.md says that the views agree "within tolerance", and gives no figure. We take 1/32 inch on the full-size boat.
- SPEC.md doesn't say how plank thickness is subtracted. We measure it square to the planking, so more comes off a mold near the bow, where the planks cross it at a slant.

## Rules that must always hold
1. A measurement is reprinted just as I wrote it, to the eighth of an inch.
2. No number in my table changes unless I accept the change, and then only that number does.
3. The curves go through my measurements, to within an eighth of an inch.
4. Where two views show the same point, they agree.
5. A misprint that makes a bump is pointed out with a value that fairs it, and a fair table is left alone.
6. A mold with the planks laid on it is the size of the hull, and its pattern is full size.
