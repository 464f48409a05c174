# Notes

## Open questions about the spec
- May a repair take as a spare a pair that the same splice has tagged and then cleared? In
  `7,1-2;DEAD,2`, `'repair 1' 'clear 1' 'repair 2'` does. Read without regard to order, the ticket's
  "No work list tags a pair that one of its own repairs took as a spare" forbids that. But it also says
  that spares are picked as before, and lists no such refusal. So it's accepted, and rule 14 is about
  tags that come later.

## Rules that must always hold
1. The runs in a label add up exactly to the cable's size.
2. No live feeder pair appears twice in one cable.
3. Neighboring runs merge only when both are DEAD, both are BAD, or they continue the same feeder's
   numbering.
4. I'm sent to the pair that really carries the feeder pair I asked for, and no other pair in the
   cable is described the same way.
5. A splice never takes down or moves a line that I didn't name. Only `repair` may put a line on a
   pair that I didn't name.
6. If I follow the work list from top to bottom, the cable ends up as the new label says, and I
   never connect to a pair that's in use.
7. If each of my changes can be made in its turn, the splice makes them all, in order.
8. No step puts a line on a damaged pair, and a damaged pair stays BAD until I clear it.
9. A repair loses no line, and moves only the lines on the pairs that it names.
10. A repair is never refused for lack of spares when there are enough.
11. A recount leaves every line on its cable pair, and renames just those in the old range.
12. A recount leaves DEAD and BAD pairs as they were.
13. A color table that breaks a rule under "Colors" in README.md is refused, and never gives me a
    location.
14. No work list tags a pair after one of its own repairs has taken it as a spare.

## Other rules that a user would notice
- A feeder's name is ASCII letters and digits, and can be anything but DEAD or BAD. It's written in
  capitals, and a name that's all digits loses its leading zeros, so 07 and 7 are one feeder. PG07
  and PG7 are two.
- A label may have spaces around its parts, and runs that could have been merged. `7,5` is read as
  the single pair `7,5-5`, which is how it's written back. DEAD and BAD take a count, never a range.
- A cable can be of any size, so its last bundle may be short. Bundles are numbered through the
  whole cable, and don't start again in each super-bundle.
- A change's target may be a range of the same length, as in `move 10-12 to 51-53`.
- Lines may move into their own span, as in `move 1-6 to 3`, and the work list then orders the steps
  so that each pair is free in time. Moving a line onto the pair that it's already on is refused.
- A pair that one change leaves dead can be used by a later one, which is how to swap two lines.
- The work list has every step of every change, even if a later change undoes one.
- A repair's items are checked in the order they're written, and before its spares are counted. The
  first at fault gives the reason. For a feeder range, that's its lowest pair that the cable lacks.
- `DEAD,3` or `BAD,3` as a repair's item is bad wording, and so is a feeder pair in a `clear`.
- A recount renames all of its lines at once, so its ranges may overlap, as in `recount 7,1-25 as 7,2`.
  The cable may also already have a new number whose old one it doesn't carry, since that's skipped.
- A recount's whole new range has to fit in a label, even if the pairs at its end are skipped.
- A recount of a range to itself, in a cable that carries none of it, is refused as not carried.
- A color table needs exactly 25 pair colors and at least one bundle color. No section may repeat a
  color, ignoring case, spaces of any kind and invisible characters.
- A mistake in the label is reported before a table that has too few colors for the cable, and that
  before anything about the feeder pair or the changes.
- A table skips blank lines, and comments, which are lines that begin with `#`. Invisible characters,
  such as a byte-order mark, never decide whether a line is blank, a comment, a heading or a color.
- The letter or digit that begins a color is what Unicode calls a letter or a decimal digit. So an
  emoji, `½` or `①` can't come first, though it can come later.
- A table is UTF-8, and its lines end with LF or CR LF. One where any other line ending runs two
  lines together is refused, even if the first is a comment.
