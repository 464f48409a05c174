# Notes

## Rules that must always hold
- The runs in a label add up exactly to the cable's size.
- No live feeder pair appears twice in one cable.
- Neighboring runs merge only when both are DEAD, both are BAD, or they continue the same feeder's
  numbering.
- I'm sent to the pair that really carries the feeder pair I asked for, and no other pair in the
  cable is described the same way.
- A color table that breaks a rule under "Colors" in README.md is refused, and never gives me a
  location.
- If each of my changes can be made in its turn, the splice makes them all, in order. So a repair is
  never refused for lack of spares when there are enough.
- A splice never takes down or moves a line that I didn't name. Only a repair may put a line on a pair
  that I didn't name. It loses no line, and moves only the lines on the pairs that it names.
- If I follow the work list from top to bottom, the cable ends up as the new label says, and I never
  put a line on a pair that's in use or damaged.
- A damaged pair stays BAD until I clear it.
- No work list tags a pair after one of its own repairs has taken it as a spare.
- A recount renames just the lines in its old range. It leaves every line on its cable pair, and DEAD
  and BAD pairs as they were.

## Other rules that a user would notice
### Labels
- A feeder's name is ASCII letters and digits. It's written in capitals, and a name that's all digits
  loses its leading zeros, so 07 and 7 are one feeder. PG07 and PG7 are two.
- A label may have spaces around its parts, and runs that could have been merged. `7,5` is read as
  the single pair `7,5-5`, which is how it's written back. DEAD and BAD take a count, never a range.
- A cable can be of any size, so its last bundle may be short. Bundles are numbered through the
  whole cable, and don't start again in each super-bundle.

### Changes
- The target of a move or a connect may be a range of the same length, as in `move 10-12 to 51-53`.
- When lines move into their own span, the work list orders the steps so that each pair is free in time.
- A pair that one change leaves dead can be used by a later one, which is how to swap two lines. So a
  pair that a splice has tagged and then cleared may be taken as a spare.
- The work list has every step of every change, even if a later change undoes one.
- A repair's items are checked in the order they're written, and before its spares are counted. The
  first at fault gives the reason. For a feeder range, that's its lowest pair that the cable lacks.
- `DEAD,3` or `BAD,3` as a repair's item is bad wording, and so is a feeder pair in a `clear`.
- A recount renames all of its lines at once, so `recount 7,1-25 as 7,2` doesn't clash with itself.
  The cable may also already have a new number whose old one it doesn't carry, since that's skipped.
- A recount's whole new range has to fit in a label, even if the pairs at its end are skipped.
- A recount of a range to itself, in a cable that carries none of it, is refused as not carried.

### Color tables
- A color table needs exactly 25 pair colors and at least one bundle color. No section may repeat a
  color, ignoring case, spaces of any kind and invisible characters.
- A mistake in the label is reported before a table that has too few colors for the cable, and that
  before anything about the feeder pair or the changes.
- A table skips blank lines. Invisible characters, such as a byte-order mark, never decide whether a
  line is blank, a comment, a heading or a color.
- The letter or digit that begins a color is what Unicode calls a letter or a decimal digit. So an
  emoji, `½` or `①` can't come first, though it can come later.
- A table is UTF-8, and its lines end with LF or CR LF. One where any other line ending runs two
  lines together is refused, even if the first is a comment.
