# Notes

## Open questions about the spec
- **What is a splice change?** The spec gives no form. There are three: move feeder pairs to other
  pairs of the cable, cut pairs dead, and connect feeder pairs to dead pairs.
- **Is a dead pair a good spare?** A label writes both a spare and a damaged pair as DEAD. So the
  crew names the spares, the program never picks one, and it can't warn that one is damaged.
- **Where does the cable's size come from?** A label doesn't state it, so every command asks for it.
- **What does a color table look like, and how are large cables wrapped?** The spec gives neither.
  The built-in table is the North American code, with a super-bundle around each 600 pairs. A crew
  whose cables are wrapped otherwise supplies its own.

## Rules that must always hold
1. The runs in a label add up exactly to the cable's size.
2. No live feeder pair appears twice in one cable.
3. Neighboring runs merge only when both are dead or they continue the same feeder's numbering.
4. I'm sent to the pair that really carries the feeder pair I asked for, and no other pair in the
   cable is described the same way.
5. A splice never takes down or moves a line that I didn't name.
6. If I follow the work list from top to bottom, the cable ends up as the new label says, and I
   never connect to a pair that's in use.
