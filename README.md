# paircount

`paircount` is a command for the crews who repair telephone cables. It reads a cable's count label, and
says which colored wires carry a given line. When a crew splices around damage, it writes the cable's
new label and a work list. Build it with `stet build -o paircount`.

## Cables and labels
Each telephone line runs on a *pair* of wires. A cable's pairs are wrapped in *bundles* of 25, and a
crew finds a pair by the color of its bundle and the colors of its wires. In a large cable the bundles'
colors repeat, so each set of bundles has an outer wrap too, which makes it a *super-bundle*.

A cable gets its lines from *feeders*, which are the cables upstream of it, nearer the exchange. A line
is known by its *feeder pair*, such as `12,117` for pair 117 of feeder 12.

A label such as `12,101-150;DEAD,25;7,1-25` lists what the cable's pairs carry, in order. This one has
three *runs*: pairs 101 to 150 of feeder 12, then 25 dead pairs that carry nothing, then pairs 1 to 25
of feeder 7. A dead pair can be a *spare*, which takes over the line of a damaged one. `BAD,3` is three
damaged pairs, which carry nothing and aren't spares. DEAD and BAD are the only names that a feeder
can't have.

Every command takes a label, in quotes, and the cable's size, which the runs have to add up to.

## Finding a pair
`find` says where one feeder pair is, and `show` lists every pair in the cable.

    $ ./paircount find --size 100 '12,101-150;DEAD,25;7,1-25' 12,117
    12,117 is on pair 17: bundle 1 (White/Blue), wires Yellow/Orange

    $ ./paircount show --size 3 '12,101-102;DEAD,1'
    Label: 12,101-102;DEAD,1

    bundle 1 (White/Blue)
      1  White/Blue     12,101
      2  White/Orange   12,102
      3  White/Green    DEAD

## Splicing
`splice` takes one or more changes, each in quotes. It prints the new label, and the steps to follow.

    $ ./paircount splice --size 100 '12,101-150;DEAD,25;7,1-25' 'move 10-11 to 51' 'cut 100'
    Old label: 12,101-150;DEAD,25;7,1-25
    New label: 12,101-109;DEAD,2;12,112-150;12,110-111;DEAD,23;7,1-24;DEAD,1

    Work list, in order:
    1. Move 12,110
         from pair 10: bundle 1 (White/Blue), wires Red/Slate
         to   pair 51: bundle 3 (White/Green), wires White/Blue
    2. Move 12,111
         from pair 11: bundle 1 (White/Blue), wires Black/Blue
         to   pair 52: bundle 3 (White/Green), wires White/Orange
    3. Cut 7,25 dead
         from pair 100: bundle 4 (White/Brown), wires Violet/Slate

| Change | Meaning |
|-|-|
| `move 10-12 to 51` | What the cable's pairs 10 to 12 carry goes to its pairs 51 to 53. The old pairs go dead. |
| `cut 10-12` | The cable's pairs 10 to 12 go dead. |
| `connect 7,26-28 to 51` | Feeder 7's pairs 26 to 28 go onto the cable's pairs 51 to 53. |
| `repair 10-12 40 7,3-4` | Pairs 10 to 12, pair 40 and whichever pairs carry feeder 7's pairs 3 and 4 become BAD. Their lines move to spares. |
| `clear 10-12` | The cable's pairs 10 to 12 have been fixed, and go from BAD to DEAD. |
| `recount 12,101-150 as 14,1` | Whichever pairs carry feeder 12's pairs 101 to 150 now carry feeder 14's pairs 1 to 50. No wires move. |

Changes are made in order. One is refused, and only the reason is printed, if it would:
- move or connect onto a pair that's in use or BAD. A move may use the pairs that it frees, as
  `move 1-6 to 3` does
- move a line onto the pair that it's already on
- move or cut a pair that's DEAD or BAD
- bring in a feeder pair that the cable already has
- repair a feeder pair that the cable doesn't carry, or more lines than there are spares
- repair a pair that an earlier repair in the splice took as a spare
- clear a pair that isn't BAD
- recount a range that the cable carries none of, or a range as itself
- recount a line as a feeder pair that's already in the cable, and that keeps its name
- run past the cable's end

## Repairing
A `repair` names damaged pairs. The program picks a spare for each of their lines, and lists the
damaged pairs to tag.

    $ ./paircount splice --size 100 '12,101-150;DEAD,25;7,1-25' 'repair 12,110 51'
    Old label: 12,101-150;DEAD,25;7,1-25
    New label: 12,101-109;BAD,1;12,111-150;BAD,1;12,110-110;DEAD,23;7,1-25

    Work list, in order:
    1. Move 12,110
         from pair 10: bundle 1 (White/Blue), wires Red/Slate
         to   pair 52: bundle 3 (White/Green), wires White/Orange
    2. Tag as damaged
         at   pair 10: bundle 1 (White/Blue), wires Red/Slate
    3. Tag as damaged
         at   pair 51: bundle 3 (White/Green), wires White/Blue

**`repair` trusts DEAD pairs.** It's the only change that puts a line on a pair that you didn't name,
and it may take any DEAD one. So if an old label shows damage as DEAD, name those pairs too, as pair
51 is named above. Name all of the damage in one repair, since it can't see what a later one names.

**A repair may take a pair that was just cut as a spare.** In the cable above, `'cut 10' 'repair 11'`
moves a line onto pair 10. So name damage in a `repair`, and don't just cut it.

**An item with a comma is always a feeder pair.** In the cable above, `repair 7,12` tags pair 87, which
carries pair 12 of feeder 7. For the cable's pairs 7 and 12, write `repair 7 12`. For its pair 1200,
write `repair 1200`, since `1,200` is pair 200 of feeder 1.

A spare is a pair that's DEAD when the repair begins, that it doesn't name, and that it hasn't used.
1. Named lines on neighboring pairs that continue one feeder's numbering form a group, and so does a
   lone line. Groups are placed one at a time, lowest pair first.
2. A group goes, in order, onto consecutive spares. It takes the place whose first pair is nearest to
   its own first pair, and on a tie the lower.
3. If it fits nowhere, its lines are placed singly in that way, lowest first, before the next group.

The work list has the moves in that order, and then a tag for each named pair that wasn't BAD yet.

A repair is refused if it names a pair that an earlier repair in the same splice took as a spare,
directly or by the feeder pair on it, whatever has happened to that pair since. The refusal gives the
lowest such pair, unless the repair has another fault. A pair that only `move` or `connect` filled can
be repaired. **A report that's repeated in a later splice can't be noticed,** since a label doesn't
show which pairs were spares. Giving `repair 12,110` again with the new label tags a good pair.

## Recounting
Lines are *thrown* when a crew upstream switches them to other feeder pairs. No wires move in this
cable, but its label goes out of date, and a `recount` gives those lines their new names.

    $ ./paircount splice --size 10 '12,103-105;DEAD,1;12,107-110;7,1-2' 'recount 12,101-200 as 14,1'
    Old label: 12,103-105;DEAD,1;12,107-110;7,1-2
    New label: 14,3-5;DEAD,1;14,7-10;7,1-2

    Work list, in order:
    1. Recount 12,101-200 as 14,1-100

Feeder pairs that this cable doesn't carry are skipped, along with their new numbers, so the same
change can be given for each cable downstream of a throw. The new range may be written in full, and
may be on the same feeder. Later changes and their steps know the lines by their new names.

**A recount whose ranges overlap shifts the numbers again if it's given twice.** `recount 7,1-100 as 7,26`
turns `7,1-25` into `7,26-50`, and that into `7,51-75`. A label doesn't show that it's been recounted,
so keep track of the cables that you've done.

## Colors
The standard 25-pair code is built in. For another, copy
[src/standard-colors.txt](src/standard-colors.txt), change it and pass `--colors FILE`. Where a
cable has more bundles than the table has bundle colors, each location names a super-bundle too.

In a table, `#` makes a comment only at the start of a line. So a line `#FF8000` is skipped, which
moves the later colors up, and `Blue # faded` is all one color's name.

In every section, a color has to begin with a letter or a digit, of any script. It can't be `pairs`,
`bundles` or `super-bundles`, in any case. Surrounding spaces and invisible characters decide neither.
A table that breaks this rule is refused, with the line's number.

A table that lists no super-bundle color needs a bundle color for each of the cable's bundles, or
every command refuses it, whichever pair you ask about. With at least one, a super-bundle past the end
of the list is shown as "color not in the table".

**These rules don't catch all damage to a table.** A stray line of plain words, such as `binder colors`,
still counts as a color, and a missing line may go unseen. Either shifts the colors after it.

**A mistyped heading, such as `super bundles`, counts as a color** unless it begins with `[`. The colors
under it then join the section above, which can give a bundle the wrong color.

## Exit codes
0 is success. 1 means that the cable doesn't carry the feeder pair, or a change was refused. 2 is a
mistake in the label, a change's wording, the color table or the options. 3 means that output was lost.
If the output's reader stops early, as `head` does, the tool ends quietly with 141.

## What's proved, and what's tested
The proofs cover what the program works out after it has read your input, and before it prints the
answer. These are proved for every cable:
- **Labels.** A label's runs are accepted exactly when they add up to the cable's size and repeat no
  feeder pair, and both still hold after a splice. Neighboring runs merge exactly when both are DEAD,
  both are BAD or they continue one feeder's numbering, which never changes what a pair carries.
- **Locations.** A feeder pair is found on the pair that carries it, if any does. Each pair gets the
  colors that the table lists for its position. No location comes from a table that has too few bundle
  colors and no super-bundle color. No two pairs get the same super-bundle, bundle colors and wire
  colors. That goes only by the colors' names, so nothing checks that a crew can tell `Gray` from
  `Grey`, or `Red/Blue` from `Blue/Red`.
- **Refusals.** A splice is refused exactly when a change would do something in the list under
  "Splicing". The first such change is blamed, for a reason that's true when its turn comes.
- **Changes.** An accepted splice makes every change in order, as the table under "Splicing" says, and
  does nothing else. So a repair loses no line, and a BAD pair stays BAD until it's cleared.
- **Work lists.** Following the steps in order leaves the cable as the new label says. Each step finds
  its line where it says, connects to or tags only a DEAD pair, and never gives two lines one name.
  None touches a pair that its change doesn't name, apart from a repair's spares, or tags a pair after
  a repair in the same splice has taken it as a spare.
- **Finishing.** Working out a splice always ends, and can't crash unless memory runs out.

These are only tested:
- Reading labels, changes and color tables. That includes seeing that `07` and `7` are one feeder,
  and that `Red/Blue` and `red / blue` are one color, even with invisible characters in them. It also
  includes refusing a color that's a section's name, or that doesn't begin with a letter or a digit.
- Refusing a change whose two ranges differ in length, that has DEAD or BAD as a feeder, or that
  recounts to too large a number.
- The reason that's given when a label is refused.
- Which spares a repair picks, and the order of the steps inside a repair or a clear. The search for
  the nearest spares in a row is proved, but how a repair groups its lines and uses that search isn't.
- The built-in colors.
- That each command passes on the size, label, changes and table that you gave it.
- Printing labels, locations and work lists, the wording of a refusal, and exit codes.

The tests run all three commands on generated cables of up to 4,200 pairs, with the built-in colors
and with other tables, and compare them with a plain model. Their splices cross the edges of bundles
and super-bundles. A model crew follows each printed work list, and picks out each pair by its
printed colors. Each repair is also compared with the model step by step. Recounts, and series of
repairs, are compared with it in small, crowded cables, mixed with other changes.

The proofs assume that a recount's two ranges are the same length, and that a color table has 25
pairs, at least one bundle and no color twice in a section. The program checks those as it runs. It
also checks any arithmetic or index that isn't proved safe, and stops if one is out of range.

## Working on the code
Check a change with `stet prove --thorough`, and then `stet test --thorough --scripts`.
[NOTES.md](NOTES.md) has the rules that must always hold. A module's own tests are beside it in src/,
and the scripts in test/ run the built program.

| In src/ | Its job |
|-|-|
| main, reports | Read the command line, and print the answers. |
| labels, wording | Read and write labels, and read changes. |
| colors | Read a color table, and give each pair its colors. |
| spans, runs, recounts, cables | Hold what each of a cable's pairs carries, and rewrite it. |
| jobs | Keep a work list and its cable in step. |
| splices, changes, changes/ | Plan a splice. Each of the six changes has its rules in changes/. |
| damage, spares | Find the pairs that a repair names, and choose its spares. |
| main.tests, end_to_end/ | Test the whole command, by worked cases and against the model. |
| testing/ | Hold the model, its crew, the generators and the helpers that tests share. |
