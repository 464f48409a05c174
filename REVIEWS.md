# Reviews

## 2027-01-08, at 1eb97b7, after `recount` was added
**No bug was found.**

### What was tried, on the built program
- The 16 given cases, and about 18,000 random splices that mix all six changes, in cables of 1 to
  3,030 pairs, some with feeder numbers up to 2^63-1. A separate pair-by-pair model agreed on every
  label and work list, and on which change was refused. `find` read the new labels back correctly.
- The edges of a recount: overlapping ranges, skipped numbers that are taken, clashes, `7` as `007`,
  uneven ranges, reserved names, the largest number and one past it, and the same recount twice.
- Odd labels and changes: empty runs, totals that overflow, signs, stray spaces and commas, en dashes,
  control characters and bytes that aren't UTF-8. Output to a full disk and to a closed stream.
- Color tables through a link and a pipe, doubled, cut short, with a heading left out or repeated, in
  UTF-16, with CR or CR LF, and with accents, other scripts and invisible characters.
- Labels with a run for each pair. Moving, repairing or recounting every line took at most 0.6 s for
  4,200 pairs, and 6 s for 12,000.

### For the owner to decide
These follow the tickets, README.md or NOTES.md, but could hurt a crew. Each was seen.
1. **A repair can use a pair that the same splice reports as damaged.** In
   `12,101-150;DEAD,25;7,1-25`, `'repair 10' 'repair 51'` has the crew move 12,110 onto pair 51, and
   then off it again. README.md warns of this, but the command doesn't. Should it?
2. **A repair can use a pair that was just cut.** In that cable, `'cut 10' 'repair 11'` leaves 12,111
   on pair 10. Reusing a cut pair is settled, but here the program picks it, and a crew that cut 10
   because it was damaged gets no warning.
3. **An overlapping recount can be applied twice.** `recount 7,1-100 as 7,26` turns `7,1-25` into
   `7,26-50`, and that into `7,51-75`. A label can't show that it's been recounted, so a crew giving
   the same change for each cable has to keep track. Is a warning in README.md wanted?
4. **A color table that's cut short is accepted,** if one bundle color is left. With the first 42
   lines of the standard table, pair 300 of 600 is in "super-bundle 2 (color not in the table),
   bundle 12 (White/Orange)", with exit 0. The whole table says Black/Orange, and White/Orange is
   bundle 2. Should a table with no `[super-bundles]` be refused for a cable that needs them?
5. **One color can be in a table under two spellings,** so a crew can't tell two pairs or bundles
   apart. `Gray` with `Grey` is accepted. So is `White/Blue` with `White-Blue`, with `Blue/White`, or
   with itself spelled with a Cyrillic e. Should any of these be refused?
6. **Two counts can't be swapped directly,** which bears on the open question in NOTES.md. In
   `12,1-5;7,1-5`, `'recount 12,1-5 as 7,1' 'recount 7,1-5 as 12,1'` is refused with "7,1 is already
   on pair 6", as SPEC.md's rule against repeats requires. Three recounts through a made-up feeder
   work, but put that feeder in the work list.

## 2027-01-08, at b4cd32a, a second look at the same code
**No bug was found.** This review looked where the one above didn't.

### What was tried, on the built program
- Feeding each new label into the next splice: 120 cables at the edges of bundles and super-bundles,
  with 9,600 changes, of which 7,781 were accepted. Giving those in one splice made the same label and
  steps, every location had the standard colors, and `show` agreed with the last label.
- Undoing 3,219 of those changes, which always gave back the old label. A repair's items reversed and
  doubled, which changed nothing. Feeders named `to`, `as`, `cut`, `000`, `dead1` and `1e3`.
- The command line: options before, after and among the changes, odd sizes, unquoted or empty changes,
  and `--colors` as nothing, `-` or a folder. Of an option given twice, the last is used.
- Changes that resemble good ones, such as `repair 10 to 12`, `repair 7, 12` and two in one argument.
  Labels that were wrapped, doubled, cut short or pasted with `New label:` in front.
- Color tables with sections reordered or reopened, with stray lines, and replaced during 300 runs.
  Output to a slow reader, and to a file that fills partway, which exits with 3.
- Many changes at once. 2,100 repairs, moves or recounts in a label of 4,200 runs took under 1 s.

### For the owner to decide
These also follow the tickets, README.md or NOTES.md, but could hurt a crew. Each was seen, with
exit 0. They're numbered on from the six above.

7. **A comma in a repair can name a pair that the crew didn't mean.** In `12,101-150;DEAD,25;7,1-25`,
   `repair 7,12`, meant as pairs 7 and 12, moves feeder pair 7,12 and tags pair 87. In
   `1,1-1500;DEAD,300`, `repair 1,200`, meant as pair 1200, tags pair 200. The lines on the damaged
   pairs stay there. It takes a cable that carries that feeder pair. Is a warning in README.md wanted?
8. **A stray line under `[bundles]` becomes a color, and shifts the rest.** With `; binder colors`
   under that heading in the standard table, pair 30 is in "bundle 2 (White/Blue)". Bundle 2 is really
   White/Orange, so the crew opens bundle 1, and nothing in the answer looks odd. `// binder colors`
   and `---------` are accepted too. So is `super-bundles` without its brackets, which puts pair 800 of
   900 in a White/Orange bundle, not Red/Green. Commenting out just that heading makes it White/Green.
   Should a color have to begin with a letter or digit, and not be a section's name?
9. **The same trouble report, given twice, marks a good pair BAD.** In the first cable of case 7,
   `'repair 12,110' 'repair 12,110'` moves the line to pair 51, then to 52, and tags both 10 and 51.
   Repeating `repair 10` is harmless, and so is repeating an item inside one repair. Should a splice
   warn when it repairs a line that it has just repaired?
10. **A label that's cut short can still add up,** if its last run is one pair, as a repair can leave
    it. `12,101-150;DEAD,49;7,125-125` cut to `12,101-150;DEAD,49;7,12` is accepted, and pair 100
    then carries 7,12. That comes of reading `7,12` as `7,12-12`. Should a label need the full range?
