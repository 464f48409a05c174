#!/bin/sh
# Runs each command on a cable that's far larger than any real one, and on a label of many runs.
set -eu

"$PROGRAM" show --size 1000000 '1,1-500000;DEAD,500000' > out
test "$(grep -c ' DEAD$' out)" = 500000
test "$(grep -c '^super-bundle' out)" = 40000

"$PROGRAM" splice --size 1000000 '1,1-500000;DEAD,500000' 'move 1-500000 to 2' > out
test "$(sed -n 2p out)" = 'New label: DEAD,1;1,1-500000;DEAD,499999'
test "$(grep -c Move out)" = 500000

# 4,200 pairs is about the largest cable that's made. Here no two of its live pairs can merge.
label=$(awk 'BEGIN { for (n = 4199; n >= 1; n--) printf "1,%d-%d;", n, n }')
"$PROGRAM" find --size 4200 "${label}DEAD,1" 1,1 > out
grep -q 'is on pair 4199:' out
"$PROGRAM" splice --size 4200 "${label}DEAD,1" 'move 1-4199 to 2' > out
test "$(sed -n 2p out)" = "New label: DEAD,1;${label%;}"

"$PROGRAM" splice --size 1000000 '1,1-500000;DEAD,500000' 'repair 1,1-500000' 'clear 2-500000' > out
test "$(sed -n 2p out)" = 'New label: BAD,1;DEAD,499999;1,1-500000'
test "$(grep -c '^[0-9]' out)" = 1499999

# No two spares are neighbors, so each of these lines is placed singly.
label=$(awk 'BEGIN { for (n = 1; n <= 1400; n++) printf ";DEAD,1;2,%d-%d", n, n }')
repaired=$(awk 'BEGIN { for (n = 1; n <= 1400; n++) printf ";1,%d-%d;2,%d-%d", n, n, n, n }')
"$PROGRAM" splice --size 4200 "1,1-1400$label" 'repair 1-1400' > out
test "$(sed -n 2p out)" = "New label: BAD,1400$repaired"

# Each of these repairs is checked against all of the earlier ones' spares.
set --
for n in $(seq 2100); do set -- "$@" "repair $n"; done
"$PROGRAM" splice --size 4200 '1,1-2100;DEAD,2100' "$@" > out
test "$(sed -n 2p out)" = 'New label: BAD,2100;1,1-2100'

# A recount takes a run at a time, however many pairs it has.
largest=9223372036854775807
"$PROGRAM" splice --size $largest "1,1-$largest" "recount 1,2-$largest as 2,1" > out
test "$(sed -n 2p out)" = "New label: 1,1-1;2,1-9223372036854775806"

# Every line of feeder 2 is in the new range, and has to be checked for a clash.
label=$(awk 'BEGIN { for (n = 1; n < 4200; n += 2) printf ";1,%d-%d;2,%d-%d", n, n, n + 1, n + 1 }')
"$PROGRAM" splice --size 4200 "${label#;}" 'recount 1,1-4200 as 2,1' > out
test "$(sed -n 2p out)" = 'New label: 2,1-4200'
