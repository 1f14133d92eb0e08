#!/bin/sh
# Replays a day far larger than any salon's: 60 technicians, and 10,000 customers who never give up,
# so that the line grows all day.
set -eu

awk 'function clock(minute) { return sprintf("%02d:%02d", minute / 60, minute % 60) }
BEGIN {
  print "service Polish: 15 min, $12, half turn"
  print "service Gel: 45 min, $1000000, full turn"
  for (t = 0; t < 60; t++) {
    print "technician T" t ": Polish" (t % 3 ? ", Gel" : "")
    print "00:00 in T" t
    print clock(600 + t) " break T" t
    print clock(630 + t) " back T" t
  }
  for (c = 0; c < 10000; c++) {
    time = clock(c * 7 % 1440)
    if (c % 97 == 0) print time " appointment C" c ": Polish, with T" c % 60
    else if (c % 11 == 0) print time " walk-in C" c ": Polish, changes to Gel after 5 min"
    else print time " walk-in C" c ": " (c % 2 ? "Gel" : "Polish")
  }
}' > day

"$PROGRAM" day > report

# Every customer that the first line counts as different has an explanation.
same=$(sed -n '1s/^10,000 customers: \([0-9,]*\) the same.*/\1/p' report | tr -d ,)
test "$same" -lt 10000
test "$(grep -c '^  Why:' report)" -eq $((10000 - same))

# Every number in that line has its thousands marked.
if head -n 1 report | grep -q '[0-9]\{4\}'; then exit 1; fi

# With --protect, nobody here clocks out, so the new book loses no minute of any break.
"$PROGRAM" --protect 20 day > report
grep -q '^Break minutes lost  *[1-9][0-9]*  *0$' report

# Nor does it with --last-call, when every customer gives up after five hours.
sed '/ C[0-9]*: /s/$/, waits 300 min/' day > impatient
"$PROGRAM" --protect 0 --last-call impatient > report
grep -q '^  New book: .* (last call), ' report
grep -q '^Break minutes lost  *[1-9][0-9]*  *0$' report
