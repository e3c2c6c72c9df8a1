#!/bin/sh
# Runs README.md's daily routine on the built program, $PROGRAM, in an empty folder. Each of 50,000
# new mandates has a collection from four creditors: one that's overdue, two whose dates have to
# move, and one that's too far ahead.
set -eu

mandates=50000

expect_equal() {
  [ "$2" = "$3" ] || { echo "$1: expected $3, but got $2"; exit 1; }
}

awk -v mandates=$mandates 'BEGIN {
  print "id,mandate,creditor,date,scheme,amount_cents"
  split("2026-12-01 2027-01-09 2027-01-10 2027-01-25", dates)
  for (m = 0; m < mandates; m++)
    for (c = 4; c >= 1; c--) print "d" m "-" c ",m" m ",c" c "," dates[c] ",core," c
}' > due.csv

"$PROGRAM" init book
printf 'scheme,first_lead,recurring_lead,max_ahead,max_late\ncore,5,2,14,14\n' > book/schemes.csv
printf 'date\n2027-01-08\n' > book/closed.csv

# Two builds at once send each mandate's first once between them.
"$PROGRAM" build book due.csv --today 2027-01-07 --workers 4 > other-report &
other=$!
"$PROGRAM" build book due.csv --today 2027-01-07 --workers 4 > report
wait $other
expect_equal "the two reports" "$(grep -hv '^overdue: ' report other-report | LC_ALL=C sort)" \
"book/runs/0001/2027-01-15_core_c2.json: $mandates first, 0 recurring, $((2 * mandates)) cents
held: $((3 * mandates)) in book/held.csv
held: $((3 * mandates)) in book/held.csv
moved: $mandates to a later date
no new files, and the latest are in book/runs/0001
skipped: $mandates already sent or listed twice"

# Once the firsts have settled, what's held goes out without being listed.
awk -F, 'NR == 1 { print "id,outcome" } NR > 1 { print $1 ",settled" }' book/history.csv > results.csv
"$PROGRAM" results book results.csv > report
"$PROGRAM" build book --today 2027-01-16 > report
expect_equal "a later morning" "$(grep -v '^overdue: ' report)" \
"book/runs/0002/2027-01-20_core_c3.json: 0 first, $mandates recurring, $((3 * mandates)) cents
book/runs/0002/2027-01-25_core_c4.json: 0 first, $mandates recurring, $((4 * mandates)) cents
moved: $mandates to a later date
held: $mandates in book/held.csv"

expect_equal "what's held" "$(tail -n +2 book/held.csv | cksum)" \
  "$(grep ,2026-12-01, due.csv | LC_ALL=C sort -t, -k1,1 | cksum)"
expect_equal "what's overdue" "$(sed -n 's/^overdue: //p' report | cksum)" \
  "$(tail -n +2 book/held.csv | cut -d, -f1 | cksum)"
