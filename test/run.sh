#!/bin/sh
# Runs the built program, $PROGRAM, on real cores and a real disk, in an empty folder. Each of
# 50,000 new mandates has a collection from four creditors on one date, so the workers race for all.
set -eu

mandates=50000

expect_equal() {
  [ "$2" = "$3" ] || { echo "$1: expected $3, but got $2"; exit 1; }
}

# Prints "id mandate sequence" for each entry in a run's files.
entries() {
  cat book/runs/"$1"/*.json | tr '{' '\n' | awk -F'"' '$2 == "id" { print $4, $8, $12 }'
}

count() { wc -l | tr -d ' '; }

awk -v mandates=$mandates 'BEGIN {
  print "id,mandate,creditor,date,scheme,amount_cents"
  for (m = 0; m < mandates; m++)
    for (c = 0; c < 4; c++) print "d" m "-" c ",m" m ",c" c ",2027-01-11,core," 1 + m % 9999
}' > due.csv

# Two builds at once send each mandate's first once between them, and hold the rest.
"$PROGRAM" init book
chmod 600 book/history.csv
"$PROGRAM" build book due.csv --workers 4 > other-report &
other=$!
"$PROGRAM" build book due.csv --workers 4 > report
wait $other
expect_equal runs "$(ls book/runs)" 0001
expect_equal entries "$(entries 0001 | count)" $mandates
expect_equal "mandates with a first" \
  "$(entries 0001 | awk '$3 == "first" { print $2 }' | sort -u | count)" $mandates
expect_equal held "$(tail -n +2 book/held.csv | count)" $((3 * mandates))
expect_equal "the history's mode" "$(ls -l book/history.csv | cut -c1-10)" -rw-------

# Half of the firsts settle, and half are returned.
entries 0001 | awk 'BEGIN { print "id,outcome" } { print $1 (NR % 2 ? ",settled" : ",returned") }' \
  > results.csv
expect_equal results "$("$PROGRAM" results book results.csv)" \
  "results: $mandates new, 0 already known"

"$PROGRAM" build book book/held.csv --workers 4 > report
expect_equal "firsts again" "$(entries 0002 | grep -c ' first$')" $((mandates / 2))
expect_equal recurring "$(entries 0002 | grep -c ' recurring$')" $((3 * mandates / 2))
expect_equal "sent twice" "$({ entries 0001; entries 0002; } | cut -d' ' -f1 | sort | uniq -d)" ""

# Every cent that was due is in a control total, or is still held.
sum_amounts() { awk -F, 'NR > 1 { sum += $6 } END { printf "%.0f", sum }' "$1"; }
filed=$(cat book/runs/*/*.json | tr ',' '\n' \
  | awk -F: '$1 == "\"control_total_cents\"" { sum += $2 } END { printf "%.0f", sum }')
expect_equal cents $((filed + $(sum_amounts book/held.csv))) "$(sum_amounts due.csv)"

# The files and the history have the same collections, with the same marks and amounts.
cat book/runs/*/*.json | tr '{' '\n' | tr -d '}],:' \
  | awk -F'"' '$2 == "id" { print $4, $8, $12, $15 }' | sort > filed
awk -F, 'NR > 1 { print $1, $2, $7, $6 }' book/history.csv | sort > recorded
expect_equal "rows that differ from the history" "$(comm -3 filed recorded | count)" 0
expect_equal "rows in the history" "$(count < recorded)" $((3 * mandates))

# A creditor gets its file even if its percent-encoded name is too long for the disk.
cat > long.csv <<END
id,mandate,creditor,date,scheme,amount_cents
long-1,long,Общество с ограниченной ответственностью Ромашка,2027-01-11,core,5
END
"$PROGRAM" build book long.csv > report
expect_equal "a long name" "$(entries 0003)" "long-1 long first"

# A history that has lost all of its rows stops every build, until they're put back.
cut -d, -f1-7 book/history.csv | sort > remembered
head -n 1 book/history.csv > header
cp header book/history.csv
code=0
"$PROGRAM" build book due.csv > report 2> refusal || code=$?
expect_equal "a forgetful history" $code 1
expect_equal "the count" "$(grep -c " $((3 * mandates + 1)) sent entries" refusal)" 1
"$PROGRAM" missing book > rows.csv
expect_equal "rows that differ from those that were lost" \
  "$(cut -d, -f1-7 rows.csv | sort | comm -3 - remembered | count)" 0

# Each returned first has a later one beside it, so its outcome goes in by hand.
awk -F, -v OFS=, 'NR == FNR { outcome[$1] = $2; next }
  outcome[$1] == "returned" { $8 = "returned" } { print }' results.csv rows.csv > book/history.csv
expect_equal "still missing" "$("$PROGRAM" missing book)" "$(cat header)"
expect_equal "the results again" "$("$PROGRAM" results book results.csv)" \
  "results: $((mandates / 2)) new, $((mandates / 2)) already known"
expect_equal "after the repair" "$("$PROGRAM" build book due.csv | head -n 1)" \
  "no new files, and the latest are in book/runs/0003"

# The bank withdraws its returns. Each of those mandates has had another first since, so that's
# refused until the same file answers those too.
awk -F, -v OFS=, 'NR == 1 { print } $2 == "returned" { print $1, "pending" }' results.csv > fix.csv
others() { cut -d, -f1-7 book/history.csv; cat book/held.csv book/runs/*/*; }
others > before
cp book/history.csv uncorrected
code=0
"$PROGRAM" correct book fix.csv > report 2> refusal || code=$?
expect_equal "two pending firsts" "$code $(grep -c 'second pending first' refusal)" "1 1"
cmp book/history.csv uncorrected

entries 0002 | awk '$3 == "first" { print $1 ",rejected" }' >> fix.csv
expect_equal corrections "$("$PROGRAM" correct book fix.csv)" \
  "corrected: $mandates changed, 0 already right"
expect_equal "the corrections again" "$("$PROGRAM" correct book fix.csv)" \
  "corrected: 0 changed, $mandates already right"
expect_equal "the rows that changed" \
  "$(grep -vxFf uncorrected book/history.csv | cut -d, -f1,8 | sort | cksum)" \
  "$(tail -n +2 fix.csv | sort | cksum)"
others | cmp - before
expect_equal "the mode after corrections" "$(ls -l book/history.csv | cut -c1-10)" -rw-------
