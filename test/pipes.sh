#!/bin/sh
# Pipes one command of the built program, $PROGRAM, into another on the same book, in an empty
# folder.
set -eu

due_header=id,mandate,creditor,date,scheme,amount_cents

expect_equal() {
  [ "$2" = "$3" ] || { echo "$1: expected $3, but got $2"; exit 1; }
}

# A command that hangs is stopped, and so prints no report.
sequencer() { timeout 20 "$PROGRAM" "$@"; }

new_book() {
  rm -rf book
  sequencer init book
  echo ann-1,ann,gym,2027-01-14,core,2500,first,settled >> book/history.csv
}

new_book
expect_equal "a delayed status" \
  "$({ sleep 0.3; sequencer status book; } \
    | awk -F, -v header=$due_header 'NR == 1 { print header }
      NR > 1 { print $1 "-2," $1 ",gym,2027-02-11,core,5" }' \
    | sequencer build book /dev/stdin)" \
  "book/runs/0001/2027-02-11_core_gym.json: 0 first, 1 recurring, 5 cents"
