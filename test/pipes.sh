#!/bin/sh
# Pipes one command of the built program, $PROGRAM, into another on the same book, in an empty
# folder.
set -eu

due_header=id,mandate,creditor,date,scheme,amount_cents

expect_equal() {
  [ "$2" = "$3" ] || { echo "$1: expected $3, but got $2"; exit 1; }
}

# A command that hangs is stopped, and so prints no report.
sequencer() { timeout 20 "$PROGRAM" "$@"; }

new_book() {
  rm -rf book
  sequencer init book
  echo ann-1,ann,gym,2027-01-14,core,2500,first,settled >> book/history.csv
}

new_book
expect_equal "a delayed status" \
  "$({ sleep 0.3; sequencer status book; } \
    | awk -F, -v header=$due_header 'NR == 1 { print header }
      NR > 1 { print $1 "-2," $1 ",gym,2027-02-11,core,5" }' \
    | sequencer build book /dev/stdin)" \
  "book/runs/0001/2027-02-11_core_gym.json: 0 first, 1 recurring, 5 cents"

# Prints a table with one row, once another command has had its turn with the book.
feed() {
  sleep "$1"
  sequencer $2 > fed
  case $3 in
    build) printf '%s\n' $due_header ann-2,ann,gym,2027-02-11,core,5 ;;
    *) printf '%s\n' id,outcome ann-1,returned ;;
  esac
}

mkfifo named-pipe
echo $due_header > none.csv
for reader in build results correct; do
  case $reader in
    build) report="book/runs/0001/2027-02-11_core_gym.json: 0 first, 1 recurring, 5 cents" ;;
    results) report="results: 1 new, 0 already known" ;;
    correct) report="corrected: 1 changed, 0 already right" ;;
  esac

  for writer in "status book" "missing book" "build book none.csv"; do
    for delays in "0.2 0" "0 0.2"; do
      set -- $delays
      new_book
      expect_equal "$writer | $reader, after $delays s" \
        "$(feed $1 "$writer" $reader | { sleep $2; sequencer $reader book /dev/stdin; })" "$report"

      new_book
      feed $1 "$writer" $reader > named-pipe &
      expect_equal "$writer, a named pipe and $reader, after $delays s" \
        "$(sleep $2; sequencer $reader book named-pipe)" "$report"
      wait $!
    done
  done
done

# The book's own held.csv is read with the book locked, even beside a pipe. So a row that's deleted
# while the build waits for that pipe isn't filed.
new_book
printf '%s\n' $due_header ann-9,ann,gym,2027-02-11,core,900 > book/held.csv
expect_equal "held.csv beside a pipe" \
  "$({ sleep 0.3; sequencer status book > fed; cp none.csv book/held.csv; cat none.csv; } \
    | sequencer build book book/held.csv /dev/stdin)" \
  "no new files"

# What's wrong with a pipe's input is reported after the check against runs/, as for any file.
new_book
feed 0 "status book" build | sequencer build book /dev/stdin > report
expect_equal "a pipe that's cut short" \
  "$(printf '%s\n%s' $due_header ann-3,ann,gym,2027-03-11,core,25 \
    | sequencer build book /dev/stdin 2>&1 | grep -c '/dev/stdin: .* may be cut short')" 1
sed /ann-2/d book/history.csv > forgetful
cp forgetful book/history.csv
expect_equal "a bad pipe and a forgetful history" \
  "$(printf '\377' | sequencer build book /dev/stdin 2>&1 | grep -c 'lacks or misstates')" 1
