#!/bin/sh
# Keeps running `vat` and `journal` of the built program, $PROGRAM, beside 300 short workers. None
# of them may fail. It runs in an empty folder.
set -eu

issue() {
  {
    printf '{"type":"invoice","office":"TLN","id":"i%s","client":"Mari",' "$1"
    printf '"service_date":"2027-01-05","items":[{"description":"Deed","price":100}]}\n'
  } | "$PROGRAM" issue books --today 2027-01-08 --delay 0s > issued
}

keep_reading() {
  until [ -e finished ]; do "$PROGRAM" "$@" > /dev/null; done
}

issue 0 2> log
trap 'touch finished; wait' EXIT
keep_reading vat books TLN 2027-01 &
vat=$!
keep_reading journal books &
journal=$!

for n in $(seq 300); do issue "$n"; done
touch finished
wait $vat
wait $journal
