#!/bin/sh
# Starts the built program, $PROGRAM, on 500,000 invoices, with the right register and with one that
# differs in one early number. It runs in an empty folder.
set -eu

awk 'BEGIN {
  for (n = 0; n < 500000; n++) {
    printf "{\"type\":\"invoice\",\"office\":\"N%d\",\"id\":\"i%d\",", n % 90, n
    printf "\"client\":\"%s\",\"service_date\":\"2026-12-05\",", n == 97 ? "Jaan" : "Mari"
    print "\"items\":[{\"description\":\"Deed\",\"price\":100}]}"
  }
}' > drafts

set -- --today 2027-01-08 --batch 10000
"$PROGRAM" issue books drafts "$@" > issued 2> log
"$PROGRAM" issue trial drafts "$@" --refuse Jaan > issued 2> log || [ $? = 1 ]

# The register's one answer has to come within the default timeout.
"$PROGRAM" issue books /dev/null --tries 1

cp trial/register.* books
code=0
"$PROGRAM" close books N1 2026-12 --today 2027-01-08 --tries 1 2> log || code=$?
[ $code = 3 ]
grep -q 'different outcomes for N7-2027-00002' log
