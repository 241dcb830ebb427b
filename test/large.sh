#!/bin/sh
# Kills the built program, $PROGRAM, partway through 100,000 drafts for 90 offices, runs it again,
# audits the printed journal, closes a month and reverses invoices. It runs in an empty folder.
set -eu

# Each invoice is for 100.00, and comes between two credit notes for 60.00. One of those fits.
awk 'BEGIN {
  for (n = 0; n < 33334; n++) {
    office = "\"office\":\"N" n % 90 "\","
    client = n % 100 ? "Mari" : "Nobody"
    credit = "{\"type\":\"credit_note\"," office "\"invoice\":\"i" n "\",\"reason\":\"Mistake\","
    credit = credit "\"items\":[{\"description\":\"Deed\",\"price\":60}],\"id\":"
    print credit "\"early" n "\"}"
    printf "{\"type\":\"invoice\",%s\"id\":\"i%d\",\"client\":\"%s\",", office, n, client
    print "\"service_date\":\"2027-01-05\",\"items\":[{\"description\":\"Deed\",\"price\":100}]}"
    print credit "\"late" n "\"}"
  }
}' > drafts

set -- issue books drafts --today 2027-01-08 --refuse Nobody --silence 20 --timeout 100ms --tries 100

"$PROGRAM" "$@" > first 2> log &
worker=$!
trap 'kill -9 $worker 2> /dev/null || true' EXIT
for _ in $(seq 600); do
  if grep -q '^issued' first; then break; fi
  sleep 0.05
done
kill -9 $worker
wait $worker || true
trap - EXIT

code=0
"$PROGRAM" "$@" > second 2> log || code=$?
[ $code = 1 ] || { echo "expected exit code 1, but got $code: $(tail -1 log)"; exit 1; }

"$PROGRAM" journal books > journal
awk '
  function cents(euros) { sub(/\./, "", euros); return euros + 0 }
  /^Series/ { count = 0; running = 0 }
  /^N[0-9]/ {
    split($1, number, "-")
    if (number[3] + 0 != ++count) { print "out of sequence: " $0; exit }
    if (seen[$3 == "invoice" ? $4 : $5]++) { print "numbered twice: " $0; exit }
    kinds[/PENDING/ ? "pending" : /CANCELLED/ ? "cancelled" : $3]++

    if (/CANCELLED/) shown = $6
    else if ($3 == "invoice") { running += 12400; shown = $9 }
    else { running -= 7440; shown = $10 }
    if (cents(shown) != running) { print "wrong running total: " $0; exit }
  }
  /^Total/ {
    if (cents($4) != running) { print "wrong total: " $0; exit }
    total += $4
  }
  END {
    printf "%d invoices, %d credit notes, ", kinds["invoice"], kinds["credit"]
    printf "%d cancelled, %d pending, %.2f\n", kinds["cancelled"], kinds["pending"], total
  }
' journal > audit

echo '33000 invoices, 33000 credit notes, 334 cancelled, 0 pending, 1636800.00' | diff - audit

# Office N1 has 371 invoices, and a credit note on each.
"$PROGRAM" close books N1 2027-01 --today 2027-02-01 > declared
[ "$(grep -c '^N1-' declared)" = 742 ]
[ "$(tail -1 declared)" = 'total: net 14840.00, VAT 3561.60' ]

# All the invoices are then sent to that office under new ids, and are late.
sed -n '/"type":"invoice"/s/"office":"N[0-9]*","id":"/"office":"N1","id":"new-/p' drafts > late
"$PROGRAM" issue books late --today 2027-02-01 --batch 1000 > third
"$PROGRAM" vat books N1 2027-01 | diff - declared
"$PROGRAM" vat books N1 2027-02 > february
[ "$(grep -c ', late for 2027-01$' february)" = 33334 ]
[ "$(tail -1 february)" = 'total: net 3333400.00, VAT 800016.00' ]

# They're all reversed, twice over. So are the office's first invoices, which are partly credited.
awk 'function reverse(id, invoice) {
  printf "{\"type\":\"reversal\",\"office\":\"N1\",\"reason\":\"Mistake\","
  printf "\"id\":\"%s\",\"invoice\":\"%s\"}\n", id, invoice
}
BEGIN {
  for (n = 0; n < 33334; n++) {
    reverse("undo" n, "new-i" n)
    reverse("again" n, "new-i" n)
    if (n % 90 == 1) reverse("part" n, "i" n)
  }
}' > reversals

code=0
"$PROGRAM" issue books reversals --today 2027-02-02 --batch 1000 > fourth || code=$?
[ $code = 1 ]
[ "$(grep -c '^issued .*, credit note undo[0-9]*, 124.00 EUR$' fourth)" = 33334 ]
[ "$(grep -c '^rejected .* only 0.00 left' fourth)" = 33334 ]
[ "$(grep -c '^rejected .* only 40.00 left' fourth)" = 371 ]
"$PROGRAM" vat books N1 2027-01 | diff - declared
[ "$("$PROGRAM" vat books N1 2027-02 | tail -1)" = 'total: net 0.00, VAT 0.00' ]
