fn percent_on(date: Str) -> Int { vat_percent(time.Date.read(date) else panic("not a date")) }

test percent_on {
  "2009-06-30" => 18
  "2009-07-01" => 20
  "2023-12-31" => 20
  "2024-01-01" => 22
  "2025-06-30" => 22
  "2025-07-01" => 24
  "2027-01-08" => 24
}

test vat_on {
  100.00, 24     => 24.00
  0.02, 24       => 0.00
  0.03, 24       => 0.01
  0.25, 22       => 0.06
  max_amount, 24 => 240_000_000_000_000
}

test "two halves that would each round up give back only the VAT that was charged" {
  invoice = with_vat(0.50, 22)
  first = credit_from(invoice, 0.25, 22)
  second = credit_from(Amounts { net: 0.25, vat: invoice.vat - first.vat }, 0.25, 22)
  expect (invoice.vat, first.vat, second.vat) == (0.11, 0.05, 0.06)
}
