import ./samples { credit, invoice, month, record, served }

test "an invoice counts in its service's month, and a credit note in its own, at its invoice's rate" {
  var tallinn = Book.new("TLN")
  record(edit tallinn, served("a", "2025-06-30", "200"), "2026-12-30")
  record(edit tallinn, credit("x", "a", "50"), "2027-01-02")
  record(edit tallinn, served("b", "2027-01-31", "300"), "2027-02-01")
  expect render(tallinn, month("2025-06")) == """
    TLN 2025-06: open
    TLN-2026-00001, 22%, net 200.00, VAT 44.00
    at 22%: net 200.00, VAT 44.00
    total: net 200.00, VAT 44.00

    """
  expect render(tallinn, month("2026-12")) == "TLN 2026-12: open\ntotal: net 0.00, VAT 0.00\n"
  expect render(tallinn, month("2027-01")) == """
    TLN 2027-01: open
    TLN-2027-00001, 22%, net -50.00, VAT -11.00
    TLN-2027-00002, 24%, net 300.00, VAT 72.00
    at 24%: net 300.00, VAT 72.00
    at 22%: net -50.00, VAT -11.00
    total: net 250.00, VAT 61.00

    """
}

test "documents come by year and then number, and their sums aren't rounded again" {
  var tallinn = Book.new("TLN")
  record(edit tallinn, invoice("a", "0.02"), "2027-01-02")
  record(edit tallinn, invoice("b", "0.02"), "2026-12-30")
  record(edit tallinn, invoice("c", "0.02"), "2026-12-31")
  expect render(tallinn, month("2026-12")) == """
    TLN 2026-12: open
    TLN-2026-00001, 24%, net 0.02, VAT 0.00
    TLN-2026-00002, 24%, net 0.02, VAT 0.00
    TLN-2027-00001, 24%, net 0.02, VAT 0.00
    at 24%: net 0.06, VAT 0.00
    total: net 0.06, VAT 0.00

    """
}

test "a rate that sums to nothing has a line, but not one that's only pending or cancelled" {
  var tallinn = Book.new("TLN")
  record(edit tallinn, served("old", "2025-06-30"), "2026-12-30")
  record(edit tallinn, invoice("a"), "2026-12-30")
  record(edit tallinn, credit("x", "a", "100"), "2026-12-30")
  record(edit tallinn, credit("y", "old", "1"), "2026-12-30", :cancelled("refused"))
  record(edit tallinn, credit("z", "old", "1"), "2026-12-30", none)
  expect render(tallinn, month("2026-12")) == """
    TLN 2026-12: open
    TLN-2026-00002, 24%, net 100.00, VAT 24.00
    TLN-2026-00003, 24%, net -100.00, VAT -24.00
    TLN-2026-00005, pending
    at 24%: net 0.00, VAT 0.00
    total: net 0.00, VAT 0.00

    """
}

test "a month's sum can be larger than 64 bits" {
  var tallinn = Book.new("TLN")
  for n in 0..100 {
    record(edit tallinn, invoice("{n}", "1000000000000000"), "2027-01-08")
  }

  expect render(tallinn, month("2026-12"))
    .ends_with("total: net 100000000000000000.00, VAT 24000000000000000.00\n")
}

test "an invoice is late only if its month was closed when it got its number" {
  var tallinn = Book.new("TLN")
  record(edit tallinn, invoice("a"), "2027-01-04")
  tallinn.close(month("2026-12"))
  record(edit tallinn, invoice("b", "80"), "2027-02-01")
  record(edit tallinn, invoice("c"), "2027-02-01", none)
  expect render(tallinn, month("2026-12")) == """
    TLN 2026-12: closed
    TLN-2027-00001, 24%, net 100.00, VAT 24.00
    at 24%: net 100.00, VAT 24.00
    total: net 100.00, VAT 24.00

    """
  expect render(tallinn, month("2027-02")) == """
    TLN 2027-02: open
    TLN-2027-00002, 24%, net 80.00, VAT 19.20, late for 2026-12
    TLN-2027-00003, pending
    at 24%: net 80.00, VAT 19.20
    total: net 80.00, VAT 19.20

    """
}
