import ./drafts { Invoice }
import ./samples { credit, date, invoice, month, reversal, served }

// Adds the draft if it may be numbered, and describes what happened.
fn Book.offer(edit self, prepared: Prepared, today: Str = "2027-01-08") -> Text {
  match @decide(prepared, date(today)) {
    :number(document) => {
      @add(document)
      "{document.full_number()} {document.date} {document.amounts.total()}"
    }
    :repeat(entry) => "repeats {entry.document.full_number()}"
    :wait(id) => "waits for {id}"
    :reject(rejection) => rejection.message()
  }
}

fn book_with_invoice() -> Book {
  var book = Book.new("TLN")
  _ = book.offer(invoice("a"))
  book.settle(:issued)
  book
}

test "each year has its own series, whose dates hold when the clock goes back" {
  var book = Book.new("TLN")
  expect book.offer(invoice("a"), "2026-12-31") == "TLN-2026-00001 2026-12-31 124.00"
  expect book.offer(invoice("b"), "2027-01-02") == "TLN-2027-00001 2027-01-02 124.00"
  expect book.offer(invoice("c"), "2027-01-01") == "TLN-2027-00002 2027-01-02 124.00"
  expect book.offer(invoice("d"), "2026-12-30") == "TLN-2026-00002 2026-12-31 124.00"
}

test "a clock that's years ahead doesn't spoil this year's dates" {
  var book = Book.new("TLN")
  expect book.offer(served("a", "2098-12-30"), "2099-01-01") == "TLN-2099-00001 2099-01-01 124.00"
  expect book.offer(invoice("b")) == "TLN-2027-00001 2027-01-08 124.00"
}

test "a repeat, a reused id and a future service use no number" {
  var book = book_with_invoice()
  expect book.offer(invoice("a")) == "repeats TLN-2027-00001"
  expect book.offer(invoice("a", "5"))
    == "a different draft with this id has the number TLN-2027-00001"
  expect book.offer(invoice("b"), "2026-12-29") == "its service date is in the future"
  expect book.offer(invoice("b")) == "TLN-2027-00002 2027-01-08 124.00"
}

test "a credit note waits until its invoice is issued, and isn't dated before it" {
  var book = Book.new("TLN")
  expect book.offer(credit("c", "a", "10")) == "waits for a"
  _ = book.offer(invoice("a"))
  expect book.offer(credit("c", "a", "10")) == "waits for a"
  book.settle(:issued)
  expect book.offer(credit("c", "a", "10"), "2026-12-31") == "TLN-2027-00002 2027-01-08 12.40"
}

test "a credit note in a later year gives back the VAT that its invoice charged" {
  var book = Book.new("TLN")
  expect book.offer(served("a", "2025-06-30"), "2025-07-01") == "TLN-2025-00001 2025-07-01 122.00"
  book.settle(:issued)
  expect book.offer(credit("c", "a", "50")) == "TLN-2027-00001 2027-01-08 61.00"
}

test "only an issued invoice can be credited" {
  var book = book_with_invoice()
  _ = book.offer(invoice("b"))
  _ = book.offer(credit("c", "a", "10"))
  book.settle(:cancelled("refused"))
  expect book.offer(credit("d", "b", "1")) == "its invoice TLN-2027-00002 was cancelled"
  expect book.offer(credit("d", "c", "1")) == "it credits TLN-2027-00003, which isn't an invoice"
}

test "credits stop at the invoice's amount, and a cancelled one doesn't count" {
  var book = book_with_invoice()
  _ = book.offer(credit("b", "a", "60"))
  expect book.offer(credit("c", "a", "70")) == "waits for a"
  book.settle(:cancelled("refused"))
  expect book.offer(credit("c", "a", "70")) == "TLN-2027-00003 2027-01-08 86.80"
  book.settle(:issued)
  expect book.offer(credit("d", "a", "30.01"))
    == "its invoice has only 30.00 left to credit, before VAT"
  expect book.offer(credit("d", "a", "30")) == "TLN-2027-00004 2027-01-08 37.20"
}

test "an invoice that fails its checks can't be added" {
  book = Book.new("TLN")
  :number(good) = book.decide(invoice("a"), date("2026-12-30")) else panic("its service is done")
  expect book.can_add(good)
  expect not book.can_add(Document { ..good, date: date("2026-12-29") })
  expect not book.can_add(Document { ..good, draft: invoice("a", "99").draft })
  expect not book.can_add(Document { ..good, client: "Jaan" })
  expect not book.can_add(Document { ..good, vat_percent: 22 })

  // It may have been issued before a rate was corrected.
  expect book.can_add(Document { ..good, vat_percent: 22, amounts: Amounts { net: 100, vat: 22 } })

  :invoice(draft) = good.draft else panic("it's an invoice")
  free: Draft = :invoice(Invoice { ..draft, items: [] })
  expect not book.can_add(Document { ..good, draft: free, amounts: Amounts { net: 0, vat: 0 } })
}

test "a book takes no other office's document" {
  :number(document) =
    Book.new("TLN").decide(invoice("a"), date("2027-01-08")) else panic("it's good")
  expect not Book.new("TRT").can_add(document)
}

test "a document that would break a rule can't be added" {
  book = book_with_invoice()
  :number(note) = book.decide(credit("b", "a", "100"), date("2027-01-08")) else panic("it fits")
  expect book.can_add(note)
  expect not book.can_add(Document { ..note, number: each(1, 3) })
  expect not book.can_add(Document { ..note, date: date("2027-01-07") })
  expect not book.can_add(Document { ..note, draft: invoice("a").draft })
  expect not book.can_add(Document { ..note, client: "Jaan" })
  expect not book.can_add(Document { ..note, vat_percent: 22 })
  expect not book.can_add(Document {
    ..note,
    draft: credit("b", "a", "100.01").draft,
    amounts: Amounts { net: 100.01, vat: 24 },
  })

  expect not book.can_add(Document { ..note, amounts: Amounts { net: 100, vat: 24.01 } })
}

type Year = Int where 2000 <= it <= 2100
type YearsBack = Int where 0 <= it <= 3

test "a recent service is billed, but not with a slip in its decade or century" (
  year: Year,
  years_back: YearsBack,
) {
  typed = "{year - years_back}"
  (place, digit) = (each(0..3), each(0..10))
  retyped = "{typed[..place]}{digit}{typed[place + 1..]}"
  decision = Book.new("TLN").decide(served("a", "{retyped}-01-01"), date("{year}-12-31"))
  expect (decision is :number(_)) == (retyped == typed)
}

test "closing a month closes the earlier ones, and never opens a later one" {
  var book = book_with_invoice()
  book.close(month("2027-01"))
  book.close(month("2026-11"))
  expect book.is_closed(month(each("0000-01", "2026-12", "2027-01")))
  expect not book.is_closed(month("2027-02"))
}

test "nothing is dated in a closed month, but a repeat or another fault is told first" {
  var book = book_with_invoice()
  :number(earlier) = book.decide(invoice("b"), date("2027-01-31")) else panic("it's good")
  book.close(month("2027-01"))
  expect not book.can_add(earlier)
  for draft in [invoice("b"), credit("c", "a", "10")] {
    expect book.offer(draft, "2027-01-31") == "its date would be in 2027-01, which is closed"
  }

  expect book.offer(invoice("b"), "2026-12-31") == "its date would be in 2026-12, which is closed"
  expect book.offer(credit("c", "a", "10"), "2026-12-31")
    == "its date would be in 2027-01, which is closed"
  expect book.offer(invoice("b"), "2026-12-29") == "its service date is in the future"
  expect book.offer(invoice("a")) == "repeats TLN-2027-00001"
  expect book.offer(credit("c", "a", "10"), "2027-02-01") == "TLN-2027-00002 2027-02-01 12.40"
}

test "a document that takes an open date from its series or its invoice is accepted" {
  var book = Book.new("TLN")
  _ = book.offer(invoice("a"), "2027-02-03")
  book.settle(:issued)
  book.close(month("2027-01"))
  expect book.offer(invoice("b"), "2027-01-15") == "TLN-2027-00002 2027-02-03 124.00"
  expect book.offer(credit("c", "a", "10"), "2026-12-31") == "TLN-2027-00003 2027-02-03 12.40"
}

test "a pending number holds up the month where it would count, and the later ones" {
  var book = Book.new("TLN")
  book.close(month("2026-10"))
  _ = book.offer(served("late", "2026-10-31"))
  expect book.pending_through(month("2026-12")) is none
  expect book.pending_through(month("2027-01"))?.document.number == 1

  _ = book.offer(served("in time", "2026-11-01"))
  expect book.pending_through(month(each("2026-11", "2026-12")))?.document.number == 2
}

test "a reversal waits for its invoice, and gives back just what that charged" {
  var book = Book.new("TLN")
  expect book.offer(reversal("r", "a")) == "waits for a"
  :number(billed) = book.decide(invoice("a"), date("2027-01-08")) else panic("it's good")

  // It was issued before a rate was corrected.
  book.add(Document { ..billed, vat_percent: 22, amounts: Amounts { net: 100, vat: 22 } })
  expect book.offer(reversal("r", "a")) == "waits for a"
  book.settle(:issued)
  expect book.offer(reversal("r", "a"), each("2026-12-31", "2027-01-08"))
    == "TLN-2027-00002 2027-01-08 122.00"
}

test "an invoice of any age can be reversed, though not on a date in a closed month" {
  var book = Book.new("TLN")
  _ = book.offer(served("a", "2009-06-30"), "2009-06-30")
  book.settle(:issued)
  book.close(month("2026-12"))
  expect book.offer(reversal("r", "a"), "2026-12-31")
    == "its date would be in 2026-12, which is closed"
  expect book.offer(reversal("r", "a")) == "TLN-2027-00001 2027-01-08 118.00"
}

test "a cancelled invoice can't be reversed" {
  var book = Book.new("TLN")
  _ = book.offer(invoice("a"))
  book.settle(:cancelled("refused"))
  expect book.offer(reversal("r", "a")) == "its invoice TLN-2027-00001 was cancelled"
}

test "a reversal and another credit on its invoice never both stand" {
  (first, second, left): (Prepared, Prepared, Str) = each(
    (credit("x", "a", "0.01"), reversal("y", "a"), "99.99"),
    (credit("x", "a", "100"), reversal("y", "a"), "0.00"),
    (reversal("x", "a"), reversal("y", "a"), "0.00"),
    (reversal("x", "a"), credit("y", "a", "100"), "0.00"),
  )
  var book = book_with_invoice()
  _ = book.offer(first)
  expect book.offer(second) == "waits for a"

  var refused = copy book
  refused.settle(:cancelled("refused"))
  expect refused.offer(second) == "TLN-2027-00003 2027-01-08 124.00"

  book.settle(:issued)
  expect book.offer(second) == "its invoice has only {left} left to credit, before VAT"
}

test "a reversal that leaves something owed can't be added" {
  book = book_with_invoice()
  :number(whole) = book.decide(reversal("r", "a"), date("2027-01-08")) else panic("it's good")
  expect book.can_add(whole)
  expect not book.can_add(Document { ..whole, amounts: Amounts { net: 99.99, vat: 24 } })
  expect not book.can_add(Document { ..whole, amounts: Amounts { net: 100, vat: 23.99 } })
}
