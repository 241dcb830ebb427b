import ./book { Outcome }
import ./samples { credit_line, invoice_line }

fn desks_with(lines: [Text]) -> Desks {
  var desks = Desks(Map())
  for at, line in lines {
    desks.receive(Arrival { line: at + 1, prepared: samples.prepared(line) })
  }

  desks
}

// Describes the next batch, of at most two documents.
fn Desks.next(edit self) -> Text {
  batch = @next_batch(samples.date("2027-01-08"), 2) else return "nothing"
  batch.documents.map(document => "{document.full_number()} {document.draft.id()}").join(", ")
}

fn Desks.end_batch(edit self, office: Str, outcomes: [Outcome]) {
  var records = List<Record>()
  for at, entry in @by_office[office].book.pending() {
    records.push(Record { document: entry.document, outcome: outcomes[at] })
  }

  @settle(office, records)
}

fn Desks.messages(edit self) -> List<Text> { @take_notices().map(notice => notice.message()) }

test "offices take turns, and a draft has no number until its office's last batch has settled" {
  var desks = desks_with([
    invoice_line("a"),
    invoice_line("b"),
    invoice_line("c"),
    invoice_line("a", office: "TRT"),
  ])
  expect desks.next() == "TLN-2027-00001 a, TLN-2027-00002 b"
  expect desks.next() == "TRT-2027-00001 a"
  expect desks.next() == "nothing"
  expect desks.by_office["TLN"].book.find("c") is none

  desks.end_batch("TLN", [:issued, :cancelled("refused")])
  expect desks.next() == "TLN-2027-00003 c"
  expect desks.messages() == [
    "issued TLN-2027-00001, invoice a, 124.00 EUR",
    "cancelled TLN-2027-00002, invoice b: refused",
  ]
}

test "credit notes wait for their invoices without holding up others, and keep their order" {
  var desks = desks_with([
    credit_line("x", "b", "1"),
    credit_line("y", "a", "1"),
    invoice_line("a"),
    invoice_line("b"),
    invoice_line("c"),
  ])
  expect desks.next() == "TLN-2027-00001 a, TLN-2027-00002 b"
  desks.end_batch("TLN", [:issued, :issued])
  expect desks.next() == "TLN-2027-00003 x, TLN-2027-00004 y"
}

test "a credit note isn't rejected because of one that's then cancelled" {
  var desks =
    desks_with([invoice_line("a"), credit_line("x", "a", "60"), credit_line("y", "a", "60")])
  expect desks.next() == "TLN-2027-00001 a"
  desks.end_batch("TLN", [:issued])
  expect desks.next() == "TLN-2027-00002 x"
  desks.end_batch("TLN", [:cancelled("refused")])
  expect desks.next() == "TLN-2027-00003 y"
}

test "a credit note that may not fit holds up its invoice's later ones, and nothing else" {
  var desks = desks_with([invoice_line("a")])
  _ = desks.next()
  desks.end_batch("TLN", [:issued])
  later = [
    credit_line("x", "a", "60"),
    credit_line("y", "a", "60"),
    credit_line("z", "a", "40"),
    invoice_line("b"),
  ]
  for at, line in later {
    desks.receive(Arrival { line: at + 2, prepared: samples.prepared(line) })
  }

  expect desks.next() == "TLN-2027-00002 x, TLN-2027-00003 b"
  desks.end_batch("TLN", [:issued, :issued])
  expect desks.next() == "TLN-2027-00004 z"
  expect desks.messages().last()
    == "rejected line 3: its invoice has only 40.00 left to credit, before VAT"
}

// Issues all that can be issued, and returns those drafts' titles and fees.
fn issued_from(lines: [Text], size: BatchSize) -> List<Text> {
  var desks = desks_with(lines), issued = List<Text>()
  while desks.next_batch(samples.date("2027-01-08"), size) is some(batch) {
    desks.end_batch(batch.office, batch.documents.map(_ => Outcome.issued))
    issued.append(batch.documents.map(one => "{one.draft.title()} {one.amounts.net}"))
  }

  issued.sorted()
}

test "once its invoice has come, a credit note keeps its id from later drafts at any batch size" {
  (invoice, note) = (invoice_line("a"), credit_line("c", "a", "10"))
  first_two: List<Text> = each([invoice, note], [note, invoice])
  expect issued_from(first_two + [invoice_line("c", "20")], each(1, 2, 100))
    == ["credit note c 10.00", "invoice a 100.00"]
}

test "a credit note that's rejected, or has no invoice yet, leaves its id to a later draft" {
  lines: List<Text> = each(
    [invoice_line("a"), credit_line("c", "a", "101"), invoice_line("c", "20")],
    [credit_line("c", "a", "10"), invoice_line("c", "20"), invoice_line("a")],
  )
  expect issued_from(lines, each(1, 2, 100)) == ["invoice a 100.00", "invoice c 20.00"]
}

test "of two early credit notes with one id, the one whose invoice comes first gets it" {
  notes: List<Text> = [credit_line("c", "a", "1"), credit_line("c", "b", "2")]
  expect issued_from(notes + [invoice_line("b"), invoice_line("a")], each(1, 2, 100))
    == ["credit note c 2.00", "invoice a 100.00", "invoice b 100.00"]
}

test "a waiting credit note that's sent twice doesn't cut the batch short" {
  note = credit_line("c", "a", "10")
  var desks = desks_with([invoice_line("a"), note, note, invoice_line("a"), invoice_line("b")])
  expect desks.next() == "TLN-2027-00001 a, TLN-2027-00002 b"
}

test "a cancelled credit note doesn't leave the next one with the wrong VAT" {
  var desks = desks_with([
    invoice_line("a", "0.04"),
    credit_line("x", "a", "0.02"),
    credit_line("y", "a", "0.02"),
  ])
  while desks.next_batch(samples.date("2027-01-08"), each(1, 100)) is some(batch) {
    desks.end_batch("TLN", batch.documents.map(document => {
      if document.draft.id() == "x" { Outcome.cancelled("refused") } else { :issued }
    }))
  }

  // The invoice charged a cent of VAT, and there's none on the 0.02 that's left.
  expect desks.messages().last() == "issued TLN-2027-00003, credit note y, 0.03 EUR"
}

test "credit notes on one invoice share a batch if at most one has VAT that's rounded" {
  prices: (Str, Str) = each(("10", "20"), ("10", "0.01"), ("0.01", "0.25"))
  var desks = desks_with([
    invoice_line("a"),
    credit_line("x", "a", prices.0),
    credit_line("y", "a", prices.1),
  ])
  _ = desks.next()
  desks.end_batch("TLN", [:issued])
  expect desks.next() == "TLN-2027-00002 x, TLN-2027-00003 y"
}

test "a credit note whose invoice never comes, or is another office's, is rejected at the end" {
  var desks = desks_with([
    credit_line("x", "x", "1"),
    credit_line("y", "a", "1", office: "TRT"),
    invoice_line("a"),
  ])
  expect desks.next() == "TLN-2027-00001 a"
  desks.end_batch("TLN", [:issued])
  expect desks.next() == "nothing"
  desks.reject_waiting()
  expect desks.messages()[1..] == [
    "rejected line 1: its office has no invoice with the id x",
    "rejected line 2: its office has no invoice with the id a",
  ]
}

test "an earlier run's pending numbers go out before anything new is numbered" {
  var earlier = desks_with([invoice_line("a")])
  _ = earlier.next()

  var desks = Desks(Map.of_pairs([("TLN", earlier.by_office["TLN"].book)]))
  desks.receive(Arrival { line: 1, prepared: samples.invoice("b") })
  expect desks.next_batch(samples.date("2027-01-09"), 5) is some(batch)
    and batch.is_resumed
    and batch.documents.map(document => document.full_number()) == ["TLN-2027-00001"]
  expect desks.next() == "nothing"
}

test "a flawed credit note is rejected at once, though another is waiting for the same invoice" {
  flawed = credit_line("y", "a", "1", reason: "\u{200b}")
  var desks = desks_with([credit_line("x", "a", "1"), flawed])
  expect desks.messages() == [`rejected line 2: "reason": must not be blank`]
}
