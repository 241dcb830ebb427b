import ./samples { credit, invoice, record }

test "each series has a row for every number, and totals only what was issued" {
  var tallinn = Book.new("TLN")
  record(edit tallinn, invoice("a", "1000"), "2026-12-31", :issued)
  record(edit tallinn, credit("b", "a", "0.50"), "2027-01-02", :issued)
  record(edit tallinn, invoice("c"), "2027-01-02", :cancelled("it was refused"))
  record(edit tallinn, invoice("d"), "2027-01-03", :issued)
  record(edit tallinn, invoice("e"), "2027-01-03", none)
  expect render(Map.of_pairs([("TLN", tallinn)])) == """
    Series TLN-2026, in euros
    Number          Date        Document   Client      Net     VAT    Total  Running total  Note
    TLN-2026-00001  2026-12-31  invoice a  Mari    1000.00  240.00  1240.00        1240.00
    Total                                          1000.00  240.00  1240.00

    Series TLN-2027, in euros
    Number          Date        Document       Client     Net    VAT   Total  Running total  Note
    TLN-2027-00001  2027-01-02  credit note b  Mari     -0.50  -0.12   -0.62          -0.62  credits TLN-2026-00001: Overcharged
    TLN-2027-00002  2027-01-02  invoice c      Mari                                   -0.62  CANCELLED: it was refused
    TLN-2027-00003  2027-01-03  invoice d      Mari    100.00  24.00  124.00         123.38
    TLN-2027-00004  2027-01-03  invoice e      Mari                                  123.38  PENDING: the register hasn't confirmed it
    Total                                               99.50  23.88  123.38

    """
}

test "a total can be larger than 64 bits" {
  var tallinn = Book.new("TLN")
  for n in 0..100 {
    record(edit tallinn, invoice("{n}", "1000000000000000"), "2027-01-08", :issued)
  }

  expect render(Map.of_pairs([("TLN", tallinn)])).ends_with(" 124000000000000000.00\n")
}

test "one very long client doesn't pad every row of its series" {
  var tallinn = Book.new("TLN")
  client = "x".repeat(100_000)
  record(
    edit tallinn,
    samples.prepared(samples.invoice_line("long", client: client)),
    "2027-01-08",
    :issued,
  )
  for n in 0..100 { record(edit tallinn, invoice("{n}"), "2027-01-08", :issued) }

  printed = render(Map.of_pairs([("TLN", tallinn)]))
  expect printed.size < 150_000
  expect printed.contains("  {client[..79]}…  ") and printed.contains("  in full: {client}\n")
}

// Each text that a draft or the register can put in the journal.
type Field = id | client | credit_id | reason | refusal
type Copies = Int where 1 <= it <= 2000

fn journal_with(field: Field, text: Str) -> Text {
  line = samples.invoice_line(
    if field is :id { text } else { "a" },
    client: if field is :client { text } else { "Mari" },
  )
  odd = samples.prepared(line)
  note = samples.credit_line(
    if field is :credit_id { text } else { "x" },
    odd.draft.id(),
    "1",
    reason: if field is :reason { text } else { "Overcharged" },
  )

  var tallinn = Book.new("TLN")
  record(edit tallinn, odd, "2027-01-08", :issued)
  record(edit tallinn, samples.prepared(note), "2027-01-08", :issued)
  record(
    edit tallinn,
    invoice("b"),
    "2027-01-08",
    :cancelled(if field is :refusal { text } else { "no" }),
  )
  record(edit tallinn, invoice("plain"), "2027-01-08", :issued)
  render(Map.of_pairs([("TLN", tallinn)]))
}

test "text of any length is printed in full, and other rows stay short" (copies: Copies) {
  text = each("w", "Õ", "界", "two words").repeat(copies)
  printed = journal_with(each(Field.all), text)
  expect printed.contains(text) and printed.lines().size == 7
  for row in printed.lines() {
    if not row.contains(text) { expect row.char_count() <= 250 }
  }
}
