import json
import sim
import system { FakeDisk }
import ./book { Document }
import ./drafts { Draft }
import ./fake_register { FakeRegister }
import ./money
import ./register { Register }
import ./samples { credit_line, invoice_line }

with Register = FakeRegister {}, Fs, Disk, FileInfo, FileControl = FakeDisk.new()

const settings = Settings {
  batch_size: 2,
  connections: 2,
  patience: Patience { timeout: 1m, tries: 5 },
}

fn write_drafts(lines: [Text]) { io.save("drafts", lines.join("")) }

// Runs the worker on the drafts, and returns what it told its user.
fn work(connections: Connections = 2) -> List<Text> {
  (saved, books) = journal.open("books")
  var told = List<Text>()
  run(saved, books, "drafts", Settings { ..settings, connections }, news => {
    told.append(news.map(notice => notice.message()))
  })

  told
}

// Describes an office's numbers, and checks that the register has the same.
fn numbers(office: Str) -> List<Text> {
  entries = journal.load("books")[office].entries
  expect entries.size == Register.records.count((number, _) => number.starts_with(office))
  entries.map(entry => {
    record = Register.records[entry.document.full_number()]
    expect entry.document == record.document and entry.outcome == record.outcome
    "{entry.document.number} {entry.document.draft.id()} {record.outcome.name}"
  })
}

test "every draft is issued, cancelled, rejected or skipped" {
  write_drafts([
    credit_line("x", "a", "40"),
    invoice_line("a"),
    invoice_line("bad", "0"),
    invoice_line("b", client: "Nobody"),
    invoice_line("a"),
    credit_line("y", "b", "1"),
    credit_line("z", "never", "1"),
  ])
  expect work().sorted() == [
    "cancelled TLN-2027-00002, invoice b: the register refused it: who?",
    "issued TLN-2027-00001, invoice a, 124.00 EUR",
    "issued TLN-2027-00003, credit note x, 49.60 EUR",
    "rejected line 3: its items add up to nothing",
    "rejected line 6: its invoice TLN-2027-00002 was cancelled",
    "rejected line 7: its office has no invoice with the id never",
    "skipped line 5: it repeats TLN-2027-00001",
  ]
  expect numbers("TLN") == ["1 a issued", "2 b cancelled", "3 x issued"]
}

test "one office's silence doesn't hold up another" {
  write_drafts([invoice_line("a")] + ["a", "b", "c"].map(id => invoice_line(id, office: "TRT")))
  Register.slow_office = "TLN"
  expect work().map(message => message.cut(',').0) == [
    "issued TRT-2027-00001",
    "issued TRT-2027-00002",
    "issued TRT-2027-00003",
    "issued TLN-2027-00001",
  ]
}

test "a draft is numbered only when it can be sent, and the year turns at midnight in Estonia" {
  write_drafts([invoice_line("a"), invoice_line("a", office: "TRT")])
  Register.slow_office = "TLN"
  _ = tasks.sleep((time.parse("2027-12-31T21:59:30Z") else panic("that's a time")) - Clock.now())
  expect work(connections: 1).map(message => message.cut(',').0)
    == ["issued TLN-2027-00001", "issued TRT-2028-00001"]
}

test "whatever fails, running again leaves each draft one number, and the series unbroken" {
  write_drafts([
    credit_line("x", "a", "60"),
    invoice_line("a"),
    invoice_line("b", client: "Nobody"),
    invoice_line("a", office: "TRT"),
    credit_line("y", "a", "60"),
  ])
  simulate(() => sim.with_crashes(() => {
    _ = work() catch _ { [] }
  }))

  Disk.restart(Sim.below(9))
  _ = work()
  expect numbers("TLN") == ["1 a issued", "2 b cancelled", "3 x issued"]
  expect numbers("TRT") == ["1 a issued"]
}

// Leaves a journal with this invoice pending, whether or not it would pass today's checks.
fn number_unchecked(line: Str) {
  draft = json.decode<Draft>(line)
  :invoice(invoice) = draft else panic("it's an invoice")
  var saved = journal.open("books").0
  saved.save([
    :numbered(Document {
      number: 1,
      date: samples.date("2027-01-08"),
      draft,
      client: invoice.client,
      vat_percent: 24,
      amounts: money.with_vat(100, 24),
    }),
  ])
}

test "an invoice that was numbered with an invisible id is skipped when it's sent again" {
  line = invoice_line("\u{200b}")
  number_unchecked(line)
  write_drafts([line])
  expect work() == [
    "issued TLN-2027-00001, invoice \u{200b}, 124.00 EUR",
    "skipped line 1: it repeats TLN-2027-00001",
  ]
}
