import json
import sim
import system { FakeDisk }
import ./book { Document }
import ./drafts { Draft }
import ./fake_register { FakeRegister }
import ./money
import ./register { Register }
import ./samples { Invisible, credit_line, invoice_line, reversal_line }

with Register = FakeRegister {}, Fs, Disk, FileInfo, FileControl = FakeDisk.new()

const settings = Settings {
  batch_size: 2,
  connections: 2,
  patience: Patience { timeout: 1m, tries: 5 },
}

fn write_drafts(lines: [Text]) { io.save("drafts", lines.join("")) }

// Runs the worker on the drafts, and returns what it told its user.
fn work(connections: Connections = 2, today: time.Date? = none) -> List<Text> {
  (saved, books) = journal.open("books")
  var told = List<Text>()
  run(saved, books, "drafts", Settings { ..settings, connections, today }, news => {
    told.append(news.map(notice => notice.message()))
  })

  told
}

// Describes an office's numbers, and checks that the register has the same.
fn numbers(office: Str) -> List<Text> {
  entries = journal.load("books")[office].entries
  expect entries.size == Register.records.count((number, _) => number.starts_with(office))
  entries.map(entry => {
    record = Register.records[entry.document.full_number()]
    expect entry.document == record.document and entry.outcome == record.outcome
    "{entry.document.number} {entry.document.draft.id()} {record.outcome.name}"
  })
}

test "every draft is issued, cancelled, rejected or skipped" {
  write_drafts([
    credit_line("x", "a", "40"),
    invoice_line("a"),
    invoice_line("bad", "0"),
    invoice_line("b", client: "Nobody"),
    invoice_line("a"),
    credit_line("y", "b", "1"),
    credit_line("z", "never", "1"),
  ])
  expect work().sorted() == [
    "cancelled TLN-2027-00002, invoice b: the register refused it: who?",
    "issued TLN-2027-00001, invoice a, 124.00 EUR",
    "issued TLN-2027-00003, credit note x, 49.60 EUR",
    "rejected line 3: its items add up to nothing",
    "rejected line 6: its invoice TLN-2027-00002 was cancelled",
    "rejected line 7: its office has no invoice with the id never",
    "skipped line 5: it repeats TLN-2027-00001",
  ]
  expect numbers("TLN") == ["1 a issued", "2 b cancelled", "3 x issued"]
}

test "one office's silence doesn't hold up another" {
  write_drafts([invoice_line("a")] + ["a", "b", "c"].map(id => invoice_line(id, office: "TRT")))
  Register.slow_office = "TLN"
  expect work().map(message => message.cut(',').0) == [
    "issued TRT-2027-00001",
    "issued TRT-2027-00002",
    "issued TRT-2027-00003",
    "issued TLN-2027-00001",
  ]
}

test "a draft is numbered only when it can be sent, and the year turns at midnight in Estonia" {
  write_drafts([invoice_line("a"), invoice_line("a", office: "TRT")])
  Register.slow_office = "TLN"
  _ = tasks.sleep((time.parse("2027-12-31T21:59:30Z") else panic("that's a time")) - Clock.now())
  expect work(connections: 1).map(message => message.cut(',').0)
    == ["issued TLN-2027-00001", "issued TRT-2028-00001"]
}

test "whatever fails, running again leaves each draft one number, and the series unbroken" {
  write_drafts([
    credit_line("x", "a", "60"),
    invoice_line("a"),
    invoice_line("b", client: "Nobody"),
    invoice_line("a", office: "TRT"),
    credit_line("y", "a", "60"),
  ])
  simulate(() => sim.with_crashes(() => {
    _ = work() catch _ { [] }
  }))

  Disk.restart(Sim.below(9))
  _ = work()
  expect numbers("TLN") == ["1 a issued", "2 b cancelled", "3 x issued"]
  expect numbers("TRT") == ["1 a issued"]
}

test "whatever fails, an invoice is reversed just once" {
  write_drafts([reversal_line("r", "a"), invoice_line("a"), reversal_line("s", "a")])
  simulate(() => sim.with_crashes(() => {
    _ = work() catch _ { [] }
  }))

  Disk.restart(Sim.below(9))
  _ = work()
  expect numbers("TLN") == ["1 a issued", "2 r issued"]
}

// Leaves a draft for 100 euros pending in the journal, whether or not it passes today's checks.
fn number_unchecked(line: Str, number: Size = 1, client: Str = "Mari") {
  var saved = journal.open("books").0
  saved.save([
    :numbered(Document {
      number,
      date: samples.date("2027-01-08"),
      draft: json.decode<Draft>(line),
      client,
      vat_percent: 24,
      amounts: money.with_vat(100, 24),
    }),
  ])
}

test "an invoice that was numbered with an invisible id is skipped when it's sent again" {
  line = invoice_line("\u{200b}")
  number_unchecked(line)
  write_drafts([line])
  expect work() == [
    "issued TLN-2027-00001, invoice \u{200b}, 124.00 EUR",
    "skipped line 1: it repeats TLN-2027-00001",
  ]
}

// Text that a journal can hold, with or without something visible in it.
data Spelling { before: Invisible?, is_visible: Bool, after: Invisible? }

// Words of different lengths stay different.
fn Spelling.of(self, word: Str) -> Text {
  middle = if @is_visible { Text(word) } else { "\u{200c}".repeat(word.size) }
  "{@before?.text else ""}{middle}{@after?.text else ""}"
}

type PastYear = Int where 0 <= it <= 2026

test "whatever a journal can hold is settled, and is a repeat on any day" (
  id: Spelling,
  client: Spelling,
  description: Spelling,
  note_id: Spelling,
  reason: Spelling,
  service_year: PastYear,
  today: time.Date,
) {
  invoice = invoice_line(
    id.of("a"),
    client: client.of("Mari"),
    service_date: "{service_year.zero_pad(4)}-12-30",
    description: description.of("Deed"),
  )
  note = credit_line(note_id.of("note"), id.of("a"), "100", reason: reason.of("Overcharged"))

  number_unchecked(invoice, 1, client.of("Mari"))
  write_drafts([invoice])
  expect work(today: today)[1..] == ["skipped line 1: it repeats TLN-2027-00001"]

  number_unchecked(note, 2, client.of("Mari"))
  write_drafts([note, invoice])
  expect work(today: today)[1..]
    == ["skipped line 1: it repeats TLN-2027-00002", "skipped line 2: it repeats TLN-2027-00001"]
  expect numbers("TLN") == ["1 {id.of("a")} issued", "2 {note_id.of("note")} issued"]
}

test "an invoice that today's checks would reject can be reversed" (
  id: Spelling,
  client: Spelling,
) {
  number_unchecked(invoice_line(id.of("a"), client: client.of("Mari")), 1, client.of("Mari"))
  write_drafts([reversal_line("undo", id.of("a"))])
  expect work()[1..] == ["issued TLN-2027-00002, credit note undo, 124.00 EUR"]
}

test "a flawed draft is a repeat only if that very draft has a number, even a cancelled one" {
  line = invoice_line("\u{200b}", client: "Nobody")
  number_unchecked(line, client: "Nobody")
  in_tartu = invoice_line("\u{200b}", office: "TRT", client: "Nobody")
  write_drafts([invoice_line("\u{200b}"), in_tartu, line])
  expect work().sorted() == [
    "cancelled TLN-2027-00001, invoice \u{200b}: the register refused it: who?",
    `rejected line 1: "id": must not be blank`,
    `rejected line 2: "id": must not be blank`,
    "skipped line 3: it repeats TLN-2027-00001, which was cancelled",
  ]
}

test "a different draft with a look-alike id that has a number is told of that number" {
  number_unchecked(invoice_line("a "))
  write_drafts([invoice_line("a ", "99")])
  expect work()[1..]
    == ["rejected line 1: a different draft with this id has the number TLN-2027-00001"]
}
