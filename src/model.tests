// Compares the whole command with a plain model, which takes one draft at a time and has no
// register.
import server/scenarios { run_command }
import ./main
import ./samples { credit_line, invoice_line }

// With so few of each, drafts often meet.
type Office = tln | trt
type InvoiceId = a | b | c
type Cents = Int where 0 <= it <= 99

data Sample { office: Office, invoice: InvoiceId, cents: Cents, kind: Kind }
type Kind = invoice | refused_invoice | credit_note
type Samples = List<Sample> where it.size <= 16
type SmallBatch = Int where 1 <= it <= 4

fn Office.code(self) -> Text { @name.upper_ascii() }
fn euros(cents: Int) -> Text { "{cents / 100}.{(cents % 100).zero_pad(2)}" }
fn with_vat(cents: Int) -> Int { (cents * 124 + 50) / 100 }

fn Sample.line(self, at: Int) -> Text {
  match @kind {
    :invoice => invoice_line(@invoice.name, euros(@cents), @office.code())
    :refused_invoice => invoice_line(@invoice.name, euros(@cents), @office.code(), "Nobody")
    :credit_note => credit_line("{at}", @invoice.name, euros(@cents), @office.code())
  }
}

// A draft for nothing fails its checks, and is about no invoice.
fn Sample.is_about(self, office: Office, id: InvoiceId) -> Bool {
  @office == office and @invoice == id and @cents > 0
}

// Returns the office's drafts that should get a number, and what should become of each.
fn expected_documents(all: [Sample], office: Office) -> List<Text> {
  var documents = List<Text>()
  for id in InvoiceId.all {
    invoice = all.first_where(one => one.is_about(office, id) and one.kind is not :credit_note)
      else continue
    if invoice.kind is :refused_invoice {
      documents.push(
        "invoice {id.name}: the register refused it: it doesn't know the client Nobody"
      )
      continue
    }

    documents.push("invoice {id.name}, {euros(with_vat(invoice.cents))} EUR")
    var left: Int = invoice.cents
    for at, note in all {
      if note.is_about(office, id) and note.kind is :credit_note and note.cents <= left {
        documents.push(
          "credit note {at}, {euros(with_vat(left) - with_vat(left - note.cents))} EUR"
        )
        left -= note.cents
      }
    }
  }

  documents.sorted()
}

test "batches and silences change nothing but the order of the numbers" (
  all: Samples,
  batch: SmallBatch,
  seed: u8,
) with scenarios {
  var input = ""
  for at, sample in all { input.add(sample.line(at)) }

  scenarios.run(main.main, autostart: false, () => {
    options = "--batch {batch} --seed {seed} --silence 40 --tries 100 --refuse Nobody"
    lines =
      run_command("issue books {options}", input: input).stdout.lines().map(line => Text(line))
    expect lines.size == all.size

    for office in Office.all {
      var documents = List<Text>()
      for line in lines {
        (start, some(document)) = line.cut_text(", ") else continue
        ["issued" | "cancelled", number] = start.words().list() else continue
        if not number.starts_with(office.code()) { continue }
        documents.push(document)
        expect number == "{office.code()}-2027-{documents.size.zero_pad(5)}"
      }

      expect documents.sorted() == expected_documents(all, office)
    }
  })
}
