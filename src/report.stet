// Lays out the journal for people: a table for each series, with a row for every number.
import unicode
import ./book { Book, Entry }

// In cents. A year's documents can add up to more than any one may hold.
data Totals { net: i128 = 0, vat: i128 = 0 }

const headings: List<Text> = [
  "Number", "Date", "Document", "Client", "Net", "VAT", "Total", "Running total", "Note",
]

const alignments: List<unicode.Align> = [:left, :left, :left, :left, :right, :right, :right, :right]

pub fn render(books: Map<Text, Book>) -> Text {
  var tables = List<Text>()
  for office in books.keys().sorted() {
    by_year = books[office].entries.group_by(entry => entry.document.date.year)
    for year in by_year.keys().sorted() {
      tables.push("Series {office}-{year}, in euros\n{series_table(by_year[year], books[office])}")
    }
  }

  tables.join("\n")
}

fn series_table(entries: [Entry], office_book: Book) -> Text {
  var rows: List<List<Text>> = [headings], running = Totals {}
  for entry in entries {
    change = change_from(entry)
    running.net += change.net
    running.vat += change.vat

    document = entry.document
    amounts = if entry.outcome is some(:issued) { change.cells() } else { ["", "", ""] }
    rows.push(
      [document.full_number(), "{document.date}", document.draft.title(), document.client]
        + amounts
        + [euros(running.net + running.vat), note_on(entry, office_book)]
    )
  }

  rows.push(["Total", "", "", ""] + running.cells())
  unicode.format_table(rows, alignments)
}

// Only what has been issued counts, and a credit note counts against the total.
fn change_from(entry: Entry) -> Totals {
  if entry.outcome is not some(:issued) { return Totals {} }
  sign = match entry.document.draft {
    :invoice(_) => 1
    :credit_note(_) => -1
  }

  amounts = entry.document.amounts
  Totals { net: sign * amounts.net.units, vat: sign * amounts.vat.units }
}

fn note_on(entry: Entry, office_book: Book) -> Text {
  match (entry.outcome, entry.document.draft) {
    (none, _) => "PENDING: the register hasn't confirmed it"
    (some(:cancelled(reason)), _) => "CANCELLED: {reason}"
    (some(:issued), :invoice(_)) => ""
    (some(:issued), :credit_note(note)) => {
      invoice = office_book.find(note.invoice) else panic("a credit note follows its invoice")
      "credits {invoice.document.full_number()}: {note.reason}"
    }
  }
}

fn Totals.cells(self) -> List<Text> { [euros(@net), euros(@vat), euros(@net + @vat)] }

fn euros(cents: i128) -> Text {
  if cents < 0 { return "-{euros(-cents)}" }
  "{cents / 100}.{Int(cents % 100).zero_pad(2)}"
}
