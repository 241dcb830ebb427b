// Lays out the journal for people: a table for each series, with a row for every number.
import unicode
import ./book { Book, Entry }
import ./totals { Totals, billed_net, billed_vat, change_from, euros, shows }

const headings: List<Text> = [
  "Number", "Date", "Document", "Client", "Net", "VAT", "Total", "Running total", "Note",
]

const alignments: List<unicode.Align> = [:left, :left, :left, :left, :right, :right, :right, :right]

// Every row is padded to a column's widest cell, so longer text is cut short there, and given in
// full in the note.
const max_cell_width = 80

// The row has the entries' totals under Net, VAT and Total.
spec fn shows_totals(row: [Text], entries: [Entry]) -> Bool {
  row.size >= 7
    and shows(row[4], billed_net(entries))
    and shows(row[5], billed_vat(entries))
    and shows(row[6], billed_net(entries) + billed_vat(entries))
}

// The row has the entry's number, its own amounts if it's issued, and the total up to and with it.
spec fn is_row_for(row: [Text], entries: [Entry], at: Int) -> Bool {
  0 <= at < entries.size
    and row.size == 9
    and row[0] == entries[at].document.full_number()
    and (if entries[at].outcome is some(:issued) {
      shows_totals(row, [entries[at]])
    } else {
      row[4..7].all(cell => cell.is_empty())
    })
    and shows(row[7], billed_net(entries[..at + 1]) + billed_vat(entries[..at + 1]))
}

pub fn render(books: Map<Text, Book>) -> Text {
  // A table is made from all of one year's entries in a book, in order.
  claim before series_rows(entries, office_book) {
    entries.first() is some(first)
      and entries
        == office_book.entries.filter(entry => entry.document.date.year == first.document.date.year)
  }

  var tables = List<Text>()
  for office in books.keys().sorted() {
    by_year = books[office].entries.group_by(entry => entry.document.date.year)
    for year in by_year.keys().sorted() {
      rows = [copy headings] + series_rows(by_year[year], books[office])
      tables.push("Series {office}-{year}, in euros\n{unicode.format_table(rows, alignments)}")
    }
  }

  tables.join("\n")
}

// Returns a row for each entry, and then one for the totals.
fn series_rows(entries: [Entry], office_book: Book) -> List<List<Text>> {
  claim result.size == entries.size + 1 and shows_totals(result[entries.size], entries)
  claim every at in 0..entries.size { is_row_for(result[at], entries, at) }

  var rows = List<List<Text>>(), running = Totals {}
  for at, entry in entries {
    invariant running.net == billed_net(entries[..at]) and running.vat == billed_vat(entries[..at])
    invariant rows.size == at and every done in 0..at { is_row_for(rows[done], entries, done) }

    change = change_from(entry)
    running.add(change)

    document = entry.document
    amounts = if entry.outcome is some(:issued) { cells(change) } else { ["", "", ""] }
    rows.push(
      [document.full_number(), "{document.date}", fit(document.draft.title()), fit(document.client)]
        + amounts
        + [euros(running.net + running.vat), note_on(entry, office_book)]
    )
  }

  rows.push(["Total", "", "", ""] + cells(running))
  rows
}

fn fit(text: Str) -> Text { unicode.truncate(text, max_cell_width) }

fn note_on(entry: Entry, office_book: Book) -> Text {
  var parts: List<Text> = [explanation_of(entry, office_book)]
  for text in [entry.document.draft.title(), entry.document.client] {
    if fit(text) != text { parts.push("in full: {text}") }
  }

  parts.filter(part => not part.is_empty()).join("; ")
}

fn explanation_of(entry: Entry, office_book: Book) -> Text {
  match (entry.outcome, entry.document.draft.credit()) {
    (none, _) => "PENDING: the register hasn't confirmed it"
    (some(:cancelled(reason)), _) => "CANCELLED: {reason}"
    (some(:issued), none) => ""
    (some(:issued), some(note)) => {
      invoice = office_book.find(note.invoice) else panic("a credit note follows its invoice")
      "credits {invoice.document.full_number()}: {note.reason}"
    }
  }
}

fn cells(sum: Totals) -> List<Text> { [euros(sum.net), euros(sum.vat), euros(sum.net + sum.vat)] }
