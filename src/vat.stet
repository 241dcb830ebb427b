// Lays out an office's VAT for a month: its documents, and their sums by rate.
import time { YearMonth }
import ./book { Book, Entry }
import ./money { Percent }
import ./totals { Totals, change_from, euros }

pub fn render(office_book: Book, month: YearMonth) -> Text {
  entries = office_book.entries_in(month)
  state = if office_book.is_closed(month) { "closed" } else { "open" }
  lines = ["{office_book.office} {month}: {state}"]
    + by_number(entries).map(entry => document_line(entry))
    + rates_in(entries).map(rate => rate_line(entries, rate))
    + ["total: {describe(add_up(entries))}"]
  lines.join("\n") + "\n"
}

// A book has them in the order of numbering, in which a wrong date can mix the years.
fn by_number(entries: [Entry]) -> List<Entry> {
  entries.sorted_by(entry => (entry.document.date.year, entry.document.number))
}

fn document_line(entry: Entry) -> Text {
  document = entry.document
  if entry.outcome is none { return "{document.full_number()}, pending" }

  ending = if entry.late_for is some(month) { ", late for {month}" } else { "" }
  "{document.full_number()}, {document.vat_percent}%, {describe(change_from(entry))}{ending}"
}

// Returns the issued documents' rates, highest first.
fn rates_in(entries: [Entry]) -> List<Percent> {
  var rates = List<Percent>()
  for entry in entries {
    if entry.outcome is some(:issued) { rates.push_unique(entry.document.vat_percent) }
  }

  rates.sorted_by(rate => -rate)
}

fn rate_line(entries: [Entry], rate: Percent) -> Text {
  "at {rate}%: {describe(add_up(entries.filter(entry => entry.document.vat_percent == rate)))}"
}

fn add_up(entries: [Entry]) -> Totals {
  var sum = Totals {}
  for entry in entries {
    change = change_from(entry)
    sum.net += change.net
    sum.vat += change.vat
  }

  sum
}

fn describe(sum: Totals) -> Text { "net {euros(sum.net)}, VAT {euros(sum.vat)}" }
