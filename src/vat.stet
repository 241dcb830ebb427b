// Lays out an office's VAT for a month: its documents, and their sums by rate.
import time { YearMonth }
import ./book { Book, Entry, counted_in }
import ./money { Percent }
import ./totals { Totals, billed_net, billed_vat, change_from, euros }

part proofs/vat

pub fn render(office_book: Book, month: YearMonth) -> Text {
  entries = office_book.entries_in(month)
  state = if office_book.is_closed(month) { "closed" } else { "open" }
  lines = ["{office_book.office} {month}: {state}"]
    + by_number(entries).map(entry => document_line(entry))
    + rates_in(entries).map(rate => rate_line(entries, rate))
    + ["total: {describe(add_up(entries))}"]
  lines.join("\n") + "\n"
}

// A book never changes these things for a closed month, so what's printed never changes either.
pub proof fn closed_month_prints_the_same(earlier: Book, later: Book, month: YearMonth) {
  require earlier.office == later.office and earlier.is_closed(month) and later.is_closed(month)
  require counted_in(earlier.entries, month) == counted_in(later.entries, month)
  claim render(earlier, month) == render(later, month)
}

spec fn net_over(entries: [Entry], months: [YearMonth]) -> Int {
  months.sum(month => billed_net(counted_in(entries, month)))
}

spec fn vat_over(entries: [Entry], months: [YearMonth]) -> Int {
  months.sum(month => billed_vat(counted_in(entries, month)))
}

// Nothing is declared twice or left out: the months add up to the journal's totals.
pub proof fn months_add_up(entries: [Entry], months: [YearMonth]) {
  require every entry in entries { months.count(month => month == entry.month()) == 1 }
  claim net_over(entries, months) == billed_net(entries)
  claim vat_over(entries, months) == billed_vat(entries)

  if entries.last() is some(last) {
    earlier = entries[..entries.size - 1]
    months_add_up(earlier, months)
    entry_adds_to_its_month(earlier, last, months)
  }
}

// A book has them in the order of numbering, in which a wrong date can mix the years.
fn by_number(entries: [Entry]) -> List<Entry> {
  claim is_permutation(result, entries)
  claim every at in 1..result.size {
    (result[at - 1].document.date.year, result[at - 1].document.number)
      <= (result[at].document.date.year, result[at].document.number)
  }

  entries.sorted_by(entry => (entry.document.date.year, entry.document.number))
}

fn document_line(entry: Entry) -> Text {
  document = entry.document
  if entry.outcome is none { return "{document.full_number()}, pending" }

  ending = if entry.late_for is some(month) { ", late for {month}" } else { "" }
  "{document.full_number()}, {document.vat_percent}%, {describe(change_from(entry))}{ending}"
}

// Returns the issued documents' rates, highest first.
fn rates_in(entries: [Entry]) -> List<Percent> {
  claim every rate: Percent {
    result.has(rate) == any entry in entries {
      entry.outcome is some(:issued) and entry.document.vat_percent == rate
    }
  }

  claim every at in 1..result.size { result[at - 1] > result[at] }

  var rates = List<Percent>()
  for entry in entries {
    invariant rates.all_distinct(rate => rate)

    if entry.outcome is some(:issued) { rates.push_unique(entry.document.vat_percent) }
  }

  rates.sorted_by(rate => -rate)
}

fn rate_line(entries: [Entry], rate: Percent) -> Text {
  "at {rate}%: {describe(add_up(entries.filter(entry => entry.document.vat_percent == rate)))}"
}

fn add_up(entries: [Entry]) -> Totals {
  claim result.net == billed_net(entries) and result.vat == billed_vat(entries)

  var sum = Totals {}
  for entry in entries { sum.add(change_from(entry)) }
  sum
}

fn describe(sum: Totals) -> Text { "net {euros(sum.net)}, VAT {euros(sum.vat)}" }
