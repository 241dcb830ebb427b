// Lemmas for the claims in book.stet.
part of book

proof fn count_grows(entries: [Entry], earlier: Size, later: Size) {
  require earlier < later <= entries.size

  spec year = entries[earlier].document.date.year
  claim count_in_year(entries[..earlier], year) < count_in_year(entries[..later], year)
}

proof fn full_number_reads_back(one: Document, other: Document) {
  claim if one.full_number() == other.full_number() {
    one.draft.office() == other.draft.office()
      and one.date.year == other.date.year
      and one.number == other.number
  }
}

// Every credit note has a fee, so none can give back only VAT.
proof fn no_vat_without_fee(entries: [Entry], id: Str) {
  require every entry in entries { entry.document.amounts.net > 0 }
  claim if credited_net(entries, id) == 0 { credited_vat(entries, id) == 0 }

  if not entries.is_empty() { no_vat_without_fee(entries[..entries.size - 1], id) }
}
