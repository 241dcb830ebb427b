// Lemmas for the claims in book.stet.
part of book

proof fn count_grows(entries: [Entry], earlier: Size, later: Size) {
  require earlier < later <= entries.size

  spec year = entries[earlier].document.date.year
  claim count_in_year(entries[..earlier], year) < count_in_year(entries[..later], year)
}

proof fn full_number_reads_back(one: Document, other: Document) {
  claim if one.full_number() == other.full_number() {
    one.draft.office() == other.draft.office()
      and one.date.year == other.date.year
      and one.number == other.number
  }
}
