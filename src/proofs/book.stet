// Lemmas for the claims in book.stet.
part of book

proof fn count_grows(entries: [Entry], earlier: Size, later: Size) {
  require earlier < later <= entries.size

  spec year = entries[earlier].document.date.year
  claim count_in_year(entries[..earlier], year) < count_in_year(entries[..later], year)
}

proof fn full_number_reads_back(one: Document, other: Document) {
  claim if one.full_number() == other.full_number() {
    one.draft.office() == other.draft.office()
      and one.date.year == other.date.year
      and one.number == other.number
  }

  has_parts(one)
  has_parts(other)
  distinct_ints_print_differently(one.date.year, other.date.year)
  int_reads_back(one.number, 5)
  int_reads_back(other.number, 5)
}

proof fn has_parts(document: Document) {
  spec text = document.full_number().bytes
  spec office = document.draft.office().bytes
  spec number = zero_padded(document.number, 5)
  claim text == office + ['-'] + signed_decimal(document.date.year) + ['-'] + number
  claim not office.has('-') and not number.has('-')

  number_reads_back(document.number, 5)
}
