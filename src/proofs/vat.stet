// Lemmas for the claims in vat.stet.
part of vat

// One more entry adds its amounts once for each time that its month is listed.
proof fn entry_adds_to_its_month(entries: [Entry], entry: Entry, months: [YearMonth]) {
  spec times = months.count(month => month == entry.month())
  claim net_over(entries + [entry], months)
    == net_over(entries, months) + times * billed_net([entry])
  claim vat_over(entries + [entry], months)
    == vat_over(entries, months) + times * billed_vat([entry])

  if not months.is_empty() {
    entry_adds_to_its_month(entries, entry, months[..months.size - 1])
  }
}
