// One office's documents, in the order in which they were numbered. Every rule about numbers,
// dates, credits and closed months is a claim on the Book.
import time { YearMonth }
import ./drafts { Draft, Label, Prepared }
import ./money { Amounts, Euros, Percent }

part proofs/book

// In calendar years before the invoice's. An older service date is taken for a slip.
const max_service_age = 3

// A numbered draft. It belongs to the series for its office and the year of its date.
pub data Document {
  number: Size,
  date: time.Date,
  draft: Draft,
  client: Label,
  vat_percent: Percent,
  amounts: Amounts,
}

pub fn Document.full_number(self) -> Text { "{@draft.office()}-{@date.year}-{@number.zero_pad(5)}" }

// What the register has recorded under a number.
pub type Outcome = issued | cancelled(reason: Text)

pub data Entry {
  document: Document,
  outcome: Outcome? = none,     // It's none while the entry is pending.
  late_for: YearMonth? = none,  // its service's month, if that was closed when it got its number
}

// Returns the month in whose VAT it counts, if it's issued.
pub fn Entry.month(self) -> YearMonth {
  match @document.draft {
    :invoice(invoice) if @late_for is none => invoice.service_date.year_month()
    :invoice(_) | :credit_note(_) | :reversal(_) => @document.date.year_month()
  }
}

data SeriesEnd { number: Size, date: time.Date }

pub type Book {
  pub readonly office: Text,
  pub readonly entries: List<Entry> = [],
  settled_count: Size = 0,
  positions: Map<Text, Size> = Map(),        // by the draft's id
  series_ends: Map<Int, SeriesEnd> = Map(),  // by year
  uncredited: Map<Text, Amounts> = Map(),    // by the invoice's id
  last_closed: YearMonth? = none,
}
  // It holds only its own office's documents.
  claim every entry in @entries { entry.document.draft.office() == @office }
  claim every method { @office == old @office }

  // Only a draft that passes its checks has a number.
  claim every entry in @entries { passes_checks(entry.document) }

  // An invoice bills its draft's client, with the right VAT for its rate.
  claim every entry in @entries {
    if entry.document is Document { draft: :invoice(invoice), client, vat_percent, amounts, .. } {
      client == invoice.client
        and money.is_right_vat(amounts.net.units, amounts.vat.units, vat_percent)
    }
  }

  // Each year's numbers are 1, 2, 3 and so on.
  claim every at, entry in @entries {
    entry.document.number == count_in_year(@entries[..at], entry.document.date.year) + 1
  }

  // Dates never go backward within a year.
  claim every later in 0..@entries.size {
    every earlier in 0..later {
      in_date_order(@entries[earlier].document.date, @entries[later].document.date)
    }
  }

  // No draft has two numbers.
  claim every later in 0..@entries.size {
    every earlier in 0..later {
      @entries[earlier].document.draft.id() != @entries[later].document.draft.id()
    }
  }

  // Credit notes never total more than their invoice, with or without VAT.
  claim every entry in @entries {
    if entry.document.draft is :invoice(invoice) {
      credited_net(@entries, invoice.id) <= entry.document.amounts.net.units
        and credited_vat(@entries, invoice.id) <= entry.document.amounts.vat.units
    }
  }

  // A credit note comes after its invoice, which the register has recorded, and has the same client
  // and rate.
  claim every at, entry in @entries {
    if entry.document.draft.credit() is some(note) {
      @positions.get(note.invoice) is some(position)
        and position < at
        and is_issued_invoice(@entries[position], note.invoice)
        and @entries[position].document.date <= entry.document.date
        and @entries[position].document.client == entry.document.client
        and @entries[position].document.vat_percent == entry.document.vat_percent
    }
  }

  // A reversal is for its invoice's whole fee and all its VAT.
  claim every entry in @entries {
    if entry.document.draft is :reversal(reversal) {
      @positions.get(reversal.invoice) is some(position)
        and position < @entries.size
        and @entries[position].document.amounts == entry.document.amounts
    }
  }

  // A document never changes once it has a number, and nor does its month or its outcome.
  claim every method {
    (old @entries).size <= @entries.size and every at, entry in old @entries {
      @entries[at].document == entry.document
        and @entries[at].late_for == entry.late_for
        and (entry.outcome is none or @entries[at].outcome == entry.outcome)
    }
  }

  // Nothing is pending in a closed month.
  claim every entry in @entries {
    if @last_closed is some(last) and entry.outcome is none { entry.month() > last }
  }

  // A closed month stays closed, and keeps just the entries that it had.
  claim every method {
    every month: YearMonth {
      if (old self).is_closed(month) {
        @is_closed(month) and counted_in(@entries, month) == counted_in(old @entries, month)
      }
    }
  }

  claim every method except [close] { @last_closed == old @last_closed }

  // The private fields agree with the entries.
  claim @settled_count <= @entries.size
  claim every at, entry in @entries { (entry.outcome is none) == (at >= @settled_count) }
  claim every at, entry in @entries { @positions.get(entry.document.draft.id()) == at }
  claim every id, at in @positions {
    at < @entries.size and @entries[at].document.draft.id() == id
  }
  claim every year: Int {
    count_in_year(@entries, year)
      == if @series_ends.get(year) is some(end) { end.number } else { 0 }
  }
  claim every year, end in @series_ends { end.date.year == year }
  claim every _, end in @series_ends {
    any entry in @entries { entry.document.date == end.date }
  }
  claim every entry in @entries {
    @series_ends.get(entry.document.date.year) is some(end) and entry.document.date <= end.date
  }
  claim every entry in @entries {
    if entry.document.draft is :invoice(invoice) {
      @uncredited.get(invoice.id) is some(left)
        and left.net.units + credited_net(@entries, invoice.id) == entry.document.amounts.net.units
        and left.vat.units + credited_vat(@entries, invoice.id) == entry.document.amounts.vat.units
    }
  }

// The types of a draft's fields hold the checks on each field by itself.
spec fn passes_checks(document: Document) -> Bool {
  drafts.is_fee_for(document.draft, document.amounts.net)
    and if document.draft is :invoice(invoice) { invoice.service_date <= document.date }
}

spec fn count_in_year(entries: [Entry], year: Int) -> Int {
  entries.count(entry => entry.document.date.year == year)
}

pub spec fn counted_in(entries: [Entry], month: YearMonth) -> [Entry] {
  entries.filter(entry => entry.month() == month and entry.outcome is not some(:cancelled(_)))
}

spec fn in_date_order(earlier: time.Date, later: time.Date) -> Bool {
  earlier.year != later.year or earlier <= later
}

spec fn is_issued_invoice(entry: Entry, id: Str) -> Bool {
  entry.document.draft is :invoice(invoice) and invoice.id == id and entry.outcome is some(:issued)
}

pub spec fn credits(draft: Draft, invoice_id: Str) -> Bool {
  match draft {
    :invoice(_) => false
    :credit_note(note) => note.invoice == invoice_id
    :reversal(reversal) => reversal.invoice == invoice_id
  }
}

// A pending credit note counts, since the register may have recorded it.
spec fn counts_against(entry: Entry, invoice_id: Str) -> Bool {
  credits(entry.document.draft, invoice_id) and entry.outcome is not some(:cancelled(_))
}

spec fn credited_net(entries: [Entry], id: Str) -> Int {
  entries.sum(entry => if counts_against(entry, id) { entry.document.amounts.net.units } else { 0 })
}

spec fn credited_vat(entries: [Entry], id: Str) -> Int {
  entries.sum(entry => if counts_against(entry, id) { entry.document.amounts.vat.units } else { 0 })
}

// The part of the invoice that the entries don't credit has the right VAT.
spec fn has_right_vat_left(entries: [Entry], invoice: Document) -> Bool {
  money.is_right_vat(
    invoice.amounts.net.units - credited_net(entries, invoice.draft.id()),
    invoice.amounts.vat.units - credited_vat(entries, invoice.draft.id()),
    invoice.vat_percent,
  )
}

pub spec fn are_filed_by_office(books: Map<Text, Book>) -> Bool {
  every office, book in books { book.office == office }
}

// No two entries of a book have the same full number, as it's printed and sent to the register.
pub proof fn numbers_differ_within(book: Book, earlier: Size, later: Size) {
  require earlier < later < book.entries.size
  claim book.entries[earlier].document.full_number() != book.entries[later].document.full_number()

  count_grows(book.entries, earlier, later)
}

// Nor do entries of two offices' books.
pub proof fn numbers_differ_between(first: Book, second: Book, one: Entry, other: Entry) {
  require first.office != second.office and first.entries.has(one) and second.entries.has(other)
  claim one.document.full_number() != other.document.full_number()

  full_number_reads_back(one.document, other.document)
}

// What the client has really been given back, so a pending credit note doesn't count.
spec fn refunded(entries: [Entry], id: Str, part: fn(Amounts) -> Int) -> Int {
  entries.sum(entry => {
    is_refund = credits(entry.document.draft, id) and entry.outcome is some(:issued)
    if is_refund { part(entry.document.amounts) } else { 0 }
  })
}

// Once a reversal is issued, nothing is owed on its invoice, in either fee or VAT.
pub proof fn nothing_is_owed(book: Book, invoice: Entry, undoing: Entry) {
  require book.entries.has(invoice) and book.entries.has(undoing)
  require undoing.outcome is some(:issued)
    and undoing.document.draft is :reversal(reversal)
    and reversal.invoice == invoice.document.draft.id()

  spec id = invoice.document.draft.id()
  claim refunded(book.entries, id, amounts => amounts.net.units)
    == invoice.document.amounts.net.units
  claim refunded(book.entries, id, amounts => amounts.vat.units)
    == invoice.document.amounts.vat.units
}

pub type Decision =
  | number(Document)
  | repeat(Entry)           // The same draft has a number already.
  | wait(invoice_id: Text)  // for that invoice, or for a pending credit note on it
  | reject(Rejection)

pub type Rejection =
  | id_in_use(number: Text)
  | only_id_reused(number: Text)  // Two invoices have the id, and this one has no other fault.
  | service_in_future
  | service_too_old(earliest_year: Int)
  | not_an_invoice(number: Text)
  | invoice_cancelled(number: Text)
  | more_than_invoice(left: Euros)
  | month_closed(YearMonth)

pub fn Rejection.message(self) -> Text {
  match self {
    :id_in_use(number) | :only_id_reused(number) =>
      "a different draft with this id has the number {number}"
    :service_in_future => "its service date is in the future"
    :service_too_old(earliest_year) => "its service date is before {earliest_year}"
    :not_an_invoice(number) => "it credits {number}, which isn't an invoice"
    :invoice_cancelled(number) => "its invoice {number} was cancelled"
    :more_than_invoice(left) => "its invoice has only {left} left to credit, before VAT"
    :month_closed(month) => "its date would be in {month}, which is closed"
  }
}

pub fn Book.new(office: Str) -> Book {
  claim result.office == office and result.entries.is_empty()

  Book { office }
}

// Returns the entries that have no outcome yet, oldest first.
pub fn Book.pending(self) -> [Entry] { @entries[@settled_count..] }

pub fn Book.find(self, id: Str) -> read Entry? { @entries[try @positions.get(id)] }

pub fn Book.is_closed(self, month: YearMonth) -> Bool {
  @last_closed is some(last) and month <= last
}

// Returns the entries that count in the month, and the pending ones that would.
pub fn Book.entries_in(self, month: YearMonth) -> List<Entry> {
  claim result == counted_in(@entries, month)

  @entries.filter(entry => entry.month() == month and entry.outcome is not some(:cancelled(_)))
}

// Returns the number and the date for a document that's made on `date`. If the clock has gone back,
// the series keeps its last date.
fn Book.next_in_series(self, date: time.Date) -> SeriesEnd {
  end = @series_ends.get(date.year) else return SeriesEnd { number: 1, date }
  SeriesEnd { number: end.number + 1, date: if date < end.date { end.date } else { date } }
}

// A book is asked only about its own office's drafts. It doesn't report flaws, so it's asked about
// a flawed draft only if that draft's id has a number already.
pub spec fn Book.can_decide(self, prepared: Prepared) -> Bool {
  prepared.draft.office() == @office
    and (prepared.flaw is none or @positions.has(prepared.draft.id()))
}

// It's an invoice that would get a number, if a different invoice didn't have its id.
pub spec fn Book.only_reuses_id(self, prepared: Prepared, today: time.Date) -> Bool {
  date = @next_in_series(today).date
  prepared.draft is :invoice(invoice)
    and prepared.flaw is none
    and invoice.service_date <= date
    and date.year - invoice.service_date.year <= 3
    and not @is_closed(date.year_month())
    and any entry in @entries {
      entry.document.draft is :invoice(other) and other.id == invoice.id and other != invoice
    }
}

// Says what should happen to a draft now. It changes nothing, so only `add` can use up a number.
pub fn Book.decide(self, prepared: Prepared, today: time.Date) -> Decision {
  proved require @can_decide(prepared)
  claim if result is :number(document) {
    @can_add(document)
      and document.draft == prepared.draft
      and if prepared.net is some(net) { document.amounts.net == net }
  }

  // It's dated today, unless its series or its invoice has a later date already. So a service date
  // in the future can't pass by moving the document's date.
  claim if result is :number(document) {
    document.date == today
      or (document.date > today and any entry in @entries { entry.document.date == document.date })
  }

  // An invoice has the rate for its service date. The book doesn't claim that of all its entries,
  // since a correction to the rates mustn't make old journals unreadable.
  claim if result is :number(document) and document.draft is :invoice(invoice) {
    document.vat_percent == money.vat_percent(invoice.service_date)
  }

  // An invoice's service is at most three calendar years back. Old journals may have earlier ones.
  claim if result is :number(document) and document.draft is :invoice(invoice) {
    document.date.year - invoice.service_date.year <= 3
  }

  // A credit note keeps the VAT on the rest of its invoice right. One for all the rest gives back
  // all the VAT that's left.
  claim if result is :number(document) and document.draft.credit() is some(note) {
    every entry in @entries {
      if is_issued_invoice(entry, note.invoice)
          and (has_right_vat_left(@entries, entry.document)
            or credited_net(@entries, note.invoice) + document.amounts.net.units
              == entry.document.amounts.net.units) {
        has_right_vat_left(@entries + [Entry { document }], entry.document)
      }
    }
  }

  // A draft is skipped just when that very draft has a number, so a different one isn't lost
  // quietly.
  claim (result is :repeat(_)) == any entry in @entries { entry.document.draft == prepared.draft }
  claim if result is :repeat(entry) {
    @entries.has(entry) and entry.document.draft == prepared.draft
  }

  claim (result is :reject(:only_id_reused(_))) == @only_reuses_id(prepared, today)

  // An id that gets a number has nothing invisible to set it apart from another.
  claim if result is :number(document) { drafts.is_plain_id(document.draft.id()) }

  // A flawed draft gets no number, and doesn't wait for one.
  claim if prepared.flaw is not none { result is :repeat(_) | :reject(_) }

  // A closing turns a draft away only if today, its series and its invoice give it no open date.
  claim if result is :reject(:month_closed(month)) {
    @is_closed(month) and today.year_month() <= month and every entry in @entries {
      if entry.document.date.year == month.year
          or (prepared.draft.credit() is some(note) and note.invoice == entry.document.draft.id()) {
        entry.document.date.year_month() <= month
      }
    }
  }

  claim if result is :number(document) { not @is_closed(document.date.year_month()) }

  // A good draft isn't turned away otherwise.
  claim if @find(prepared.draft.id()) is none
      and prepared.flaw is none
      and result is not :reject(:month_closed(_)) {
    match prepared.draft {
      :invoice(invoice) => invoice.service_date > today
        or today.year - invoice.service_date.year > 3
        or result is :number(_)
      :credit_note(note) => prepared.net is some(net) and every entry in @entries {
        if is_issued_invoice(entry, note.invoice)
            and credited_net(@entries, note.invoice) + net.units
              <= entry.document.amounts.net.units {
          result is :number(_)
        }
      }
      :reversal(reversal) => every entry in @entries {
        if is_issued_invoice(entry, reversal.invoice)
            and credited_net(@entries, reversal.invoice) == 0 {
          result is :number(_)
        }
      }
    }
  }

  holder = @find(prepared.draft.id()) else return @decide_as_new(prepared, today)
  if holder.document.draft == prepared.draft { return :repeat(holder) }

  number = holder.document.full_number()
  are_invoices = holder.document.draft is :invoice(_) and prepared.draft is :invoice(_)
  if are_invoices and prepared.flaw is none and @decide_as_new(prepared, today) is :number(_) {
    return :reject(:only_id_reused(number))
  }

  :reject(:id_in_use(number))
}

// Says what should happen to a draft that has no flaw, if its id is free.
inline fn Book.decide_as_new(self, prepared: Prepared, today: time.Date) -> Decision {
  decision = if prepared.draft.credit() is some(note) {
    @decide_credit_note(prepared, note.invoice, today)
  } else {
    @decide_invoice(prepared, today)
  }

  if decision is :number(document) and @is_closed(document.date.year_month()) {
    return :reject(:month_closed(document.date.year_month()))
  }

  decision
}

fn Book.decide_invoice(self, prepared: Prepared, today: time.Date) -> Decision {
  :invoice(invoice) = prepared.draft else panic("a draft that credits nothing is an invoice")
  net = prepared.net else panic("an invoice has a fee of its own")

  next = @next_in_series(today)
  if invoice.service_date > next.date { return :reject(:service_in_future) }

  earliest_year = next.date.year - max_service_age
  if invoice.service_date.year < earliest_year { return :reject(:service_too_old(earliest_year)) }

  vat_percent = money.vat_percent(invoice.service_date)
  :number(Document {
    number: next.number,
    date: next.date,
    draft: :invoice(invoice),
    client: invoice.client,
    vat_percent,
    amounts: money.with_vat(net, vat_percent),
  })
}

fn Book.decide_credit_note(self, note: Prepared, invoice_id: Str, today: time.Date) -> Decision {
  entry = @find(invoice_id) else return :wait(invoice_id)
  invoice = entry.document
  if invoice.draft is not :invoice(_) { return :reject(:not_an_invoice(invoice.full_number())) }
  match entry.outcome {
    none => return :wait(invoice_id)
    some(:cancelled(_)) => return :reject(:invoice_cancelled(invoice.full_number()))
    some(:issued) => {}
  }

  proof no_vat_without_fee(@entries, invoice_id)
  net = note.net else invoice.amounts.net
  left = @uncredited[invoice_id]
  if net > left.net {
    // It might fit after all, if a pending credit note is cancelled.
    if @has_pending_credit(invoice_id) { return :wait(invoice_id) }
    return :reject(:more_than_invoice(left.net))
  }

  next = @next_in_series(if today < invoice.date { invoice.date } else { today })
  :number(Document {
    number: next.number,
    date: next.date,
    draft: note.draft,
    client: invoice.client,
    vat_percent: invoice.vat_percent,
    amounts: money.credit_from(left, net, invoice.vat_percent),
  })
}

fn Book.has_pending_credit(self, invoice_id: Str) -> Bool {
  @pending().any(entry => entry.document.draft.is_credit_on(invoice_id))
}

// Returns whether the document may come next. All that `decide` numbers does, and one that's read
// back from a file has to be tested. It may be older than the checks on flaws and on a service's
// age, so those aren't made here.
pub fn Book.can_add(self, document: Document) -> Bool {
  if document.draft.office() != @office or @is_closed(document.date.year_month()) { return false }

  next = @next_in_series(document.date)
  if document.number != next.number or document.date != next.date { return false }
  if @positions.has(document.draft.id()) { return false }
  if not document.draft.allows_fee(document.amounts.net) { return false }

  if document.draft.credit() is some(note) { return @can_credit(note.invoice, document) }
  document.draft is :invoice(invoice)
    and invoice.service_date <= document.date
    and document.client == invoice.client
    and document.amounts == money.with_vat(document.amounts.net, document.vat_percent)
}

fn Book.can_credit(self, invoice_id: Str, document: Document) -> Bool {
  entry = @find(invoice_id) else return false
  left = @uncredited.get(invoice_id) else return false
  entry.document.draft is :invoice(_)
    and entry.outcome is some(:issued)
    and entry.document.date <= document.date
    and entry.document.client == document.client
    and entry.document.vat_percent == document.vat_percent
    and document.amounts.net <= left.net
    and document.amounts.vat <= left.vat
    and (document.draft is not :reversal(_) or document.amounts == entry.document.amounts)
}

// Returns the month of an invoice's service, if it's closed.
fn Book.missed_month(self, draft: Draft) -> YearMonth? {
  :invoice(invoice) = draft else return none
  month = invoice.service_date.year_month()
  if @is_closed(month) { month } else { none }
}

pub fn Book.add(edit self, document: Document) {
  proved require @can_add(document)
  claim @entries
    == old @entries + [Entry { document, late_for: (old self).missed_month(document.draft) }]

  claim every prepared: Prepared {
    if (old self).can_decide(prepared) { @can_decide(prepared) }
  }

  // An invoice counts in its service's month if that's open, and all else in the month of its date.
  claim @entries[@entries.size - 1].month() == match document.draft {
    :invoice(invoice) if not @is_closed(invoice.service_date.year_month()) =>
      invoice.service_date.year_month()
    else => document.date.year_month()
  }

  late_for = @missed_month(document.draft)
  if document.draft.credit() is some(note) {
    edit left = @uncredited[note.invoice]
    left.net -= document.amounts.net
    left.vat -= document.amounts.vat
  } else {
    @uncredited[document.draft.id()] = document.amounts
  }

  @series_ends[document.date.year] = SeriesEnd { number: document.number, date: document.date }
  @positions[document.draft.id()] = @entries.size
  @entries.push(Entry { document, late_for })

  // A new invoice starts with no credit notes.
  prove if document.draft is :invoice(invoice) {
    credited_net(@entries, invoice.id) == 0 and credited_vat(@entries, invoice.id) == 0
  }
}

// Gives the oldest pending entry its outcome.
pub fn Book.settle(edit self, outcome: Outcome) {
  require not @pending().is_empty()
  claim @entries == (old @entries).with_item_at(old @settled_count, Entry {
    ..(old @entries)[old @settled_count],
    outcome,
  })

  edit entry = @entries[@settled_count]
  entry.outcome = outcome
  if outcome is :cancelled(_) and entry.document.draft.credit() is some(note) {
    edit left = @uncredited[note.invoice]
    left.net += entry.document.amounts.net
    left.vat += entry.document.amounts.vat
  }

  @settled_count += 1
}

// Returns a pending entry that would count in the month or an earlier one.
pub fn Book.pending_through(self, month: YearMonth) -> read Entry? {
  claim if result is some(entry) {
    @entries.has(entry) and entry.outcome is none and entry.month() <= month
  } else {
    every entry in @entries { entry.outcome is not none or entry.month() > month }
  }

  @pending().first_where(entry => entry.month() <= month)
}

// Closes the month and every earlier one.
pub fn Book.close(edit self, month: YearMonth) {
  proved require @pending_through(month) is none
  claim every other: YearMonth {
    @is_closed(other) == (other <= month or (old self).is_closed(other))
  }

  claim @entries == old @entries

  if not @is_closed(month) { @last_closed = month }
}
