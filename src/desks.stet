// Holds prepared drafts until their office can submit a batch, and numbers them only then. Offices
// take turns, and each has at most one batch out.
import time
import ./book { Book, Decision, Document, Entry }
import ./drafts { Credit, Draft, Flaw, Prepared }
import ./money
import ./notices { Notice }
import ./register { Batch, Record }

pub type BatchSize = Int where it >= 1

// A prepared draft, and its line in the input.
pub data Arrival { line: Int, prepared: Prepared }

type Desk {
  book: Book,
  ready: Deque<Arrival> = Deque(),
  waiting: Map<Text, List<Arrival>> = Map(),  // credit notes, by their invoice's id
  is_active: Bool = false,                    // It's in line for a turn, or has a batch out.
  reused_ids: Map<Text, Int> = Map(),         // the first line that was rejected only for that id
}
  // It holds only its own office's drafts, and no flawed one whose id is free.
  claim every arrival in @ready { @book.can_decide(arrival.prepared) }
  claim every _, notes in @waiting {
    every note in notes { @book.can_decide(note.prepared) }
  }

pub type Desks {
  by_office: Map<Text, Desk> = Map(),
  turns: Deque<Text> = Deque(),
  notices: List<Notice> = [],
}
  // No office has two books.
  claim every office, desk in @by_office { desk.book.office == office }

  // An id that has been reused isn't forgotten.
  claim every method {
    every office, was in old @by_office {
      @by_office.get(office) is some(now) and now.remembers(was)
    }
  }

spec fn Desk.remembers(self, was: Desk) -> Bool {
  every id, line in was.reused_ids { @reused_ids.get(id) == line }
}

// Starts from the books of earlier runs. Their pending numbers go out first.
pub fn Desks.new(take books: Map<Text, Book>) -> Desks {
  proved require book.are_filed_by_office(books)

  var desks = Desks {}
  for office, saved in take books {
    is_active = not saved.pending().is_empty()
    if is_active { desks.turns.push_back(office) }
    desks.by_office[office] = Desk { book: saved, is_active }
  }

  desks
}

pub fn Desks.receive(edit self, take arrival: Arrival) {
  // A draft that has a number isn't rejected here, whatever its flaws.
  claim if (old @by_office).get(arrival.prepared.draft.office()) is some(desk)
      and any entry in desk.book.entries { entry.document.draft == arrival.prepared.draft } {
    @notices == old @notices
  }

  if @flaw_to_report(arrival.prepared) is some(flaw) { return @reject(arrival.line, flaw.message) }

  office = arrival.prepared.draft.office()
  edit desk = @by_office.get_or_insert_by(office, () => Desk { book: Book.new(office) })
  if not desk.is_active { @turns.push_back(office) }
  desk.is_active = true
  desk.ready.push_back(arrival)
}

// Flaws are reported only here, as a draft arrives, so that it neither waits for an invoice nor
// reserves an id. In two cases the draft goes on to its book, which tells of its id's number.
fn Desks.flaw_to_report(self, prepared: Prepared) -> Flaw? {
  flaw = try prepared.flaw
  desk = @by_office.get(prepared.draft.office()) else return flaw
  holder = desk.book.find(prepared.draft.id()) else return flaw

  // It got its number before the check was added, and is a repeat.
  if holder.document.draft == prepared.draft { return none }

  // A sender who was only told to correct the id might bill again for what has that number.
  if flaw is :look_alike_id { return none }
  flaw
}

// Notes a draft that failed its own checks, and so never reaches a desk.
pub fn Desks.reject(edit self, line: Int, reason: Str) { @notices.push(:rejected(line, reason)) }

// Numbers a batch for the next office that has one. Call it only when it can be submitted at once.
pub fn Desks.next_batch(edit self, today: time.Date, size: BatchSize) -> Batch? {
  claim never uses Book.add except [Desk.number_drafts]

  // A batch is marked as resumed just when its office had pending numbers already.
  claim if result is some(batch) {
    (old @by_office).get(batch.office) is some(desk)
      and batch.is_resumed == not desk.book.pending().is_empty()
  }

  while @turns.pop_front() is some(office) {
    invariant every code, now in @by_office {
      (old @by_office).get(code) is some(was) and was.book.pending().size == now.book.pending().size
    }

    edit desk = @by_office[office]
    is_resumed = not desk.book.pending().is_empty()
    if not is_resumed { desk.number_drafts(today, size, edit @notices) }

    documents = desk.book.pending().map(entry => entry.document)
    if not documents.is_empty() { return Batch { office, documents, is_resumed } }
    desk.is_active = false
  }

  none
}

// What becomes of a draft at its turn.
type Verdict = number(Document) | wait(invoice_id: Text) | tell(Notice)

fn Desk.number_drafts(edit self, today: time.Date, size: BatchSize, edit told: List<Notice>) {
  // What's numbered is just what the book decided on, so all that `decide` claims is true of it.
  claim before Book.add(_, document) {
    last Book.decide(_, _, date) returned decision
      and decision == :number(document)
      and date == today
  }

  claim before Book.add(_, document) {
    last Desk.decide returned verdict and verdict == :number(document)
  }

  claim @remembers(old self)

  var batch = OpenBatch {}
  while @book.pending().size < size and @ready.pop_front() is some(arrival) {
    // Whether the id is free won't be known until this batch has settled, so the batch ends here.
    if @threatens(batch, arrival.prepared.draft) { return @ready.push_front(arrival) }

    match @take_turn(arrival, today, batch) {
      :number(document) => {
        @book.add(document)
        batch.add(document, @waiting_for(document.draft.id()))
      }
      :wait(invoice_id) => @hold(invoice_id, arrival, edit batch)
      :tell(notice) => told.push(notice)
    }
  }
}

// Adds to `decide` the two reasons to wait that keep timing from changing a credit note's fate.
fn Desk.take_turn(edit self, arrival: Arrival, today: time.Date, batch: OpenBatch) -> Verdict {
  proved require @book.can_decide(arrival.prepared)

  // Unless it's a credit note that has to wait, the draft fares just as `decide` says.
  claim (result is :wait(id) and book.credits(arrival.prepared.draft, id))
    or (last Desk.decide(_, asked, date) returned verdict
      and asked == arrival
      and date == today
      and verdict == result)

  note = arrival.prepared.draft.credit() else return @decide(arrival, today)

  // An invoice's credit notes keep their order, so the earlier ones are the ones that fit.
  if @waiting.has(note.invoice) { return :wait(note.invoice) }

  verdict = @decide(arrival, today)
  if verdict is :number(document) and batch.could_change_vat_of(document) {
    return :wait(note.invoice)
  }

  verdict
}

spec fn Desk.follows_reuse(self, arrival: Arrival) -> Bool {
  any id, line in @reused_ids {
    line < arrival.line and book.credits(arrival.prepared.draft, id)
  }
}

spec fn passes_on(verdict: Verdict, decision: Decision, line: Int) -> Bool {
  match decision {
    :number(document) => verdict == :number(document)
    :wait(invoice_id) => verdict == :wait(invoice_id)
    :repeat(entry) => verdict == :tell(:repeated(line, entry))
    :reject(rejection) => verdict == :tell(:rejected(line, rejection.message()))
  }
}

// Adds to the book's decision what only this run knows. Once an invoice has been rejected only for
// its id, a later credit note that names that id may be meant for it. Invoices never wait, so it
// has had its turn before any later line.
inline fn Desk.decide(edit self, arrival: Arrival, today: time.Date) -> Verdict {
  proved require @book.can_decide(arrival.prepared)
  claim identical(self, Desk { ..old self, reused_ids: @reused_ids })

  // Each such invoice is remembered, and no other draft is.
  spec own_id = arrival.prepared.draft.id()
  spec is_reuse = (old @book).only_reuses_id(arrival.prepared, today)
  claim @remembers(old self) and if is_reuse { @reused_ids.has(own_id) }
  claim every id, line in @reused_ids {
    (old @reused_ids).has(id) or (is_reuse and id == own_id and line == arrival.line)
  }

  // No credit note that follows one gets a number. All else is as the book decides.
  claim if (old self).follows_reuse(arrival) { result is :tell(:repeated(_, _) | :rejected(_, _)) }
  claim last Book.decide(_, prepared, date) returned decision
    and prepared == arrival.prepared
    and date == today
    and (passes_on(result, decision, arrival.line)
      or ((old self).follows_reuse(arrival) and decision is not :repeat(_)))

  decision = @book.decide(arrival.prepared, today)
  if decision is :reject(:only_id_reused(_)) {
    _ = @reused_ids.get_or_insert(arrival.prepared.draft.id(), arrival.line)
  }

  // A credit note whose own id has a number is told of that first.
  has_free_id = decision is not :repeat(_) | :reject(:id_in_use(_) | :only_id_reused(_))
  if has_free_id and @unclear_invoice(arrival) is some(id) {
    reason = "two different invoices have the id {id}, so it isn't clear which to credit"
    return :tell(:rejected(arrival.line, reason))
  }

  match take decision {
    :number(document) => :number(document)
    :wait(invoice_id) => :wait(invoice_id)
    :repeat(entry) => :tell(:repeated(arrival.line, entry))
    :reject(rejection) => :tell(:rejected(arrival.line, rejection.message()))
  }
}

// Returns the id that a credit note names, if an invoice on an earlier line reused it.
fn Desk.unclear_invoice(self, arrival: Arrival) -> Text? {
  note = try arrival.prepared.draft.credit()
  line = try @reused_ids.get(note.invoice)
  if line < arrival.line { Text(note.invoice) } else { none }
}

// Returns whether the draft, or a credit note that it would wake, wants an id that's reserved.
fn Desk.threatens(self, batch: OpenBatch, draft: Draft) -> Bool {
  batch.is_threatened_by(draft)
    or @waiting_for(draft.id()).any(note => batch.is_threatened_by(note.prepared.draft))
}

fn Desk.waiting_for(self, id: Str) -> [Arrival] { @waiting.get(id) else [] }

// A credit note whose invoice hasn't come reserves nothing, since it may wait for ever.
fn Desk.hold(edit self, invoice_id: Str, take note: Arrival, edit batch: OpenBatch) {
  proved require @book.can_decide(note.prepared)

  if @book.find(invoice_id) is not none { batch.reserve_id(note, invoice_id) }
  @waiting.get_or_insert(invoice_id, []).push(note)
}

// What the batch that's being filled means for later drafts, until its outcomes are known.
type OpenBatch {
  reserved_ids: Map<Text, Text> = Map(),  // from a waiting credit note's id to its invoice's
  rounded_invoices: Set<Text> = Set(),    // those that it credits with VAT that's rounded
}

fn OpenBatch.add(edit self, document: Document, waiting_notes: [Arrival]) {
  if rounded_credit(document) is some(note) { @rounded_invoices.add(note.invoice) }
  for note in waiting_notes { @reserve_id(note, document.draft.id()) }
}

// The credit note waits only for this batch. One draft at a time, it would have had its turn
// already, so no later draft may take its id.
fn OpenBatch.reserve_id(edit self, note: Arrival, invoice_id: Str) {
  @reserved_ids[note.prepared.draft.id()] = invoice_id
}

// A credit note on the same invoice is no threat, since it waits behind the one that has the id.
fn OpenBatch.is_threatened_by(self, draft: Draft) -> Bool {
  @reserved_ids.get(draft.id()) is some(invoice_id) and not draft.is_credit_on(invoice_id)
}

// Which way a credit note's VAT rounds depends on the invoice's other rounded ones, and one in this
// batch may yet be cancelled.
fn OpenBatch.could_change_vat_of(self, document: Document) -> Bool {
  rounded_credit(document) is some(note) and @rounded_invoices.has(note.invoice)
}

// Returns none unless it's a credit note whose VAT has to be rounded.
fn rounded_credit(document: Document) -> Credit? {
  note = try document.draft.credit()
  if money.needs_rounding(document.amounts.net, document.vat_percent) { note } else { none }
}

// The office's book has the record's document, with the record's outcome.
pub spec fn Desks.has_settled(self, office: Str, record: Record) -> Bool {
  @by_office.get(office) is some(desk)
    and any entry in desk.book.entries { is_entry_for(entry, record) }
}

spec fn is_entry_for(entry: Entry, record: Record) -> Bool {
  entry.document == record.document and entry.outcome == record.outcome
}

// Ends the office's batch, with a record for each of its documents.
pub fn Desks.settle(edit self, office: Str, records: [Record]) {
  claim every record in records { @has_settled(office, record) }
  claim @notices == old @notices + records.map(record => notice_of(record))

  edit desk = @by_office[office]
  enter_outcomes(edit desk.book, records)
  desk.wake(records)
  @notices.append(records.map(record => notice_of(record)))
  @turns.push_back(office)
}

fn enter_outcomes(edit office_book: Book, records: [Record]) {
  require office_book.pending().size == records.size
  require every at, entry in office_book.pending() { entry.document == records[at].document }

  // Each pending entry gets its own record's outcome, and no other entry changes.
  spec first = (old office_book).entries.size - records.size
  claim office_book.entries.size == (old office_book).entries.size
  claim office_book.entries[..first] == (old office_book).entries[..first]
  claim every at, record in records { is_entry_for(office_book.entries[first + at], record) }
  claim office_book.office == (old office_book).office

  for done, record in records {
    invariant office_book.pending() == (old office_book).pending()[done..]
    invariant every at in 0..done { is_entry_for(office_book.entries[first + at], records[at]) }

    office_book.settle(record.outcome)
  }
}

// Gives another turn to the credit notes that were waiting for these documents.
fn Desk.wake(edit self, records: [Record]) {
  claim identical(@book, old @book)

  var woken = List<Arrival>()
  for record in records {
    invariant every note in woken { @book.can_decide(note.prepared) }

    draft = record.document.draft
    woken.append(@stop_waiting(draft.id()))
    if draft.credit() is some(note) { woken.append(@stop_waiting(note.invoice)) }
  }

  // These arrived before all that are ready, so they keep their place.
  woken.sort_by_int(arrival => arrival.line)
  while woken.pop() is some(arrival) { @ready.push_front(arrival) }
}

fn notice_of(record: Record) -> Notice {
  claim if record.outcome is :cancelled(reason) { result == :cancelled(record.document, reason) }
  claim (result == :issued(record.document)) == (record.outcome is :issued)

  match record.outcome {
    :issued => :issued(record.document)
    :cancelled(reason) => :cancelled(record.document, reason)
  }
}

fn Desk.stop_waiting(edit self, id: Str) -> List<Arrival> {
  claim every note in result { @book.can_decide(note.prepared) }

  @waiting.swap_remove(id) else []
}

// Rejects the credit notes that are still waiting, once no invoice can come.
pub fn Desks.reject_waiting(edit self) {
  var unmatched = List<(Int, Text)>()
  for _, edit desk in @by_office {
    for id, notes in desk.waiting {
      for note in notes { unmatched.push((note.line, id)) }
    }

    desk.waiting.clear()
  }

  for (line, id) in unmatched.sorted() {
    @notices.push(:rejected(line, "its office has no invoice with the id {id}"))
  }
}

// Returns what has happened to drafts since the last call.
pub fn Desks.take_notices(edit self) -> List<Notice> { replace(edit @notices, []) }
