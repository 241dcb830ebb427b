// Checks that the journal and the register have the same history. Either may have been restored
// from an old copy, and the books' rules mean nothing for documents that they don't know about.
import tasks
import ./book { Book, Document, Entry }
import ./register { Failure, Patience, Record, Register }

// The journal has each series' last record, and the register has got as far as each settled number.
// It may have any of the pending ones.
spec fn agree(books: Map<Text, Book>, last_records: [Record]) -> Bool {
  last_records.all(last => is_in_books(last.document, books))
    and every _, office_book in books { is_reached(office_book.entries, last_records) }
}

spec fn is_in_books(document: Document, books: Map<Text, Book>) -> Bool {
  books.get(document.draft.office()) is some(office_book)
    and any entry in office_book.entries { entry.document == document }
}

spec fn is_reached(entries: [Entry], last_records: [Record]) -> Bool {
  every entry in entries {
    entry.outcome is none or any last in last_records {
      last.document.series() == entry.document.series()
        and last.document.number >= entry.document.number
    }
  }
}

// The register holds each number that's issued or cancelled, with the same document and outcome.
spec fn holds_settled(records: [Record], entries: [Entry]) -> Bool {
  every entry in entries {
    entry.outcome is none or any record in records {
      record.document == entry.document and record.outcome == entry.outcome
    }
  }
}

pub fn check_with_register(books: Map<Text, Book>, patience: Patience) {
  claim if succeeds {
    any Register.last_records() returned reply {
      reply is :ok(records)
        and every _, office_book in books { holds_settled(records, office_book.entries) }
    }
  }

  claim if succeeds {
    any Register.last_records() returned reply { reply is :ok(lasts) and agree(books, lasts) }
  }

  compare(books, ask_for_last_records(patience))
}

fn ask_for_last_records(patience: Patience) -> List<Record> {
  claim if succeeds {
    any Register.last_records() returned reply { reply == :ok(result) }
  }

  for _ in 0..patience.tries {
    match tasks.limit_waits(patience.timeout, () => Register.last_records()) {
      :ok(records) => return records
      :timed_out | :canceled | :malformed => {
        if tasks.is_canceled() { fail Failure.interrupted }
        Log.line("no answer from the register about where its series end")
      }
    }
  }

  fail Failure.out_of_reach
}

fn compare(books: Map<Text, Book>, last_records: [Record]) {
  claim if succeeds { agree(books, last_records) }

  var ends = Map<(Text, Int), Size>()
  for last in last_records {
    invariant every series, end in ends {
      any done in last_records {
        done.document.series() == series and done.document.number == end
      }
    }

    document = last.document
    if not has_document(books, document) { fail Failure.not_in_journal(document.full_number()) }
    ends[document.series()] = document.number
  }

  for _, office_book in books {
    for at, entry in office_book.entries {
      invariant is_reached(office_book.entries[..at], last_records)

      if entry.outcome is none { continue }
      if not (ends.get(entry.document.series()) is some(end) and entry.document.number <= end) {
        fail Failure.not_in_register(entry.document.full_number())
      }
    }
  }
}

fn has_document(books: Map<Text, Book>, document: Document) -> Bool {
  claim result == is_in_books(document, books)

  office_book = books.get(document.draft.office()) else return false
  office_book.find(document.draft.id()) is some(entry) and entry.document == document
}
