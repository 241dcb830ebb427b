// Checks that the journal and the register have the same history. Either may have been restored
// from an old copy, and the books' rules mean nothing for documents that they don't know about.
import tasks
import ./book { Book, Document, Entry }
import ./register { Failure, Patience, Record, Register }

// The register never said what it holds. What the user should do then depends on the command.
pub data NoAnswer {}

pub type Mismatch =
  | not_in_journal(number: Text)
  | not_in_register(number: Text)
  | other_outcome(number: Text)

pub fn Mismatch.message(self) -> Text {
  match self {
    :not_in_journal(number) =>
      "the journal lacks the register's {number}; is the journal an old copy?"
    :not_in_register(number) =>
      "the register lacks the journal's {number}; is the register an old copy?"
    :other_outcome(number) => "the register and the journal have different outcomes for {number}; "
      + "is one from another copy of the folder?"
  }
}

// The journal has each of the register's documents, and the register holds each settled number. It
// may have any of the pending ones.
spec fn agree(books: Map<Text, Book>, records: [Record]) -> Bool {
  records.all(record => is_in_books(record.document, books))
    and every _, office_book in books { holds_settled(records, office_book.entries) }
}

spec fn is_in_books(document: Document, books: Map<Text, Book>) -> Bool {
  books.get(document.draft.office()) is some(office_book)
    and any entry in office_book.entries { entry.document == document }
}

// The register holds each number that's issued or cancelled, with the same document and outcome.
spec fn holds_settled(records: [Record], entries: [Entry]) -> Bool {
  every entry in entries {
    entry.outcome is none or any record in records {
      record.document == entry.document and record.outcome == entry.outcome
    }
  }
}

pub fn check_with_register(books: Map<Text, Book>, patience: Patience) {
  claim if succeeds {
    any Register.all_records() returned reply { reply is :ok(records) and agree(books, records) }
  }

  compare(books, ask_for_records(patience))
}

fn ask_for_records(patience: Patience) -> List<Record> {
  claim if succeeds {
    any Register.all_records() returned reply { reply == :ok(result) }
  }

  for _ in 0..patience.tries {
    match tasks.limit_waits(patience.timeout, () => Register.all_records()) {
      :ok(records) => return records
      :timed_out | :canceled | :malformed => {
        if tasks.is_canceled() { fail Failure.interrupted }
        Log.line("no answer from the register about what it holds")
      }
    }
  }

  fail NoAnswer {}
}

fn compare(books: Map<Text, Book>, records: [Record]) {
  claim if succeeds { agree(books, records) }

  // The highest number shows how far the register has got.
  unknown = records.filter(record => not has_document(books, record.document))
  if unknown.max_by(record => record.document.number) is some(last) {
    fail Mismatch.not_in_journal(last.document.full_number())
  }

  var positions = Map<Text, Size>()
  for at, record in records { positions[record.document.full_number()] = at }

  for _, office_book in books {
    for at, entry in office_book.entries {
      invariant holds_settled(records, office_book.entries[..at])

      outcome = entry.outcome else continue
      number = entry.document.full_number()
      held = records[positions.get(number) else fail Mismatch.not_in_register(number)]
      if held != Record { document: entry.document, outcome } {
        fail Mismatch.other_outcome(number)
      }
    }
  }
}

fn has_document(books: Map<Text, Book>, document: Document) -> Bool {
  claim result == is_in_books(document, books)

  office_book = books.get(document.draft.office()) else return false
  office_book.find(document.draft.id()) is some(entry) and entry.document == document
}
