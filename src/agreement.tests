import ./book { Outcome }
import ./fake_register { FakeRegister }
import ./samples { document, record }

// Compares a book in which only `c` is pending with a register that has its earlier numbers, and
// ends with that document.
fn verdict(last_id: Str, last_number: Size) -> Text {
  var tallinn = Book.new("TLN")
  for at, id in ["a", "b", "c"] { tallinn.add(document(id, at + 1)) }
  tallinn.settle(:issued)
  tallinn.settle(:cancelled("refused"))

  documents = tallinn.entries[..last_number - 1].map(entry => entry.document)
    + [document(last_id, last_number)]
  records = documents.map(held => Record {
    document: held,
    outcome: if held.number == 2 { :cancelled("refused") } else { :issued },
  })

  compare(Map.of_pairs([("TLN", tallinn)]), records) catch e { return e.message().cut(';').0 }
  "they agree"
}

test verdict {
  "a", 1 => "the register lacks the journal's TLN-2027-00002"
  "b", 2 => "they agree"
  "c", 3 => "they agree"
  "d", 3 => "the journal lacks the register's TLN-2027-00003"
  "d", 4 => "the journal lacks the register's TLN-2027-00004"
  "c", 4 => "the journal lacks the register's TLN-2027-00004"
}

test "it asks again after silence, until it runs out of tries" with Register = FakeRegister {} {
  silence: Register.all_records = each(:timed_out, :malformed)
  Register.all_records.answer_next(silence)
  check_with_register(Map(), Patience { timeout: 1s, tries: 2 })

  Register.all_records.answer_next(silence)
  expect check_with_register(Map(), Patience { timeout: 1s, tries: 1 }) fails NoAnswer {}
}

// Two offices each have three numbers in each of two years. Their last two are pending.
fn two_books() -> Map<Text, Book> {
  var books = Map<Text, Book>()
  for office in ["TLN", "TRT"] {
    edit office_book = books.get_or_insert(office, Book.new(office))
    for at in 0..6 {
      draft = samples.prepared(samples.invoice_line("i{at}", office: office))
      today = if at < 3 { "2026-12-31" } else { "2027-01-01" }
      outcome: Outcome = if at % 2 == 0 { :issued } else { :cancelled("why") }
      record(edit office_book, draft, today, if at < 4 { outcome } else { none })
    }
  }

  books
}

type Difference = missing | other_outcome | other_document

test "any difference in any number stops the run, unless it may just be pending"
    with Register = FakeRegister {} {
  books = two_books()
  for _, office_book in books {
    for entry in office_book.entries {
      Register.records[entry.document.full_number()] = Record {
        document: entry.document,
        outcome: entry.outcome else Outcome.issued,
      }
    }
  }

  changed = books[each("TLN", "TRT")].entries[each(0..6)]
  (number, difference) = (changed.document.full_number(), each(Difference.all))
  match difference {
    :missing => _ = Register.records.swap_remove(number)
    :other_outcome => Register.records[number].outcome = if changed.outcome is some(:cancelled(_)) {
      :issued
    } else {
      :cancelled("why")
    }
    :other_document => Register.records[number].document.client = "Jaan"
  }

  var complaint = ""
  check_with_register(books, Patience { timeout: 1s, tries: 1 }) catch Mismatch(e) {
    complaint = e.message()
  }

  if changed.outcome is none and difference is not :other_document {
    expect complaint == ""
  } else {
    expect complaint.contains(number)
  }
}
