import ./book { Outcome }
import ./fake_register { FakeRegister }
import ./samples { document, record }

// Compares a book of `a`, `b` and `c`, of which only `c` is pending, with a register that holds
// those ids, numbered from 1.
fn verdict(held_ids: Str) -> Text {
  var tallinn = Book.new("TLN")
  for at, id in ["a", "b", "c"] { tallinn.add(document(id, at + 1)) }
  tallinn.settle(:issued)
  tallinn.settle(:cancelled("refused"))

  var records = List<Record>()
  for at, id in held_ids.words().list() {
    outcome: Outcome = if at == 1 { :cancelled("refused") } else { :issued }
    records.push(Record { document: document(id, at + 1), outcome })
  }

  compare(Map.of_pairs([("TLN", tallinn)]), records) catch e { return e.message().cut(';').0 }
  "they agree"
}

test verdict {
  "a"       => "the register lacks the journal's TLN-2027-00002"
  "a b"     => "they agree"
  "a b c"   => "they agree"
  "a b d"   => "the journal lacks the register's TLN-2027-00003"
  "a b c d" => "the journal lacks the register's TLN-2027-00004"
  "a b c c" => "the journal lacks the register's TLN-2027-00004"
}

test "the opening question is asked again after silence, until the tries run out"
    with Register = FakeRegister {} {
  silence: Register.all_records = each(:timed_out, :malformed)
  Register.all_records.answer_next(silence)
  check_with_register(Map(), Patience { timeout: 1s, tries: 2 })

  Register.all_records.answer_next(silence)
  expect check_with_register(Map(), Patience { timeout: 1s, tries: 1 }) fails NoAnswer {}
}

// Two offices each have three numbers in each of two years. Their last two are pending.
fn two_books() -> Map<Text, Book> {
  var books = Map<Text, Book>()
  for office in ["TLN", "TRT"] {
    edit office_book = books.get_or_insert(office, Book.new(office))
    for at in 0..6 {
      draft = samples.prepared(samples.invoice_line("i{at}", office: office))
      today = if at < 3 { "2026-12-31" } else { "2027-01-01" }
      outcome: Outcome = if at % 2 == 0 { :issued } else { :cancelled("why") }
      record(edit office_book, draft, today, if at < 4 { outcome } else { none })
    }
  }

  books
}

type Difference = missing | other_outcome | other_document

test "any difference in any number stops the run, unless it may just be pending"
    with Register = FakeRegister {} {
  books = two_books()
  for _, office_book in books {
    for entry in office_book.entries {
      Register.records[entry.document.full_number()] = Record {
        document: entry.document,
        outcome: entry.outcome else Outcome.issued,
      }
    }
  }

  changed = books[each("TLN", "TRT")].entries[each(0..6)]
  (number, difference) = (changed.document.full_number(), each(Difference.all))
  match difference {
    :missing => _ = Register.records.swap_remove(number)
    :other_outcome => Register.records[number].outcome = if changed.outcome is some(:cancelled(_)) {
      :issued
    } else {
      :cancelled("why")
    }
    :other_document => Register.records[number].document.client = "Jaan"
  }

  var complaint = ""
  check_with_register(books, Patience { timeout: 1s, tries: 1 }) catch Mismatch(e) {
    complaint = e.message()
  }

  if changed.outcome is none and difference is not :other_document {
    expect complaint == ""
  } else {
    expect complaint.contains(number)
  }
}
