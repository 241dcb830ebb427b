import ./fake_register { FakeRegister }
import ./samples

fn document(id: Str, number: Size) -> Document {
  :number(first) = Book.new("TLN").decide(samples.invoice(id), samples.date("2027-01-08"))
    else panic("it's a good draft")
  Document { ..first, number }
}

// Compares a register that ends with that document with a book in which only `c` is pending.
fn verdict(last_id: Str, last_number: Size) -> Text {
  var tallinn = Book.new("TLN")
  for at, id in ["a", "b", "c"] { tallinn.add(document(id, at + 1)) }
  tallinn.settle(:issued)
  tallinn.settle(:cancelled("refused"))

  last = Record { document: document(last_id, last_number), outcome: :issued }
  compare(Map.of_pairs([("TLN", tallinn)]), [last]) catch e { return e.message().cut(';').0 }
  "they agree"
}

test verdict {
  "a", 1 => "the register lacks the journal's TLN-2027-00002"
  "b", 2 => "they agree"
  "c", 3 => "they agree"
  "d", 3 => "the journal lacks the register's TLN-2027-00003"
  "d", 4 => "the journal lacks the register's TLN-2027-00004"
  "c", 4 => "the journal lacks the register's TLN-2027-00004"
}

test "it asks again after silence, until it runs out of tries" with Register = FakeRegister {} {
  silence: Register.last_records = each(:timed_out, :malformed)
  Register.last_records.answer_next(silence)
  check_with_register(Map(), Patience { timeout: 1s, tries: 2 })

  Register.last_records.answer_next(silence)
  expect check_with_register(Map(), Patience { timeout: 1s, tries: 1 }) fails Failure.out_of_reach
}
