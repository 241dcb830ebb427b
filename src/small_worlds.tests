// Tries every short sequence of a few drafts that get in each other's way, against the plain model.
// Generated runs of the whole command seldom meet these cases.
import ./book { Outcome }
import ./desks { Arrival, BatchSize, Desks }
import ./drafts { Prepared }
import ./plain_model { Conditions, Model, Sample, verdicts_in }
import ./register { Record }
import ./samples

fn invoice(id: Str) -> Sample {
  Sample { id, cents: 4, kind: :invoice("Mari", "2026-12-30") }
}

fn credit(id: Str, invoice_id: Str, cents: Int) -> Sample {
  Sample { id, cents, kind: :credit_note(invoice_id) }
}

fn reversal(id: Str, invoice_id: Str) -> Sample {
  Sample { id, cents: 0, kind: :reversal(invoice_id) }
}

// An invoice has one cent of VAT, which goes to whichever credit note for 0.02 is issued first.
fn choices() -> List<Sample> {
  [
    invoice("a"),
    invoice("b"),
    invoice("c"),
    credit("c", "a", 2),
    credit("c", "b", 2),
    credit("d", "a", 2),
    credit("d", "c", 2),
    credit("b", "a", 3),
  ]
}

// Returns what the desks tell their user, when the register refuses the draft with one id.
fn messages_for(input: [Prepared], size: BatchSize, refused_id: Str) -> List<Text> {
  refusal: Outcome = :cancelled("the register refused it: it doesn't know the client Mari")
  var office = Desks(Map())
  for at, prepared in input { office.receive(Arrival { line: at + 1, prepared }) }
  while office.next_batch(samples.date("2027-01-08"), size) is some(batch) {
    office.settle(batch.office, batch.documents.map(document => Record {
      document,
      outcome: if document.draft.id() == refused_id { refusal } else { :issued },
    }))
  }

  office.reject_waiting()
  office.take_notices().map(notice => notice.message())
}

fn check_any_five(all: [Sample], refused_id: Str) {
  prepared = all.map(sample => samples.prepared(sample.line()))
  for code in 0..all.size.pow(5) {
    picks = List.filled_by(5, place => code / all.size.pow(place) % all.size)
    var model = Model {}
    expected =
      model.run(picks.map(at => all[at]), Conditions { today: "2027-01-08", refused: [refused_id] })
    for size in [2, 100] {
      actual = verdicts_in(messages_for(picks.map(at => prepared[at]), size, refused_id))
      expect (picks, size, actual) == (picks, size, expected)
    }
  }
}

test "any five drafts fare as they would one at a time" {
  set_time_limit(120s)
  check_any_five(choices(), each("nobody's", "c"))
}

test "reversals and the drafts that want their ids fare as they would one at a time" {
  set_time_limit(120s)
  all = [
    invoice("a"),
    invoice("c"),
    credit("c", "a", 2),
    credit("d", "a", 4),
    reversal("c", "a"),
    reversal("d", "a"),
    reversal("d", "c"),
  ]
  check_any_five(all, each("nobody's", "c"))
}

test "invoices that share an id, and their credit notes, fare as they would one at a time" {
  set_time_limit(120s)
  all = [
    invoice("a"),
    Sample { ..invoice("a"), cents: 6 },
    Sample { ..invoice("a"), kind: :invoice("Mari", "2027-01-09") },
    invoice("c"),
    credit("c", "a", 2),
    credit("d", "a", 2),
    reversal("d", "a"),
    reversal("a", "c"),
  ]
  check_any_five(all, each("nobody's", "a", "c"))
}
