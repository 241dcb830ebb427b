import ./desks { Arrival, Desks }
import ./fake_register { FakeRegister }
import ./samples

with Register = FakeRegister {}

const patience = Patience { timeout: 1s, tries: 3 }
const refusal: Outcome = :cancelled("the register refused it: who?")

fn batch_for(clients: [Str]) -> Batch {
  var office = Desks(Map())
  for line, client in clients {
    office.receive(Arrival {
      line,
      prepared: samples.prepared(samples.invoice_line("{line}", client: client)),
    })
  }

  office.next_batch(samples.date("2027-01-08"), 10) else panic("there are drafts")
}

fn Receipt.outcomes(self) -> List<Outcome> { @records.map(record => record.outcome) }

// Describes the requests so far.
fn requests() -> List<Text> {
  Register.call.calls.map(call => match call.args.request {
    :submit(records) => "submit {records.map(record => record.document.number)}"
    :look_up(numbers) => "look up {numbers.size}"
  })
}

test "a refused document's number is cancelled, and the others stand" {
  expect settle(batch_for(["Mari", "Nobody", "Jaan"]), patience).outcomes()
    == [:issued, refusal, :issued]
  expect requests() == ["submit [1, 2, 3]", "submit [2]"]
  expect Register.records["TLN-2027-00002"].outcome == refusal
}

test "after silence the register is asked, and only what it lacks is sent again" {
  batch = batch_for(["Mari", "Jaan", "Kati"])
  Register.records["TLN-2027-00002"] = Record { document: batch.documents[1], outcome: :issued }
  Register.call.answer_next(each(:timed_out, :malformed, :answered([])))
  Register.call.answer_next(:timed_out)
  expect settle(batch, patience).outcomes() == [:issued, :issued, :issued]
  expect requests() == ["submit [1, 2, 3]", "look up 3", "look up 3", "submit [1, 3]"]
}

test "an earlier run's batch begins with a question" {
  expect settle(Batch { ..batch_for(["Mari"]), is_resumed: true }, patience).outcomes() == [:issued]
  expect requests() == ["look up 1", "submit [1]"]
}

test "a document that gets there before its cancellation is issued" {
  batch = batch_for(["Mari"])
  Register.call.answer_next(:answered([:refused("not now")]))
  Register.records["TLN-2027-00001"] = Record { document: batch.documents[0], outcome: :issued }
  expect settle(batch, patience).outcomes() == [:issued]
}

test "a batch is given up if the register answers questions and loses every submission" {
  for _ in 0..2 {
    Register.call.answer_next(:timed_out)
    Register.call.answer_next(:answered([:holds_nothing]))
  }

  Register.call.answer_next(each(:timed_out, :answered([:holds_nothing])))
  expect settle(batch_for(["Mari"]), patience) fails Failure.gave_up("TLN-2027-00001")
}

test "a different document under one of our numbers stops the batch" {
  other = Record { document: batch_for(["Jaan"]).documents[0], outcome: :issued }
  Register.call.answer_next(:answered([:holds(other)]))
  expect settle(batch_for(["Mari"]), patience) fails Failure.conflict("TLN-2027-00001")
}

// Starts again when the register reports a failure, as the next run would.
fn settle_in_the_end(batch: Batch) -> List<Outcome> {
  var is_resumed = false
  loop {
    return settle(Batch { ..batch, is_resumed }, Patience { timeout: 1m, tries: 100 })
        .outcomes() catch :broken(_) {
      is_resumed = true
      continue
    }
  }
}

test "whatever is lost or late, the outcomes are what the register ends up holding" {
  batch = batch_for(["Mari", "Nobody", "Jaan"])
  outcomes = simulate(() => settle_in_the_end(batch))
  expect outcomes == [:issued, refusal, :issued]
  expect batch.documents.map(document => Register.records[document.full_number()].outcome)
    == outcomes
}

test "a register that reports its own failure isn't tried again" {
  Register.call.answer_next(:broken("no room"))
  expect settle(batch_for(["Mari"]), patience) fails Failure.broken("no room")
}

test "a refused question doesn't cancel a number" {
  Register.call.answer_next(:timed_out)
  Register.call.answer_next(:answered([:refused("too busy")]))
  expect settle(batch_for(["Mari"]), patience).outcomes() == [:issued]
  expect requests() == ["submit [1]", "look up 1", "look up 1", "submit [1]"]
}
