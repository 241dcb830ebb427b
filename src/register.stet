// The outside register, and how a batch gets recorded there despite silences.
import tasks
import ./book { Document, Outcome }

// What the register keeps under a number: the document, or its cancellation.
pub data Record { document: Document, outcome: Outcome }

pub type Request = submit(List<Record>) | look_up(numbers: List<Text>)

pub type Answer = holds(Record) | holds_nothing | refused(reason: Text)

// It gives one answer for each record or number, in order. The first record under a number stays
// there, so a request that arrives twice, or after we've given up on it, can't change anything.
pub port Register {
  call(request: Request) within forever -> answered(List<Answer>) | broken(Text)

  // Gives the record under every number of every series.
  all_records() within forever -> List<Record>
}

pub type Tries = Int where it >= 1

// How long to wait for an answer, and how many calls in a row may get nowhere.
pub data Patience { timeout: Duration, tries: Tries }

// After any of these, the numbers that were pending still are.
pub type Failure = gave_up(number: Text) | conflict(number: Text) | broken(Text) | interrupted

pub fn Failure.message(self) -> Text {
  match self {
    :gave_up(number) => "the register hasn't confirmed {number}; run again with the same drafts"
    :conflict(number) =>
      "the register has a different document under {number}; is the journal an old copy?"
    :broken(why) => "the register has failed: {why}"
    :interrupted => "a call to the register was interrupted"
  }
}

// One office's numbered documents, which go to the register together.
pub data Batch {
  office: Text,
  documents: List<Document>,
  is_resumed: Bool = false,  // An earlier run numbered it, and may have submitted it.
}

// What the register has recorded for each of a batch's documents. Only `settle` makes one.
pub type Receipt { pub readonly office: Text, pub readonly records: List<Record> }

// The register has said that it holds exactly this.
spec fn is_confirmed(record: Record) -> Bool {
  any Register.call(_) returned reply {
    reply is :answered(answers) and answers.has(:holds(record))
  }
}

// The document has been submitted, and the register's answer to it was a refusal.
spec fn was_refused(document: Document) -> Bool {
  any Register.call(request) returned reply {
    request is :submit(records) and reply is :answered(answers) and any at, record in records {
      record.document == document and answers.get(at) is some(:refused(_))
    }
  }
}

// One number of a batch: what we want recorded under it, until we know what is.
data Slot { record: Record, is_recorded: Bool = false }

// A document that the register refuses has its number cancelled, since the numbers after it may be
// recorded already.
pub fn settle(batch: Batch, patience: Patience) -> Receipt {
  // After silence, nothing is submitted until a question has been answered.
  claim before exchange(request, _) {
    request is :look_up(_)
      or if exchange called { last exchange returned some(_) } else { not batch.is_resumed }
  }

  // A cancellation is asked for only if the register has refused that very document.
  claim before exchange(request, _) {
    if request is :submit(records) {
      every record in records { record.outcome is :issued or was_refused(record.document) }
    }
  }

  claim never uses Register except [exchange]

  // Each document comes back in its place, with the outcome that the register gave for it.
  claim if succeeds {
    result.office == batch.office
      and result.records.size == batch.documents.size
      and every at, record in result.records {
        record.document == batch.documents[at] and is_confirmed(record)
      }
  }

  var slots =
    batch.documents.map(document => Slot { record: Record { document, outcome: :issued } })
  var is_unsure = batch.is_resumed, setbacks = 0
  while slots.find_where(slot => not slot.is_recorded) is some(first_open) {
    invariant every slot in slots {
      if slot.is_recorded {
        is_confirmed(slot.record)
      } else {
        slot.record.outcome is :issued or was_refused(slot.record.document)
      }
    }

    number = slots[first_open].record.document.full_number()
    if setbacks >= patience.tries { fail Failure.gave_up(number) }

    open = List.filled_by(slots.size, at => at).filter(at => not slots[at].is_recorded)
    request: Request = if is_unsure {
      :look_up(open.map(at => slots[at].record.document.full_number()))
    } else {
      :submit(open.map(at => slots[at].record))
    }

    answers = exchange(request, patience.timeout) else {
      Log.line("no answer from the register about {number}; asking what it recorded")
      is_unsure = true
      setbacks += 1
      continue
    }

    // A question that finds nothing is no progress, or lost submissions would be retried forever.
    if take_in(edit slots, open, answers) { setbacks = 0 } else if not is_unsure { setbacks += 1 }
    is_unsure = false
  }

  Receipt { office: batch.office, records: slots.map(slot => slot.record) }
}

// A question that's refused is unanswered, since that says nothing about the document.
fn Request.is_answered_by(self, answers: [Answer]) -> Bool {
  match self {
    :submit(records) => answers.size == records.size
    :look_up(numbers) =>
      answers.size == numbers.size and answers.all(answer => answer is not :refused(_))
  }
}

// Returns none if there's no telling what the register did.
fn exchange(request: Request, timeout: Duration) -> List<Answer>? {
  claim if succeeds and result is some(answers) {
    request.is_answered_by(answers)
      and any Register.call(sent) returned reply { sent == request and reply == :answered(answers) }
  }

  match tasks.limit_waits(timeout, () => Register.call(request)) {
    :answered(answers) if request.is_answered_by(answers) => answers
    :broken(why) => fail Failure.broken(why)
    :answered(_) | :timed_out | :canceled | :malformed => {
      if tasks.is_canceled() { fail Failure.interrupted }
      none
    }
  }
}

// Gives the slot at each open position its answer, and returns whether any of them got further.
fn take_in(edit slots: [Slot], open: [Int], answers: [Answer]) -> Bool {
  claim every at, slot in slots {
    slot.record.document == (old slots)[at].record.document
      and (slot == (old slots)[at] or not slot.is_recorded or answers.has(:holds(slot.record)))
  }

  claim every at, slot in slots {
    slot.is_recorded
      or slot == (old slots)[at]
      or any place, position in open { position == at and answers.get(place) is some(:refused(_)) }
  }

  var has_progress = false
  for place, at in open {
    if slots[at].take_answer(answers[place]) { has_progress = true }
  }

  has_progress
}

fn Slot.take_answer(edit self, answer: Answer) -> Bool {
  require not @is_recorded
  claim @record.document == old @record.document

  // A number is settled only as the register has it.
  claim if @is_recorded { answer == :holds(@record) }

  match answer {
    :holds(held) => {
      if held.document != @record.document { fail Failure.conflict(@record.document.full_number()) }

      // It may not be the outcome that we last sent, if an earlier request got there first.
      @record.outcome = held.outcome
      @is_recorded = true
    }
    :refused(reason) if @record.outcome is :issued => {
      @record.outcome = :cancelled("the register refused it: {reason}")
    }
    :refused(_) | :holds_nothing => return false
  }

  true
}
