// A stand-in for the outside register. It keeps its own log, which the worker never reads, and it
// misbehaves as often as it's told to.
import bytes { Bytes }
import error
import random
import tasks
import server/wal
import ./register { Answer, Record, Register, Request }

pub type Chance = Int where 0 <= it <= 100

pub data Behavior { silence_percent: Chance = 0, seed: u64 = 0, refused_clients: List<Text> = [] }

// What became of a submission that got no answer.
type Mishap = lost | recorded | partly_recorded | late

data Page { records: List<Record> }

Page is Bytes { is_saved = true }

pub unique type Archive {
  behavior: Behavior,
  rng: random.Rng,
  log: wal.BlockingLog,
  records: Map<Text, Record>,       // by number
  late_records: List<Record> = [],  // They arrive just after the next question has been answered.
}

pub shared port Clerk = Archive { respond, all_records }

// Passes each call on to the Clerk, after a delay. A silence lasts until the caller gives up.
pub data Connection { delay: Duration }

pub Connection is Register {
  fn call(self, request: Request) -> Register.call {
    if tasks.sleep(@delay) is not :woke { return :timed_out }
    reply = Clerk.respond(request) catch e { return :broken(e.operator_message()) }
    if reply is some(answers) { return :answered(answers) }

    _ = tasks.sleep(forever)
    :timed_out
  }

  fn all_records(self) -> Register.all_records {
    if tasks.sleep(@delay) is not :woke { return :timed_out }
    if Clerk.all_records() is some(records) { return :ok(records) }

    _ = tasks.sleep(forever)
    :timed_out
  }
}

pub fn open(folder: Path, take behavior: Behavior) -> Archive {
  var records = Map<Text, Record>()
  log = wal.open_blocking(folder, "register", saved => {
    page = bytes.try_decode<Page>(saved) else return false
    for record in page.records { records[record.document.full_number()] = record }
    true
  })

  Archive { rng: random.new(behavior.seed), behavior, log, records }
}

// Returns none for silence.
fn Archive.respond(edit self, request: Request) -> List<Answer>? fails error.Error {
  is_silent = @stays_silent()
  match request {
    :submit(records) if is_silent => {
      @mishandle(records)
      none
    }
    :submit(records) => @accept(records)
    :look_up(_) if is_silent => none
    :look_up(numbers) => {
      answers = numbers.map(number => @look_up(number))
      _ = @accept(replace(edit @late_records, []))
      answers
    }
  }
}

// Returns none for silence.
fn Archive.all_records(edit self) -> List<Record>? {
  if @stays_silent() { none } else { @records.values() }
}

fn Archive.stays_silent(edit self) -> Bool { @rng.below(100) < @behavior.silence_percent }

fn Archive.mishandle(edit self, records: [Record]) {
  match Mishap.all[@rng.below(Mishap.all.size)] {
    :lost => {}
    :recorded => _ = @accept(records)
    :partly_recorded => _ = @accept(records.filter(_ => @rng.below(2) == 0))
    :late => @late_records.extend(records)
  }
}

fn Archive.look_up(self, number: Str) -> Answer {
  if @records.get(number) is some(record) { :holds(record) } else { :holds_nothing }
}

// Records each one whose number is free, unless it's refused.
fn Archive.accept(edit self, records: [Record]) -> List<Answer> {
  // A sender who disagrees about one number can't be trusted with the rest.
  if records.any(record => @conflicts_with(record)) {
    return records.map(record => @look_up(record.document.full_number()))
  }

  page = Page {
    records: records.filter(record => {
      not @records.has(record.document.full_number()) and not @refuses(record)
    }),
  }

  if not page.records.is_empty() { @log.append(bytes.encode(page)) }
  for record in page.records { @records[record.document.full_number()] = record }

  records.map(record => match @look_up(record.document.full_number()) {
    :holds(held) => Answer.holds(held)
    else => :refused("it doesn't know the client {record.document.client}")
  })
}

fn Archive.conflicts_with(self, record: Record) -> Bool {
  @records.get(record.document.full_number()) is some(held) and held.document != record.document
}

fn Archive.refuses(self, record: Record) -> Bool {
  record.outcome is :issued and @behavior.refused_clients.has(record.document.client)
}
