// Runs three things at once. One task reads and prepares drafts, several submit batches to the
// register, and between them one coordinator owns the books and the journal.
import io
import queue { Queue }
import tasks
import time
import ./agreement
import ./book { Book }
import ./calendar { today_in_estonia }
import ./desks { BatchSize, Desks }
import ./intake { Intake }
import ./journal { Event, Journal }
import ./notices { Notice }
import ./register { Batch, Patience, Receipt }

// The reader waits while the coordinator has this much news to catch up on.
const inbox_size = 64

pub type Connections = Int where 1 <= it <= 1000

pub data Settings {
  batch_size: BatchSize,
  connections: Connections,  // how many offices may have a batch out at once
  patience: Patience,
  today: time.Date? = none,  // in place of the clock's date
}

pub data Interrupted {}

type News = arrived(List<Intake>) | input_ended | settled(Receipt)

type Coordinator {
  desks: Desks,
  batches_out: Size = 0,
  has_input_ended: Bool = false,
  unsaved: List<Event> = [],
}

// Returns once every draft has been dealt with. After a failure or a crash, the journal may have
// pending numbers, which the next run settles. `tell` hears only of what has been saved.
pub fn run<E>(
  take journal: Journal,
  take books: Map<Text, Book>,
  drafts: Path?,
  settings: Settings,
  tell: fn([Notice]) fails E,
) {
  proved require book.are_filed_by_office(books)

  // Nothing is numbered or sent unless the books agree with the register.
  claim before Desks.new(used) {
    any agreement.check_with_register(checked, _) returned _ { identical(checked, used) }
  }

  // A number is given out only for a batch, and settled only by a receipt from the register.
  claim never uses Book.add except [Desks.next_batch, tell]
  claim never uses Book.settle except [Coordinator.enter, tell]

  agreement.check_with_register(books, settings.patience)
  desks = Desks(books)

  Queue<News>.new(inbox_size).with_handle(inbox => {
    Queue<Batch>.new(settings.connections).with_handle(outbox => {
      _ = tasks.all(
        () => {
          // No batch is sent until the journal has been saved since it was numbered.
          claim before send<Batch>(_, _) {
            Journal.save never failed
              and Journal.save.calls.size == Coordinator.number_batches.calls.size
          }

          // What's saved has each new batch's documents.
          claim before Journal.save(_, events) {
            last Coordinator.number_batches returned batches and are_noted(batches, events)
          }

          var coordinator = Coordinator { desks }
          loop {
            batches = coordinator.number_batches(settings)
            journal.save(replace(edit coordinator.unsaved, []))
            for batch in batches { send(outbox, batch) }

            is_finished = coordinator.is_finished()
            if is_finished { coordinator.desks.reject_waiting() }
            tell(coordinator.desks.take_notices())
            if is_finished { return queue.close(outbox) }

            :ok(all_news) = queue.pop_many(inbox, inbox_size) else fail Interrupted {}
            for news in take all_news { coordinator.hear(news) }
          }
        },
        () => {
          intake.read_drafts(io.reader_or_stdin(drafts), group => send(inbox, :arrived(group)))
          send(inbox, :input_ended)
        },
        () => tasks.each_index(settings.connections, _ => {
          while queue.pop(outbox) is :ok(batch) {
            send(inbox, :settled(register.settle(batch, settings.patience)))
          }
        }),
      )
    })
  })
}

fn send<T: Owned>(to: fn(take queue.Request<T>) -> queue.Response<T>, take item: T) {
  if not queue.put(to, item) { fail Interrupted {} }
}

fn Coordinator.hear(edit self, take news: News) {
  match take news {
    :arrived(group) => for item in take group {
      match take item {
        :passed(arrival) => @desks.receive(arrival)
        :failed(line, reason) => @desks.reject(line, reason)
      }
    }
    :input_ended => @has_input_ended = true
    :settled(receipt) => @enter(receipt)
  }
}

fn Coordinator.enter(edit self, receipt: Receipt) {
  claim every record in receipt.records { @desks.has_settled(receipt.office, record) }
  claim @unsaved
    == old @unsaved + receipt.records.map(record => Event.settled(receipt.office, record.outcome))

  @desks.settle(receipt.office, receipt.records)
  @unsaved.append(receipt.records.map(record => Event.settled(receipt.office, record.outcome)))
  @batches_out -= 1
}

spec fn are_noted(batches: [Batch], events: [Event]) -> Bool {
  every batch in batches {
    batch.is_resumed or every document in batch.documents { events.has(:numbered(document)) }
  }
}

// Numbers a batch for each connection that's free. They must be saved before they're sent.
fn Coordinator.number_batches(edit self, settings: Settings) -> List<Batch> {
  claim are_noted(result, @unsaved)

  today = settings.today else today_in_estonia()
  var batches = List<Batch>()
  while @batches_out < settings.connections
      and @desks.next_batch(today, settings.batch_size) is some(batch) {
    if not batch.is_resumed {
      @unsaved.append(batch.documents.map(document => Event.numbered(document)))
    }

    @batches_out += 1
    batches.push(batch)
  }

  batches
}

fn Coordinator.is_finished(self) -> Bool { @has_input_ended and @batches_out == 0 }
