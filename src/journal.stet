// Saves what happens to numbers, and rebuilds the offices' books from it.
import bytes { Bytes }
import error
import io
import tasks
import time { YearMonth }
import server/wal
import ./book { Book, Document, Outcome }

const log_name = "journal"

// The log keeps these two files, which a new worker creates in this order.
const file_names: List<Text> = ["{log_name}.0", "{log_name}.1"]

// A batch is saved as `numbered` before the register hears of it. So after a crash, the journal
// knows every number that the register might hold. The order of events says which invoices are
// late.
pub type Event =
  | numbered(Document)
  | settled(office: Text, Outcome)
  | closed(office: Text, YearMonth)

// Events that are saved together, or not at all.
data Page { events: List<Event> }

Page is Bytes { is_saved = true }

// The log is never checkpointed, since the history is the data.
pub unique type Journal { log: wal.BlockingLog }

// Creates the journal if there's none, and keeps other workers out of it until the program ends.
pub fn open(folder: Path) -> (Journal, Map<Text, Book>) {
  claim if succeeds { book.are_filed_by_office(result.1) }

  var books = Map<Text, Book>()
  log = wal.open_blocking(folder, log_name, page => replay(edit books, page))
  (Journal { log }, books)
}

// Reads the books as they stand, even while a worker is running.
pub fn load(folder: Path) -> Map<Text, Book> {
  claim if succeeds { book.are_filed_by_office(result) }

  // It never gives way to a worker, and takes no lock that could hold one up.
  claim never fails error.Error { cause: :busy, .. }
  claim never uses files except [files.read]

  loop {
    return read_books(folder) catch error.Error { cause: :busy, .. } {
      // A worker that's starting has trimmed or copied what was being read.
      _ = tasks.sleep(1ms)
      continue
    }
  }
}

fn read_books(folder: Path) -> Map<Text, Book> {
  var books = Map<Text, Book>()
  wal.read(folder, log_name, page => replay(edit books, page))
  books
}

// Returns the names of those of its two files that aren't there. It looks for them in the opposite
// order to that in which a new worker creates them, so that the answer was true at some moment.
pub fn missing_files(folder: Path) -> List<Text> {
  file_names.reversed().filter(name => io.stat("{folder}/{name}") is none)
}

// Returns once all that has been read is on disk. A writer that's killed before its sync leaves
// events that can be read, and that a power cut would still undo.
pub fn sync(folder: Path) {
  for name in file_names { io.sync("{folder}/{name}") }
}

// Returns once the events are on disk.
pub fn Journal.save(edit self, take events: List<Event>) {
  if not events.is_empty() { @log.append(bytes.encode(Page { events })) }
}

// Returns false if the page can't be read, or would break a book's rules.
fn replay(edit books: Map<Text, Book>, saved: [u8]) -> Bool {
  claim if book.are_filed_by_office(old books) { book.are_filed_by_office(books) }

  page = bytes.try_decode<Page>(saved) else return false
  for event in page.events {
    match event {
      :numbered(document) => {
        office = document.draft.office()
        edit office_book = books.get_or_insert_by(office, () => Book.new(office))
        if not office_book.can_add(document) { return false }
        office_book.add(document)
      }
      :settled(office, outcome) => {
        edit office_book = books.get(office) else return false
        if office_book.pending().is_empty() { return false }
        office_book.settle(outcome)
      }
      :closed(office, month) => {
        edit office_book = books.get(office) else return false
        if office_book.pending_through(month) is not none { return false }
        office_book.close(month)
      }
    }
  }

  true
}
