// Closes an office's months for good, once nothing in them can change.
import time { YearMonth }
import ./agreement
import ./book { Book }
import ./journal { Journal }
import ./register { Patience }

pub type Refusal = not_ended(YearMonth) | pending(number: Text)

pub fn Refusal.message(self) -> Text {
  match self {
    :not_ended(month) => "{month} hasn't ended"
    :pending(number) => "{number} is pending; running `issue` settles it"
  }
}

// Returns once the closing is on disk.
pub fn close(
  edit saved: Journal,
  edit books: Map<Text, Book>,
  office: Str,
  month: YearMonth,
  today: time.Date,
  patience: Patience,
) {
  require books.has(office)

  // It saves just this closing, and only if the month is over and the register agrees.
  claim before Journal.save(_, events) {
    events == [:closed(office, month)]
      and month.last_day() < today
      and any agreement.check_with_register(checked, _) returned _ { identical(checked, old books) }
  }

  // What it saves can be read back: no pending number would count in a month that it closes.
  claim before Journal.save(_, _) { (old books)[office].pending_through(month) is none }
  claim if succeeds { Journal.save returned _ and books[office].is_closed(month) }

  // An old copy of the journal may lack some of the month's documents.
  agreement.check_with_register(books, patience)
  if today.year_month() <= month { fail Refusal.not_ended(month) }
  if books[office].pending_through(month) is some(entry) {
    fail Refusal.pending(entry.document.full_number())
  }

  saved.save([:closed(office, month)])
  books[office].close(month)
}
