// Drafts and documents for the tests of every module.
import time
import ./book { Book, Document, Outcome }
import ./drafts { Prepared }

pub table Invisible | text: Str {
  space             | " "
  no_break_space    | "\u{a0}"
  wide_space        | "\u{3000}"
  soft_hyphen       | "\u{ad}"
  zero_width_space  | "\u{200b}"
  joiner            | "\u{200d}"
  word_joiner       | "\u{2060}"
  byte_order_mark   | "\u{feff}"
  hangul_filler     | "\u{3164}"
  selector          | "\u{fe0f}"
}

pub fn date(text: Str) -> time.Date { time.Date.read(text) else panic("not a date") }

pub fn month(text: Str) -> time.YearMonth { time.YearMonth.parse(text) else panic("not a month") }

pub fn invoice_line(
  id: Str,
  price: Str = "100",
  office: Str = "TLN",
  client: Str = "Mari",
  service_date: Str = "2026-12-30",
  description: Str = "Deed",
) -> Text {
  `{"type":"invoice",`
    + "\"service_date\":\"{service_date}\",\"office\":\"{office}\",\"id\":\"{id}\","
    + "\"client\":\"{client}\",{items(description, price)}}\n"
}

// An invoice's line, for the tests that spell out an office's history.
pub fn deed(
  id: Str,
  service_date: Str,
  price: Str,
  client: Str = "Mari Tamm",
  office: Str = "TLN1",
) -> Text {
  invoice_line(id, price, office, client, service_date)
}

pub fn credit_line(
  id: Str,
  invoice_id: Str,
  price: Str,
  office: Str = "TLN",
  reason: Str = "Overcharged",
  description: Str = "Deed",
) -> Text {
  `{"type":"credit_note",`
    + "\"reason\":\"{reason}\",\"office\":\"{office}\",\"id\":\"{id}\","
    + "\"invoice\":\"{invoice_id}\",{items(description, price)}}\n"
}

pub fn reversal_line(
  id: Str,
  invoice_id: Str,
  office: Str = "TLN",
  reason: Str = "Wrong client",
) -> Text {
  `{"type":"reversal",`
    + "\"reason\":\"{reason}\",\"office\":\"{office}\",\"id\":\"{id}\","
    + "\"invoice\":\"{invoice_id}\"}\n"
}

fn items(description: Str, price: Str) -> Text {
  "\"items\":[\{\"description\":\"{description}\",\"price\":{price}}]"
}

pub fn invoice(id: Str, price: Str = "100") -> Prepared { prepared(invoice_line(id, price)) }

pub fn served(id: Str, service_date: Str, price: Str = "100") -> Prepared {
  prepared(invoice_line(id, price, service_date: service_date))
}

pub fn credit(id: Str, invoice_id: Str, price: Str) -> Prepared {
  prepared(credit_line(id, invoice_id, price))
}

pub fn reversal(id: Str, invoice_id: Str) -> Prepared { prepared(reversal_line(id, invoice_id)) }

pub fn prepared(line: Str) -> Prepared {
  drafts.prepare(line) catch problem { panic("a bad sample: {problem.message()}") }
}

// An invoice as it would be numbered on 2027-01-08, but with that number.
pub fn document(id: Str, number: Size, client: Str = "Mari") -> Document {
  first = Book.new("TLN").document_for(prepared(invoice_line(id, client: client)), "2027-01-08")
  Document { ..first, number }
}

// Numbers a good draft, and settles it unless the outcome is none.
pub fn record(edit office_book: Book, draft: Prepared, today: Str, outcome: Outcome? = :issued) {
  office_book.add(office_book.document_for(draft, today))
  if outcome is some(known) { office_book.settle(known) }
}

fn Book.document_for(self, draft: Prepared, today: Str) -> Document {
  :number(numbered) = @decide(draft, date(today)) else panic("it's a good draft")
  numbered
}
