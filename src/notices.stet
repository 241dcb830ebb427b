// What the worker tells its user about each draft.
import ./book { Document, Entry }

pub type Notice =
  | issued(Document)
  | cancelled(Document, reason: Text)
  | repeated(line: Int, Entry)
  | rejected(line: Int, reason: Text)

// Returns whether someone has to correct the draft and send it again.
pub fn Notice.needs_attention(self) -> Bool {
  match self {
    :issued(_) => false
    :repeated(_, entry) => entry.outcome is some(:cancelled(_))
    :cancelled(_, _) | :rejected(_, _) => true
  }
}

pub fn Notice.message(self) -> Text {
  match self {
    :issued(document) => "issued {describe(document)}, {document.amounts.total()} EUR"
    :cancelled(document, reason) => "cancelled {describe(document)}: {reason}"
    :repeated(line, entry) => {
      ending = if @needs_attention() { ", which was cancelled" } else { "" }
      "skipped line {line}: it repeats {entry.document.full_number()}{ending}"
    }
    :rejected(line, reason) => "rejected line {line}: {reason}"
  }
}

fn describe(document: Document) -> Text { "{document.full_number()}, {document.draft.title()}" }
