// Reads, calculates and checks one draft. Nothing here depends on other drafts, so many can be
// prepared at once.
import json { Json }
import time
import unicode
import ./money { Amount, Euros }

// The code is part of every number. It has one spelling, so that an office can't get two series.
pub type Office = Text where is_office_code(it), "must be capital letters and digits, such as TLN1"

// Text that's printed in the journal.
pub type Label = Text where is_label(it), "must not be blank or have control characters"

pub type Quantity = Int where it >= 1

pub data Item { description: Label, price: Amount, quantity: Quantity = 1 }

pub data Invoice {
  office: Office,
  id: Label,
  client: Label,
  service_date: time.Date,
  items: List<Item>,
}

// `invoice` is the id of the invoice's draft, since its number may not exist yet.
pub data CreditNote { office: Office, id: Label, invoice: Label, reason: Label, items: List<Item> }

// A credit note for all of an invoice. It has no items, since its amounts are the invoice's.
pub data Reversal { office: Office, id: Label, invoice: Label, reason: Label }

pub type Draft = invoice(Invoice) | credit_note(CreditNote) | reversal(Reversal)

pub Draft is Json { tag = :member("type") }

// What keeps a draft from getting a number now, though it may have one from before the check was
// added. So the saved types can't refuse it, and nor can `prepare`, which doesn't see the books.
pub table Flaw      | message: Str {
  blank_client      | `"client": must not be blank`
  blank_reason      | `"reason": must not be blank`
  blank_id          | `"id": must not be blank`
  blank_description | `"description": must not be blank`
  look_alike_id     | `"id": must not have invisible characters, or a space at either end`
}

// A draft that a book could hold.
pub type Prepared {
  pub readonly draft: Draft,
  pub readonly net: Amount?,  // the sum of its items, or none for a reversal, which has no items
  pub readonly flaw: Flaw?,
}
  claim (@net is none) == (@draft is :reversal(_))
  claim if @net is some(net) { is_fee_for(@draft, net) }
  claim (@flaw is none) == (has_visible_texts(@draft) and is_plain_id(@draft.id()))

pub type Problem = unreadable(Text) | no_amount | too_large

pub fn Problem.message(self) -> Text {
  match self {
    :unreadable(why) => why
    :no_amount => "its items add up to nothing"
    :too_large => "its items add up to more than {money.max_amount}"
  }
}

fn is_office_code(code: Str) -> Bool {
  not code.is_empty() and code.bytes.all(byte => byte is 'A'..='Z' | '0'..='9')
}

fn is_label(text: Str) -> Bool {
  not unicode.trim(text).is_empty() and not text.chars.any(char => char.is_unsafe_to_print())
}

pub fn Draft.office(self) -> Str {
  match self {
    :invoice(invoice) => invoice.office
    :credit_note(note) => note.office
    :reversal(reversal) => reversal.office
  }
}

pub fn Draft.id(self) -> Str {
  match self {
    :invoice(invoice) => invoice.id
    :credit_note(note) => note.id
    :reversal(reversal) => reversal.id
  }
}

pub fn Draft.title(self) -> Text {
  match self {
    :invoice(invoice) => "invoice {invoice.id}"
    :credit_note(_) | :reversal(_) => "credit note {@id()}"
  }
}

pub fn Draft.items(self) -> [Item] {
  match self {
    :invoice(invoice) => invoice.items
    :credit_note(note) => note.items
    :reversal(_) => []
  }
}

// Which invoice a draft credits, by its id, and why.
pub data Credit { invoice: Str, reason: Str }

pub fn Draft.credit(self) -> Credit? {
  match self {
    :invoice(_) => none
    :credit_note(note) => Credit { invoice: note.invoice, reason: note.reason }
    :reversal(reversal) => Credit { invoice: reversal.invoice, reason: reversal.reason }
  }
}

pub fn Draft.is_credit_on(self, invoice_id: Str) -> Bool {
  @credit() is some(note) and note.invoice == invoice_id
}

spec fn exact_sum(items: [Item]) -> Euros { items.sum(item => item.price * item.quantity) }

// A draft's fee is the sum of its items, which has to be more than nothing. A reversal's comes from
// its invoice, which only the book can check.
pub spec fn is_fee_for(draft: Draft, net: Amount) -> Bool {
  net > 0 and (draft is :reversal(_) or net == exact_sum(draft.items()))
}

spec fn is_seen(char: Char) -> Bool { not (char.is_space() or unicode.is_default_ignorable(char)) }

spec fn shows_something(text: Str) -> Bool {
  any char in text.chars.remaining() { is_seen(char) }
}

spec fn has_visible_texts(draft: Draft) -> Bool {
  shows_something(draft.id())
    and draft.items().all(item => shows_something(item.description))
    and match draft {
      :invoice(invoice) => shows_something(invoice.client)
      :credit_note(note) => shows_something(note.reason)
      :reversal(reversal) => shows_something(reversal.reason)
    }
}

// All that can't be seen in it is plain spaces, with other characters on both sides.
pub spec fn is_plain_id(id: Str) -> Bool {
  chars = id.chars.remaining()
  every at, char in chars { is_seen(char) or (char == ' ' and 0 < at < chars.size - 1) }
}

// Checks a fee that was saved with its draft.
pub fn Draft.allows_fee(self, net: Amount) -> Bool {
  claim result == is_fee_for(self, net)

  own_fee = @own_fee() catch _ { return false }
  net > 0 and (own_fee is none or own_fee == net)
}

// Returns none for a reversal, whose fee is its invoice's.
fn Draft.own_fee(self) -> Amount? {
  if self is :reversal(_) { return none }

  net = add_up(@items())
  if net == 0 { fail Problem.no_amount }
  net
}

fn add_up(items: [Item]) -> Amount {
  claim if succeeds { result == exact_sum(items) }
  claim fails == (exact_sum(items) > money.max_amount)

  var sum: Amount = 0
  for item in items {
    cents = i128(item.price.units) * item.quantity + sum.units
    if cents > money.max_amount.units { fail Problem.too_large }
    sum = Euros.units(Int(cents))
  }

  sum
}

spec fn can_be_held(draft: Draft) -> Bool {
  draft is :reversal(_) or 0 < exact_sum(draft.items()) <= money.max_amount
}

fn calculate(take draft: Draft) -> Prepared {
  claim if succeeds { result.draft == old draft }
  claim succeeds == can_be_held(old draft)

  Prepared { net: draft.own_fee(), flaw: find_flaw(draft), draft }
}

// A credit note's `invoice` is left out, so that an invoice with a flawed id can still be credited.
fn find_flaw(draft: Draft) -> Flaw? {
  if draft is :invoice(invoice) and is_blank(invoice.client) { return :blank_client }
  if draft.credit() is some(note) and is_blank(note.reason) { return :blank_reason }
  if is_blank(draft.id()) { return :blank_id }
  if draft.items().any(item => is_blank(item.description)) { return :blank_description }
  if hides_characters(draft.id()) { return :look_alike_id }
  none
}

fn is_blank(text: Str) -> Bool { text.chars.all(is_invisible) }

fn hides_characters(id: Str) -> Bool {
  claim result == not is_plain_id(id)

  chars = id.char_list()
  chars.first() == ' '
    or chars.last() == ' '
    or chars.any(char => char != ' ' and is_invisible(char))
}

fn is_invisible(char: Char) -> Bool { char.is_space() or unicode.is_default_ignorable(char) }

// Unknown fields are refused, since a misspelled "quantity" would otherwise bill for just one.
pub fn prepare(line: [u8]) -> Prepared {
  claim if succeeds {
    any json.decode_strict<Draft>(text) returned draft { text == line and draft == result.draft }
  }

  // It turns away only what no book can hold, so a draft that has a number can be found to repeat.
  claim if fails {
    every json.decode_strict<Draft>(_) returned draft { not can_be_held(draft) }
  }

  draft = json.decode_strict<Draft>(line) catch e {
    // The decoder sees one line at a time, so its own line number would mislead.
    fail Problem.unreadable("{e}".replace("line 1: ", ""))
  }

  calculate(draft)
}
