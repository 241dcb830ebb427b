// Adds up documents' amounts, and prints the sums.
import ./book { Entry }
import ./money { Amounts }

// In cents. A year's documents can add up to more than any one may hold.
pub data Totals { net: i128 = 0, vat: i128 = 0 }

pub fn Totals.add(edit self, change: Totals) {
  @net += change.net
  @vat += change.vat
}

// In cents: the invoices that have been issued, less the credit notes.
spec fn billed(entries: [Entry], part: fn(Amounts) -> Int) -> Int {
  entries.sum(entry => match (entry.outcome, entry.document.draft) {
    (some(:issued), :invoice(_)) => part(entry.document.amounts)
    (some(:issued), :credit_note(_) | :reversal(_)) => -part(entry.document.amounts)
    else => 0
  })
}

pub spec fn billed_net(entries: [Entry]) -> Int { billed(entries, amounts => amounts.net.units) }
pub spec fn billed_vat(entries: [Entry]) -> Int { billed(entries, amounts => amounts.vat.units) }

// The cell has that many cents, as euros with two decimal places.
pub spec fn shows(cell: Str, cents: Int) -> Bool {
  size = if cents < 0 { -cents } else { cents }
  digits = signed_decimal(size / 100) + ['.'] + zero_padded(size % 100, 2)
  cell.bytes == if cents < 0 { ['-'] + digits } else { digits }
}

// Only what has been issued counts, and a credit note counts against the total.
pub fn change_from(entry: Entry) -> Totals {
  if entry.outcome is not some(:issued) { return Totals {} }
  sign = match entry.document.draft {
    :invoice(_) => 1
    :credit_note(_) | :reversal(_) => -1
  }

  amounts = entry.document.amounts
  Totals { net: sign * amounts.net.units, vat: sign * amounts.vat.units }
}

pub fn euros(cents: i128) -> Text {
  claim shows(result, cents)

  (sign, size) = if cents < 0 { ("-", -cents) } else { ("", cents) }
  "{sign}{size / 100}.{Int(size % 100).zero_pad(2)}"
}
