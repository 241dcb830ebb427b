// Amounts of money, and Estonian VAT.
import time

pub type Euros = Decimal(2)

// This bound only keeps the arithmetic on one document within 64 bits.
pub const max_amount: Euros = 1_000_000_000_000_000

pub type Amount = Euros where 0 <= it <= max_amount
pub type Percent = Int where 0 <= it <= 100

// What an invoice charges, or what a credit note gives back.
pub data Amounts { net: Amount, vat: Amount }

pub fn Amounts.total(self) -> Euros { @net + @vat }

// Returns the standard rate for a service on that date.
pub fn vat_percent(date: time.Date) -> Percent {
  month = (date.year, date.month)
  if month >= (2025, 7) { return 24 }
  if month >= (2024, 1) { return 22 }
  if month >= (2009, 7) { return 20 }
  18
}

// Rounds to the nearest cent, and half a cent up.
fn vat_on(net: Amount, percent: Percent) -> Amount {
  claim -50 < result.units * 100 - net.units * percent <= 50

  Euros.units(Int((i128(net.units) * percent + 50) / 100))
}

pub fn with_vat(net: Amount, percent: Percent) -> Amounts {
  claim result.net == net
  claim -50 < result.vat.units * 100 - net.units * percent <= 50

  Amounts { net, vat: vat_on(net, percent) }
}

// Returns what a credit of `net` gives back, from an invoice that has `left` to credit. Its VAT is
// whatever leaves the right VAT on the remainder. Rounding each credit by itself could give back
// more VAT than was charged.
pub fn credit_from(left: Amounts, net: Amount, percent: Percent) -> Amounts {
  require net <= left.net
  claim result.net == net and result.vat <= left.vat
  claim if net == left.net { result == left }

  Amounts { net, vat: left.vat - min(left.vat, vat_on(left.net - net, percent)) }
}

// Returns whether the VAT on `net` has a fraction of a cent.
pub fn needs_rounding(net: Amount, percent: Percent) -> Bool {
  claim result == (net.units * percent % 100 != 0)

  i128(net.units) * percent % 100 != 0
}
