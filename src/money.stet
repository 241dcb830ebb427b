// Amounts of money, and Estonian VAT.
import time

pub type Euros = Decimal(2)

// This bound only keeps the arithmetic on one document within 64 bits.
pub const max_amount: Euros = 1_000_000_000_000_000

pub type Amount = Euros where 0 <= it <= max_amount
pub type Percent = Int where 0 <= it <= 100

// What an invoice charges, or what a credit note gives back.
pub data Amounts { net: Amount, vat: Amount }

pub fn Amounts.total(self) -> Euros { @net + @vat }

// Returns the standard rate for a service on that date.
pub fn vat_percent(date: time.Date) -> Percent {
  month = (date.year, date.month)
  if month >= (2025, 7) { return 24 }
  if month >= (2024, 1) { return 22 }
  if month >= (2009, 7) { return 20 }
  18
}

// VAT is rounded to the nearest cent, and half a cent up. The amounts are in cents.
pub spec fn is_right_vat(net: Int, vat: Int, percent: Int) -> Bool {
  -50 < vat * 100 - net * percent <= 50
}

fn vat_on(net: Amount, percent: Percent) -> Amount {
  claim is_right_vat(net.units, result.units, percent)

  Euros.units(Int((i128(net.units) * percent + 50) / 100))
}

pub fn with_vat(net: Amount, percent: Percent) -> Amounts {
  claim result.net == net
  claim is_right_vat(net.units, result.vat.units, percent)

  Amounts { net, vat: vat_on(net, percent) }
}

// Returns what a credit of `net` gives back, from an invoice that has `left` to credit. Its VAT is
// whatever leaves the right VAT on the remainder. Rounding each credit by itself could give back
// more VAT than was charged.
pub fn credit_from(left: Amounts, net: Amount, percent: Percent) -> Amounts {
  require net <= left.net
  claim result.net == net and result.vat <= left.vat
  claim if net == left.net { result == left }
  claim if is_right_vat(left.net.units, left.vat.units, percent) {
    is_right_vat(left.net.units - net.units, left.vat.units - result.vat.units, percent)
  }

  Amounts { net, vat: left.vat - min(left.vat, vat_on(left.net - net, percent)) }
}

// Returns whether the VAT on `net` has a fraction of a cent.
pub fn needs_rounding(net: Amount, percent: Percent) -> Bool {
  claim result == (net.units * percent % 100 != 0)

  i128(net.units) * percent % 100 != 0
}

// Unless both need rounding, a credit gives back the same VAT whether or not an earlier one stands.
pub proof fn earlier_credit_is_ignored(
  left: Amounts,
  earlier: Amount,
  net: Amount,
  percent: Percent,
) {
  require is_right_vat(left.net.units, left.vat.units, percent) and earlier + net <= left.net
  require not (needs_rounding(earlier, percent) and needs_rounding(net, percent))

  spec given = credit_from(left, earlier, percent)
  claim credit_from(Amounts { net: left.net - given.net, vat: left.vat - given.vat }, net, percent)
    == credit_from(left, net, percent)
}
