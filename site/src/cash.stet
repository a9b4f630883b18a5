// The money in hand, what's set aside from it for tax, and the rule that that pays only tax.
import ./bills { Bill }
import ./customers { Invoice }
import ./money { Amount, Pence }

// The limit is far beyond any real account, and keeps a forecast's sums from overflowing.
pub type Balance = Pence where -1_000_000_000_000_000 <= it <= 1_000_000_000_000_000

// How much of each payment is put by for tax, in percent.
pub const max_share = 50
pub type Share = Int where 0 <= it <= max_share

// `spending` doesn't include the tax pot, and is negative when the account is overdrawn.
pub data Cash { spending: Balance = 0, tax_pot: Balance = 0, tax_share: Share = 0 }
  where tax_pot >= 0

// Tax comes out of the pot for as long as that lasts, and then out of the spending money.
pub fn Cash.after_paying(self, bill: Bill) -> Cash {
  claim result.spending + result.tax_pot == @spending + @tax_pot - bill.amount
  claim if bill.kind != :tax { result.tax_pot == @tax_pot }
  claim if bill.kind == :tax { result.spending == @spending or result.tax_pot == 0 }
  claim result.spending <= @spending and result.tax_share == @tax_share

  from_pot = if bill.kind == :tax { min(bill.amount, @tax_pot) } else { 0 }
  Cash { ..self, spending: @spending - (bill.amount - from_pot), tax_pot: @tax_pot - from_pot }
}

// To the nearest penny.
pub fn share_of(pence: Pence, share: Share) -> Pence { (pence * share + 50) / 100 }

// The pot's part of an invoice's next payment. It's the running total that's rounded, so that the
// parts of an invoice put by just what the whole would.
pub fn pot_part(invoice: Invoice, amount: Amount, share: Share) -> Pence {
  claim (result * 100 - amount * share).abs() < 100
  claim 0 <= result <= amount
  claim if share == 0 { result == 0 }

  paid = invoice.paid()
  share_of(paid + amount, share) - share_of(paid, share)
}

pub fn Cash.after_receiving(self, invoice: Invoice, amount: Amount) -> Cash {
  claim result.spending + result.tax_pot == @spending + @tax_pot + amount
  claim ((result.tax_pot - @tax_pot) * 100 - amount * @tax_share).abs() < 100
  claim result.spending >= @spending and result.tax_pot >= @tax_pot
  claim result.tax_share == @tax_share

  // The plan goes by the same split.
  claim result.tax_pot == @tax_pot + pot_part(invoice, amount, @tax_share)

  to_pot = pot_part(invoice, amount, @tax_share)
  Cash { ..self, spending: @spending + amount - to_pot, tax_pot: @tax_pot + to_pot }
}
