// The money in hand, and the rule that what's set aside for tax pays only tax.
import ./bills { Bill }
import ./money { Pence }

// The limit is far beyond any real account, and keeps a forecast's sums from overflowing.
pub type Balance = Pence where -1_000_000_000_000_000 <= it <= 1_000_000_000_000_000

// How much of each payment is put by for tax, in percent.
pub const max_share = 50
pub type Share = Int where 0 <= it <= max_share

// `spending` doesn't include the tax pot, and is negative when the account is overdrawn.
pub data Cash { spending: Balance = 0, tax_pot: Balance = 0, tax_share: Share = 0 }
  where tax_pot >= 0

// Tax comes out of the pot for as long as that lasts, and then out of the spending money.
pub fn Cash.after_paying(self, bill: Bill) -> Cash {
  claim result.spending + result.tax_pot == @spending + @tax_pot - bill.amount
  claim if bill.kind != :tax { result.tax_pot == @tax_pot }
  claim if bill.kind == :tax { result.spending == @spending or result.tax_pot == 0 }
  claim result.spending <= @spending and result.tax_share == @tax_share

  from_pot = if bill.kind == :tax { min(bill.amount, @tax_pot) } else { 0 }
  Cash { ..self, spending: @spending - (bill.amount - from_pot), tax_pot: @tax_pot - from_pot }
}
