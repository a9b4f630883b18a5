// Theorems on the share of each payment that is put by for tax.
import ../bills { Bill }
import ../books { Books }
import ../calls { asks_for_share }
import ../cash { Cash, Share }
import ../customers { Expected, Invoice }
import ../forecast { Forecast }
import ../lemmas/sums { with_no_share_the_pot_only_empties }
import ../money { Amount }
import ../picking { need_of, would_meet }
import ../reference_sums { arrived_before, missing, others_by, tax_by }
import ../verdicts { verdict }

pub proof fn a_new_share_moves_no_money(books: Books, share: Share) {
  spec after = with_share(books, share)
  claim after.cash.spending == books.cash.spending and after.cash.tax_pot == books.cash.tax_pot
  claim after.customers == books.customers and after.bills == books.bills
}

pub proof fn with_no_share_a_payment_is_all_hers(cash: Cash, invoice: Invoice, amount: Amount) {
  require cash.tax_share == 0
  claim if cash.after_receiving(invoice, amount) returns after {
    after.spending == cash.spending + amount and after.tax_pot == cash.tax_pot
  }
}

// These are the sums that the page did before there was a share.
pub proof fn with_no_share_invoices_count_in_full(plan: Forecast, bill: Bill, paid: [Expected]) {
  require plan.cash.tax_share == 0
  require verdict(plan, bill) returns _

  spec day = bill.day(plan.today)
  spec sure = plan.expected.sum(one => if one.is_sure_before(day) { one.invoice.amount } else { 0 })
  spec in_doubt = worth(plan.expected.filter(one => one.is_in_doubt_for(day)))
  spec tax = max(tax_by(plan, day) - plan.cash.tax_pot, 0)
  spec gap = others_by(plan, day) + tax - plan.cash.spending - sure

  claim plan.spare(day) == -gap
  claim missing(plan, bill) == if bill.kind == :tax and tax == 0 { 0 } else { max(gap, 0) }
  claim if missing(plan, bill) > 0 {
    would_meet(need_of(plan, bill), paid) == (worth(paid) >= gap)
  }

  claim match verdict(plan, bill) {
    :safe | :waiting => missing(plan, bill) == 0
    :clash(missed, :invoices(pick)) => missed == gap and worth(pick.needed) >= gap
    :short(lacking) => lacking == gap - in_doubt
    :clash(_, :shares(_)) => false
  }

  claim every one in plan.expected { not asks_for_share(plan, bill, one) }

  with_no_share_the_pot_only_empties(plan, day)
  if not plan.is_covered(bill) and verdict(plan, bill) is not :clash(_, :invoices(_)) {
    with_no_share_the_pot_only_empties(plan.on_time(), day)
    prove arrived_before(plan.on_time(), day) == sure + in_doubt
  }
}

// What the words above mean.

spec fn with_share(books: Books, tax_share: Share) -> Books {
  var after = books
  after.set_cash(Cash { ..books.cash, tax_share })
  after
}

spec fn worth(expected: [Expected]) -> Int { expected.sum(one => one.invoice.amount) }
