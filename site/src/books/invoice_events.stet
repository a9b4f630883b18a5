// What can become of an invoice: a payment, a promise, a dispute or a write-off.
part of books

// The money is hers at once, and is split by today's share, whichever day it came.
pub fn Books.record_payment(edit self, id: Int, payment: Payment, today: BookDay) {
  // It's counted once: what she has gained is just what she's no longer owed.
  claim in_hand(@cash) + owed(@customers) == in_hand(old @cash) + owed(old @customers)
  claim has_invoice(old @customers, id) or (succeeds and identical(self, old self))
  claim if fails { identical(self, old self) }
  claim changes_only_who_owes(old @customers, @customers, id)
  claim every i, was in old @customers {
    every at, invoice in was.invoices {
      if invoice.id == id {
        fails == (payment.amount > invoice.amount or payment.day > today)
          and (fails or @cash == (old @cash).after_receiving(invoice, payment.amount))
          and (fails or has_paid(was, @customers[i], at, payment))
      }
    }
  }

  (payer, at) = @find_invoice(id) else return
  prove every i, was in @customers {
    every other, invoice in was.invoices { invoice.id != id or (i == payer and other == at) }
  }

  left = @customers[payer].invoices[at].amount
  if payment.amount > left { fail Refusal.more_than_left(left) }
  if payment.day > today { fail Refusal.future_payment }
  @cash = @cash.after_receiving(@customers[payer].invoices[at], payment.amount)
  @customers[payer].take_payment(at, payment)
}

// Pays all that's left, today.
pub fn Books.receive_invoice(edit self, id: Int, today: BookDay) {
  claim in_hand(@cash) + owed(@customers) == in_hand(old @cash) + owed(old @customers)
  claim not has_invoice(@customers, id)
  claim has_invoice(old @customers, id) or identical(self, old self)
  claim changes_only_who_owes(old @customers, @customers, id)
  claim every customer in old @customers {
    every invoice in customer.invoices {
      if invoice.id == id {
        @cash == (old @cash).after_receiving(invoice, invoice.amount)
      }
    }
  }

  claim every i, customer in old @customers {
    every invoice in customer.invoices {
      if invoice.id == id {
        @customers[i].history == history_after(customer, invoice, today)
      }
    }
  }

  (payer, at) = @find_invoice(id) else return
  rest = Payment { amount: @customers[payer].invoices[at].amount, day: today }
  @record_payment(id, rest, today) catch _ { never }
}

// Sets, changes or clears a promise. One whose day has since passed may be left as it is.
pub fn Books.set_promise(edit self, id: Int, day: BookDay?, today: BookDay) {
  claim has_invoice(old @customers, id) or (succeeds and identical(self, old self))
  claim if fails { identical(self, old self) }
  claim changes_only_who_owes(old @customers, @customers, id)
  claim every i, was in old @customers {
    every at, invoice in was.invoices {
      if invoice.id == id {
        fails == (day != invoice.promised and (day else today) < today)
          and differs_only_at(was, @customers[i], at)
          and (fails or @customers[i].invoices[at] == Invoice { ..invoice, promised: day })
      }
    }
  }

  (payer, at) = @find_invoice(id) else return
  edit invoice = @customers[payer].invoices[at]
  if day is some(promised) and promised < today and day != invoice.promised {
    fail Refusal.past_promise
  }

  invoice.promised = day
}

pub fn Books.set_dispute(edit self, id: Int, is_disputed: Bool) {
  claim changes_only_who_owes(old @customers, @customers, id)
  claim every i, was in old @customers {
    every at, invoice in was.invoices {
      if invoice.id == id {
        differs_only_at(was, @customers[i], at)
          and @customers[i].invoices[at] == Invoice { ..invoice, is_disputed }
      }
    }
  }

  (payer, at) = @find_invoice(id) else return
  @customers[payer].invoices[at].is_disputed = is_disputed
}

// Gives up on an overdue invoice. Unlike deleting it, this remembers how late it was, unless it was
// in dispute.
pub fn Books.write_off_invoice(edit self, id: Int, today: BookDay) {
  claim changes_only_who_owes(old @customers, @customers, id)
  claim @customers == old @customers or is_overdue_in(old @customers, id, today)

  // Just that invoice goes, and the worst write-off is the one that's kept.
  claim every i, was in old @customers {
    every at, invoice in was.invoices {
      if invoice.id == id and invoice.due < today {
        now = @customers[i]
        now.invoices == was.invoices.without(at)
          and (if invoice.is_disputed {
            now.written_off == was.written_off
          } else {
            now.written_off == max(was.written_off else 0, today - invoice.due)
          })
          and now == Customer { ..was, invoices: now.invoices, written_off: now.written_off }
      }
    }
  }

  (payer, at) = @find_invoice(id) else return
  if not @customers[payer].invoices[at].is_overdue(today) { return }

  edit customer = @customers[payer]
  invoice = customer.invoices.remove(at)
  if invoice.is_disputed { return }
  customer.written_off = max(customer.written_off else 0, today - invoice.due)
}

// What the claims above mean.

// Whether every customer is as they were, apart from the one who owed this invoice.
spec fn changes_only_who_owes(before: [Customer], after: [Customer], id: Int) -> Bool {
  after.size == before.size and every i, was in before {
    after[i] == was or any invoice in was.invoices { invoice.id == id }
  }
}

spec fn is_overdue_in(customers: [Customer], id: Int, today: BookDay) -> Bool {
  any customer in customers {
    any invoice in customer.invoices { invoice.id == id and invoice.due < today }
  }
}

spec fn in_hand(cash: Cash) -> Int { cash.spending + cash.tax_pot }

// Whether a customer differs by just this payment of one of their invoices.
spec fn has_paid(was: Customer, now: Customer, at: Int, payment: Payment) -> Bool {
  invoice = was.invoices[at]
  if payment.amount == invoice.amount {
    return now.invoices == was.invoices.without(at)
      and now.history == history_after(was, invoice, payment.day)
      and now == Customer { ..was, invoices: now.invoices, history: now.history }
  }

  rest = now.invoices[at]
  rest.amount == invoice.amount - payment.amount
    and rest.payments == invoice.payments + [payment]
    and rest == Invoice { ..invoice, amount: rest.amount, payments: rest.payments }
    and differs_only_at(was, now, at)
}

spec fn history_after(was: Customer, cleared: Invoice, day: BookDay) -> [DaysLate] {
  if cleared.is_disputed { was.history } else { was.history + [cleared.days_late(day)] }
}

spec fn differs_only_at(was: Customer, now: Customer, at: Int) -> Bool {
  now == Customer { ..was, invoices: now.invoices }
    and now.invoices.size == was.invoices.size
    and every other, invoice in was.invoices { other == at or now.invoices[other] == invoice }
}
