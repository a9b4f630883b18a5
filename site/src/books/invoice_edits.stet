// Adding, editing and deleting an invoice.
part of books

// Stands in for a new invoice's id, until `enter_invoice` gives it one.
const unnumbered = 0

pub fn Books.add_invoice(edit self, customer_name: Str, entry: Entry) {
  spec named = (old self).customer_named(customer_name)

  // It's owed once, by the customer whom the name finds, or else by a new one.
  claim owed(@customers) == owed(old @customers) + entry.amount
  claim any customer in @customers {
    is_named(customer, customer_name, named)
      and customer.invoices.last() is some(added)
      and added == Invoice { id: added.id, job: entry.name, amount: entry.amount, due: entry.due }
  }

  draft = Invoice { id: unnumbered, job: entry.name, amount: entry.amount, due: entry.due }
  @enter_invoice(customer_name, draft)
}

// The invoice is entered afresh, since it may now be another customer's. Returns its new id.
pub fn Books.revise_invoice(edit self, id: Int, customer_name: Str, entry: Entry) -> ignorable Int {
  // The old one isn't counted beside the new, and one that has been paid doesn't come back.
  claim has_invoice(old @customers, id) or identical(self, old self)
  claim if fails {
    has_invoice(old @customers, id) and identical(self, old self)
  }

  claim every customer in old @customers {
    every invoice in customer.invoices {
      if invoice.id == id {
        fails == (entry.amount <= invoice.paid())
          and (fails or owed(@customers) == owed(old @customers) - invoice.whole() + entry.amount)
      }
    }
  }

  // It has the new due date, is stretched by the habits of the customer who's now named, and keeps
  // all that has been recorded of it.
  claim every customer in old @customers {
    every invoice in customer.invoices {
      if succeeds and invoice.id == id {
        is_owed_by(@customers, customer_name, revised(invoice, entry))
      }
    }
  }

  // It stays with its customer unless their name is changed, even if another has the same.
  claim every was in old @customers {
    every invoice in was.invoices {
      if succeeds and invoice.id == id and is_same_spelling(was.name, customer_name) {
        any now in @customers { now.id == was.id and now.invoices.last()?.id == result }
      }
    }
  }

  (payer, at) = @find_invoice(id) else return id
  draft = revised(@customers[payer].invoices[at], entry)
  owed_by = @customers[payer].id
  @remove_invoice(id)
  @enter_invoice(customer_name, draft, owed_by: owed_by)
}

pub fn Books.remove_invoice(edit self, id: Int) {
  claim not has_invoice(@customers, id)
  claim has_invoice(old @customers, id) or identical(self, old self)
  claim every customer in old @customers {
    every invoice in customer.invoices {
      if invoice.id == id { owed(@customers) == owed(old @customers) - invoice.amount }
    }
  }

  (payer, at) = @find_invoice(id) else return
  @customers[payer].invoices.remove(at)
}

// Lookups and helpers.

// Gives an invoice a new id, and returns that. A name that isn't in the books makes a new customer.
fn Books.enter_invoice(
  edit self,
  customer_name: Str,
  draft: Invoice,
  owed_by: Int? = none,
) -> ignorable Int {
  spec named = (old self).customer_named(customer_name, owed_by: owed_by)
  claim owed(@customers) == owed(old @customers) + draft.amount
  claim any customer in @customers {
    is_named(customer, customer_name, named)
      and customer.invoices.last() == Invoice { ..draft, id: result }
  }

  payer = @customer_named(customer_name, owed_by: owed_by)?.id
    else (@add_customer(customer_name, "", []) catch _ { panic("nobody has that name") })
  at = @customers.find_where(customer => customer.id == payer) else panic("they're in the books")
  prove is_same_name(@customers[at].name, customer_name)
  id = @new_id()
  invoice = Invoice { ..draft, id }
  spec before = @customers
  spec entered = invoice
  @customers[at].invoices.push(invoice)
  proof ids.a_new_invoice_keeps_them_numbered(before, @customers, at, entered, @next_id)
  prove is_same_name(@customers[at].name, customer_name)
    and @customers[at].invoices.last() == entered
  id
}

fn revised(invoice: Invoice, entry: Entry) -> Invoice {
  claim if succeeds {
    result == Invoice { ..invoice, job: entry.name, amount: result.amount, due: entry.due }
      and result.amount + invoice.payments.sum(payment => payment.amount) == entry.amount
  }

  paid = invoice.paid()
  if entry.amount <= paid { fail Refusal.not_above_paid(paid) }
  Invoice { ..invoice, job: entry.name, amount: entry.amount - paid, due: entry.due }
}

// Returns the customer who owes this invoice.
pub fn Books.customer_owing(self, id: Int) -> Customer? {
  (payer, _) = try @find_invoice(id)
  @customers[payer]
}

// Returns the positions of an invoice's customer, and of the invoice among theirs.
fn Books.find_invoice(self, id: Int) -> (Size, Size)? {
  for payer, customer in @customers {
    if customer.invoices.find_where(invoice => invoice.id == id) is some(at) { return (payer, at) }
  }

  none
}

// What the claims above mean.

spec fn owed(customers: [Customer]) -> Int {
  customers.sum(customer => customer.invoices.sum(invoice => invoice.amount))
}

spec fn has_invoice(customers: [Customer], id: Int) -> Bool {
  any customer in customers {
    any invoice in customer.invoices { invoice.id == id }
  }
}

// Whether this is the customer whom a name has found, or a new one of that name if it found nobody.
spec fn is_named(customer: Customer, name: Str, found: Customer?) -> Bool {
  is_same_name(customer.name, name)
    and if found is some(one) { customer.id == one.id } else { customer.name == name }
}

// Whether this is the last invoice of a customer with this name, whatever id it has been given.
spec fn is_owed_by(customers: [Customer], name: Str, invoice: Invoice) -> Bool {
  any customer in customers {
    is_same_name(customer.name, name)
      and customer.invoices.last() is some(added)
      and added == Invoice { ..invoice, id: added.id }
  }
}
