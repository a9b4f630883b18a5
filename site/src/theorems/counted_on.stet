// Theorems on which invoices the plan doesn't count on.
import ../books { Books }
import ../customers { Expected }
import ../days { BookDay }

// A prompt deposit doesn't make the rest of a new customer's money look sure.
pub proof fn one_payment_is_no_habit(books: Books, today: BookDay, one: Expected, day: Int) {
  require books.is_topped_up(today) and books.forecast(today).expected.has(one)
  require any customer in books.customers {
    customer.invoices.has(one.invoice) and customer.history.size < 3
  }

  claim if one.is_sure_before(day) { day > one.invoice.due + 30 }

  // Nobody else owes it, so it's by their habits that it's stretched.
  prove every customer in books.customers {
    if customer.invoices.has(one.invoice) { customer.history.size < 3 }
  }

  prove any customer in books.customers { customer.accounts_for(one, today) }
}

// Not even if it's been promised, or isn't due yet.
pub proof fn a_disputed_invoice_is_never_counted_on(books: Books, today: BookDay, day: Int) {
  require books.is_topped_up(today)
  claim every one in books.forecast(today).expected {
    not (one.invoice.is_disputed and one.is_sure_before(day))
  }
}
