// The theorem on writing off a debt.
import ../books { Books }
import ../customers { Customer, Expected }
import ../days { BookDay }
import ../lemmas/counting_on_less {
  counting_on_less_is_no_safer, counts_on_no_more, is_no_more, no_more_is_counted,
}

// Giving up on a debt never makes things look better.
pub proof fn a_write_off_never_reassures(books: Books, id: Int, today: BookDay) {
  spec (before, after) = (books.customers, after_write_off(books, id, today).customers)

  // Both forecasts can be made.
  require books.is_topped_up(today)
  require every customer in before { customer.expected(today) returns _ }
  require every customer in after { customer.expected(today) returns _ }

  spec was = books.forecast(today)
  spec now = after_write_off(books, id, today).forecast(today)

  claim now.cash == was.cash and now.bills == was.bills

  // Whatever is counted on for a day was counted on for that day already.
  claim every one in now.expected {
    any same in was.expected {
      same.invoice == one.invoice and every day: Int {
        if one.is_sure_before(day) { same.is_sure_before(day) }
      }
    }
  }

  claim every bill in now.bills {
    if now.is_safe(bill) { was.is_safe(bill) }
  }

  a_write_off_makes_nobody_prompter(books, id, today)
  prove was.expected == before.flat_map(customer => customer.expected(today))
  nothing_is_counted_sooner(before, after, today)
  prove every day: Int {
    is_no_more(now.expected, was.expected, day, books.cash.tax_share)
  } by {
    no_more_is_counted(before, after, today, day, books.cash.tax_share)
  }

  counting_on_less_is_no_safer(was, now)
}

// What the words above mean.

spec fn after_write_off(books: Books, id: Int, today: BookDay) -> Books {
  var after = books
  after.write_off_invoice(id, today)
  after
}

// Lemmas that only this theorem needs.

proof fn a_write_off_makes_nobody_prompter(books: Books, id: Int, today: BookDay) {
  spec after = after_write_off(books, id, today).customers

  require every customer in books.customers { customer.expected(today) returns _ }
  require every customer in after { customer.expected(today) returns _ }

  claim nobody_prompter(books.customers, after, today)

  prove every i, was in books.customers {
    every at, invoice in was.invoices {
      if invoice.id == id and invoice.due < today { is_no_prompter(was, after[i], today) }
    }
  } by {
    the_debtor_is_no_prompter(was, after[i], at, today)
  }
}

// The write-off stretches their other invoices just as far as the debt did, if it did at all.
proof fn the_debtor_is_no_prompter(was: Customer, now: Customer, at: Int, today: BookDay) {
  require 0 <= at < was.invoices.size and was.invoices[at].due < today
  require now.history == was.history and now.invoices == was.invoices.without(at)
  require if was.invoices[at].is_disputed {
    now.written_off == was.written_off
  } else {
    now.written_off == max(was.written_off else 0, today - was.invoices[at].due)
  }

  claim is_no_prompter(was, now, today)

  prove now.slowest_on_record() == was.slowest_on_record()
  prove now.slowest(today) <= was.slowest(today)
  prove now.slowest(today) >= was.slowest(today)
  prove now.expected(today).map(one => (one.invoice, one.latest))
    == was.expected(today).without(at).map(one => (one.invoice, one.latest))
  prove none_sooner(was.expected(today), now.expected(today))
  prove counts_on_no_more(was, now, today)
}

proof fn nothing_is_counted_sooner(before: [Customer], after: [Customer], today: BookDay) {
  require nobody_prompter(before, after, today)
  claim none_sooner(
    before.flat_map(customer => customer.expected(today)),
    after.flat_map(customer => customer.expected(today)),
  )
}

spec fn nobody_prompter(before: [Customer], after: [Customer], today: BookDay) -> Bool {
  after.size == before.size and every i, was in before { is_no_prompter(was, after[i], today) }
}

spec fn is_no_prompter(was: Customer, now: Customer, today: BookDay) -> Bool {
  none_sooner(was.expected(today), now.expected(today)) and counts_on_no_more(was, now, today)
}

spec fn none_sooner(before: [Expected], after: [Expected]) -> Bool {
  every one in after {
    any same in before { same.invoice == one.invoice and same.latest == one.latest }
  }
}
