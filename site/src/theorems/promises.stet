// Theorems on a customer's promise to pay by a given day.
import ../books { Books }
import ../days { BookDay }
import ../lemmas/counting_on_less {
  counting_on_less_is_no_safer, counts_on_no_more, is_no_more, no_more_is_counted,
}
import ../lemmas/promises { promises_only_put_money_off }

// A promise isn't money, whenever it was made and whatever its day.
pub proof fn a_promise_never_reassures(books: Books, id: Int, today: BookDay) {
  spec (promised, plain) = (books.customers, without_promise(books, id, today).customers)

  // Both forecasts can be made.
  require books.is_topped_up(today)
  require every customer in promised { customer.expected(today) returns _ }
  require every customer in plain { customer.expected(today) returns _ }

  spec with_it = books.forecast(today)
  spec without_it = without_promise(books, id, today).forecast(today)

  claim every bill in with_it.bills {
    if with_it.is_safe(bill) { without_it.is_safe(bill) }
  }

  prove every i, customer in promised { counts_on_no_more(plain[i], customer, today) } by {
    promises_only_put_money_off(plain[i], customer, today)
  }

  prove every day: Int {
    is_no_more(with_it.expected, without_it.expected, day, books.cash.tax_share)
  } by {
    no_more_is_counted(plain, promised, today, day, books.cash.tax_share)
  }

  counting_on_less_is_no_safer(without_it, with_it)
}

// What the words above mean.

spec fn without_promise(books: Books, id: Int, today: BookDay) -> Books {
  var after = books
  after.set_promise(id, none, today) catch _ {}
  after
}
