// Theorems on a customer's promise to pay by a given day.
import ../bills { Bill }
import ../books { Books }
import ../calls { Call, asked_by, calls, is_called_for, shares_needed_by }
import ../days { BookDay }
import ../forecast { Forecast }
import ../lemmas/counting_on_less {
  counting_on_less_is_no_safer, counts_on_no_more, is_no_more, no_more_is_counted,
}
import ../lemmas/early_money { enough_early_money_covers_it }
import ../lemmas/promises {
  more_invoices_do_no_worse, promises_only_put_money_off, the_kept_plan_is_as_promised,
  without_a_share_the_day_before_will_do,
}
import ../reference_sums { for_tax, missing }
import ../verdicts { verdict }
import ../what_if_sums { as_promised, missing_if }

// A promise isn't money, whenever it was made and whatever its day.
pub proof fn a_promise_never_reassures(books: Books, id: Int, today: BookDay) {
  spec (promised, plain) = (books.customers, without_promise(books, id, today).customers)

  // Both forecasts can be made.
  require books.is_topped_up(today)
  require every customer in promised { customer.expected(today) returns _ }
  require every customer in plain { customer.expected(today) returns _ }

  spec with_it = books.forecast(today)
  spec without_it = without_promise(books, id, today).forecast(today)

  claim every bill in with_it.bills {
    if with_it.is_safe(bill) { without_it.is_safe(bill) }
  }

  prove every i, customer in promised { counts_on_no_more(plain[i], customer, today) } by {
    promises_only_put_money_off(plain[i], customer, today)
  }

  prove every day: Int {
    is_no_more(with_it.expected, without_it.expected, day, books.cash.tax_share)
  } by {
    no_more_is_counted(plain, promised, today, day, books.cash.tax_share)
  }

  counting_on_less_is_no_safer(without_it, with_it)
}

// Whoever is listed without a promise in time is there for a bill that the promises wouldn't cover.
// That's the call's own bill, or a later one if the call is for a share.
pub proof fn nobody_is_chased_for_what_has_been_promised(plan: Forecast, call: Call) {
  require calls(plan).has(call) and not call.is_promised(plan.today)
  require every bill in plan.planned_bills() { verdict(plan, bill) returns _ }

  claim any bill in plan.planned_bills() {
    not promises_would_cover(plan, bill)
      and if call.purpose == :for_the_pot {
        bill.day(plan.today) > call.bill.day(plan.today)
      } else {
        bill == call.bill
      }
  }

  prove plan.planned_bills().has(call.bill) and is_called_for(call, plan)

  if call.purpose == :for_the_pot {
    prove every later in plan.planned_bills() {
      if shares_needed_by(plan, later) == :everyone { not promises_would_cover(plan, later) }
    } by {
      if shares_needed_by(plan, later) == :everyone {
        it_says_promised_just_when_that_would_do(plan, later)
      }
    }
  } else {
    prove asked_by(plan, call.bill).has(call.expected)
    it_says_promised_just_when_that_would_do(plan, call.bill)
  }
}

// A bill that isn't covered is found to have been promised its money just when that would cover it.
pub proof fn it_says_promised_just_when_that_would_do(plan: Forecast, bill: Bill) {
  require verdict(plan, bill) returns _ and missing(plan, bill) > 0
  claim is_called_promised(plan, bill) == promises_would_cover(plan, bill)

  spec day = bill.day(plan.today)
  the_kept_plan_is_as_promised(plan, bill)
  if verdict(plan, bill) is :clash(_, :invoices(pick)) and is_called_promised(plan, bill) {
    enough_early_money_covers_it(
      plan,
      bill,
      pick.needed,
      one => as_promised(one, bill.day(plan.today), plan.today),
    )
  }

  if every one in plan.expected {
    not one.is_promised_for(day, plan.today) or for_tax(plan, one) == 0
  } {
    without_a_share_the_day_before_will_do(plan, bill)
  }

  if promises_would_cover(plan, bill) and verdict(plan, bill) is not :clash(_, :shares(:promised)) {
    more_invoices_do_no_worse(plan, bill)
  }
}

// What the words above mean.

spec fn without_promise(books: Books, id: Int, today: BookDay) -> Books {
  var after = books
  after.set_promise(id, none, today) catch _ {}
  after
}

spec fn promises_would_cover(plan: Forecast, bill: Bill) -> Bool {
  missing_if(plan, bill, one => as_promised(one, bill.day(plan.today), plan.today)) == 0
}

// Whether the headline would say that its money has been promised.
spec fn is_called_promised(plan: Forecast, bill: Bill) -> Bool {
  match verdict(plan, bill) {
    :clash(_, :invoices(pick)) => every one in pick.needed {
      one.is_promised_for(bill.day(plan.today), plan.today)
    }
    :clash(_, :shares(:promised)) => true
    :safe | :waiting | :clash(_, :shares(:everyone)) | :short(_) => false
  }
}
