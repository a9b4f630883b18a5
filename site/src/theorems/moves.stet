// Theorems on moving a bill, and on the days that the page offers for it.
import ../bills { Bill }
import ../books { Books }
import ../cash { Cash }
import ../days { BookDay }
import ../forecast { Forecast }
import ../lemmas/moves {
  a_move_leaves_the_rest, fewer_bills_cost_less, less_money_hides_no_harm,
  putting_trouble_off_harms_none,
}
import ../moving { after_move, choices, outlook, without }
import ../reference_sums { missing, none_shorter, others_by, tax_by }

// A moved bill is in the sums from the day that it was moved to, in full, and not before.
pub proof fn a_moved_bill_counts_from_its_new_day(
  books: Books,
  plan: Forecast,
  bill: Bill,
  day: BookDay,
  then: Int,
) {
  spec moved = after_move(plan, bill.id, day)
  spec rest = without(plan, bill.id)
  spec counted = if day <= then { bill.amount } else { 0 }

  require plan.bills == books.bills and plan.bills.has(bill)
  require bill.kind != :wages and day >= plan.today

  claim tax_by(moved, then) == tax_by(rest, then) + if bill.kind == :tax { counted } else { 0 }
  claim others_by(moved, then)
    == others_by(rest, then) + if bill.kind == :tax { 0 } else { counted }

  // It's the only bill with its id, so nothing else moves with it.
  prove plan.bills.all_distinct(one => one.id)
}

pub proof fn less_money_never_turns_a_day_safe(plan: Forecast, less: Cash, id: Int, day: BookDay) {
  require less.spending <= plan.cash.spending and less.tax_pot <= plan.cash.tax_pot
  require less.tax_share == plan.cash.tax_share
  require day >= plan.today and outlook(Forecast { ..plan, cash: less }, id, day) is :safe
  claim outlook(plan, id, day) is :safe

  less_money_hides_no_harm(after_move(plan, id, day), less, id)
  a_move_leaves_the_rest(plan, id, day)
}

// This is about bills from the books, since it's the books that give each an id of its own.
pub proof fn an_offered_move_leaves_no_bill_shorter(
  books: Books,
  plan: Forecast,
  bill: Bill,
  day: BookDay,
) {
  spec found = choices(plan, bill.id)

  require plan.bills == books.bills and plan.bills.has(bill) and bill.can_move()
  require found.first_safe_day() == day or found.least_risky_day(plan.first_trouble()) == day

  claim none_shorter(after_move(plan, bill.id, day), plan)

  if found.first_safe_day() == day {
    prove none_shorter(after_move(plan, bill.id, day), without(plan, bill.id))
    prove every other: Bill {
      missing(without(plan, bill.id), other) <= missing(plan, other)
    } by {
      fewer_bills_cost_less(plan, bill.id, other.day(plan.today))
    }
  } else if plan.first_trouble() is some(trouble) {
    putting_trouble_off_harms_none(plan, bill, day, trouble)
  }
}
