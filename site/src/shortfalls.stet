// What the claims about moving a bill mean by "short", and the facts that their proofs share. The
// sums are written afresh, so that a slip in the forecast's can't hide by being made twice.
import ./bills { Bill }
import ./cash { Cash, pot_part }
import ./customers { Expected }
import ./days { BookDay, days_planned }
import ./forecast { Forecast }
import ./moving { after_move, without }

pub spec fn tax_by(plan: Forecast, day: Int) -> Int {
  plan.bills.sum(b => if b.kind == :tax and b.day(plan.today) <= day { b.amount } else { 0 })
}

pub spec fn others_by(plan: Forecast, day: Int) -> Int {
  plan.bills.sum(b => if b.kind != :tax and b.day(plan.today) <= day { b.amount } else { 0 })
}

// The two parts of an invoice, which are those that marking it paid would make.
pub spec fn for_tax(plan: Forecast, one: Expected) -> Int {
  pot_part(one.invoice, one.invoice.amount, plan.cash.tax_share)
}

pub spec fn to_spend(plan: Forecast, one: Expected) -> Int {
  one.invoice.amount - for_tax(plan, one)
}

spec fn has_come(one: Expected, day: Int) -> Bool { one.latest is some(latest) and latest < day }

pub spec fn arrived_before(plan: Forecast, day: Int) -> Int {
  plan.expected.sum(one => if has_come(one, day) { to_spend(plan, one) } else { 0 })
}

pub spec fn shares_before(plan: Forecast, day: Int) -> Int {
  plan.expected.sum(one => if has_come(one, day) { for_tax(plan, one) } else { 0 })
}

// How far the tax up to a day exceeds all that has gone into the pot.
pub spec fn pot_behind(plan: Forecast, day: Int) -> Int {
  tax_by(plan, day) - plan.cash.tax_pot - shares_before(plan, day)
}

// The tax that the spending money has had to pay. No later share gives that back.
pub spec fn beyond_pot(plan: Forecast, day: Int) -> Int {
  decreases max(day - plan.today + 1, 0)
  claim result >= 0 and every then in plan.today..=day { result >= pot_behind(plan, then) }
  claim result == 0 or any then in plan.today..=day { result == pot_behind(plan, then) }

  if day < plan.today { 0 } else { max(beyond_pot(plan, day - 1), pot_behind(plan, day)) }
}

spec fn spent_by(plan: Forecast, day: Int) -> Int { others_by(plan, day) + beyond_pot(plan, day) }

// How far short a bill's day is, with every customer at their slowest.
pub spec fn missing(plan: Forecast, bill: Bill) -> Int {
  day = bill.day(plan.today)
  if bill.kind == :tax and beyond_pot(plan, day) == 0 { return 0 }
  max(spent_by(plan, day) - plan.cash.spending - arrived_before(plan, day), 0)
}

pub spec fn none_short_by(plan: Forecast, day: Int) -> Bool {
  every bill in plan.bills { bill.day(plan.today) > day or missing(plan, bill) == 0 }
}

// Whether no bill in the planned weeks is shorter than it would be in the other plan.
pub spec fn none_shorter(plan: Forecast, other: Forecast) -> Bool {
  every bill in plan.bills {
    bill.day(plan.today) >= plan.today + days_planned or missing(plan, bill) <= missing(other, bill)
  }
}

pub proof fn a_move_leaves_the_rest(plan: Forecast, id: Int, day: BookDay) {
  claim identical(without(after_move(plan, id, day), id), without(plan, id))
}

pub proof fn a_short_bill_leaves_itself_shorter(plan: Forecast, id: Int) {
  claim every bill in plan.bills {
    if bill.id == id
        and (bill.kind != :tax or plan.cash.tax_share == 0)
        and missing(plan, bill) > 0 {
      missing(plan, bill) > missing(without(plan, id), bill)
    }
  }

  prove every bill in plan.bills {
    beyond_pot(without(plan, id), bill.day(plan.today)) <= beyond_pot(plan, bill.day(plan.today))
  } by {
    fewer_bills_cost_less(plan, id, bill.day(plan.today))
  }

  prove every bill in plan.bills {
    if bill.id == id
        and bill.kind == :tax
        and plan.cash.tax_share == 0
        and missing(plan, bill) > 0 {
      beyond_pot(without(plan, id), bill.day(plan.today)) < beyond_pot(plan, bill.day(plan.today))
    }
  } by {
    with_no_share_the_pot_only_empties(plan, bill.day(plan.today))
  }
}

pub proof fn with_no_share_the_pot_only_empties(plan: Forecast, day: Int) {
  require plan.cash.tax_share == 0
  claim beyond_pot(plan, day) == max(tax_by(plan, day) - plan.cash.tax_pot, 0)
}

// If the pot is never further behind in one plan, no more tax takes spending money there.
pub proof fn a_fuller_pot_costs_less(better: Forecast, worse: Forecast, day: Int) {
  require better.today == worse.today
  require every then in worse.today..=day { pot_behind(better, then) <= pot_behind(worse, then) }
  claim beyond_pot(better, day) <= beyond_pot(worse, day)
}

// A promise is never taken to come before its due date, so a bill that it would cover isn't Short.
pub proof fn promises_do_no_better_than_on_time(plan: Forecast, bill: Bill) {
  spec day = bill.day(plan.today)
  spec prompt = plan.on_time()
  spec kept = plan.with_promises_kept(day)
  claim missing(prompt, bill) <= missing(kept, bill)

  prove every then in plan.today..=day { pot_behind(prompt, then) <= pot_behind(kept, then) }
  prove arrived_before(prompt, day) >= arrived_before(kept, day)
}

pub proof fn fewer_bills_cost_less(plan: Forecast, id: Int, day: Int) {
  claim tax_by(without(plan, id), day) <= tax_by(plan, day)
  claim others_by(without(plan, id), day) <= others_by(plan, day)
  claim beyond_pot(without(plan, id), day) <= beyond_pot(plan, day)
}

// The spending money makes up for whatever is taken from the pot, once that has run out.
proof fn a_smaller_pot_runs_out_by_as_much(plan: Forecast, less: Cash, day: Int) {
  require less.tax_pot <= plan.cash.tax_pot and less.tax_share == plan.cash.tax_share

  spec poorer = Forecast { ..plan, cash: less }
  claim beyond_pot(plan, day)
    == max(beyond_pot(poorer, day) - (plan.cash.tax_pot - less.tax_pot), 0)
  claim arrived_before(poorer, day) == arrived_before(plan, day)
}

pub proof fn less_money_hides_no_harm(plan: Forecast, less: Cash, id: Int) {
  require less.spending <= plan.cash.spending and less.tax_pot <= plan.cash.tax_pot
  require less.tax_share == plan.cash.tax_share

  spec poorer = Forecast { ..plan, cash: less }
  claim every day: Int {
    if none_short_by(poorer, day) { none_short_by(plan, day) }
  }

  claim if none_shorter(poorer, without(poorer, id)) { none_shorter(plan, without(plan, id)) }

  prove every bill in plan.bills {
    if missing(plan, bill) > missing(without(plan, id), bill) {
      missing(poorer, bill) > missing(without(poorer, id), bill)
    }
  } by {
    a_smaller_pot_runs_out_by_as_much(plan, less, bill.day(plan.today))
    a_smaller_pot_runs_out_by_as_much(without(plan, id), less, bill.day(plan.today))
    fewer_bills_cost_less(poorer, id, bill.day(plan.today))
  }

  prove every bill in plan.bills { missing(plan, bill) <= missing(poorer, bill) } by {
    a_smaller_pot_runs_out_by_as_much(plan, less, bill.day(plan.today))
  }
}

// Only a move to a later day can put trouble off, and paying later takes nothing from another bill.
pub proof fn putting_trouble_off_harms_none(
  plan: Forecast,
  bill: Bill,
  day: BookDay,
  trouble: Int,
) {
  spec moved = after_move(plan, bill.id, day)

  require bill.can_move() and every other in plan.bills { other.id != bill.id or other == bill }
  require none_short_by(moved, trouble) and not none_short_by(plan, trouble)

  claim none_shorter(moved, plan)

  if day < bill.day(plan.today) {
    prove every other in plan.bills {
      other.day(plan.today) > trouble or missing(plan, other) == 0
    } by {
      paying_sooner_costs_more_by_then(plan, bill, day, other.day(plan.today))
      covered_bills_overdraw_nothing(moved, other.day(plan.today))
    }
  } else {
    prove every other in moved.bills { missing(moved, other) <= missing(plan, other) } by {
      // No more has been spent by any day than before the move.
      paying_sooner_costs_more_by_then(plan, bill, day, other.day(plan.today))
    }
  }
}

proof fn paying_sooner_costs_more_by_then(plan: Forecast, bill: Bill, day: BookDay, then: Int) {
  spec moved = after_move(plan, bill.id, day)

  require every other in plan.bills { other.id != bill.id or other == bill }

  claim if day < bill.day(plan.today) {
    beyond_pot(moved, then) >= beyond_pot(plan, then)
      and others_by(moved, then) >= others_by(plan, then)
  } else {
    beyond_pot(moved, then) <= beyond_pot(plan, then)
      and others_by(moved, then) <= others_by(plan, then)
  }

  if day < bill.day(plan.today) {
    a_fuller_pot_costs_less(plan, moved, then)
  } else {
    a_fuller_pot_costs_less(moved, plan, then)
  }
}

// The spending money only falls on a day when a bill draws on it, and that bill would be short.
proof fn covered_bills_overdraw_nothing(plan: Forecast, day: Int) {
  decreases max(day - plan.today + 1, 0)
  claim if none_short_by(plan, day) {
    spent_by(plan, day) <= max(plan.cash.spending + arrived_before(plan, day), 0)
  }

  if day >= plan.today {
    covered_bills_overdraw_nothing(plan, day - 1)

    // Money that had arrived by yesterday is still there.
    prove arrived_before(plan, day - 1) <= arrived_before(plan, day)
    prove shares_before(plan, day - 1) <= shares_before(plan, day)
  }
}
