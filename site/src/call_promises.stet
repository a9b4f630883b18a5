// What the list of calls promises the owner.
import ./bills { Bill }
import ./clashes {
  Call, asked_by, asks_for_share, calls, is_called_for, need_of, needs_prompt_shares,
  promised_towards, rests_on_promised_shares, verdict, would_meet,
}
import ./customers { Expected }
import ./days { Day }
import ./forecast { Forecast }
import ./lemmas/pot { a_fuller_pot_costs_less, with_no_share_the_pot_only_empties }
import ./reference_sums {
  arrived_before, beyond_pot, for_tax, missing, others_by, pot_behind, shares_before, tax_by,
  to_spend,
}

spec fn paid_before(
  expected: [Expected],
  day: Int,
  arrival: fn(Expected) -> Int,
  part: fn(Expected) -> Int,
) -> Int {
  expected.sum(one => if arrival(one) < day { part(one) } else { 0 })
}

spec fn pot_behind_if(plan: Forecast, day: Int, arrival: fn(Expected) -> Int) -> Int {
  tax_by(plan, day)
    - plan.cash.tax_pot
    - paid_before(plan.expected, day, arrival, one => for_tax(plan, one))
}

spec fn beyond_pot_if(plan: Forecast, day: Int, arrival: fn(Expected) -> Int) -> Int {
  decreases max(day - plan.today + 1, 0)
  claim result >= 0

  if day < plan.today { return 0 }
  max(beyond_pot_if(plan, day - 1, arrival), pot_behind_if(plan, day, arrival))
}

// How far short a bill's day is, if each invoice is paid on the day given.
spec fn missing_if(plan: Forecast, bill: Bill, arrival: fn(Expected) -> Int) -> Int {
  day = bill.day(plan.today)
  tax = beyond_pot_if(plan, day, arrival)
  if bill.kind == :tax and tax == 0 { return 0 }
  paid = paid_before(plan.expected, day, arrival, one => to_spend(plan, one))
  max(others_by(plan, day) + tax - plan.cash.spending - paid, 0)
}

// Let everyone who's listed pay by the day asked, and the rest be at their slowest. Then no bill in
// the nine weeks is shorter than if every customer had paid on time.
// `paid_on` takes an invoice's id.
pub proof fn answered_calls_do_as_well_as_prompt_payers(
  plan: Forecast,
  bill: Bill,
  paid_on: fn(Int) -> Int,
) {
  require plan.planned_bills() returns _ and verdict(plan, bill) returns _
  require plan.bills.has(bill) and bill.day(plan.today) < plan.today + 9 * 7
  require every call in calls(plan) {
    paid_on(call.expected.invoice.id) < call.bill.day(plan.today)
  }

  require every one in plan.expected {
    if one.latest is some(latest) { paid_on(one.invoice.id) <= latest }
  }

  claim missing_if(plan, bill, one => paid_on(one.invoice.id))
    <= missing_if(plan, bill, one => one.invoice.due)

  prove plan.planned_bills().has(bill)

  prove every tax in plan.bills {
    if tax.day(plan.today) < bill.day(plan.today) {
      serves(plan, tax, bill, one => paid_on(one.invoice.id))
    }
  } by {
    if tax.day(plan.today) < bill.day(plan.today) {
      tax_asks_on_behalf_of(plan, tax, bill, paid_on)
    }
  }

  a_bill_asks_for_all_that_it_needs(plan, bill, one => paid_on(one.invoice.id))
}

// Whether an earlier tax bill gets the shares that a later bill needs it to have.
spec fn serves(plan: Forecast, tax: Bill, later: Bill, arrival: fn(Expected) -> Int) -> Bool {
  (if needs_prompt_shares(plan, later) {
    gets_its_shares(plan, tax, arrival, one => one.invoice.due)
  })
    and if rests_on_promised_shares(plan, later) {
      gets_its_shares(
        plan,
        tax,
        arrival,
        one => as_promised(one, later.day(plan.today), plan.today),
      )
    }
}

proof fn tax_asks_on_behalf_of(plan: Forecast, tax: Bill, later: Bill, paid_on: fn(Int) -> Int) {
  spec day = tax.day(plan.today)

  require plan.planned_bills().has(tax)
    and plan.planned_bills().has(later)
    and day < later.day(plan.today)
  require is_never_later(plan, one => paid_on(one.invoice.id))
  require every call in calls(plan) {
    paid_on(call.expected.invoice.id) < call.bill.day(plan.today)
  }

  claim serves(plan, tax, later, one => paid_on(one.invoice.id))

  prove every one in plan.expected {
    if asks_for_share(plan, tax, one) { paid_on(one.invoice.id) < day }
  }

  if needs_prompt_shares(plan, later) {
    prove gets_its_shares(plan, tax, one => paid_on(one.invoice.id), one => one.invoice.due)
  }

  if rests_on_promised_shares(plan, later) {
    prove every one in plan.expected {
      if tax.kind == :tax
          and beyond_pot(plan, day) > 0
          and one.is_in_doubt_for(day)
          and one.is_promised_for(day, plan.today)
          and for_tax(plan, one) > 0 {
        paid_on(one.invoice.id) < day
      }
    }

    prove every one in plan.expected {
      if as_promised(one, later.day(plan.today), plan.today) < day {
        one.is_sure_before(day)
          or (one.is_in_doubt_for(day) and one.is_promised_for(day, plan.today))
      }
    }

    prove gets_its_shares(
      plan,
      tax,
      one => paid_on(one.invoice.id),
      one => as_promised(one, later.day(plan.today), plan.today),
    )
  }
}

// Whether every share that's hoped for before a tax bill comes before it, if the pot might not pay
// it.
spec fn gets_its_shares(
  plan: Forecast,
  tax: Bill,
  arrival: fn(Expected) -> Int,
  hoped: fn(Expected) -> Int,
) -> Bool {
  day = tax.day(plan.today)
  tax.kind != :tax or beyond_pot(plan, day) == 0 or every one in plan.expected {
    if hoped(one) < day and for_tax(plan, one) > 0 { arrival(one) < day }
  }
}

spec fn is_never_later(plan: Forecast, arrival: fn(Expected) -> Int) -> Bool {
  every one in plan.expected {
    if one.latest is some(latest) { arrival(one) <= latest }
  }
}

proof fn a_bill_asks_for_all_that_it_needs(
  plan: Forecast,
  bill: Bill,
  arrival: fn(Expected) -> Int,
) {
  spec day = bill.day(plan.today)

  require verdict(plan, bill) returns _ and is_never_later(plan, arrival)
  require every one in asked_by(plan, bill) { arrival(one) < day }
  require every tax in plan.bills {
    tax.day(plan.today) >= day or serves(plan, tax, bill, arrival)
  }

  claim missing_if(plan, bill, arrival) <= missing_if(plan, bill, one => one.invoice.due)

  match verdict(plan, bill) {
    :clash(clash) => enough_early_money_covers_it(plan, bill, clash.needed, arrival)
    :promised_shares(_) => {
      the_kept_plan_is_as_promised(plan, bill)
      prove every one in plan.expected {
        if as_promised(one, day, plan.today) < day { arrival(one) < day }
      }

      prove paid_before(plan.expected, day, arrival, one => to_spend(plan, one)) >= paid_before(
        plan.expected,
        day,
        one => as_promised(one, bill.day(plan.today), plan.today),
        one => to_spend(plan, one),
      )
      prompt_shares_pay_as_much_tax(
        plan,
        day,
        arrival,
        one => as_promised(one, bill.day(plan.today), plan.today),
      )
    }
    :short(_) | :late_shares(_) => {
      prove every one in plan.expected {
        if one.invoice.due < day { arrival(one) < day }
      }

      prove paid_before(plan.expected, day, arrival, one => to_spend(plan, one))
        >= paid_before(plan.expected, day, one => one.invoice.due, one => to_spend(plan, one))
      if needs_prompt_shares(plan, bill) {
        prompt_shares_pay_as_much_tax(plan, day, arrival, one => one.invoice.due)
      } else {
        the_slowest_cost_the_most(plan, day, arrival)
        prompt_payers_do_no_better_than_on_time(plan, day)
        if plan.cash.tax_share == 0 {
          with_no_share_the_pot_only_empties(plan, day)
          with_no_share_the_pot_only_empties(plan.on_time(), day)
        }

        prove beyond_pot(plan, day) <= beyond_pot(plan.on_time(), day)
      }
    }
    :safe | :waiting => the_slowest_cost_the_most(plan, day, arrival)
  }
}

proof fn the_slowest_cost_the_most(plan: Forecast, day: Int, arrival: fn(Expected) -> Int) {
  require is_never_later(plan, arrival)
  decreases max(day - plan.today + 1, 0)
  claim paid_before(plan.expected, day, arrival, one => to_spend(plan, one))
    >= arrived_before(plan, day)
  claim beyond_pot_if(plan, day, arrival) <= beyond_pot(plan, day)

  if day >= plan.today {
    the_slowest_cost_the_most(plan, day - 1, arrival)
    prove pot_behind_if(plan, day, arrival) <= pot_behind(plan, day)
  }
}

proof fn prompt_payers_do_no_better_than_on_time(plan: Forecast, day: Int) {
  require plan.on_time() returns _
  decreases max(day - plan.today + 1, 0)
  claim beyond_pot(plan.on_time(), day) <= beyond_pot_if(plan, day, one => one.invoice.due)

  if day >= plan.today { prompt_payers_do_no_better_than_on_time(plan, day - 1) }
}

// The pot only falls further behind on a day with tax, and each of those has asked for its shares.
proof fn prompt_shares_pay_as_much_tax(
  plan: Forecast,
  day: Int,
  arrival: fn(Expected) -> Int,
  hoped: fn(Expected) -> Int,
) {
  require is_never_later(plan, arrival)
  require every tax in plan.bills {
    tax.day(plan.today) > day or gets_its_shares(plan, tax, arrival, hoped)
  }

  decreases max(day - plan.today + 1, 0)
  claim beyond_pot_if(plan, day, arrival) <= beyond_pot_if(plan, day, hoped)

  if day >= plan.today {
    prompt_shares_pay_as_much_tax(plan, day - 1, arrival, hoped)

    // While the pot pays all the tax with everyone at their slowest, no share has to be asked for.
    the_slowest_cost_the_most(plan, day, arrival)
    if beyond_pot(plan, day) > 0 {
      if plan.bills.first_where(tax => tax.kind == :tax and tax.day(plan.today) == day)
          is some(tax) {
        prove gets_its_shares(plan, tax, arrival, hoped)
        prove pot_behind_if(plan, day, arrival) <= pot_behind_if(plan, day, hoped)
      } else {
        prove tax_by(plan, day) == tax_by(plan, day - 1)
        prove pot_behind_if(plan, day, arrival) <= pot_behind_if(plan, day - 1, arrival)
      }
    }
  }
}

// What a clash takes to be enough really is.
proof fn enough_early_money_covers_it(
  plan: Forecast,
  bill: Bill,
  early: [Expected],
  arrival: fn(Expected) -> Int,
) {
  spec day = bill.day(plan.today)

  require need_of(plan, bill) returns _ and would_meet(need_of(plan, bill), early)
  require is_never_later(plan, arrival)
  require every one in early {
    arrival(one) < day
      and not one.is_sure_before(day)
      and early.count(other => other == one) <= plan.expected.count(other => other == one)
  }

  claim missing_if(plan, bill, arrival) == 0

  spec shares = early.sum(one => for_tax(plan, one))
  the_slowest_cost_the_most(plan, day - 1, arrival)
  early_money_adds_up(plan.expected, early, day, arrival, one => to_spend(plan, one))
  early_money_adds_up(plan.expected, early, day, arrival, one => for_tax(plan, one))
  prove pot_behind_if(plan, day, arrival) <= pot_behind(plan, day) - shares
  prove early.sum(one => to_spend(plan, one)) == early.sum(one => one.invoice.amount) - shares
  prove arrived_before(plan, day)
    == plan.expected.sum(one => if one.is_sure_before(day) { to_spend(plan, one) } else { 0 })
  prove paid_before(plan.expected, day, arrival, one => to_spend(plan, one))
    >= arrived_before(plan, day) + early.sum(one => one.invoice.amount) - shares
  the_gap_adds_up(plan, bill)
}

proof fn the_gap_adds_up(plan: Forecast, bill: Bill) {
  spec day = bill.day(plan.today)

  require need_of(plan, bill) returns _

  claim need_of(plan, bill).gap
    == others_by(plan, day) + beyond_pot(plan, day) - plan.cash.spending - arrived_before(plan, day)

  prove plan.others_through(day) == others_by(plan, day)
  prove plan.put_by_before(day) == shares_before(plan, day)
  prove plan.sure_before(day) == arrived_before(plan, day) + shares_before(plan, day)
}

// Each invoice that wasn't counted on, and comes in time, adds to those that were.
proof fn early_money_adds_up(
  expected: [Expected],
  early: [Expected],
  day: Int,
  arrival: fn(Expected) -> Int,
  part: fn(Expected) -> Int,
) {
  require every one in early {
    arrival(one) < day
      and not one.is_sure_before(day)
      and early.count(other => other == one) <= expected.count(other => other == one)
  }

  require every one in expected {
    part(one) >= 0 and if one.is_sure_before(day) { arrival(one) < day }
  }

  claim paid_before(expected, day, arrival, part)
    >= expected.sum(one => if one.is_sure_before(day) { part(one) } else { 0 }) + early.sum(part)

  if expected.size > 0 {
    if early.find(expected[0]) is some(at) {
      early_money_adds_up(expected[1..], early.without(at), day, arrival, part)
    } else {
      early_money_adds_up(expected[1..], early, day, arrival, part)
    }
  }
}

// When an invoice comes, if what's promised in time for a bill on this day comes on its promised
// day, or its due date if that's later, and the rest are at their slowest.
spec fn as_promised(one: Expected, day: Int, today: Int) -> Int {
  slowest = one.latest else day
  if one.invoice.promised is some(promised) and today <= promised < day {
    return min(max(promised, one.invoice.due), slowest)
  }

  slowest
}

spec fn promises_would_cover(plan: Forecast, bill: Bill) -> Bool {
  missing_if(plan, bill, one => as_promised(one, bill.day(plan.today), plan.today)) == 0
}

// Whoever is listed without a promise in time is there for a bill that the promises wouldn't cover.
// That's the call's own bill, or a later one if the call is for a share.
pub proof fn nobody_is_chased_for_what_has_been_promised(plan: Forecast, call: Call) {
  require calls(plan).has(call) and not call.is_promised(plan.today)
  require every bill in plan.planned_bills() {
    verdict(plan, bill) returns _
      and needs_prompt_shares(plan, bill) returns _
      and rests_on_promised_shares(plan, bill) returns _
  }

  claim any bill in plan.planned_bills() {
    not promises_would_cover(plan, bill)
      and if call.purpose == :for_the_pot {
        bill.day(plan.today) > call.bill.day(plan.today)
      } else {
        bill == call.bill
      }
  }

  prove plan.planned_bills().has(call.bill) and is_called_for(call, plan)

  if call.purpose == :for_the_pot {
    prove every later in plan.planned_bills() {
      if needs_prompt_shares(plan, later) returns true { not promises_would_cover(plan, later) }
    } by {
      if needs_prompt_shares(plan, later) returns true {
        it_says_promised_just_when_that_would_do(plan, later)
      }
    }
  } else {
    prove asked_by(plan, call.bill).has(call.expected)
    it_says_promised_just_when_that_would_do(plan, call.bill)
  }
}

// Whether the headline would say that its money has been promised.
spec fn is_called_promised(plan: Forecast, bill: Bill) -> Bool {
  match verdict(plan, bill) {
    :clash(clash) => every one in clash.needed {
      one.is_promised_for(bill.day(plan.today), plan.today)
    }
    :promised_shares(_) => true
    :safe | :waiting | :late_shares(_) | :short(_) => false
  }
}

// A bill that isn't covered is found to have been promised its money just when that would cover it.
pub proof fn it_says_promised_just_when_that_would_do(plan: Forecast, bill: Bill) {
  require verdict(plan, bill) returns _ and missing(plan, bill) > 0
  claim is_called_promised(plan, bill) == promises_would_cover(plan, bill)

  spec day = bill.day(plan.today)
  the_kept_plan_is_as_promised(plan, bill)
  if verdict(plan, bill) is :clash(clash) and is_called_promised(plan, bill) {
    enough_early_money_covers_it(
      plan,
      bill,
      clash.needed,
      one => as_promised(one, bill.day(plan.today), plan.today),
    )
  }

  if every one in plan.expected {
    not one.is_promised_for(day, plan.today) or for_tax(plan, one) == 0
  } {
    without_a_share_the_day_before_will_do(plan, bill)
  }

  if promises_would_cover(plan, bill) and not rests_on_promised_shares(plan, bill) {
    prove would_meet(need_of(plan, bill), promised_towards(plan, bill))
    more_invoices_do_no_worse(plan, bill)
  }
}

proof fn the_kept_plan_is_as_promised(plan: Forecast, bill: Bill) {
  spec day = bill.day(plan.today)
  spec kept = plan.with_promises_kept(day)

  require plan.with_promises_kept(day) returns _

  claim missing(kept, bill)
    == missing_if(plan, bill, one => as_promised(one, bill.day(plan.today), plan.today))

  the_kept_pot_is_as_promised(
    plan,
    day,
    day,
    one => as_promised(one, bill.day(plan.today), plan.today),
  )
  prove arrived_before(kept, day) == paid_before(
    plan.expected,
    day,
    one => as_promised(one, bill.day(plan.today), plan.today),
    one => to_spend(plan, one),
  )
}

proof fn the_kept_pot_is_as_promised(
  plan: Forecast,
  day: Day,
  then: Int,
  hoped: fn(Expected) -> Int,
) {
  require then <= day
  require every one in plan.expected { hoped(one) == as_promised(one, day, plan.today) }
  decreases max(then - plan.today + 1, 0)
  claim beyond_pot(plan.with_promises_kept(day), then) == beyond_pot_if(plan, then, hoped)

  if then > plan.today { the_kept_pot_is_as_promised(plan, day, then - 1, hoped) }
  if then >= plan.today {
    prove pot_behind(plan.with_promises_kept(day), then) == pot_behind_if(plan, then, hoped)
  }
}

// It's only a share that does more good by coming sooner.
proof fn without_a_share_the_day_before_will_do(plan: Forecast, bill: Bill) {
  spec day = bill.day(plan.today)
  spec kept = plan.with_promises_kept(day)

  require need_of(plan, bill) returns _ and missing(plan, bill) > 0
  require every one in plan.expected {
    not one.is_promised_for(day, plan.today) or for_tax(plan, one) == 0
  }

  claim if missing(kept, bill) == 0 {
    would_meet(need_of(plan, bill), promised_towards(plan, bill))
  }

  a_fuller_pot_costs_less(plan, kept, day)
  prove promised_towards(plan, bill).sum(one => for_tax(plan, one)) == 0
  the_gap_adds_up(plan, bill)
  spec worth = plan.expected.sum(
    one => if one.is_in_doubt_for(day) and one.is_promised_for(day, plan.today) {
      one.invoice.amount
    } else {
      0
    }
  )
  prove promised_towards(plan, bill).sum(one => one.invoice.amount) == worth
  prove arrived_before(kept, day) == paid_before(
    plan.expected,
    day,
    one => as_promised(one, bill.day(plan.today), plan.today),
    one => to_spend(plan, one),
  )
  prove paid_before(
    plan.expected,
    day,
    one => as_promised(one, bill.day(plan.today), plan.today),
    one => to_spend(plan, one),
  ) == arrived_before(plan, day) + worth
  prove others_by(kept, day) == others_by(plan, day)
}

// If the promised invoices would meet a need, so would all that are in doubt.
proof fn more_invoices_do_no_worse(plan: Forecast, bill: Bill) {
  spec all = plan.in_doubt(bill.day(plan.today))
  spec promised = promised_towards(plan, bill)

  require need_of(plan, bill) returns _

  claim if would_meet(need_of(plan, bill), promised) { would_meet(need_of(plan, bill), all) }

  prove promised.sum(one => one.invoice.amount) <= all.sum(one => one.invoice.amount)
  prove promised.sum(one => for_tax(plan, one)) <= all.sum(one => for_tax(plan, one))
  prove promised.sum(one => to_spend(plan, one)) <= all.sum(one => to_spend(plan, one))
  prove promised.sum(one => to_spend(plan, one))
    == promised.sum(one => one.invoice.amount) - promised.sum(one => for_tax(plan, one))
  prove all.sum(one => to_spend(plan, one))
    == all.sum(one => one.invoice.amount) - all.sum(one => for_tax(plan, one))
}
