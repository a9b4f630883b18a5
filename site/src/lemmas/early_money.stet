// Lemmas on what a bill gains from invoices that come sooner than they're counted on.
import ../bills { Bill }
import ../customers { Expected }
import ../forecast { Forecast }
import ../picking { need_of, would_meet }
import ../reference_sums {
  arrived_before, beyond_pot, for_tax, others_by, pot_behind, shares_before, to_spend,
}
import ../what_if_sums { beyond_pot_if, is_never_later, missing_if, paid_before, pot_behind_if }

pub proof fn the_slowest_cost_the_most(plan: Forecast, day: Int, arrival: fn(Expected) -> Int) {
  require is_never_later(plan, arrival)
  decreases max(day - plan.today + 1, 0)
  claim paid_before(plan.expected, day, arrival, one => to_spend(plan, one))
    >= arrived_before(plan, day)
  claim beyond_pot_if(plan, day, arrival) <= beyond_pot(plan, day)

  if day >= plan.today {
    the_slowest_cost_the_most(plan, day - 1, arrival)
    prove pot_behind_if(plan, day, arrival) <= pot_behind(plan, day)
  }
}

// What a clash takes to be enough really is.
pub proof fn enough_early_money_covers_it(
  plan: Forecast,
  bill: Bill,
  early: [Expected],
  arrival: fn(Expected) -> Int,
) {
  spec day = bill.day(plan.today)

  require need_of(plan, bill) returns _ and would_meet(need_of(plan, bill), early)
  require is_never_later(plan, arrival)
  require every one in early {
    arrival(one) < day
      and not one.is_sure_before(day)
      and early.count(other => other == one) <= plan.expected.count(other => other == one)
  }

  claim missing_if(plan, bill, arrival) == 0

  spec shares = early.sum(one => for_tax(plan, one))
  the_slowest_cost_the_most(plan, day - 1, arrival)
  early_money_adds_up(plan.expected, early, day, arrival, one => to_spend(plan, one))
  early_money_adds_up(plan.expected, early, day, arrival, one => for_tax(plan, one))
  prove pot_behind_if(plan, day, arrival) <= pot_behind(plan, day) - shares
  prove early.sum(one => to_spend(plan, one)) == early.sum(one => one.invoice.amount) - shares
  prove arrived_before(plan, day)
    == plan.expected.sum(one => if one.is_sure_before(day) { to_spend(plan, one) } else { 0 })
  prove paid_before(plan.expected, day, arrival, one => to_spend(plan, one))
    >= arrived_before(plan, day) + early.sum(one => one.invoice.amount) - shares
  the_gap_adds_up(plan, bill)
}

pub proof fn the_gap_adds_up(plan: Forecast, bill: Bill) {
  spec day = bill.day(plan.today)

  require need_of(plan, bill) returns _

  claim need_of(plan, bill).gap
    == others_by(plan, day) + beyond_pot(plan, day) - plan.cash.spending - arrived_before(plan, day)

  prove plan.put_by_before(day) == shares_before(plan, day)
  prove plan.sure_before(day) == arrived_before(plan, day) + shares_before(plan, day)
}

// Each invoice that wasn't counted on, and comes in time, adds to those that were.
proof fn early_money_adds_up(
  expected: [Expected],
  early: [Expected],
  day: Int,
  arrival: fn(Expected) -> Int,
  part: fn(Expected) -> Int,
) {
  require every one in early {
    arrival(one) < day
      and not one.is_sure_before(day)
      and early.count(other => other == one) <= expected.count(other => other == one)
  }

  require every one in expected {
    part(one) >= 0 and if one.is_sure_before(day) { arrival(one) < day }
  }

  claim paid_before(expected, day, arrival, part)
    >= expected.sum(one => if one.is_sure_before(day) { part(one) } else { 0 }) + early.sum(part)

  if expected.size > 0 {
    if early.find(expected[0]) is some(at) {
      early_money_adds_up(expected[1..], early.without(at), day, arrival, part)
    } else {
      early_money_adds_up(expected[1..], early, day, arrival, part)
    }
  }
}
