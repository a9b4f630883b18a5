// Lemmas on what moving a bill, or having less money, does to the other bills.
import ../bills { Bill }
import ../cash { Cash }
import ../days { BookDay }
import ../forecast { Forecast }
import ../moving { after_move, without }
import ../reference_sums {
  arrived_before, beyond_pot, missing, none_short_by, none_shorter, others_by, shares_before,
  spent_by, tax_by,
}
import ./sums { a_fuller_pot_costs_less, with_no_share_the_pot_only_empties }

pub proof fn a_move_leaves_the_rest(plan: Forecast, id: Int, day: BookDay) {
  claim identical(without(after_move(plan, id, day), id), without(plan, id))
}

pub proof fn a_short_bill_leaves_itself_shorter(plan: Forecast, id: Int) {
  claim every bill in plan.bills {
    if bill.id == id
        and (bill.kind != :tax or plan.cash.tax_share == 0)
        and missing(plan, bill) > 0 {
      missing(plan, bill) > missing(without(plan, id), bill)
    }
  }

  prove every bill in plan.bills {
    beyond_pot(without(plan, id), bill.day(plan.today)) <= beyond_pot(plan, bill.day(plan.today))
  } by {
    fewer_bills_cost_less(plan, id, bill.day(plan.today))
  }

  prove every bill in plan.bills {
    if bill.id == id
        and bill.kind == :tax
        and plan.cash.tax_share == 0
        and missing(plan, bill) > 0 {
      beyond_pot(without(plan, id), bill.day(plan.today)) < beyond_pot(plan, bill.day(plan.today))
    }
  } by {
    with_no_share_the_pot_only_empties(plan, bill.day(plan.today))
  }
}

pub proof fn fewer_bills_cost_less(plan: Forecast, id: Int, day: Int) {
  claim tax_by(without(plan, id), day) <= tax_by(plan, day)
  claim others_by(without(plan, id), day) <= others_by(plan, day)
  claim beyond_pot(without(plan, id), day) <= beyond_pot(plan, day)
}

// The spending money makes up for whatever is taken from the pot, once that has run out.
proof fn a_smaller_pot_runs_out_by_as_much(plan: Forecast, less: Cash, day: Int) {
  require less.tax_pot <= plan.cash.tax_pot and less.tax_share == plan.cash.tax_share

  spec poorer = Forecast { ..plan, cash: less }
  claim beyond_pot(plan, day)
    == max(beyond_pot(poorer, day) - (plan.cash.tax_pot - less.tax_pot), 0)
  claim arrived_before(poorer, day) == arrived_before(plan, day)
}

pub proof fn less_money_hides_no_harm(plan: Forecast, less: Cash, id: Int) {
  require less.spending <= plan.cash.spending and less.tax_pot <= plan.cash.tax_pot
  require less.tax_share == plan.cash.tax_share

  spec poorer = Forecast { ..plan, cash: less }
  claim every day: Int {
    if none_short_by(poorer, day) { none_short_by(plan, day) }
  }

  claim if none_shorter(poorer, without(poorer, id)) { none_shorter(plan, without(plan, id)) }

  prove every bill in plan.bills {
    if missing(plan, bill) > missing(without(plan, id), bill) {
      missing(poorer, bill) > missing(without(poorer, id), bill)
    }
  } by {
    a_smaller_pot_runs_out_by_as_much(plan, less, bill.day(plan.today))
    a_smaller_pot_runs_out_by_as_much(without(plan, id), less, bill.day(plan.today))
    fewer_bills_cost_less(poorer, id, bill.day(plan.today))
  }

  prove every bill in plan.bills { missing(plan, bill) <= missing(poorer, bill) } by {
    a_smaller_pot_runs_out_by_as_much(plan, less, bill.day(plan.today))
  }
}

// Only a move to a later day can put trouble off, and paying later takes nothing from another bill.
pub proof fn putting_trouble_off_harms_none(
  plan: Forecast,
  bill: Bill,
  day: BookDay,
  trouble: Int,
) {
  spec moved = after_move(plan, bill.id, day)

  require bill.can_move() and every other in plan.bills { other.id != bill.id or other == bill }
  require none_short_by(moved, trouble) and not none_short_by(plan, trouble)

  claim none_shorter(moved, plan)

  if day < bill.day(plan.today) {
    prove every other in plan.bills {
      other.day(plan.today) > trouble or missing(plan, other) == 0
    } by {
      paying_sooner_costs_more_by_then(plan, bill, day, other.day(plan.today))
      covered_bills_overdraw_nothing(moved, other.day(plan.today))
    }
  } else {
    prove every other in moved.bills { missing(moved, other) <= missing(plan, other) } by {
      // No more has been spent by any day than before the move.
      paying_sooner_costs_more_by_then(plan, bill, day, other.day(plan.today))
    }
  }
}

proof fn paying_sooner_costs_more_by_then(plan: Forecast, bill: Bill, day: BookDay, then: Int) {
  spec moved = after_move(plan, bill.id, day)

  require every other in plan.bills { other.id != bill.id or other == bill }

  claim if day < bill.day(plan.today) {
    beyond_pot(moved, then) >= beyond_pot(plan, then)
      and others_by(moved, then) >= others_by(plan, then)
  } else {
    beyond_pot(moved, then) <= beyond_pot(plan, then)
      and others_by(moved, then) <= others_by(plan, then)
  }

  if day < bill.day(plan.today) {
    a_fuller_pot_costs_less(plan, moved, then)
  } else {
    a_fuller_pot_costs_less(moved, plan, then)
  }
}

// The spending money only falls on a day when a bill draws on it, and that bill would be short.
proof fn covered_bills_overdraw_nothing(plan: Forecast, day: Int) {
  decreases max(day - plan.today + 1, 0)
  claim if none_short_by(plan, day) {
    spent_by(plan, day) <= max(plan.cash.spending + arrived_before(plan, day), 0)
  }

  if day >= plan.today {
    covered_bills_overdraw_nothing(plan, day - 1)

    // Money that had arrived by yesterday is still there.
    prove arrived_before(plan, day - 1) <= arrived_before(plan, day)
    prove shares_before(plan, day - 1) <= shares_before(plan, day)
  }
}
