// Lemmas for the theorem on calls: what a bill asks for does as much for it as prompt payers would.
import ../bills { Bill }
import ../calls { asked_by, asks_for_share, calls, shares_needed_by }
import ../customers { Expected }
import ../forecast { Forecast }
import ../reference_sums { beyond_pot, for_tax, tax_by, to_spend }
import ../verdicts { Payers, verdict }
import ../what_if_sums {
  as_promised, beyond_pot_if, is_never_later, missing_if, paid_before, pot_behind_if,
}
import ./early_money { enough_early_money_covers_it, the_slowest_cost_the_most }
import ./promises { the_kept_plan_is_as_promised }
import ./sums { with_no_share_the_pot_only_empties }

// When an invoice comes, if these payers do as a bill on this day needs them to.
spec fn hoped_for(one: Expected, payers: Payers, day: Int, today: Int) -> Int {
  match payers {
    :promised => as_promised(one, day, today)
    :everyone => one.invoice.due
  }
}

// Whether an earlier tax bill gets the shares that a later bill needs it to have.
pub spec fn serves(plan: Forecast, tax: Bill, later: Bill, arrival: fn(Expected) -> Int) -> Bool {
  if shares_needed_by(plan, later) is some(payers) {
    gets_its_shares(
      plan,
      tax,
      arrival,
      one => hoped_for(one, payers, later.day(plan.today), plan.today),
    )
  }
}

pub proof fn tax_asks_on_behalf_of(
  plan: Forecast,
  tax: Bill,
  later: Bill,
  paid_on: fn(Int) -> Int,
) {
  spec day = tax.day(plan.today)

  require plan.planned_bills().has(tax)
    and plan.planned_bills().has(later)
    and day < later.day(plan.today)
  require is_never_later(plan, one => paid_on(one.invoice.id))
  require every call in calls(plan) {
    paid_on(call.expected.invoice.id) < call.bill.day(plan.today)
  }

  claim serves(plan, tax, later, one => paid_on(one.invoice.id))

  if shares_needed_by(plan, later) is some(payers) {
    // The tax has asked for each of their shares that's in doubt, so those come before it.
    prove every one in plan.expected {
      if tax.kind == :tax
          and beyond_pot(plan, day) > 0
          and one.is_in_doubt_for(day)
          and payers.include(one, day, plan.today)
          and for_tax(plan, one) > 0 {
        paid_on(one.invoice.id) < day
      }
    }
  }
}

// Whether every share that's hoped for before a tax bill comes before it, if the pot might not pay
// it.
spec fn gets_its_shares(
  plan: Forecast,
  tax: Bill,
  arrival: fn(Expected) -> Int,
  hoped: fn(Expected) -> Int,
) -> Bool {
  day = tax.day(plan.today)
  tax.kind != :tax or beyond_pot(plan, day) == 0 or every one in plan.expected {
    if hoped(one) < day and for_tax(plan, one) > 0 { arrival(one) < day }
  }
}

pub proof fn a_bill_asks_for_all_that_it_needs(
  plan: Forecast,
  bill: Bill,
  arrival: fn(Expected) -> Int,
) {
  spec day = bill.day(plan.today)

  require verdict(plan, bill) returns _ and is_never_later(plan, arrival)
  require every one in asked_by(plan, bill) { arrival(one) < day }
  require every tax in plan.bills {
    tax.day(plan.today) >= day or serves(plan, tax, bill, arrival)
  }

  claim missing_if(plan, bill, arrival) <= missing_if(plan, bill, one => one.invoice.due)

  match verdict(plan, bill) {
    :clash(_, :invoices(pick)) => enough_early_money_covers_it(plan, bill, pick.needed, arrival)
    :clash(_, :shares(:promised)) => {
      the_kept_plan_is_as_promised(plan, bill)
      prove every one in plan.expected {
        if as_promised(one, day, plan.today) < day { arrival(one) < day }
      }

      prove paid_before(plan.expected, day, arrival, one => to_spend(plan, one)) >= paid_before(
        plan.expected,
        day,
        one => as_promised(one, bill.day(plan.today), plan.today),
        one => to_spend(plan, one),
      )
      prompt_shares_pay_as_much_tax(
        plan,
        day,
        arrival,
        one => as_promised(one, bill.day(plan.today), plan.today),
      )
    }
    :clash(_, :shares(:everyone)) | :short(_) => {
      prove every one in plan.expected {
        if one.invoice.due < day { arrival(one) < day }
      }

      prove paid_before(plan.expected, day, arrival, one => to_spend(plan, one))
        >= paid_before(plan.expected, day, one => one.invoice.due, one => to_spend(plan, one))
      if shares_needed_by(plan, bill) is not none {
        prompt_shares_pay_as_much_tax(plan, day, arrival, one => one.invoice.due)
      } else {
        the_slowest_cost_the_most(plan, day, arrival)
        prompt_payers_do_no_better_than_on_time(plan, day)
        if plan.cash.tax_share == 0 {
          with_no_share_the_pot_only_empties(plan, day)
          with_no_share_the_pot_only_empties(plan.on_time(), day)
        }

        prove beyond_pot(plan, day) <= beyond_pot(plan.on_time(), day)
      }
    }
    :safe | :waiting => the_slowest_cost_the_most(plan, day, arrival)
  }
}

proof fn prompt_payers_do_no_better_than_on_time(plan: Forecast, day: Int) {
  require plan.on_time() returns _
  decreases max(day - plan.today + 1, 0)
  claim beyond_pot(plan.on_time(), day) <= beyond_pot_if(plan, day, one => one.invoice.due)

  if day >= plan.today { prompt_payers_do_no_better_than_on_time(plan, day - 1) }
}

// The pot only falls further behind on a day with tax, and each of those has asked for its shares.
proof fn prompt_shares_pay_as_much_tax(
  plan: Forecast,
  day: Int,
  arrival: fn(Expected) -> Int,
  hoped: fn(Expected) -> Int,
) {
  require is_never_later(plan, arrival)
  require every tax in plan.bills {
    tax.day(plan.today) > day or gets_its_shares(plan, tax, arrival, hoped)
  }

  decreases max(day - plan.today + 1, 0)
  claim beyond_pot_if(plan, day, arrival) <= beyond_pot_if(plan, day, hoped)

  if day >= plan.today {
    prompt_shares_pay_as_much_tax(plan, day - 1, arrival, hoped)

    // While the pot pays all the tax with everyone at their slowest, no share has to be asked for.
    the_slowest_cost_the_most(plan, day, arrival)
    if beyond_pot(plan, day) > 0 {
      if plan.bills.first_where(tax => tax.kind == :tax and tax.day(plan.today) == day)
          is some(tax) {
        prove gets_its_shares(plan, tax, arrival, hoped)
        prove pot_behind_if(plan, day, arrival) <= pot_behind_if(plan, day, hoped)
      } else {
        prove tax_by(plan, day) == tax_by(plan, day - 1)
        prove pot_behind_if(plan, day, arrival) <= pot_behind_if(plan, day - 1, arrival)
      }
    }
  }
}
