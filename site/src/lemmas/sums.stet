// Basic facts about the reference sums, most of them on how much tax the pot leaves unpaid.
import ../bills { Bill }
import ../forecast { Forecast }
import ../reference_sums { arrived_before, beyond_pot, missing, pot_behind, tax_by }

pub proof fn with_no_share_the_pot_only_empties(plan: Forecast, day: Int) {
  require plan.cash.tax_share == 0
  claim beyond_pot(plan, day) == max(tax_by(plan, day) - plan.cash.tax_pot, 0)
}

// If the pot is never further behind in one plan, no more tax takes spending money there.
pub proof fn a_fuller_pot_costs_less(better: Forecast, worse: Forecast, day: Int) {
  require better.today == worse.today
  require every then in worse.today..=day { pot_behind(better, then) <= pot_behind(worse, then) }
  claim beyond_pot(better, day) <= beyond_pot(worse, day)
}

pub proof fn tax_takes_no_more_than_itself(plan: Forecast, day: Int) {
  decreases max(day - plan.today + 1, 0)
  claim beyond_pot(plan, day) <= tax_by(plan, day)
  claim arrived_before(plan, day) >= 0

  if day >= plan.today { tax_takes_no_more_than_itself(plan, day - 1) }
}

// A promise is never taken to come before its due date, so a bill that it would cover isn't Short.
pub proof fn promises_do_no_better_than_on_time(plan: Forecast, bill: Bill) {
  spec day = bill.day(plan.today)
  spec prompt = plan.on_time()
  spec kept = plan.with_promises_kept(day)
  claim missing(prompt, bill) <= missing(kept, bill)

  prove every then in plan.today..=day { pot_behind(prompt, then) <= pot_behind(kept, then) }
  prove arrived_before(prompt, day) >= arrived_before(kept, day)
}
