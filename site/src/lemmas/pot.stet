// Lemmas on how much tax the pot leaves for the spending money to pay.
import ../forecast { Forecast }
import ../reference_sums { arrived_before, beyond_pot, pot_behind, tax_by }

pub proof fn with_no_share_the_pot_only_empties(plan: Forecast, day: Int) {
  require plan.cash.tax_share == 0
  claim beyond_pot(plan, day) == max(tax_by(plan, day) - plan.cash.tax_pot, 0)
}

// If the pot is never further behind in one plan, no more tax takes spending money there.
pub proof fn a_fuller_pot_costs_less(better: Forecast, worse: Forecast, day: Int) {
  require better.today == worse.today
  require every then in worse.today..=day { pot_behind(better, then) <= pot_behind(worse, then) }
  claim beyond_pot(better, day) <= beyond_pot(worse, day)
}

pub proof fn tax_takes_no_more_than_itself(plan: Forecast, day: Int) {
  decreases max(day - plan.today + 1, 0)
  claim beyond_pot(plan, day) <= tax_by(plan, day)
  claim arrived_before(plan, day) >= 0

  if day >= plan.today { tax_takes_no_more_than_itself(plan, day - 1) }
}
