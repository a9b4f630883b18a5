// What the advice about moving a bill promises the owner.
import ./cash { Cash }
import ./days { BookDay }
import ./forecast { Forecast }
import ./moving { outlook }

pub proof fn less_money_never_turns_a_day_safe(plan: Forecast, less: Cash, id: Int, day: BookDay) {
  require less.spending <= plan.cash.spending and less.tax_pot <= plan.cash.tax_pot
  require day >= plan.today and outlook(Forecast { ..plan, cash: less }, id, day) is :safe
  claim outlook(plan, id, day) is :safe
}
