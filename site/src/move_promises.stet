// What the advice about moving a bill promises the owner.
import ./cash { Cash }
import ./days { BookDay }
import ./forecast { Forecast }
import ./moving { after_move, outlook }
import ./shortfalls { a_move_leaves_the_rest, less_money_hides_no_harm }

pub proof fn less_money_never_turns_a_day_safe(plan: Forecast, less: Cash, id: Int, day: BookDay) {
  require less.spending <= plan.cash.spending and less.tax_pot <= plan.cash.tax_pot
  require day >= plan.today and outlook(Forecast { ..plan, cash: less }, id, day) is :safe
  claim outlook(plan, id, day) is :safe

  less_money_hides_no_harm(after_move(plan, id, day), less, id)
  a_move_leaves_the_rest(plan, id, day)
}
