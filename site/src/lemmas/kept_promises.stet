// Lemmas on the plan in which customers keep their promises.
import ../bills { Bill }
import ../forecast { Forecast }
import ../reference_sums { arrived_before, missing, pot_behind }

// A promise is never taken to come before its due date, so a bill that it would cover isn't Short.
pub proof fn promises_do_no_better_than_on_time(plan: Forecast, bill: Bill) {
  spec day = bill.day(plan.today)
  spec prompt = plan.on_time()
  spec kept = plan.with_promises_kept(day)
  claim missing(prompt, bill) <= missing(kept, bill)

  prove every then in plan.today..=day { pot_behind(prompt, then) <= pot_behind(kept, then) }
  prove arrived_before(prompt, day) >= arrived_before(kept, day)
}
