// Lemmas on what a customer's promise does to the plan, and what would come of keeping it.
import ../bills { Bill }
import ../customers { Customer, Invoice }
import ../days { BookDay }
import ../forecast { Forecast }
import ../reference_sums { arrived_before, missing, pot_behind }
import ./counting_on_less { counts_on_no_more }

// A promise is never taken to come before its due date, so a bill that it would cover isn't Short.
pub proof fn promises_do_no_better_than_on_time(plan: Forecast, bill: Bill) {
  spec day = bill.day(plan.today)
  spec prompt = plan.on_time()
  spec kept = plan.with_promises_kept(day)
  claim missing(prompt, bill) <= missing(kept, bill)

  prove every then in plan.today..=day { pot_behind(prompt, then) <= pot_behind(kept, then) }
  prove arrived_before(prompt, day) >= arrived_before(kept, day)
}

pub proof fn promises_only_put_money_off(plain: Customer, promised: Customer, today: BookDay) {
  require plain.expected(today) returns _ and promised.expected(today) returns _
  require plain.history == promised.history and plain.written_off == promised.written_off
  require plain.invoices.size == promised.invoices.size
  require every at, invoice in promised.invoices {
    plain.invoices[at] == invoice or plain.invoices[at] == Invoice { ..invoice, promised: none }
  }

  claim counts_on_no_more(plain, promised, today)

  prove plain.slowest_on_record() == promised.slowest_on_record()
  prove plain.slowest(today) == promised.slowest(today)
}
