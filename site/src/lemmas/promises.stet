// Lemmas on what a customer's promise does to the plan, and what would come of keeping it.
import ../bills { Bill }
import ../customers { Customer, Expected, Invoice }
import ../days { BookDay, Day }
import ../forecast { Forecast }
import ../picking { need_of, would_meet }
import ../reference_sums {
  arrived_before, beyond_pot, for_tax, missing, others_by, pot_behind, to_spend,
}
import ../verdicts { promised_towards }
import ../what_if_sums { as_promised, beyond_pot_if, missing_if, paid_before, pot_behind_if }
import ./counting_on_less { counts_on_no_more }
import ./early_money { the_gap_adds_up }
import ./sums { a_fuller_pot_costs_less }

pub proof fn promises_only_put_money_off(plain: Customer, promised: Customer, today: BookDay) {
  require plain.expected(today) returns _ and promised.expected(today) returns _
  require plain.history == promised.history and plain.written_off == promised.written_off
  require plain.invoices.size == promised.invoices.size
  require every at, invoice in promised.invoices {
    plain.invoices[at] == invoice or plain.invoices[at] == Invoice { ..invoice, promised: none }
  }

  claim counts_on_no_more(plain, promised, today)

  prove plain.slowest_on_record() == promised.slowest_on_record()
  prove plain.slowest(today) == promised.slowest(today)
}

pub proof fn the_kept_plan_is_as_promised(plan: Forecast, bill: Bill) {
  spec day = bill.day(plan.today)
  spec kept = plan.with_promises_kept(day)

  require plan.with_promises_kept(day) returns _

  claim missing(kept, bill)
    == missing_if(plan, bill, one => as_promised(one, bill.day(plan.today), plan.today))

  the_kept_pot_is_as_promised(
    plan,
    day,
    day,
    one => as_promised(one, bill.day(plan.today), plan.today),
  )
  prove arrived_before(kept, day) == paid_before(
    plan.expected,
    day,
    one => as_promised(one, bill.day(plan.today), plan.today),
    one => to_spend(plan, one),
  )
}

proof fn the_kept_pot_is_as_promised(
  plan: Forecast,
  day: Day,
  then: Int,
  hoped: fn(Expected) -> Int,
) {
  require then <= day
  require every one in plan.expected { hoped(one) == as_promised(one, day, plan.today) }
  decreases max(then - plan.today + 1, 0)
  claim beyond_pot(plan.with_promises_kept(day), then) == beyond_pot_if(plan, then, hoped)

  if then > plan.today { the_kept_pot_is_as_promised(plan, day, then - 1, hoped) }
  if then >= plan.today {
    prove pot_behind(plan.with_promises_kept(day), then) == pot_behind_if(plan, then, hoped)
  }
}

// It's only a share that does more good by coming sooner.
pub proof fn without_a_share_the_day_before_will_do(plan: Forecast, bill: Bill) {
  spec day = bill.day(plan.today)
  spec kept = plan.with_promises_kept(day)

  require need_of(plan, bill) returns _ and missing(plan, bill) > 0
  require every one in plan.expected {
    not one.is_promised_for(day, plan.today) or for_tax(plan, one) == 0
  }

  claim if missing(kept, bill) == 0 {
    would_meet(need_of(plan, bill), promised_towards(plan, bill))
  }

  a_fuller_pot_costs_less(plan, kept, day)
  prove promised_towards(plan, bill).sum(one => for_tax(plan, one)) == 0
  the_gap_adds_up(plan, bill)
  spec worth = plan.expected.sum(
    one => if one.is_in_doubt_for(day) and one.is_promised_for(day, plan.today) {
      one.invoice.amount
    } else {
      0
    }
  )
  prove promised_towards(plan, bill).sum(one => one.invoice.amount) == worth
  prove arrived_before(kept, day) == paid_before(
    plan.expected,
    day,
    one => as_promised(one, bill.day(plan.today), plan.today),
    one => to_spend(plan, one),
  )
  prove paid_before(
    plan.expected,
    day,
    one => as_promised(one, bill.day(plan.today), plan.today),
    one => to_spend(plan, one),
  ) == arrived_before(plan, day) + worth
  prove others_by(kept, day) == others_by(plan, day)
}

// If the promised invoices would meet a need, so would all that are in doubt.
pub proof fn more_invoices_do_no_worse(plan: Forecast, bill: Bill) {
  spec all = plan.in_doubt(bill.day(plan.today))
  spec promised = promised_towards(plan, bill)

  require need_of(plan, bill) returns _

  claim if would_meet(need_of(plan, bill), promised) { would_meet(need_of(plan, bill), all) }

  prove promised.sum(one => one.invoice.amount) <= all.sum(one => one.invoice.amount)
  prove promised.sum(one => for_tax(plan, one)) <= all.sum(one => for_tax(plan, one))
  prove promised.sum(one => to_spend(plan, one)) <= all.sum(one => to_spend(plan, one))
  prove promised.sum(one => to_spend(plan, one))
    == promised.sum(one => one.invoice.amount) - promised.sum(one => for_tax(plan, one))
  prove all.sum(one => to_spend(plan, one))
    == all.sum(one => one.invoice.amount) - all.sum(one => for_tax(plan, one))
}
