// The theorem on whom to ring. Two more, on those who have promised, are in promises.stet.
import ../bills { Bill }
import ../calls { calls }
import ../forecast { Forecast }
import ../lemmas/answered_calls { a_bill_asks_for_all_that_it_needs, serves, tax_asks_on_behalf_of }
import ../verdicts { verdict }
import ../what_if_sums { missing_if }

// Let everyone who's listed pay by the day asked, and the rest be at their slowest. Then no bill in
// the nine weeks is shorter than if every customer had paid on time.
// `paid_on` takes an invoice's id.
pub proof fn answered_calls_do_as_well_as_prompt_payers(
  plan: Forecast,
  bill: Bill,
  paid_on: fn(Int) -> Int,
) {
  require plan.planned_bills() returns _ and verdict(plan, bill) returns _
  require plan.bills.has(bill) and bill.day(plan.today) < plan.today + 9 * 7
  require every call in calls(plan) {
    paid_on(call.expected.invoice.id) < call.bill.day(plan.today)
  }

  require every one in plan.expected {
    if one.latest is some(latest) { paid_on(one.invoice.id) <= latest }
  }

  claim missing_if(plan, bill, one => paid_on(one.invoice.id))
    <= missing_if(plan, bill, one => one.invoice.due)

  prove plan.planned_bills().has(bill)

  prove every tax in plan.bills {
    if tax.day(plan.today) < bill.day(plan.today) {
      serves(plan, tax, bill, one => paid_on(one.invoice.id))
    }
  } by {
    if tax.day(plan.today) < bill.day(plan.today) {
      tax_asks_on_behalf_of(plan, tax, bill, paid_on)
    }
  }

  a_bill_asks_for_all_that_it_needs(plan, bill, one => paid_on(one.invoice.id))
}
