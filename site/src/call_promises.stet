// What the list of calls promises the owner.
import ./bills { Bill }
import ./clashes { asked_by, calls, verdict }
import ./customers { Expected }
import ./forecast { Forecast }
import ./shortfalls { others_by, tax_by }

spec fn paid_before(expected: [Expected], day: Int, arrival: fn(Expected) -> Int) -> Int {
  expected.sum(one => if arrival(one) < day { one.invoice.amount } else { 0 })
}

// How far short a bill's day is, if each invoice is paid on the day given.
spec fn missing_if(plan: Forecast, bill: Bill, arrival: fn(Expected) -> Int) -> Int {
  day = bill.day(plan.today)
  beyond_pot = max(tax_by(plan, day) - plan.cash.tax_pot, 0)
  if bill.kind == :tax and beyond_pot == 0 { return 0 }
  max(
    others_by(plan, day)
      + beyond_pot
      - plan.cash.spending
      - paid_before(plan.expected, day, arrival),
    0,
  )
}

// Let everyone who's listed pay by the day asked, and the rest be at their slowest. Then no bill in
// the nine weeks is shorter than if every customer had paid on time.
// `paid_on` takes an invoice's id.
pub proof fn answered_calls_do_as_well_as_prompt_payers(
  plan: Forecast,
  bill: Bill,
  paid_on: fn(Int) -> Int,
) {
  require plan.planned_bills() returns _ and verdict(plan, bill) returns _
  require plan.bills.has(bill) and bill.day(plan.today) < plan.today + 9 * 7
  require every call in calls(plan) {
    paid_on(call.expected.invoice.id) < call.bill.day(plan.today)
  }

  require every one in plan.expected {
    if one.latest is some(latest) { paid_on(one.invoice.id) <= latest }
  }

  claim missing_if(plan, bill, one => paid_on(one.invoice.id))
    <= missing_if(plan, bill, one => one.invoice.due)

  prove plan.planned_bills().has(bill)

  a_bill_asks_for_all_that_it_needs(plan, bill, one => paid_on(one.invoice.id))
}

proof fn a_bill_asks_for_all_that_it_needs(
  plan: Forecast,
  bill: Bill,
  arrival: fn(Expected) -> Int,
) {
  spec day = bill.day(plan.today)

  require verdict(plan, bill) returns _
  require every one in asked_by(plan, bill) { arrival(one) < day }
  require every one in plan.expected {
    if one.is_sure_before(day) { arrival(one) < day }
  }

  claim missing_if(plan, bill, arrival) <= missing_if(plan, bill, one => one.invoice.due)

  match verdict(plan, bill) {
    :clash(clash) => early_money_adds_up(plan.expected, clash.needed, day, arrival)
    :short(_) | :late_shares(_) => {
      prove every one in plan.expected {
        if one.invoice.due < day { arrival(one) < day }
      }
    }
    :safe | :waiting => early_money_adds_up(plan.expected, [], day, arrival)
  }
}

// Each invoice that wasn't counted on, and comes in time, adds to those that were.
proof fn early_money_adds_up(
  expected: [Expected],
  early: [Expected],
  day: Int,
  arrival: fn(Expected) -> Int,
) {
  require every one in early {
    arrival(one) < day
      and not one.is_sure_before(day)
      and early.count(other => other == one) <= expected.count(other => other == one)
  }

  require every one in expected {
    if one.is_sure_before(day) { arrival(one) < day }
  }

  claim paid_before(expected, day, arrival)
    >= expected.sum(one => if one.is_sure_before(day) { one.invoice.amount } else { 0 })
      + early.sum(one => one.invoice.amount)

  if expected.size > 0 {
    if early.find(expected[0]) is some(at) {
      early_money_adds_up(expected[1..], early.without(at), day, arrival)
    } else {
      early_money_adds_up(expected[1..], early, day, arrival)
    }
  }
}
