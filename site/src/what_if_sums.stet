// The reference sums again, with each invoice paid on the day that `arrival` gives it. The page's
// own modules mustn't import these, since there the prover can't follow a function that's passed
// in.
import ./bills { Bill }
import ./customers { Expected }
import ./forecast { Forecast }
import ./reference_sums { for_tax, others_by, tax_by, to_spend }

pub spec fn paid_before(
  expected: [Expected],
  day: Int,
  arrival: fn(Expected) -> Int,
  part: fn(Expected) -> Int,
) -> Int {
  expected.sum(one => if arrival(one) < day { part(one) } else { 0 })
}

pub spec fn pot_behind_if(plan: Forecast, day: Int, arrival: fn(Expected) -> Int) -> Int {
  tax_by(plan, day)
    - plan.cash.tax_pot
    - paid_before(plan.expected, day, arrival, one => for_tax(plan, one))
}

pub spec fn beyond_pot_if(plan: Forecast, day: Int, arrival: fn(Expected) -> Int) -> Int {
  decreases max(day - plan.today + 1, 0)
  claim result >= 0

  if day < plan.today { return 0 }
  max(beyond_pot_if(plan, day - 1, arrival), pot_behind_if(plan, day, arrival))
}

// How far short a bill's day is, if each invoice is paid on the day given.
pub spec fn missing_if(plan: Forecast, bill: Bill, arrival: fn(Expected) -> Int) -> Int {
  day = bill.day(plan.today)
  tax = beyond_pot_if(plan, day, arrival)
  if bill.kind == :tax and tax == 0 { return 0 }
  paid = paid_before(plan.expected, day, arrival, one => to_spend(plan, one))
  max(others_by(plan, day) + tax - plan.cash.spending - paid, 0)
}

pub spec fn is_never_later(plan: Forecast, arrival: fn(Expected) -> Int) -> Bool {
  every one in plan.expected {
    if one.latest is some(latest) { arrival(one) <= latest }
  }
}

// When an invoice comes, if what's promised in time for a bill on this day comes on its promised
// day, or its due date if that's later, and the rest are at their slowest.
pub spec fn as_promised(one: Expected, day: Int, today: Int) -> Int {
  slowest = one.latest else day
  if one.invoice.promised is some(promised) and today <= promised < day {
    return min(max(promised, one.invoice.due), slowest)
  }

  slowest
}
