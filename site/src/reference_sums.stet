// What the claims and theorems mean by "short". These sums never run. They're written afresh, so
// that a slip in the forecast's can't hide by being made twice.
import ./bills { Bill }
import ./cash { pot_part }
import ./customers { Expected }
import ./days { days_planned }
import ./forecast { Forecast }

pub spec fn tax_by(plan: Forecast, day: Int) -> Int {
  plan.bills.sum(b => if b.kind == :tax and b.day(plan.today) <= day { b.amount } else { 0 })
}

pub spec fn others_by(plan: Forecast, day: Int) -> Int {
  plan.bills.sum(b => if b.kind != :tax and b.day(plan.today) <= day { b.amount } else { 0 })
}

// The two parts of an invoice, which are those that marking it paid would make.
pub spec fn for_tax(plan: Forecast, one: Expected) -> Int {
  pot_part(one.invoice, one.invoice.amount, plan.cash.tax_share)
}

pub spec fn to_spend(plan: Forecast, one: Expected) -> Int {
  one.invoice.amount - for_tax(plan, one)
}

spec fn has_come(one: Expected, day: Int) -> Bool { one.latest is some(latest) and latest < day }

pub spec fn arrived_before(plan: Forecast, day: Int) -> Int {
  plan.expected.sum(one => if has_come(one, day) { to_spend(plan, one) } else { 0 })
}

pub spec fn shares_before(plan: Forecast, day: Int) -> Int {
  plan.expected.sum(one => if has_come(one, day) { for_tax(plan, one) } else { 0 })
}

// How far the tax up to a day exceeds all that has gone into the pot.
pub spec fn pot_behind(plan: Forecast, day: Int) -> Int {
  tax_by(plan, day) - plan.cash.tax_pot - shares_before(plan, day)
}

// The tax that the spending money has had to pay. No later share gives that back.
pub spec fn beyond_pot(plan: Forecast, day: Int) -> Int {
  decreases max(day - plan.today + 1, 0)
  claim result >= 0 and every then in plan.today..=day { result >= pot_behind(plan, then) }
  claim result == 0 or any then in plan.today..=day { result == pot_behind(plan, then) }

  if day < plan.today { 0 } else { max(beyond_pot(plan, day - 1), pot_behind(plan, day)) }
}

pub spec fn spent_by(plan: Forecast, day: Int) -> Int {
  others_by(plan, day) + beyond_pot(plan, day)
}

// How far short a bill's day is, with every customer at their slowest.
pub spec fn missing(plan: Forecast, bill: Bill) -> Int {
  day = bill.day(plan.today)
  if bill.kind == :tax and beyond_pot(plan, day) == 0 { return 0 }
  max(spent_by(plan, day) - plan.cash.spending - arrived_before(plan, day), 0)
}

pub spec fn none_short_by(plan: Forecast, day: Int) -> Bool {
  every bill in plan.bills { bill.day(plan.today) > day or missing(plan, bill) == 0 }
}

// Whether no bill in the planned weeks is shorter than it would be in the other plan.
pub spec fn none_shorter(plan: Forecast, other: Forecast) -> Bool {
  every bill in plan.bills {
    bill.day(plan.today) >= plan.today + days_planned or missing(plan, bill) <= missing(other, bill)
  }
}
