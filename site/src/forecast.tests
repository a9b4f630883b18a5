import ./cash { Share }
import ./fixtures { Sketch, bill, owed, plan_of, today }

fn safety(plan: Forecast) -> List<Bool> { plan.bills.map(one => plan.is_safe(one)) }

test "a bill may take the last penny" {
  expect safety(plan_of(500, [bill("wages", :wages, 500, 4)])) == [true]
  expect safety(plan_of(499, [bill("wages", :wages, 500, 4)])) == [false]
}

test "Friday's wages are safe only if the invoice is sure by Thursday" {
  wages = bill("wages", :wages, 500, 4)
  expect safety(plan_of(0, [wages], expected: [owed("orchard", 900, 0, 3)])) == [true]
  expect safety(plan_of(0, [wages], expected: [owed("orchard", 900, 0, 4)])) == [false]
  expect safety(plan_of(0, [wages], expected: [owed("orchard", 900, -40, none)])) == [false]
}

test "a bill that's covered isn't safe after one that isn't" {
  bills = [
    bill("skip", :supplier, 10, 9), bill("wages", :wages, 500, 4), bill("fuel", :supplier, 50, 1),
  ]
  plan = plan_of(100, bills, expected: [owed("orchard", 900, 0, 6)])
  expect plan.is_covered(plan.bills[0])
  expect safety(plan) == [false, false, true]
  expect plan.first_trouble() == today + 4
}

test "bills on one day stand or fall together" {
  plan = plan_of(500, [bill("wages", :wages, 500, 4), bill("skip", :supplier, 1, 4)])
  expect safety(plan) == [false, false]
}

test "the tax pot pays tax and nothing else" {
  plan = plan_of(0, [bill("VAT", :tax, 300, 2), bill("wages", :wages, 1, 4)], tax_pot: 9000)
  expect safety(plan) == [true, false]
}

test "the pot is spent only once, and the rest of the tax takes spending money" {
  plan = plan_of(250, [bill("PAYE", :tax, 300, 2), bill("VAT", :tax, 300, 3)], tax_pot: 400)
  expect [2, 3].map(day => plan.spare(today + day)) == [25_000, 5000]
}

test "wages can't count on the share that's bound for the pot" {
  (pounds, expected) = (each(800, 801), [owed("orchard", 1000, 0, 3)])
  plan = plan_of(0, [bill("wages", :wages, pounds, 4)], expected: expected, tax_share: 20)
  expect safety(plan) == [pounds == 800]
}

test "tax can, from the day after it's expected" {
  latest = each(1, 2)
  bills = [bill("VAT", :tax, 200, 2), bill("wages", :wages, 1000, 4)]
  plan = plan_of(200, bills, expected: [owed("orchard", 1000, 0, latest)], tax_share: 20)

  // A share that comes too late for the VAT stays in the pot.
  expect safety(plan) == [true, latest == 1]
  expect plan.spare(today + 4) == if latest == 1 { 0 } else { -200_00 }
}

test "a share that's too late for one tax bill pays the next" {
  bills = [bill("VAT", :tax, 300, 2), bill("PAYE", :tax, 250, 6)]
  plan = plan_of(300, bills, expected: [owed("orchard", 1000, 0, 3)], tax_share: 20)
  expect [2, 4, 6].map(day => plan.spare(today + day)) == [0, 800_00, 750_00]
}

// Lives through the days one at a time, and returns the first on which a payment bounces.
fn first_bounce(plan: Forecast) -> Day? {
  var cash = copy plan.cash
  for day in today..today + 10 {
    for one in plan.bills.filter(one => max(one.due, today) == day) {
      after = cash.after_paying(one)
      if after.spending < min(cash.spending, 0) { return day }
      cash = copy after
    }

    for one in plan.expected.filter(one => one.latest == day) {
      cash = cash.after_receiving(one.invoice, one.invoice.amount)
    }
  }

  none
}

test "the forecast agrees with living through the days" (sketch: Sketch, share: Share) {
  plan = sketch.plan(tax_share: each(0, share))
  bounce = first_bounce(plan)
  expect plan.first_trouble() == bounce
  expect safety(plan) == plan.bills.map(one => one.day(today) < (bounce else today + 99))
}
