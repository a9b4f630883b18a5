import ./bills { Kind }
import ./cash { Share }
import ./fixtures { Few, Sketch, bill, jobs, owed, plan_of, promised_by, today, wages_after_vat }

test "an invoice that two bills need is one call, for the earlier" {
  bills = [bill("skip", :supplier, 9, 5), bill("wages", :wages, 500, 4)]
  plan = plan_of(0, bills, expected: [owed("orchard", 900, 0, 6)])
  expect calls(plan).map(call => call.bill.name) == ["wages"]
}

test "a short bill asks for all that's due and not counted, by size and then by due date" {
  plan = plan_of(0, [bill("wages", :wages, 9000, 4)], expected: [
    owed("gate", 300, 2, 9),
    owed("counted", 900, 0, 3),
    owed("hedge", 300, -9, none),
    owed("that day", 400, 4, 4),
    owed("day after", 900, 5, 5),
    owed("orchard", 600, 1, 4),
  ])
  expect jobs(calls(plan).map(call => call.expected)) == ["orchard", "that day", "hedge", "gate"]
}

test "a clash doesn't ask for what's due on its own day" {
  expected = [owed("terrace", 9000, 4, 20), owed("orchard", 600, 1, 9)]
  plan = plan_of(0, [bill("wages", :wages, 500, 4)], expected: expected)
  expect jobs(calls(plan).map(call => call.expected)) == ["orchard"]
}

test "what a short bill asks for may cover it to the last pound" {
  expected = [owed("terrace", 400, 4, 20), owed("orchard", 600, 1, 9)]
  pounds = each(1100, 1101)
  plan = plan_of(100, [bill("wages", :wages, pounds, 4)], expected: expected)
  expect asks_for_enough(plan, plan.bills[0]) == (pounds == 1100)
}

test "what's due on a short bill's day has to cover it without its share" {
  expected = [owed("terrace", 400, 4, 20), owed("orchard", 600, 1, 9)]
  pounds = each(900, 901)
  plan = plan_of(100, [bill("wages", :wages, pounds, 4)], expected: expected, tax_share: 20)
  expect asks_for_enough(plan, plan.bills[0]) == (pounds == 900)
}

test "tax asks for a share only if a later bill is the shorter without it" {
  pounds = each(800, 801, 1001)
  asked = calls(wages_after_vat(pounds)).map(call => (call.bill.name, call.purpose))
  if pounds == 800 { expect asked.is_empty() } else { expect asked == [("VAT", :for_the_pot)] }
}

fn once_answered(take plan: Forecast) -> Forecast {
  for call in calls(plan) {
    plan.expected[call.expected.invoice.id].latest = call.bill.day(today) - 1
  }

  plan
}

test "if everyone who's rung pays by the day asked, no clash is left" (
  sketch: Sketch,
  share: Share,
) {
  plan = once_answered(sketch.plan(tax_share: each(0, share)))
  expect plan.bills.all(one => verdict(plan, one) is not :clash(_, _))
}

test "nor is any bill then shorter than if everyone had paid on time" (
  sketch: Sketch,
  share: Share,
) {
  var prompt = sketch.plan(tax_share: each(0, share))
  plan = once_answered(prompt)
  for edit one in prompt.expected { one.latest = one.invoice.due }
  expect plan.bills.all(one => plan.shortfall(one) <= prompt.shortfall(one))
}

test "promises don't stop the calls from settling every clash" (sketch: Sketch, days: List<Few?>) {
  var promised = sketch.plan()
  for i, day in days[..min(days.size, promised.expected.size)] {
    promised.expected[i].invoice.promised = day.map(ahead => today + ahead - 1)
  }

  plan = once_answered(promised)
  expect plan.bills.all(one => verdict(plan, one) is not :clash(_, _))
}

// Tax and then one more bill, for which a promise and its share are often just enough.
data Promising {
  spending: Few,
  tax: List<(Few, Few)>,
  last: (Kind, Few),
  invoices: List<(Few, Few, Few?, Few?)>,
} where tax.size <= 3 and invoices.size <= 4

fn Promising.plan(self, tax_share: Share, more: Int) -> Forecast {
  taxes = @tax.map(((pounds, day)) => bill("VAT", :tax, pounds + 1, day))
  expected = @invoices.map(((pounds, due, late, promise)) => {
    latest = late.map(days => max(max(due - 3 + days * 2, (promise else 0) - 1), 0))
    one = owed("job", pounds * 2 + 2, due - 3, latest)
    if promise is some(day) { promised_by(one, day - 1) } else { one }
  })

  last = bill("last", @last.0, @last.1 + 1 + more, 9)
  plan_of(@spending, taxes + [last], expected: expected, tax_share: tax_share)
}

// Whether a bill would be covered, if those who have promised in time for it kept their word.
fn would_promises_do(take plan: Forecast, needy: Bill) -> Bool {
  for edit one in plan.expected {
    day = one.invoice.promised else continue
    if today <= day < needy.day(today) { one.latest = max(day, one.invoice.due) }
  }

  plan.is_covered(needy)
}

test "nobody else is listed for a bill that kept promises would cover, and the calls still do" (
  drawn: Promising,
) {
  for share in [0, 20, 50] {
    for more in 0..30 {
      plan = drawn.plan(share, more)
      uncovered = plan.bills.filter(one => not would_promises_do(plan, one))
      for call in calls(plan).filter(call => not call.is_promised(today)) {
        expect uncovered.any(one => one.day(today) >= call.bill.day(today))
      }

      answered = once_answered(plan)
      expect plan.bills.all(one => answered.shortfall(one) <= plan.on_time().shortfall(one))
    }
  }
}
