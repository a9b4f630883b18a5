import ./fixtures { Sketch, bill, owed, plan_of, today }

fn jobs(expected: [Expected]) -> List<Text> { expected.map(one => one.invoice.job) }

fn wages_verdict(pounds: Int) -> Verdict {
  expected: List<Expected> = [
    owed("hedge", 200, -9, none),
    owed("orchard", 600, 1, 9),
    owed("pond", 400, -2, 4),
    owed("terrace", 9000, 4, 20),
  ]
  plan = plan_of(100, [bill("wages", :wages, pounds, 4)], expected: expected)
  verdict(plan, plan.bills[0])
}

expect wages_verdict(100) is :safe

test "of the invoices that are enough alone, the longest due is asked for" {
  :clash(clash) = wages_verdict(500) else panic("it should clash")
  expect clash.gap == 40_000
  expect jobs(clash.needed) == ["pond"] and jobs(clash.instead) == ["orchard"]
}

test "otherwise as few are asked for as will do" {
  :clash(two) = wages_verdict(1100) else panic("it should clash")
  expect jobs(two.needed) == ["orchard", "pond"]
  :clash(three) = wages_verdict(1300) else panic("it should clash")
  expect jobs(three.needed) == ["orchard", "pond", "hedge"]
}

test "an invoice that isn't due before the bill is no help" {
  expect wages_verdict(1301) is :short(100)
}

test "a covered bill waits on an earlier clash, as does tax that the pot pays" {
  bills = [bill("wages", :wages, 500, 4), bill("VAT", :tax, 50, 5), bill("skip", :supplier, 9, 9)]
  plan = plan_of(0, bills, expected: [owed("orchard", 900, 0, 6)], tax_pot: 50)
  expect plan.bills[1..].all(one => verdict(plan, one) is :waiting)
}

test "an invoice that two bills need is one call, for the earlier" {
  bills = [bill("skip", :supplier, 9, 5), bill("wages", :wages, 500, 4)]
  plan = plan_of(0, bills, expected: [owed("orchard", 900, 0, 6)])
  expect calls(plan).map(call => call.bill.name) == ["wages"]
}

test "a short bill asks for all that's due and not counted, by size and then by due date" {
  plan = plan_of(0, [bill("wages", :wages, 9000, 4)], expected: [
    owed("gate", 300, 2, 9),
    owed("counted", 900, 0, 3),
    owed("hedge", 300, -9, none),
    owed("that day", 400, 4, 4),
    owed("day after", 900, 5, 5),
    owed("orchard", 600, 1, 4),
  ])
  expect jobs(calls(plan).map(call => call.expected)) == ["orchard", "that day", "hedge", "gate"]
}

test "a clash doesn't ask for what's due on its own day" {
  expected = [owed("terrace", 9000, 4, 20), owed("orchard", 600, 1, 9)]
  plan = plan_of(0, [bill("wages", :wages, 500, 4)], expected: expected)
  expect jobs(calls(plan).map(call => call.expected)) == ["orchard"]
}

test "what a short bill asks for may cover it to the last pound" {
  expected = [owed("terrace", 400, 4, 20), owed("orchard", 600, 1, 9)]
  pounds = each(1100, 1101)
  plan = plan_of(100, [bill("wages", :wages, pounds, 4)], expected: expected)
  expect asks_for_enough(plan, plan.bills[0]) == (pounds == 1100)
}

fn once_answered(take plan: Forecast) -> Forecast {
  for call in calls(plan) {
    plan.expected[call.expected.invoice.id].latest = call.bill.day(today) - 1
  }

  plan
}

test "if everyone who's rung pays by the day asked, no clash is left" (sketch: Sketch) {
  plan = once_answered(sketch.plan())
  expect plan.bills.all(one => verdict(plan, one) is not :clash(_))
}

test "nor is any bill then shorter than if everyone had paid on time" (sketch: Sketch) {
  plan = once_answered(sketch.plan())
  var prompt = sketch.plan()
  for edit one in prompt.expected { one.latest = one.invoice.due }
  expect plan.bills.all(one => plan.shortfall(one) <= prompt.shortfall(one))
}
