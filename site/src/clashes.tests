import ./bills { Kind }
import ./cash { Share }
import ./fixtures { Few, Sketch, bill, owed, plan_of, promised_by, today }

fn jobs(expected: [Expected]) -> List<Text> { expected.map(one => one.invoice.job) }

fn wages_verdict(pounds: Int) -> Verdict {
  expected: List<Expected> = [
    owed("hedge", 200, -9, none),
    owed("orchard", 600, 1, 9),
    owed("pond", 400, -2, 4),
    owed("terrace", 9000, 4, 20),
  ]
  plan = plan_of(100, [bill("wages", :wages, pounds, 4)], expected: expected)
  verdict(plan, plan.bills[0])
}

expect wages_verdict(100) is :safe

test "of the invoices that are enough alone, the longest due is asked for" {
  :clash(clash) = wages_verdict(500) else panic("it should clash")
  expect clash.gap == 40_000
  expect jobs(clash.needed) == ["pond"] and jobs(clash.instead) == ["orchard"]
}

test "otherwise as few are asked for as will do" {
  :clash(two) = wages_verdict(1100) else panic("it should clash")
  expect jobs(two.needed) == ["orchard", "pond"]
  :clash(three) = wages_verdict(1300) else panic("it should clash")
  expect jobs(three.needed) == ["orchard", "pond", "hedge"]
}

// What's needed, and what would do instead, for Friday's wages.
fn picks(pounds: Int) -> (List<Text>, List<Text>) {
  plan = plan_of(0, [bill("wages", :wages, pounds, 4)], expected: [
    owed("bad debt", 5000, -400, none),
    promised_by(owed("too late", 4000, -9, 9), 4),
    promised_by(owed("broken", 700, -8, 9), -1),
    owed("counted", 800, -7, 9),
    promised_by(owed("uncounted", 200, -6, none), 0),
    promised_by(owed("promised", 300, -5, 9), 3),
    promised_by(owed("not yet due", 9000, 4, 9), 3),
  ])
  :clash(clash) = verdict(plan, plan.bills[0]) else panic("it should clash")
  (jobs(clash.needed), jobs(clash.instead))
}

test "a clash keeps to what's promised in time, if that would cover it" {
  expect picks(200) == (["uncounted"], ["promised"])
  expect picks(500) == (["promised", "uncounted"], [])
}

test "then it takes in what's counted, unless that's promised too late" {
  expect picks(501) == (["broken"], ["counted"])
  expect picks(2000) == (["counted", "broken", "promised", "uncounted"], [])
}

test "only then does it ask for a bad debt, or what's promised too late" {
  expect picks(2001) == (["bad debt"], ["too late"])
}

test "an invoice that isn't due before the bill is no help" {
  expect wages_verdict(1301) is :short(100)
}

test "a covered bill waits on an earlier clash, as does tax that the pot pays" {
  bills = [bill("wages", :wages, 500, 4), bill("VAT", :tax, 50, 5), bill("skip", :supplier, 9, 9)]
  plan = plan_of(0, bills, expected: [owed("orchard", 900, 0, 6)], tax_pot: 50)
  expect plan.bills[1..].all(one => verdict(plan, one) is :waiting)
}

test "an invoice that two bills need is one call, for the earlier" {
  bills = [bill("skip", :supplier, 9, 5), bill("wages", :wages, 500, 4)]
  plan = plan_of(0, bills, expected: [owed("orchard", 900, 0, 6)])
  expect calls(plan).map(call => call.bill.name) == ["wages"]
}

test "a short bill asks for all that's due and not counted, by size and then by due date" {
  plan = plan_of(0, [bill("wages", :wages, 9000, 4)], expected: [
    owed("gate", 300, 2, 9),
    owed("counted", 900, 0, 3),
    owed("hedge", 300, -9, none),
    owed("that day", 400, 4, 4),
    owed("day after", 900, 5, 5),
    owed("orchard", 600, 1, 4),
  ])
  expect jobs(calls(plan).map(call => call.expected)) == ["orchard", "that day", "hedge", "gate"]
}

test "a clash doesn't ask for what's due on its own day" {
  expected = [owed("terrace", 9000, 4, 20), owed("orchard", 600, 1, 9)]
  plan = plan_of(0, [bill("wages", :wages, 500, 4)], expected: expected)
  expect jobs(calls(plan).map(call => call.expected)) == ["orchard"]
}

test "what a short bill asks for may cover it to the last pound" {
  expected = [owed("terrace", 400, 4, 20), owed("orchard", 600, 1, 9)]
  pounds = each(1100, 1101)
  plan = plan_of(100, [bill("wages", :wages, pounds, 4)], expected: expected)
  expect asks_for_enough(plan, plan.bills[0]) == (pounds == 1100)
}

// What Friday's bill asks for at a share of 20, or none if it isn't a clash.
fn asked_at_a_fifth(kind: Kind, pounds: Int, spending: Int = 0) -> (List<Text>, List<Text>)? {
  expected = [owed("orchard", 1000, -2, 9), owed("pond", 500, -1, 9)]
  plan = plan_of(spending, [bill("bill", kind, pounds, 4)], expected: expected, tax_share: 20)
  :clash(clash) = verdict(plan, plan.bills[0]) else return none
  (jobs(clash.needed), jobs(clash.instead))
}

test "only what's hers to spend goes towards covering wages" {
  expect asked_at_a_fifth(:wages, 400) == (["orchard"], ["pond"])
  expect asked_at_a_fifth(:wages, 401) == (["orchard"], [])
  expect asked_at_a_fifth(:wages, 801) == (["orchard", "pond"], [])
  expect asked_at_a_fifth(:wages, 1201) is none
}

test "both parts go towards covering tax, and the share alone does if she's overdrawn" {
  expect asked_at_a_fifth(:tax, 1000) == (["orchard"], [])
  expect asked_at_a_fifth(:tax, 1500) == (["orchard", "pond"], [])
  expect asked_at_a_fifth(:tax, 200, spending: -9000) == (["orchard"], [])
  expect asked_at_a_fifth(:tax, 301, spending: -9000) is none
}

test "what's due on a short bill's day has to cover it without its share" {
  expected = [owed("terrace", 400, 4, 20), owed("orchard", 600, 1, 9)]
  pounds = each(900, 901)
  plan = plan_of(100, [bill("wages", :wages, pounds, 4)], expected: expected, tax_share: 20)
  expect asks_for_enough(plan, plan.bills[0]) == (pounds == 900)
}

// The orchard's share is £200, and pays the VAT only if it comes before it.
fn wages_after_vat(pounds: Int) -> Forecast {
  bills = [bill("VAT", :tax, 300, 2), bill("wages", :wages, pounds, 8)]
  plan_of(300, bills, expected: [owed("orchard", 1000, 0, 5)], tax_share: 20)
}

test "a bill isn't called short if prompt payers' shares would leave enough for it" {
  verdicts = [800, 801, 1000, 1001].map(pounds => {
    plan = wages_after_vat(pounds)
    verdict(plan, plan.bills[1])
  })

  expect verdicts == [:safe, :late_shares(1_00), :late_shares(200_00), :short(1_00)]
}

test "tax asks for a share only if a later bill is the shorter without it" {
  pounds = each(800, 801, 1001)
  asked = calls(wages_after_vat(pounds)).map(call => (call.bill.name, call.purpose))
  if pounds == 800 { expect asked.is_empty() } else { expect asked == [("VAT", :for_the_pot)] }
}

fn once_answered(take plan: Forecast) -> Forecast {
  for call in calls(plan) {
    plan.expected[call.expected.invoice.id].latest = call.bill.day(today) - 1
  }

  plan
}

test "if everyone who's rung pays by the day asked, no clash is left" (
  sketch: Sketch,
  share: Share,
) {
  plan = once_answered(sketch.plan(tax_share: each(0, share)))
  expect plan.bills.all(one => verdict(plan, one) is not :clash(_) | :late_shares(_))
}

test "nor is any bill then shorter than if everyone had paid on time" (
  sketch: Sketch,
  share: Share,
) {
  var prompt = sketch.plan(tax_share: each(0, share))
  plan = once_answered(prompt)
  for edit one in prompt.expected { one.latest = one.invoice.due }
  expect plan.bills.all(one => plan.shortfall(one) <= prompt.shortfall(one))
}

test "promises don't stop the calls from settling every clash" (sketch: Sketch, days: List<Few?>) {
  var promised = sketch.plan()
  for i, day in days[..min(days.size, promised.expected.size)] {
    promised.expected[i].invoice.promised = day.map(ahead => today + ahead - 1)
  }

  plan = once_answered(promised)
  expect plan.bills.all(one => verdict(plan, one) is not :clash(_))
}

// Tax and then one more bill, for which a promise and its share are often just enough.
data Promising {
  spending: Few,
  tax: List<(Few, Few)>,
  last: (Kind, Few),
  invoices: List<(Few, Few, Few?, Few?)>,
} where tax.size <= 3 and invoices.size <= 4

fn Promising.plan(self, tax_share: Share, more: Int) -> Forecast {
  taxes = @tax.map(((pounds, day)) => bill("VAT", :tax, pounds + 1, day))
  expected = @invoices.map(((pounds, due, late, promise)) => {
    latest = late.map(days => max(max(due - 3 + days * 2, (promise else 0) - 1), 0))
    one = owed("job", pounds * 2 + 2, due - 3, latest)
    if promise is some(day) { promised_by(one, day - 1) } else { one }
  })

  last = bill("last", @last.0, @last.1 + 1 + more, 9)
  plan_of(@spending, taxes + [last], expected: expected, tax_share: tax_share)
}

// Whether a bill would be covered, if those who have promised in time for it kept their word.
fn would_promises_do(take plan: Forecast, needy: Bill) -> Bool {
  for edit one in plan.expected {
    day = one.invoice.promised else continue
    if today <= day < needy.day(today) { one.latest = max(day, one.invoice.due) }
  }

  plan.is_covered(needy)
}

test "nobody else is listed for a bill that kept promises would cover, and the calls still do" (
  drawn: Promising,
) {
  for share in [0, 20, 50] {
    for more in 0..30 {
      plan = drawn.plan(share, more)
      uncovered = plan.bills.filter(one => not would_promises_do(plan, one))
      for call in calls(plan).filter(call => not call.is_promised(today)) {
        expect uncovered.any(one => one.day(today) >= call.bill.day(today))
      }

      answered = once_answered(plan)
      expect plan.bills.all(one => answered.shortfall(one) <= plan.on_time().shortfall(one))
    }
  }
}
