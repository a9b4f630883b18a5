import ./bills { Kind }
import ./customers { Expected }
import ./fixtures { bill, jobs, owed, plan_of, promised_by, wages_after_vat }

fn wages_verdict(pounds: Int) -> Verdict {
  expected: List<Expected> = [
    owed("hedge", 200, -9, none),
    owed("orchard", 600, 1, 9),
    owed("pond", 400, -2, 4),
    owed("terrace", 9000, 4, 20),
  ]
  plan = plan_of(100, [bill("wages", :wages, pounds, 4)], expected: expected)
  verdict(plan, plan.bills[0])
}

expect wages_verdict(100) is :safe

test "an invoice that isn't due before the bill is no help" {
  expect wages_verdict(1301) is :short(100)
}

test "a covered bill waits on an earlier clash, as does tax that the pot pays" {
  bills = [bill("wages", :wages, 500, 4), bill("VAT", :tax, 50, 5), bill("skip", :supplier, 9, 9)]
  plan = plan_of(0, bills, expected: [owed("orchard", 900, 0, 6)], tax_pot: 50)
  expect plan.bills[1..].all(one => verdict(plan, one) is :waiting)
}

test "a bill isn't called short if prompt payers' shares would leave enough for it" {
  verdicts = [800, 801, 1000, 1001].map(pounds => {
    plan = wages_after_vat(pounds)
    verdict(plan, plan.bills[1])
  })

  expect verdicts
    == [:safe, :clash(1_00, :shares(:everyone)), :clash(200_00, :shares(:everyone)), :short(1_00)]
}

// Which invoices a clash names.

test "of the invoices that are enough alone, the longest due is asked for" {
  :clash(gap, :invoices(pick)) = wages_verdict(500) else panic("it should clash")
  expect gap == 40_000
  expect jobs(pick.needed) == ["pond"] and jobs(pick.instead) == ["orchard"]
}

test "otherwise as few are asked for as will do" {
  :clash(_, :invoices(two)) = wages_verdict(1100) else panic("it should clash")
  expect jobs(two.needed) == ["orchard", "pond"]
  :clash(_, :invoices(three)) = wages_verdict(1300) else panic("it should clash")
  expect jobs(three.needed) == ["orchard", "pond", "hedge"]
}

// What's needed, and what would do instead, for Friday's wages.
fn picks(pounds: Int) -> (List<Text>, List<Text>) {
  plan = plan_of(0, [bill("wages", :wages, pounds, 4)], expected: [
    owed("bad debt", 5000, -400, none),
    promised_by(owed("too late", 4000, -9, 9), 4),
    promised_by(owed("broken", 700, -8, 9), -1),
    owed("counted", 800, -7, 9),
    promised_by(owed("uncounted", 200, -6, none), 0),
    promised_by(owed("promised", 300, -5, 9), 3),
    promised_by(owed("not yet due", 9000, 4, 9), 3),
  ])
  :clash(_, :invoices(pick)) = verdict(plan, plan.bills[0]) else panic("it should clash")
  (jobs(pick.needed), jobs(pick.instead))
}

test "a clash keeps to what's promised in time, if that would cover it" {
  expect picks(200) == (["uncounted"], ["promised"])
  expect picks(500) == (["promised", "uncounted"], [])
}

test "then it takes in what's counted, unless that's promised too late" {
  expect picks(501) == (["broken"], ["counted"])
  expect picks(2000) == (["counted", "broken", "promised", "uncounted"], [])
}

test "only then does it ask for a bad debt, or what's promised too late" {
  expect picks(2001) == (["bad debt"], ["too late"])
}

// What Friday's bill asks for at a share of 20, or none if it isn't a clash.
fn asked_at_a_fifth(kind: Kind, pounds: Int, spending: Int = 0) -> (List<Text>, List<Text>)? {
  expected = [owed("orchard", 1000, -2, 9), owed("pond", 500, -1, 9)]
  plan = plan_of(spending, [bill("bill", kind, pounds, 4)], expected: expected, tax_share: 20)
  :clash(_, :invoices(pick)) = verdict(plan, plan.bills[0]) else return none
  (jobs(pick.needed), jobs(pick.instead))
}

test "only what's hers to spend goes towards covering wages" {
  expect asked_at_a_fifth(:wages, 400) == (["orchard"], ["pond"])
  expect asked_at_a_fifth(:wages, 401) == (["orchard"], [])
  expect asked_at_a_fifth(:wages, 801) == (["orchard", "pond"], [])
  expect asked_at_a_fifth(:wages, 1201) is none
}

test "both parts go towards covering tax, and the share alone does if she's overdrawn" {
  expect asked_at_a_fifth(:tax, 1000) == (["orchard"], [])
  expect asked_at_a_fifth(:tax, 1500) == (["orchard", "pond"], [])
  expect asked_at_a_fifth(:tax, 200, spending: -9000) == (["orchard"], [])
  expect asked_at_a_fifth(:tax, 301, spending: -9000) is none
}
