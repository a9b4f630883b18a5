import ./fixtures { bill, owed, plan_of, today }

fn sentence(name: Str, amount: Int, day: Int) -> Text {
  expected = [
    owed("orchard job", 600, -1, 30),
    owed("The Swan", 300, -1, 30),
    owed("pond", 100, -1, 30),
  ]
  plan = plan_of(50, [bill(name, :supplier, amount, day)], expected: expected)
  verdict_sentence(plan, plan.bills[0])
}

expect sentence("wages", 500, 4) == "Friday’s wages need the orchard job paid by Thursday."
expect sentence("grass", 500, -3) == "Today’s grass needs the orchard job paid right away."
expect sentence("VAT", 500, 1) == "Tomorrow’s VAT needs the orchard job paid today."

expect sentence("VAT", 1050, 2)
  == "Wednesday’s VAT needs the orchard job, the Swan and the pond paid by tomorrow."

expect sentence("wages", 500, 18)
  == "The wages on Friday 19 March need the orchard job paid by Thursday 18 March."

expect sentence("wages", 1200, 4)
  == "Friday’s wages would leave you £150 short, even if everyone paid on time."

expect sentence("fuel", 50, 8)
  == "Next Tuesday’s fuel is safe, with every customer at their slowest."

expect capitalised("élagage") == "Élagage" and capitalised("") == ""

type Offset = Int where 0 <= it <= 800

// A reader takes a date that has no year for the nearest such day.
test "two latest days that are a year apart never read the same" (ahead: Offset) {
  (sooner, later) = (owed("job", 1, 0, ahead), owed("job", 1, 0, ahead + each(365, 366)))
  expect arrival(sooner, today) != arrival(later, today)
}

test "nor do two due dates" (ago: Offset) {
  (later, sooner) = (owed("job", 1, -ago, 9), owed("job", 1, -ago - each(365, 366), 9))
  expect arrival(sooner, today) != arrival(later, today)
}

test "of the largest bills past the chart, the earliest is named, and the chart's last day is not" {
  plan = plan_of(0, [
    bill("digger", :supplier, 9000, 62),
    bill("fuel", :supplier, 60, 63),
    bill("wages", :wages, 500, 70),
    bill("VAT", :tax, 500, 64),
  ])
  expect not_counted_yet(plan) == "Not counted yet: the VAT on Tuesday 4 May, £500, and 2 more."
}

test "a bill that has been moved into the chart is counted, whenever it's due" {
  expect not_counted_yet(plan_of(0, [bill("VAT", :tax, 500, 64).moved(today + 62)])) is none
}

fn habit_of(history: List<customers.DaysLate>, overdue: Int = 0) -> Text {
  invoice = owed("job", 1, -overdue, none).invoice
  habit(Customer { id: 0, name: "Ann", history, invoices: [invoice] }, today)
}

test "the thirty days are explained, and aren't passed off as how late someone has been" {
  expect habit_of([]) == "No payments yet, so taken to be up to 30 days late."
  expect habit_of([0, 0])
    == "Always on time. Fewer than 3 payments, so taken to be up to 30 days late."
  expect habit_of([0], overdue: 1)
    == "Now 1 day late, and later than ever. Fewer than 3 payments, so taken to be up to 30 days late."
  expect habit_of([0, 45])
    == "Usually 45 days late, and 45 days late at worst. Fewer than 3 payments, so the plan allows at least 30 days."
  expect habit_of([0, 0, 0]) == "Always on time."
}

test "someone whose only invoice was written off isn't said to be just thirty days late" {
  expect habit(Customer { id: 0, name: "Ann", written_off: 60 }, today)
    == "No payments yet, so the plan allows at least 30 days. {write_off_sentence(60)}"
}
