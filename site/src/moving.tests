import ./bills { Kind }
import ./cash { Share }
import ./fixtures { Few, Sketch, bill, owed, plan_of, today }

const paving = bill("paving", :supplier, 800, 1)
const wages = bill("wages", :wages, 500, 4)

test "a day isn't safe for the paving if it takes the wages' money" {
  found = choices(plan_of(1000, [paving, wages], expected: [owed("orchard", 900, 0, 6)]), 0)
  expect found.on(today + 3) == :squeezes(today + 4)
  expect found.on(today + 4) == :unsafe and found.on(today + 6) == :unsafe
  expect found.first_safe_day() == today + 7
}

test "a later bill that's short anyway still holds a bill back, within the planned weeks" {
  expect outlook(plan_of(900, [paving, bill("wages", :wages, 5000, 4)]), 0, today)
    == :squeezes(today + 4)
  expect outlook(plan_of(900, [paving, bill("van", :supplier, 5000, 62)]), 0, today) is :squeezes(_)
  expect outlook(plan_of(900, [paving, bill("van", :supplier, 5000, 63)]), 0, today) is :safe
}

test "of the bills that are left shorter, the earliest is named, and wages first within a day" {
  bills = [paving, bill("late wages", :wages, 9, 5), bill("skip", :supplier, 9, 4), wages]
  expect first_left_shorter(plan_of(900, bills), 0)?.name == "wages"
}

// README.md gives this as a limit. The wages are shorter when the share is later.
test "tax harms no later bill if it's paid from a share that's too late for earlier tax" {
  bills = [bill("PAYE", :tax, 10, 9), bill("VAT", :tax, 100, 5), bill("wages", :wages, 900, 20)]
  latest = each(3, 7)
  plan = plan_of(100, bills, expected: [owed("orchard", 500, 0, latest)], tax_share: 20)
  expect plan.is_safe(plan.bills[0])
  expect (outlook(plan, 0, today + 9), plan.shortfall(plan.bills[2]))
    == if latest == 3 { (Outlook.squeezes(today + 20), 410_00) } else { (Outlook.safe, 500_00) }
}

test "only the planned weeks are looked after" {
  expect outlook(plan_of(900, [paving, bill("van", :supplier, 500, 62)]), 0, today) is :squeezes(_)
  expect outlook(plan_of(900, [paving, bill("van", :supplier, 500, 63)]), 0, today) is :safe
}

test "if every day squeezes something, the least risky gets past the nearer trouble" {
  bills = [paving, wages, bill("wages", :wages, 1000, 62)]
  found = choices(plan_of(1000, bills, expected: [owed("orchard", 900, 0, 6)]), 0)
  expect found.first_safe_day() is none
  expect found.least_risky_day(today + 4) == today + 7

  // It has to be later than the trouble that there is now.
  expect found.least_risky_day(today + 61) == today + 7
  expect found.least_risky_day(today + 62) is none
}

test "no day is offered for a bill that can never be covered" {
  found = choices(plan_of(10, [paving]), 0)
  expect found.first_safe_day() is none and found.least_risky_day(today + 1) is none
}

test "on a safe day the bill is safe, and no other loses its safety" (
  sketch: Sketch,
  ahead: Few,
  share: Share,
) {
  var plan = sketch.plan(tax_share: each(0, share))
  before = plan.bills.count(one => plan.is_safe(one))
  plan.bills.push(Bill { ..paving, id: -1, amount: 300 })
  moved = after_move(plan, -1, today + ahead)
  after = moved.bills.count(one => moved.is_safe(one))
  if outlook(plan, -1, today + ahead) is :safe { expect after == before + 1 }
}

// Lives through the days up to a bill's, and returns how far overdrawn that leaves her. Tax is
// never short until the pot has run out.
fn lived_shortfall(plan: Forecast, asked: Bill) -> Int {
  var cash = copy plan.cash, has_pot_run_out = false
  for day in today..=asked.day(today) {
    for one in plan.expected.filter(one => one.latest == day - 1) {
      cash = cash.after_receiving(one.invoice, one.invoice.amount)
    }

    for one in plan.bills.filter(one => one.day(today) == day) {
      if one.kind == :tax and one.amount > cash.tax_pot { has_pot_run_out = true }
      cash = cash.after_paying(one)
    }
  }

  if asked.kind == :tax and not has_pot_run_out { 0 } else { max(-cash.spending, 0) }
}

const chosen = -1

// The bills besides the chosen one that are shorter after than before.
fn left_shorter(before: Forecast, after: Forecast) -> List<Bill> {
  before.bills.filter(
    one => one.id != chosen and lived_shortfall(after, one) > lived_shortfall(before, one)
  )
}

fn with_chosen(take plan: Forecast, is_tax: Bool, pounds: Few, day: Int) -> Forecast {
  kind: Kind = if is_tax { :tax } else { :supplier }
  plan.bills.push(Bill { ..bill("chosen", kind, pounds + 1, day), id: chosen })
  plan
}

test "a day is safe just when the bill is, and leaves no other shorter" (
  sketch: Sketch,
  is_tax: Bool,
  pounds: Few,
  share: Share,
) {
  others = sketch.plan(tax_share: each(0, share))
  plan = with_chosen(others, is_tax, pounds, 1)
  for day in today..today + 10 {
    moved = after_move(plan, chosen, day)
    found = outlook(plan, chosen, day)
    if moved.bills.any(one => one.day(today) <= day and lived_shortfall(moved, one) > 0) {
      expect found is :unsafe
    } else if left_shorter(others, moved).is_empty() {
      expect found is :safe
    } else {
      expect found is :squeezes(_)
    }
  }
}

test "no move that's offered leaves another bill shorter than it was" (
  sketch: Sketch,
  is_tax: Bool,
  pounds: Few,
  ahead: Few,
  share: Share,
) {
  plan = with_chosen(sketch.plan(tax_share: each(0, share)), is_tax, pounds, ahead)
  found = choices(plan, chosen)
  day = found.first_safe_day() else (found.least_risky_day(plan.first_trouble()) else return)
  expect left_shorter(plan, after_move(plan, chosen, day)) == []
}
