// What would come of paying a bill on each of the planned days.
import ./bills { Bill, with_move }
import ./days { BookDay, Day, days_planned, last_planned }
import ./forecast { Forecast }
import ./lemmas/moves { a_move_leaves_the_rest, a_short_bill_leaves_itself_shorter }
import ./reference_sums { missing, none_short_by, none_shorter }

pub type Outlook =
  | safe
  | squeezes(Day)  // It's safe, but leaves another bill shorter. The first trouble is on this day.
  | unsafe

pub fn after_move(plan: Forecast, id: Int, day: BookDay) -> Forecast {
  Forecast { ..plan, bills: with_move(plan.bills, id, day) }
}

pub fn without(plan: Forecast, id: Int) -> Forecast {
  Forecast { ..plan, bills: plan.bills.filter(bill => bill.id != id) }
}

// The first planned bill that's shorter than it would be without this one. That needn't be the
// first uncovered bill, since tax that the pot pays takes nothing from the wages.
pub fn first_left_shorter(plan: Forecast, id: Int) -> Bill? {
  spec others = without(plan, id)
  claim if result is some(first) {
    plan.bills.has(first)
      and first.day(plan.today) <= last_planned(plan.today)
      and missing(plan, first) > missing(others, first)
  }

  // None is passed over, and within a day the wages come first.
  claim every bill in plan.bills {
    if bill.day(plan.today) <= last_planned(plan.today)
        and missing(plan, bill) > missing(others, bill) {
      result is some(first)
        and (first.day(plan.today), first.kind != :wages)
          <= (bill.day(plan.today), bill.kind != :wages)
    }
  }

  rest = without(plan, id)
  plan.planned_bills().first_where(bill => {
    // Most bills are covered, and needn't be added up a second time.
    gap = plan.shortfall(bill)
    gap > 0 and gap > rest.shortfall(bill)
  })
}

pub fn outlook(plan: Forecast, id: Int, day: BookDay) -> Outlook {
  require day >= plan.today

  spec moved = after_move(plan, id, day)
  spec rest = without(plan, id)

  // It agrees with what the page will say of the bill once it's there.
  claim every bill in moved.bills {
    if bill.id == id and bill.can_move() { moved.is_safe(bill) == (result is not :unsafe) }
  }

  // A day is safe just when the bill is safe there, and leaves no planned bill shorter than it
  // would be without it, not even one that's short anyway.
  claim (result is :safe) == (none_short_by(moved, day) and none_shorter(moved, rest))

  claim if result is :squeezes(first) {
    none_short_by(moved, first - 1) and not none_short_by(moved, first)
  }

  // A safe day never costs another planned bill its safety.
  claim every bill in moved.bills {
    if result is :safe
        and rest.bills.has(bill)
        and bill.day(plan.today) <= last_planned(plan.today) {
      moved.is_safe(bill) or not rest.is_safe(bill)
    }
  }

  tried = after_move(plan, id, day)
  trouble = tried.first_trouble() else return :safe
  if trouble <= day { return :unsafe }
  proof a_move_leaves_the_rest(plan, id, day)
  proof a_short_bill_leaves_itself_shorter(tried, id)
  if first_left_shorter(tried, id) is none { return :safe }
  :squeezes(trouble)
}

// A bill's outlook on each planned day, starting with today.
pub data Choices { today: Day, outlooks: List<Outlook> }

pub fn choices(plan: Forecast, id: Int) -> Choices {
  claim result.today == plan.today and result.outlooks.size == 9 * 7
  claim every day: BookDay {
    if plan.today <= day < plan.today + 9 * 7 { result.on(day) == outlook(plan, id, day) }
  }

  outlooks = List.filled_by(days_planned, ahead => outlook(plan, id, plan.today + ahead))
  Choices { today: plan.today, outlooks }
}

pub fn Choices.on(self, day: Day) -> Outlook? { @outlooks.get(day - @today) }

pub fn Choices.first_safe_day(self) -> Day? {
  claim if result is some(day) { @outlooks[day - @today] is :safe }
  claim every ahead, one in @outlooks {
    if one is :safe { result is some(day) and day <= @today + ahead }
  }

  @today + try @outlooks.find(:safe)
}

// For when no day is safe: the first on which the bill is covered and trouble is put off longest.
// There's none unless that's later than the first trouble falls now.
pub fn Choices.least_risky_day(self, trouble_now: Day?) -> Day? {
  claim if result is some(day) {
    @outlooks[day - @today] is :squeezes(trouble) and trouble_now is some(now) and now < trouble
  }

  // No day puts trouble off longer, and no earlier day does as well.
  claim every ahead, one in @outlooks {
    if one is :squeezes(other) and trouble_now is some(now) and now < other {
      result is some(day)
        and @outlooks[day - @today] is :squeezes(trouble)
        and (other < trouble or (other == trouble and day <= @today + ahead))
    }
  }

  furthest =
    try @outlooks.filter_map(one => if one is :squeezes(day) { some(day) } else { none }).max()
  if furthest <= try trouble_now { return none }
  @today + try @outlooks.find(:squeezes(furthest))
}
