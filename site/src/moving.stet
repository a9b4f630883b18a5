// What would come of paying a bill on each of the planned days.
import ./bills { Bill, with_move }
import ./days { BookDay, Day, days_planned, last_planned }
import ./forecast { Forecast }
import ./shortfalls { none_short_by, none_shorter }

pub type Outlook =
  | safe
  | squeezes(Day)  // The bill is safe, but takes money that a bill on this later day needs.
  | unsafe

pub fn after_move(plan: Forecast, id: Int, day: BookDay) -> Forecast {
  Forecast { ..plan, bills: with_move(plan.bills, id, day) }
}

fn without(plan: Forecast, id: Int) -> Forecast {
  Forecast { ..plan, bills: plan.bills.filter(bill => bill.id != id) }
}

pub fn outlook(plan: Forecast, id: Int, day: BookDay) -> Outlook {
  require day >= plan.today

  spec moved = after_move(plan, id, day)
  spec rest = without(plan, id)

  // It agrees with what the page will say of the bill once it's there.
  claim every bill in moved.bills {
    if bill.id == id and bill.can_move() { moved.is_safe(bill) == (result is not :unsafe) }
  }

  // A day is safe just when the bill is safe there, and leaves no planned bill shorter than it
  // would be without it, not even one that's short anyway.
  claim (result is :safe) == (none_short_by(moved, day) and none_shorter(moved, rest))

  // A safe day never costs another planned bill its safety.
  claim every bill in moved.bills {
    if result is :safe
        and rest.bills.has(bill)
        and bill.day(plan.today) <= last_planned(plan.today) {
      moved.is_safe(bill) or not rest.is_safe(bill)
    }
  }

  trouble_anyway = without(plan, id).first_trouble()
  trouble = after_move(plan, id, day).first_trouble() else return :safe
  if trouble <= day { return :unsafe }
  if trouble > last_planned(plan.today) or trouble_anyway == trouble { return :safe }
  :squeezes(trouble)
}

// A bill's outlook on each planned day, starting with today.
pub data Choices { today: Day, outlooks: List<Outlook> }

pub fn choices(plan: Forecast, id: Int) -> Choices {
  outlooks = List.filled_by(days_planned, ahead => outlook(plan, id, plan.today + ahead))
  Choices { today: plan.today, outlooks }
}

pub fn Choices.on(self, day: Day) -> Outlook? { @outlooks.get(day - @today) }

pub fn Choices.first_safe_day(self) -> Day? {
  claim if result is some(day) { @outlooks[day - @today] is :safe }
  claim every ahead, one in @outlooks {
    if one is :safe { result is some(day) and day <= @today + ahead }
  }

  @today + try @outlooks.find(:safe)
}

// For when no day is safe: the first on which the bill is covered and trouble is put off longest.
pub fn Choices.least_risky_day(self) -> Day? {
  furthest =
    try @outlooks.filter_map(one => if one is :squeezes(day) { some(day) } else { none }).max()
  @today + try @outlooks.find(:squeezes(furthest))
}
