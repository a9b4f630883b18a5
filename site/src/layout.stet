// Where things go on the chart.
import ./bills { Bill }
import ./days { Day, days_planned }

// How far across the chart a day begins, as a percentage. A day that's off the chart is at its
// edge.
pub fn start_of(day: Day, today: Day) -> F64 {
  F64((day - today).clamp(0, days_planned)) * 100.0 / F64(days_planned)
}

pub fn middle_of(day: Day, today: Day) -> F64 {
  (start_of(day, today) + start_of(day + 1, today)) / 2.0
}

// Days in a row that have the same value.
pub data Run<T> { key first: Day, last: Day, value: T }

// `daily` has a value for each day, starting with today.
pub fn runs<T: Equal + Copy + Owned>(daily: [T], today: Day) -> List<Run<T>> {
  var found = List<Run<T>>()
  for ahead, value in daily {
    if ahead > 0 and daily[ahead - 1] == value {
      found[found.size - 1].last += 1
    } else {
      found.push(Run { first: today + ahead, last: today + ahead, value })
    }
  }

  found
}

// Regular wages share a band, and every other bill has its own. They're in order of due date, so
// that no band changes place while its bill slides.
pub fn bands(bills: [Bill], today: Day) -> List<List<Bill>> {
  var found = Map<(Bool, Int), List<Bill>>()
  for bill in bills.sorted_by(one => (one.due, one.id)) {
    // Overdue wages all land on today, where they would hide each other.
    shared = if bill.kind == :wages and bill.due >= today { bill.series } else { none }
    found.get_or_insert((shared is none, shared else bill.id), []).push(bill)
  }

  found.values()
}
