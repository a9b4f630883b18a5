// Payments that come round again, such as wages. Each time is a bill of its own, so that one can be
// paid or moved without the others.
import time
import ./bills { Bill }
import ./days { BookDay, Day, date_of }

pub table Interval | label: Str {
  weekly           | "Every week"
  fortnightly      | "Every two weeks"
  monthly          | "Every month"
}

// `pattern` is its first bill, and `made` counts those that have been put in the books.
pub data Regular { pattern: Bill, interval: Interval, made: Size = 1 }

// Whether a payment falls on this day, leaving out its first `skipped` times. This goes from the
// day to the count and the code goes the other way, so that they can't share a slip.
pub spec fn falls_on(first: BookDay, interval: Interval, skipped: Int, day: BookDay) -> Bool {
  opaque

  (start, date) = (time.date_of_epoch_day(first), time.date_of_epoch_day(day))
  match interval {
    :weekly => (day - first) % 7 == 0 and (day - first) / 7 >= skipped
    :fortnightly => (day - first) % 14 == 0 and (day - first) / 14 >= skipped
    :monthly => date.day == min(start.day, time.month_length(date.year, date.month))
      and (date.year - start.year) * 12 + date.month - start.month >= skipped
  }
}

// Whether it falls on this day, and that bill has yet to be put in the books.
pub spec fn Regular.awaits(self, day: BookDay) -> Bool {
  falls_on(@pattern.due, @interval, @made, day)
}

pub spec fn Regular.has_bill(self, bill: Bill, day: BookDay) -> Bool {
  bill == Bill { ..@pattern, id: bill.id, due: day }
}

// Months are counted from the first date, so that the 31st comes back after a short month.
pub fn Regular.next_due(self) -> BookDay? {
  // It's the first day that's awaited, and counting it as made strikes off no other.
  claim if result is some(due) { @awaits(due) }
  claim every day: BookDay {
    if @awaits(day) { result is some(due) and due <= day }
  }

  claim every day: BookDay {
    falls_on(@pattern.due, @interval, @made + 1, day) == (@awaits(day) and result != day)
  }

  first = @pattern.due
  BookDay.of(match @interval {
    :weekly => first + 7 * @made
    :fortnightly => first + 14 * @made
    :monthly => (try date_of(first).plus_months(@made)).day_number()
  })
}

// Returns the position of the payment that's due next, and its day. The first wins a tie.
pub fn soonest(regulars: [Regular]) -> (Size, BookDay)? {
  claim if result is some((at, due)) { at < regulars.size and regulars[at].next_due() == due }
  claim every regular in regulars {
    every day: BookDay {
      if regular.awaits(day) { result is some((_, due)) and due <= day }
    }
  }

  var found: (Size, BookDay)? = none
  for at, regular in regulars {
    due = regular.next_due() else continue
    if found is some((_, earlier)) and earlier <= due { continue }
    found = (at, due)
  }

  found
}

// Whether this is the same payment as `before`, with just the days up to `last` struck off.
pub spec fn Regular.resumes_after(self, before: Regular, last: Int) -> Bool {
  @pattern == before.pattern
    and @interval == before.interval
    and every day: BookDay { @awaits(day) == (before.awaits(day) and day > last) }
}

// Whether there's a bill for each day up to `last` that one of the payments awaits.
pub spec fn misses_none(regulars: [Regular], bills: [Bill], last: Int) -> Bool {
  every regular in regulars {
    every day: BookDay {
      if regular.awaits(day) and day <= last {
        any bill in bills { regular.has_bill(bill, day) }
      }
    }
  }
}

// Whether each of the bills is for such a day.
pub spec fn invents_none(regulars: [Regular], bills: [Bill], last: Int) -> Bool {
  every bill in bills {
    bill.due <= last and any regular in regulars {
      regular.awaits(bill.due) and regular.has_bill(bill, bill.due)
    }
  }
}

// Whether this is the same payment as `before`, with just the days of its bills struck off.
pub spec fn Regular.has_entered(self, before: Regular, bills: [Bill]) -> Bool {
  @pattern == before.pattern and @interval == before.interval and every day: BookDay {
    @awaits(day)
      == (before.awaits(day)
        and every bill in bills { bill.series != @pattern.series or bill.due != day })
  }
}

// Whether each payment that has yet to enter a bill for a day up to `last` is still as it was.
pub spec fn keeps_those_due_by(before: [Regular], after: [Regular], last: Int) -> Bool {
  every regular in before {
    every day: BookDay {
      if regular.awaits(day) and day <= last { after.has(regular) }
    }
  }
}
