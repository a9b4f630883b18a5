// Payments that come round again, such as wages. Each time is a bill of its own, so that one can be
// paid or moved without the others.
import ./bills { Bill }
import ./days { BookDay, date_of }

pub table Interval | label: Str {
  weekly           | "Every week"
  fortnightly      | "Every two weeks"
  monthly          | "Every month"
}

// `pattern` is its first bill, and `made` counts those that have been put in the books.
pub data Regular { pattern: Bill, interval: Interval, made: Size = 1 }

// Months are counted from the first date, so that the 31st comes back after a short month.
pub fn Regular.next_due(self) -> BookDay? {
  first = @pattern.due
  BookDay.of(match @interval {
    :weekly => first + 7 * @made
    :fortnightly => first + 14 * @made
    :monthly => (try date_of(first).plus_months(@made)).day_number()
  })
}
