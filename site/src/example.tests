import ./clashes { calls }
import ./fixtures { today }
import ./moving { choices }

test "on any day of the year, the example opens on a clash that moving the paving settles" {
  day = today + each(0..31) * 12
  var books = example_books(day)
  first = calls(books.forecast(day))[0]
  expect first.bill.name == "wages" and date_of(first.bill.due).weekday() == 5
  expect first.expected.invoice.job == "orchard job"

  books.move_bill(1, choices(books.forecast(day), 1).first_safe_day() else panic("there's a day"))
  expect books.forecast(day).first_trouble() is none
}
