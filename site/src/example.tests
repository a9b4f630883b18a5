import ./calls { calls }
import ./fixtures { today }
import ./moving { choices }
import ./sample_books { bill_id }

test "on any day of the year, the example opens on a clash that moving the paving settles" {
  day = today + each(0..31) * 12
  var books = example_books(day)
  first = calls(books.forecast(day))[0]
  expect first.bill.name == "wages" and date_of(first.bill.due).weekday() == 5
  expect first.expected.invoice.job == "orchard job"

  paving = bill_id(books, "paving order")
  safe_day = choices(books.forecast(day), paving).first_safe_day() else panic("there's a day")
  books.move_bill(paving, safe_day)
  expect books.forecast(day).first_trouble() is none
}
