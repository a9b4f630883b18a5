import ./calls { calls }
import ./fixtures { today }
import ./moving { choices }
import ./sample_books { bill_id }

test "on any day of the year, the example opens on a clash that moving the paving settles" {
  day = today + each(0..31) * 12
  var books = example_books(day)
  first = calls(books.forecast(day))[0]
  expect first.bill.name == "wages" and date_of(first.bill.due).weekday() == 5
  expect first.expected.invoice.job == "orchard job"

  paving = bill_id(books, "paving order")
  safe_day = choices(books.forecast(day), paving).first_safe_day() else panic("there's a day")
  books.move_bill(paving, safe_day)
  expect books.forecast(day).first_trouble() is none
}

// README.md's example gives these figures, and has to run as shown whenever it's tried.
test "its calls, its gap and the paving's first safe day are the same on every day of four years" {
  set_time_limit(2m)
  for day in today..today + 1461 {
    var books = example_books(day)
    plan = books.forecast(day)
    asked = calls(plan)
    expect asked.map(call => (call.expected.customer, call.bill.name))
      == [("Margaret Ashby", "wages"), ("Brookfield School", "plant order")]
    expect plan.shortfall(asked[0].bill) == 1410_00

    paving = plan.largest_order() else panic("the page opens on the paving")
    expect choices(plan, paving.id).first_safe_day() == paving.due + 21
    books.move_bill(paving.id, paving.due + 21)
    expect books.forecast(day).first_trouble() is none
  }
}
