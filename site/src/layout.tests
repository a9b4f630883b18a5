import ./example { example_books }
import ./fixtures { today }

expect [-5, 0, 63, 99].map(ahead => start_of(today + ahead, today)) == [0.0, 0.0, 100.0, 100.0]
expect runs([7, 7, 2, 7], 10).map(run => (run.first, run.last)) == [(10, 11), (12, 12), (13, 13)]

test "wages that are overdue each get a band" {
  found = bands(example_books(today).bills.filter(bill => bill.kind == :wages), today + 12)
  expect found.map(band => band.size) == [1, 1, 7]
}
