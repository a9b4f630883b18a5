import ./fixtures { today }

fn customer(history: List<DaysLate>, due_in: [Int]) -> Customer {
  invoices = due_in.map(ahead => Invoice { id: ahead, job: "job", amount: 1, due: today + ahead })
  Customer { id: 0, name: "Ann", history, invoices }
}

fn latest_days(history: List<DaysLate>, due_in: [Int]) -> List<Int?> {
  customer(history, due_in).expected(today).map(expected => expected.latest.map(day => day - today))
}

test "an invoice stretches to the slowest payment, wherever that is in the history" {
  expect latest_days([6, 14, 9], [3, -5]) == [some(17), some(9)]
  expect latest_days([0, 0, 0], [3]) == [some(3)]
}

test "a customer with no history is taken to be thirty days late" {
  expect latest_days([], [3]) == [some(33)]
}

test "with one or two payments, an invoice is stretched by at least thirty days" {
  expect latest_days([0], [3]) == [some(33)] and latest_days([0, 0], [3]) == [some(33)]
  expect latest_days([0, 45], [3]) == [some(48)]
}

test "those thirty days don't keep an invoice counted once it's later than ever" {
  expect latest_days([0], [-1, 0]) == [none, some(30)]
  expect latest_days([5], [-5, -6, -40]) == [some(35), none, none]
  expect latest_days([], [-30]) == [some(0)] and latest_days([], [-31]) == [none]
}

test "an invoice that's later than ever isn't expected, and stretches the others" {
  expect latest_days([5, 5, 5], [-5, 3]) == [some(0), some(8)]
  expect latest_days([5, 5, 5], [3, -6]) == [some(9), none]
}

test "a promise can only put off its own invoice's latest day, and gets none counted" {
  (promised, latest) = each((-2, 8), (0, 8), (7, 8), (8, 8), (9, 9), (400, 400))
  var ann = customer([5, 5, 5], [3, 2])
  ann.invoices[0].promised = today + promised
  expect ann.expected(today).map(one => one.latest) == [some(today + latest), some(today + 7)]
  expect ann.expected(today + 9)[0].latest is none
}

test "money that may arrive on a bill's own day is too late for it" {
  expected = customer([2, 2, 2], [3]).expected(today)[0]
  expect [5, 6].map(ahead => expected.is_sure_before(today + ahead)) == [false, true]
  expect [3, 4, 5, 6].filter(ahead => expected.is_in_doubt_for(today + ahead)) == [4, 5]
}

expect customer([14, 6, 9], []).usual() == 9
expect customer([14, 6, 12, 9], []).usual() == 12

expect parse_history("6, 12 9,,-3") is some([6, 12, 9, 0])
expect parse_history("  ") is some([])
expect parse_history("6, soon") is none
expect parse_history("1.5") is none
expect parse_history("99999") is none
