import ./cash { Share }
import ./fixtures { Few, Sketch, today }
import ./moving { outlook }
import ./sample_books { bill_id, entry, invoice_id }

fn small_books() -> Books {
  var books = Books()
  books.set_cash(Cash { spending: 1000, tax_pot: 300 })
  books.add_bill(:wages, entry("wages", 1200, 4))
  books.add_bill(:supplier, entry("paving", 800, 2))
  books.add_bill(:tax, entry("VAT", 450, 9))
  books.add_customer("Ann", "", [3])
  books.add_invoice("ann", entry("orchard", 900, -7))
  books
}

const wages = bill_id(small_books(), "wages")
const paving = bill_id(small_books(), "paving")
const vat = bill_id(small_books(), "VAT")
const ann = small_books().customers[0].id
const orchard = invoice_id(small_books(), "orchard")

fn fuller_books() -> Books {
  var books = small_books()
  books.add_invoice("Bo", entry("pond", 50, 0))
  books.add_bill(:supplier, entry("van", 100, 3), repeats: :monthly)
  books.add_bill(:wages, entry("pay", 100, 3), repeats: :weekly)
  books
}

fn part(amount: Amount, ago: Int) -> Payment { Payment { amount, day: today - ago } }

// Bills.

test "editing wages changes their amount, but never their day" {
  var books = small_books()
  books.revise_bill(wages, entry("pay", 1300, 8))
  expect books.bills[0]
    == Bill { id: wages, name: "pay", kind: :wages, amount: 1300, due: today + 4 }
}

test "a move outlasts a new amount, but not a new due date" {
  var books = small_books()
  books.move_bill(paving, today + 20)
  books.revise_bill(paving, entry("paving", 850, 2))
  expect books.bills[1].day(today) == today + 20
  books.revise_bill(paving, entry("paving", 850, 5))
  expect books.bills[1].day(today) == today + 5
}

test "wages overdraw the account before they touch the pot, and are paid only once" {
  var books = small_books()
  books.pay_bill(wages)
  books.pay_bill(wages)
  expect books.cash == Cash { spending: -200, tax_pot: 300 }
}

test "tax empties the pot before it takes spending money" {
  var books = small_books()
  books.pay_bill(vat)
  expect books.cash == Cash { spending: 850, tax_pot: 0 }
}

// Bills that repeat.

fn weekly_wages() -> Books {
  var books = Books()
  books.add_bill(:wages, entry("wages", 100, 6), repeats: :weekly)
  books.topped_up(today)
}

test "wages fill the planned weeks, and keep coming as the days pass" {
  books = weekly_wages()
  expect books.bills.map(bill => bill.due - today) == [6, 13, 20, 27, 34, 41, 48, 55, 62]
  expect books.topped_up(today + 6) == books
  expect books.topped_up(today + 7).bills.size == 10
}

test "a monthly bill on the 31st goes back to the 31st after a short month" {
  var books = Books()
  books.add_bill(:supplier, entry("van", 100, 30), repeats: :monthly)
  expect books.topped_up(today + 40).bills.map(bill => days.short_date(bill.due, today))
    == ["31 Mar", "30 Apr", "31 May"]
}

test "moving one regular bill doesn't shift those that follow" {
  var books = Books()
  books.add_bill(:supplier, entry("fuel", 100, 1), repeats: :fortnightly)
  books.move_bill(bill_id(books, "fuel"), today + 5)
  expect books.topped_up(today).bills.map(bill => bill.day(today) - today) == [5, 15, 29, 43, 57]
}

test "a pay rise reaches later wages, even those that aren't entered yet" {
  var books = weekly_wages()
  eighth = books.bills[7].id
  books.revise_bill(eighth, entry("wages", 120, 55))
  books.carry_forward(eighth)
  expect books.topped_up(today + 7).bills[6..].map(bill => bill.amount) == [100, 120, 120, 120]
}

test "a series that has ended doesn't come back, and takes no other bill with it" {
  var books = weekly_wages()
  books.add_bill(:supplier, entry("paving", 800, 40))
  books.end_series(books.bills[1].id)
  expect books.topped_up(today + 99).bills.map(bill => bill.due - today) == [6, 13, 40]
}

test "a pay rise, or the end of a series, leaves other series and single bills alone" {
  var books = fuller_books().topped_up(today)
  pay = bill_id(books, "pay")
  others = books.topped_up(today + 40).bills
    .filter(bill => bill.series != pay)
    .map(bill => (bill.due, bill.amount))
  books.revise_bill(pay, entry("pay", 120, 3))
  chosen = each(paving, pay)
  if each(true, false) { books.carry_forward(chosen) } else { books.end_series(chosen) }
  expect books.topped_up(today + 40).bills
      .filter(bill => bill.series != pay)
      .map(bill => (bill.due, bill.amount))
    == others
}

test "every payday is owed that passed while the page was shut" {
  books = weekly_wages().topped_up(today + 100)
  expect books.bills.map(bill => bill.due - today) == List.filled_by(23, week => 6 + 7 * week)
  expect books.forecast(today + 100).spare(today + 100) == -14 * 100
}

// The page tops up the saved books afresh each day, and doesn't save that until she changes
// something.
test "a bill keeps its id as the days pass" (sooner: u8, further: u8) {
  (books, later) = (fuller_books(), today + Int(sooner) + Int(further))
  expect books.topped_up(later) == books.topped_up(today + Int(sooner)).topped_up(later)
}

// Editing an invoice.

test "an invoice can be given to a customer who's new" {
  var books = small_books()
  books.revise_invoice(orchard, "Bo", entry("pond", 50, 0))
  expect books.customers.map(one => "{one.name} {one.invoices.size}") == ["Ann 0", "Bo 1"]
}

test "an edited invoice keeps its payments, even if it's now another customer's" {
  var books = small_books()
  books.record_payment(orchard, part(300, 1), today)
  id = books.revise_invoice(orchard, "Bo", entry("pond", 301, 0))
  expect books.customers[1].invoices
    == [Invoice { id, job: "pond", amount: 1, due: today, payments: [part(300, 1)] }]
}

test "editing an invoice that has been paid doesn't bring it back" {
  var books = small_books()
  books.receive_invoice(orchard, today)
  books.revise_invoice(orchard, "Ann", entry("orchard", 900, 0))
  expect books.forecast(today).expected.is_empty()
}

// Payments.

test "a payment is banked once, and its lateness is remembered" {
  var books = small_books()
  books.receive_invoice(orchard, today)
  books.receive_invoice(orchard, today)
  expect books.cash == Cash { spending: 1900, tax_pot: 300 }
  expect books.customers == [Customer { id: ann, name: "Ann", history: [3, 7] }]
}

test "a part payment is hers at once, and leaves the rest owed and the history alone" {
  var books = small_books()
  books.record_payment(orchard, part(899, 2), today)
  expect books.cash == Cash { spending: 1899, tax_pot: 300 } and books.customers[0].history == [3]
  expect books.customers[0].invoices == [
    Invoice { id: orchard, job: "orchard", amount: 1, due: today - 7, payments: [part(899, 2)] },
  ]
}

test "parts make one entry in the history, for the latest of their days" {
  var books = small_books()
  (first, second, third) = each((2, 6, 9), (6, 2, 9), (9, 6, 2))
  for ago in [first, second, third] { books.record_payment(orchard, part(300, ago), today) }
  expect books.cash.spending == 1900
  expect books.customers == [Customer { id: ann, name: "Ann", history: [3, 5] }]
}

test "parts put by just what the whole would, each to within a penny" (
  parts: List<Few>,
  tax_share: Share,
) {
  var books = small_books()
  books.set_cash(Cash { tax_share })
  for few in parts[..min(parts.size, 80)] {
    pot = books.cash.tax_pot
    books.record_payment(orchard, part(few + 1, 0), today)
    expect ((books.cash.tax_pot - pot) * 100 - (few + 1) * tax_share).abs() < 100
  }

  books.receive_invoice(orchard, today)
  expect books.cash == Cash { spending: 900 - 9 * tax_share, tax_pot: 9 * tax_share, tax_share }
}

test "a payment that came before it was due counts as on time" {
  var books = small_books()
  books.record_payment(orchard, part(900, 30), today)
  expect books.customers[0].history == [3, 0]
}

test "more than is left, a future day, and a whole that's already paid are refused" {
  var books = small_books()
  books.record_payment(orchard, part(300, 0), today)
  before = copy books
  expect books.record_payment(orchard, part(601, 0), today) fails Refusal.more_than_left(600)
  expect books.record_payment(orchard, part(600, -1), today) fails Refusal.future_payment
  expect books.revise_invoice(orchard, "Bo", entry("pond", 300, 0)) fails Refusal.not_above_paid(
    300
  )
  expect books == before
}

// Write-offs and promises.

test "a write-off adds no money and no history, and stretches an invoice that's added later" {
  var books = small_books()
  books.revise_customer(ann, "Ann", "", [3, 1, 2])
  books.write_off_invoice(orchard, today)
  expect books.cash == small_books().cash
  expect books.customers == [Customer { id: ann, name: "Ann", history: [3, 1, 2], written_off: 7 }]

  books.add_invoice("Ann", entry("pond", 50, 20))
  expect books.forecast(today + 23).expected.map(one => (one.usual, one.latest))
    == [(some(today + 22), some(today + 27))]
  expect books.forecast(today + 24).expected[0].latest is none
}

test "the worst write-off counts, in whichever order they're made" {
  var books = small_books()
  books.add_invoice("Ann", entry("pond", 50, -60))
  pond = invoice_id(books, "pond")
  for id in each([orchard, pond], [pond, orchard]) { books.write_off_invoice(id, today) }
  expect books.customers[0].written_off == 60
}

test "a write-off isn't a third payment" {
  var books = small_books()
  books.revise_customer(ann, "Ann", "", [0, 0])
  books.add_invoice("Ann", entry("pond", 50, 0))
  books.write_off_invoice(orchard, today)
  expect books.forecast(today).expected[0].latest == today + 30
}

test "an invoice can't be written off until the day after it's due" {
  var books = small_books()
  books.write_off_invoice(orchard, today - 7)
  expect books == small_books()
  books.write_off_invoice(orchard, today - 6)
  expect books.customers[0].written_off == 1
}

// The proof is about a bill's own verdict. This adds that a Risky bill doesn't become Safe either.
test "a write-off never turns a day safe for the chosen bill" (
  sketch: Sketch,
  overdue: Few,
  share: Share,
) {
  var books = Books()
  books.set_cash(Cash {
    spending: sketch.spending * 3,
    tax_pot: sketch.tax_pot,
    tax_share: each(0, share),
  })

  books.add_bill(:supplier, entry("paving", 3, 1))
  books.add_customer("Ann", "", [0, 3, 1])
  books.add_invoice("Ann", entry("debt", 5, -1 - overdue))
  for (kind, amount, day) in sketch.bills { books.add_bill(kind, entry("bill", amount + 1, day)) }
  for (amount, due, _) in sketch.invoices {
    books.add_invoice("Ann", entry("job", amount + 1, due - 3))
  }

  chosen = bill_id(books, "paving")
  before = books.topped_up(today).forecast(today)
  books.write_off_invoice(invoice_id(books, "debt"), today)
  after = books.topped_up(today).forecast(today)
  expect after.expected.size == before.expected.size - 1
  for day in today..today + 20 {
    expect outlook(after, chosen, day) is not :safe or outlook(before, chosen, day) is :safe
  }
}

test "nor does a promise" (sketch: Sketch, share: Share) {
  var books = Books()
  books.set_cash(Cash {
    spending: sketch.spending * 3,
    tax_pot: sketch.tax_pot,
    tax_share: each(0, share),
  })

  books.add_bill(:supplier, entry("paving", 3, 1))
  books.add_customer("Ann", "", [0, 3, 1])
  for (amount, due, _) in sketch.invoices {
    books.add_invoice("Ann", entry("job", amount + 1, due - 5))
  }

  for (kind, amount, day) in sketch.bills { books.add_bill(kind, entry("bill", amount + 1, day)) }

  chosen = bill_id(books, "paving")
  before = books.topped_up(today).forecast(today)
  for i, (_, _, ahead) in sketch.invoices {
    id = books.customers[0].invoices[i].id
    if ahead is some(days) { books.set_promise(id, today + days, today) }
  }

  after = books.topped_up(today).forecast(today)
  expect after.expected.count(one => one.invoice.promised is not none)
    == sketch.invoices.count(((_, _, ahead)) => ahead is not none)
  for day in today..today + 20 {
    expect outlook(after, chosen, day) is not :safe or outlook(before, chosen, day) is :safe
  }
}

// Reading saved books.

test "saved books read back, unless their wages have been moved" {
  saved = json.encode(small_books())
  expect json.try_decode<Books>(saved) == small_books()
  tampered = saved.replace(`"kind":"wages"`, `"kind":"wages","moved_to":20900`)
  expect json.try_decode<Books>(tampered) is none
}

// Ids are given out in turn. The single bills have 1 to 3, Ann 4 and her invoice 5, Bo 6 and his
// invoice 7, and the two that repeat 8 and 9.
test "saved books aren't read if two things of a kind share an id, or soon would" {
  saved = json.encode(fuller_books())
  expect json.try_decode<Books>(saved) == fuller_books()

  (sound, damaged) = each(
    (`"id":3`, `"id":2`),  // Two bills.
    (`"id":6`, `"id":4`),  // Two customers.
    (`"id":7`, `"id":5`),  // Two customers' invoices.
    (`"id":3`, `"id":10`),
    (`"id":6`, `"id":10`),
    (`"id":7`, `"id":10`),
    (`"series":9`, `"series":8`),  // Two regular payments.
    (`"name":"paving"`, `"name":"paving","series":10`),
    (`"next_id":10`, `"next_id":9`),
    (`,"next_id":10`, ""),
  )
  expect json.try_decode<Books>(saved.replace(sound, damaged)) is none
}

test "saved books aren't read if a whole series would be entered on one day" {
  moved =
    json.encode(fuller_books()).replace(`"pattern":{"id":8`, `"pattern":{"moved_to":30000,"id":8`)
  expect json.try_decode<Books>(moved) is none
}

test "saved books aren't read if an invoice's whole sum is more than could be typed" {
  var books = small_books()
  books.record_payment(orchard, part(333, 0), today)
  saved = json.encode(books)
  expect read_books(saved) == books
  expect read_books(saved.replace(`"amount":333`, `"amount":999999999`)) is none
}

test "books that were saved before there were part payments still open" {
  invoice = `{"id":2,"job":"gate","amount":500,"due":20878}`
  saved = `{"cash":{"spending":0,"tax_pot":0},"bills":[],"customers":[`
    + `{"id":1,"name":"Ann","phone":"","history":[3],"invoices":[`
    + invoice
    + `]}],"is_example":false,"regulars":[],"next_id":3}`
  books = read_books(saved) else panic("they should open")
  expect books.customers[0].invoices == [Invoice { id: 2, job: "gate", amount: 500, due: today }]
}

test "books that were saved before there were write-offs still open" {
  customer = `{"id":1,"name":"Ann","phone":"","history":[3],"invoices":[]}`
  saved = `{"cash":{"spending":0,"tax_pot":0},"bills":[],"customers":[`
    + customer
    + `],"is_example":false,"regulars":[],"next_id":2}`
  books = read_books(saved) else panic("they should open")
  expect books.customers == [Customer { id: 1, name: "Ann", history: [3] }]
}
