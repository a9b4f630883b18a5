// The claims are about one change at a time. This keeps the books for months as the page does,
// saving and reading them at each step, beside a plain list that's filled in a day at a time.
import json
import ./bills { Kind }
import ./books { Books, Entry, read_books }
import ./cash { Cash }
import ./days { date_of }
import ./fixtures { Few, today }
import ./regulars { Interval }

type Step =
  | wait(days: Few)
  | add_bill(kind: Kind, ahead: Few, repeats: Interval?)
  | move(which: Few, ahead: Few)
  | pay(which: Few)
  | add_invoice(amount: Few, is_anns: Bool)
  | receive(which: Few)

type Steps = List<Step> where it.size <= 20

data Unpaid { name: Text, due: Int, day: Int, kind: Kind }
data Standing { first: Unpaid, interval: Interval, seen_to: Int }

data Model {
  now: Int = today,
  spending: Int = 0,
  tax_pot: Int = 150,
  bills: List<Unpaid> = [],
  standing: List<Standing> = [],
  invoices: List<(Text, Int)> = [],
}

const bill_amount = 100

fn Standing.falls_on(self, day: Int) -> Bool {
  (date, wanted) = (date_of(day).day, date_of(@first.due).day)
  match @interval {
    :weekly => (day - @first.due) % 7 == 0
    :fortnightly => (day - @first.due) % 14 == 0
    :monthly => date == wanted or (date < wanted and date_of(day + 1).day == 1)
  }
}

fn Model.fill_nine_weeks(edit self) {
  for edit one in @standing {
    while one.seen_to < @now + 62 {
      one.seen_to += 1
      if one.falls_on(one.seen_to) {
        @bills.push(Unpaid { ..one.first, due: one.seen_to, day: one.seen_to })
      }
    }
  }
}

fn id_of(books: Books, unpaid: Unpaid) -> Int {
  books.bills.first_where(bill => bill.name == unpaid.name and bill.due == unpaid.due)?.id
    else panic("the two agreed before this step")
}

// Whatever the step adds is called `name`.
fn take_step(edit books: Books, edit model: Model, step: Step, name: Str) {
  match step {
    :wait(days) => model.now += days * days
    :add_bill(kind, ahead, repeats) => {
      // From 1 March, five days at a time reaches the 31st.
      due = model.now + ahead * 5
      books.add_bill(kind, Entry { name, amount: bill_amount, due }, repeats: repeats)
      first = Unpaid { name, due, day: due, kind }
      model.bills.push(first)
      if repeats is some(interval) {
        model.standing.push(Standing { first, interval, seen_to: due })
      }
    }
    :move(which, ahead) => if which < model.bills.size {
      books.move_bill(id_of(books, model.bills[which]), model.now + ahead * 6)
      if model.bills[which].kind != :wages { model.bills[which].day = model.now + ahead * 6 }
    }
    :pay(which) => if which < model.bills.size {
      paid = model.bills.remove(which)
      books.pay_bill(id_of(books, paid))
      from_pot = if paid.kind == :tax { min(bill_amount, model.tax_pot) } else { 0 }
      model.tax_pot -= from_pot
      model.spending -= bill_amount - from_pot
    }
    :add_invoice(amount, is_anns) => {
      books.add_invoice(if is_anns { "Ann" } else { "Bo" }, Entry {
        name,
        amount: amount + 1,
        due: model.now,
      })

      model.invoices.push((name, amount + 1))
    }
    :receive(which) => if books.forecast(model.now).expected.get(which) is some(one) {
      books.receive_invoice(one.invoice.id, model.now)
      model.spending += one.invoice.amount
      model.invoices.retain(((job, _)) => job != one.invoice.job)
    }
  }
}

test "the books agree with a plain list, as months pass and they're saved and read" (steps: Steps) {
  var books = Books(), model = Model {}
  books.set_cash(Cash { tax_pot: model.tax_pot })
  for number, step in steps {
    take_step(edit books, edit model, step, "item {number}")
    model.fill_nine_weeks()
    saved = read_books(json.encode(books)) else panic("the books can't be read back")
    books = saved.topped_up(model.now)

    plan = books.forecast(model.now)
    expect plan.cash == Cash { spending: model.spending, tax_pot: model.tax_pot }
    expect plan.bills
        .map(one => "{one.name} {one.kind.name} {one.due} {one.day(model.now)} {one.amount}")
        .sorted()
      == model.bills
        .map(one => "{one.name} {one.kind.name} {one.due} {max(one.day, model.now)} {bill_amount}")
        .sorted()
    expect plan.expected.map(one => "{one.invoice.job} {one.invoice.amount}").sorted()
      == model.invoices.map(((job, amount)) => "{job} {amount}").sorted()
  }
}
