// The claims are about one change at a time. This keeps the books for months as the page does,
// saving and reading them at each step, beside a plain list that's filled in a day at a time.
import json
import ./bills { Kind }
import ./books { Books, Entry, read_books }
import ./cash { Cash, Share }
import ./customers { Payment }
import ./days { BookDay, date_of }
import ./fixtures { Few, today }
import ./regulars { Interval }

type Step =
  | wait(days: Few)
  | add_bill(kind: Kind, ahead: Few, repeats: Interval?)
  | move(which: Few, ahead: Few)
  | pay(which: Few)
  | add_invoice(amount: Few, is_anns: Bool)
  | hear(which: Few, news: News)
  | set_share(Share)

// What can become of an invoice. A promise's day is counted from two days ago, and a payment's back
// from tomorrow, so that some are refused.
type News =
  | receive
  | part(amount: Few, back: Few)
  | promise(ahead: Few?)
  | dispute(Bool)
  | revise(whole: Few, is_anns: Bool)
  | write_off

type Steps = List<Step> where it.size <= 20

data Unpaid { name: Text, due: Int, day: Int, kind: Kind }
data Standing { first: Unpaid, interval: Interval, seen_to: Int }

data Debt {
  job: Text,
  payer: Text,
  whole: Int,
  due: Int,
  parts: List<(Int, Int)> = [],
  promised: Int? = none,
  is_disputed: Bool = false,
}

data Model {
  now: Int = today,
  spending: Int = 0,
  tax_pot: Int = 150,
  tax_share: Int = 0,
  bills: List<Unpaid> = [],
  standing: List<Standing> = [],
  invoices: List<Debt> = [],
  cleared: List<(Text, Int)> = [],
  written_off: List<(Text, Int)> = [],
}

const bill_amount = 100

fn Standing.falls_on(self, day: Int) -> Bool {
  (date, wanted) = (date_of(day).day, date_of(@first.due).day)
  match @interval {
    :weekly => (day - @first.due) % 7 == 0
    :fortnightly => (day - @first.due) % 14 == 0
    :monthly => date == wanted or (date < wanted and date_of(day + 1).day == 1)
  }
}

fn Model.fill_nine_weeks(edit self) {
  for edit one in @standing {
    while one.seen_to < @now + 62 {
      one.seen_to += 1
      if one.falls_on(one.seen_to) {
        @bills.push(Unpaid { ..one.first, due: one.seen_to, day: one.seen_to })
      }
    }
  }
}

fn payer(is_anns: Bool) -> Text {
  if is_anns { "Ann" } else { "Bo" }
}

fn Debt.left(self) -> Int { @whole - @parts.sum(((amount, _)) => amount) }

fn days_of(name: Str, records: [(Text, Int)]) -> List<Int> {
  records.filter(((who, _)) => who == name).map(((_, late)) => late)
}

fn Model.latest(self, debt: Debt) -> Int? {
  history = days_of(debt.payer, @cleared)
  if debt.is_disputed or @now - debt.due > (history.max() else 30) { return none }

  var stretches = history + days_of(debt.payer, @written_off)
  if history.size < 3 { stretches.push(30) }
  for other in @invoices {
    if other.payer == debt.payer and not other.is_disputed { stretches.push(@now - other.due) }
  }

  by_habit = debt.due + (stretches.max() else never)
  max(by_habit, debt.promised else by_habit)
}

// How many times the share of an invoice's running total passes a half penny, as this is paid.
fn Model.put_by(self, debt: Debt, amount: Int) -> Int {
  var pennies = 0
  paid = debt.whole - debt.left()
  for penny in paid..paid + amount {
    if (penny * @tax_share + 50) % 100 + @tax_share >= 100 { pennies += 1 }
  }

  pennies
}

fn Model.pay(edit self, at: Int, amount: Int, day: Int) {
  to_pot = @put_by(@invoices[at], amount)
  @tax_pot += to_pot
  @spending += amount - to_pot
  @invoices[at].parts.push((amount, day))
  if @invoices[at].left() > 0 { return }

  debt = @invoices.remove(at)
  last_day = debt.parts.map(((_, came)) => came).max() else never
  if not debt.is_disputed { @cleared.push((debt.payer, max(last_day - debt.due, 0))) }
}

// Whatever the books refuse is let go, since the model then has to agree that nothing changed.
fn hear(edit books: Books, edit model: Model, at: Int, news: News) {
  (debt, now) = (copy model.invoices[at], model.now)
  id = books.forecast(now).expected.first_where(one => one.invoice.job == debt.job)?.invoice.id
    else panic("the two agreed before this step")

  match news {
    :receive => {
      books.receive_invoice(id, now)
      model.pay(at, debt.left(), now)
    }
    :part(pence, back) => {
      (amount, day) = (pence / 2 + 1, now + 1 - back)
      books.record_payment(id, Payment { amount, day }, now) catch _ {}
      if amount <= debt.left() and day <= now { model.pay(at, amount, day) }
    }
    :promise(ahead) => {
      day = ahead.map(days => now - 2 + days * days)
      books.set_promise(id, day.map(one => BookDay(one)), now) catch _ {}
      if (day else now) >= now { model.invoices[at].promised = day }
    }
    :dispute(is_disputed) => {
      books.set_dispute(id, is_disputed)
      model.invoices[at].is_disputed = is_disputed
    }
    :revise(pence, is_anns) => {
      entry = Entry { name: debt.job, amount: pence + 1, due: debt.due - pence }
      _ = books.revise_invoice(id, payer(is_anns), entry) catch _ { id }
      revised = Debt { ..debt, payer: payer(is_anns), whole: entry.amount, due: entry.due }
      if revised.left() > 0 { model.invoices[at] = revised }
    }
    :write_off => {
      books.write_off_invoice(id, now)
      if debt.due >= now { return }

      model.invoices.remove(at)
      if not debt.is_disputed { model.written_off.push((debt.payer, now - debt.due)) }
    }
  }
}

fn id_of(books: Books, unpaid: Unpaid) -> Int {
  books.bills.first_where(bill => bill.name == unpaid.name and bill.due == unpaid.due)?.id
    else panic("the two agreed before this step")
}

// Whatever the step adds is called `name`.
fn take_step(edit books: Books, edit model: Model, step: Step, name: Str) {
  match step {
    :wait(days) => model.now += days * days
    :add_bill(kind, ahead, repeats) => {
      // From 1 March, five days at a time reaches the 31st.
      due = model.now + ahead * 5
      books.add_bill(kind, Entry { name, amount: bill_amount, due }, repeats: repeats)
      first = Unpaid { name, due, day: due, kind }
      model.bills.push(first)
      if repeats is some(interval) {
        model.standing.push(Standing { first, interval, seen_to: due })
      }
    }
    :move(which, ahead) => if which < model.bills.size {
      books.move_bill(id_of(books, model.bills[which]), model.now + ahead * 6)
      if model.bills[which].kind != :wages { model.bills[which].day = model.now + ahead * 6 }
    }
    :pay(which) => if which < model.bills.size {
      paid = model.bills.remove(which)
      books.pay_bill(id_of(books, paid))
      from_pot = if paid.kind == :tax { min(bill_amount, model.tax_pot) } else { 0 }
      model.tax_pot -= from_pot
      model.spending -= bill_amount - from_pot
    }
    :add_invoice(amount, is_anns) => {
      books.add_invoice(payer(is_anns), Entry { name, amount: amount + 1, due: model.now })
      model.invoices.push(Debt {
        job: name,
        payer: payer(is_anns),
        whole: amount + 1,
        due: model.now,
      })
    }
    :hear(which, news) => if not model.invoices.is_empty() {
      hear(edit books, edit model, which % model.invoices.size, news)
    }
    :set_share(tax_share) => {
      books.set_cash(Cash { ..books.cash, tax_share })
      model.tax_share = tax_share
    }
  }
}

fn keep_both(steps: [Step]) {
  var books = Books(), model = Model {}
  books.set_cash(Cash { tax_pot: model.tax_pot })
  for number, step in steps {
    take_step(edit books, edit model, step, "item {number}")
    model.fill_nine_weeks()
    saved = read_books(json.encode(books)) else panic("the books can't be read back")
    books = saved.topped_up(model.now)

    plan = books.forecast(model.now)
    expect plan.cash
      == Cash { spending: model.spending, tax_pot: model.tax_pot, tax_share: model.tax_share }
    expect plan.bills
        .map(one => "{one.name} {one.kind.name} {one.due} {one.day(model.now)} {one.amount}")
        .sorted()
      == model.bills
        .map(one => "{one.name} {one.kind.name} {one.due} {max(one.day, model.now)} {bill_amount}")
        .sorted()
    expect plan.expected
        .map(
          one => (
            one.invoice.job,
            one.customer,
            Int(one.invoice.amount),
            one.invoice.whole(),
            one.latest else 0,
          )
        )
        .sorted()
      == model.invoices
        .map(debt => (debt.job, debt.payer, debt.left(), debt.whole, model.latest(debt) else 0))
        .sorted()
    expect books.customers.all(
      one => one.history.map(late => Int(late)) == days_of(one.name, model.cleared)
    )
  }
}

test "the books agree with a plain list, as months pass and they're saved and read" (steps: Steps) {
  keep_both(steps)
}

type Heard = List<(Few, Few, News)> where it.size <= 20

// Among all the other steps, few invoices would hear more than one piece of news.
test "they also agree when a few invoices have a lot of news" (heard: Heard, share: Share) {
  var steps = List.filled_by(6, n => Step.add_invoice(9 - n, n < 5))
  steps.push(:set_share(share))
  for (days, which, news) in heard { steps += [:wait(days / 3), :hear(which, news)] }
  keep_both(steps)
}
