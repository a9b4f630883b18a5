// The books, and every change that can be made to them. Other files can't write their fields, so no
// part of the page can get round the rules here. A change to something that has gone, as it may
// have in another tab, does nothing.
import json { Json }
import ./bills { Bill, Kind, with_move }
import ./cash { Cash }
import ./customers { Customer, DaysLate, Invoice, Payment }
import ./days { BookDay, Day, last_planned }
import ./forecast { Forecast }
import ./ids {
  bills_are_numbered, customers_are_numbered, invoices_are_numbered, regulars_are_numbered,
}
import ./money { Amount, Pence }
import ./names { is_same_name, is_same_spelling }
import ./regulars {
  Interval, Regular, falls_on, invents_none, keeps_those_due_by, misses_none, soonest,
}

// The first fields have no defaults, so that just any JSON object isn't read as empty books.
pub type Books {
  pub readonly cash: Cash,
  pub readonly bills: List<Bill>,
  pub readonly customers: List<Customer>,
  pub readonly is_example: Bool = false,
  regulars: List<Regular> = [],
  next_id: Int = 1,
}
  // Every change goes by id, so no two things of a kind share one, and the next is never in use.
  // Saved books and copies aren't read unless they keep to this.
  // allow(slow-guard): one firm's books are small, and a forecast compares every two bills anyway.
  claim bills_are_numbered(@bills, @next_id)
    and customers_are_numbered(@customers, @next_id)
    and invoices_are_numbered(@customers, @next_id)
    and regulars_are_numbered(@regulars, @next_id)
  // A moved pattern would put its whole series on one day.
  claim every regular in @regulars { regular.pattern.moved_to is none }
  // These cover every change, including one that's added later. Money only changes when she
  // corrects it or says that something was paid. An invoice never takes from the pot, and only adds
  // to it if she has set a share.
  claim every method except [set_cash, pay_bill] {
    @cash.tax_pot == old @cash.tax_pot
      or (@cash.tax_share > 0 and @cash.tax_pot > old @cash.tax_pot)
  }
  claim every method except [set_cash] { @cash.tax_share == old @cash.tax_share }
  claim every method except [set_cash, pay_bill, receive_invoice, record_payment] {
    @cash == old @cash
  }
  // No bill changes its kind, which would get round both rules, and wages never change their day.
  claim every method { keeps_kinds_and_paydays(old @bills, @bills) }
  // Nor can one edit move wages by dropping them and entering them afresh.
  claim every method except [pay_bill, remove_bill, end_series] {
    loses_no_bill(old @bills, @bills)
  }
  // Only these change the bills, and each says how.
  claim every method except [
    add_bill,
    move_bill,
    revise_bill,
    pay_bill,
    remove_bill,
    carry_forward,
    end_series,
  ] { @bills == old @bills }
  // Only these change what she's owed, or by whom.
  claim every method except [
    add_customer,
    revise_customer,
    remove_customer,
    enter_invoice,
    add_invoice,
    revise_invoice,
    remove_invoice,
    receive_invoice,
    record_payment,
    set_promise,
    set_dispute,
    write_off_invoice,
    clear_write_off,
  ] { @customers == old @customers }
  // No history or invoice is altered as a side effect. An edited invoice gets a new id.
  claim every method except [revise_customer, remove_customer, receive_invoice, record_payment] {
    keeps_histories(old @customers, @customers)
  }
  claim every method except [remove_customer, record_payment, set_promise, set_dispute] {
    alters_no_invoice(old @customers, @customers, old @next_id)
  }
  // Nor is a write-off made or forgotten, not even when they pay or their history is edited.
  claim every method except [write_off_invoice, clear_write_off, remove_customer] {
    keeps_write_offs(old @customers, @customers)
  }
  // A second customer of the same name would have none of the first one's bad habits.
  claim every method { makes_no_namesake(old @customers, @customers) }
  // Only these touch the regular payments, and each says how.
  claim every method except [add_bill, carry_forward, end_series] { @regulars == old @regulars }

pub Books is Json

// No real books get near this, and it leaves room to give out more ids without overflowing.
const max_next_id = 1_000_000_000_000_000

// Reads saved books, or a copy of them.
pub fn read_books(text: Str) -> Books? {
  books = try json.try_decode<Books>(text)
  if books.next_id > max_next_id { return none }
  books
}

spec fn keeps_kinds_and_paydays(before: [Bill], after: [Bill]) -> Bool {
  every was in before {
    every now in after {
      if now.id == was.id {
        now.kind == was.kind and (was.kind != :wages or now.due == was.due)
      }
    }
  }
}

spec fn loses_no_bill(before: [Bill], after: [Bill]) -> Bool {
  before.size <= after.size and every i, was in before { after[i].id == was.id }
}

spec fn keeps_histories(before: [Customer], after: [Customer]) -> Bool {
  before.size <= after.size and every i, was in before { after[i].history == was.history }
}

spec fn keeps_write_offs(before: [Customer], after: [Customer]) -> Bool {
  before.size <= after.size and every i, was in before { after[i].written_off == was.written_off }
}

// Older books may have two customers of one name, but nobody comes by a name that another has.
spec fn makes_no_namesake(before: [Customer], after: [Customer]) -> Bool {
  every now in after {
    (any was in before { was.id == now.id and is_same_name(was.name, now.name) })
      or every other in after { other.id == now.id or not is_same_name(other.name, now.name) }
  }
}

spec fn alters_no_invoice(before: [Customer], after: [Customer], first_new_id: Int) -> Bool {
  every i, now in after {
    every invoice in now.invoices {
      invoice.id >= first_new_id or (i < before.size and before[i].invoices.has(invoice))
    }
  }
}

spec fn owed(customers: [Customer]) -> Int {
  customers.sum(customer => customer.invoices.sum(invoice => invoice.amount))
}

spec fn in_hand(cash: Cash) -> Int { cash.spending + cash.tax_pot }

spec fn has_invoice(customers: [Customer], id: Int) -> Bool {
  any customer in customers {
    any invoice in customer.invoices { invoice.id == id }
  }
}

// What the owner types for a bill or an invoice. An invoice's amount is its whole sum here.
pub data Entry { name: Text, amount: Amount, due: BookDay }

pub fn Books.new(is_example: Bool = false) -> Books {
  Books { cash: Cash {}, bills: [], customers: [], is_example }
}

// Whether no regular payment has a day in the nine weeks, or before them, that's yet to be entered.
pub spec fn Books.is_topped_up(self, today: Day) -> Bool {
  every regular in @regulars {
    every day: BookDay {
      if regular.awaits(day) { day >= today + 9 * 7 }
    }
  }
}

pub fn Books.forecast(self, today: Day) -> Forecast {
  // A payday that wasn't entered would make the bills after it look safe.
  proved require @is_topped_up(today)

  claim result.today == today and result.cash == @cash and result.bills == @bills

  // Each invoice is there just once, and is expected by the habits of the customer who owes it.
  claim result.expected.map(one => one.invoice)
    == @customers.flat_map(customer => customer.invoices)
  claim every one in result.expected {
    any customer in @customers { customer.accounts_for(one, today) }
  }

  expected = @customers.flat_map(customer => customer.expected(today))
  Forecast { today, cash: @cash, bills: @bills, expected }
}

fn Books.new_id(edit self) -> Int {
  @next_id += 1
  @next_id - 1
}

pub fn Books.set_cash(edit self, cash: Cash) {
  claim identical(self, Books { ..old self, cash })

  @cash = cash
}

pub fn Books.add_bill(edit self, kind: Kind, entry: Entry, repeats: Interval? = none) {
  spec added = Bill {
    id: old @next_id,
    name: entry.name,
    kind,
    amount: entry.amount,
    due: entry.due,
    series: if repeats is none { none } else { old @next_id },
  }

  claim @bills == old @bills + [added]

  // A bill that repeats is awaited on each of its days but the first, which is the one added here.
  claim if repeats is some(interval) {
    regular = @regulars[@regulars.size - 1]
    @regulars == old @regulars + [regular] and regular.pattern == added and every day: BookDay {
      regular.awaits(day) == (falls_on(entry.due, interval, 0, day) and day != entry.due)
    }
  } else {
    @regulars == old @regulars and added.series is none
  }

  id = @new_id()
  series = repeats.map(_ => id)
  bill = Bill { id, name: entry.name, kind, amount: entry.amount, due: entry.due, series }
  if repeats is some(interval) { @regulars.push(Regular { pattern: bill, interval }) }
  @bills.push(bill)
}

// Returns the books with every regular payment entered up to the end of the planned weeks. The
// page does this afresh each day without saving it, so the bills are entered in order of day, which
// gives each the same id as yesterday.
pub fn Books.topped_up(take self, today: Day) -> Books {
  spec last = today + 9 * 7 - 1
  spec kept = old @bills.size

  claim result.cash == old @cash and result.customers == old @customers
  claim result.bills.size >= kept and every i, bill in old @bills { result.bills[i] == bill }

  // No payday is missed, made up or entered twice, and the later ones are still to come.
  claim misses_none(old @regulars, result.bills, last)
  claim invents_none(old @regulars, result.bills[kept..], last)
  claim result.bills[kept..].all_distinct(bill => (bill.series, bill.due))
  claim result.is_topped_up(today)
  claim result.regulars.size == old @regulars.size
  claim every i, regular in old @regulars { result.regulars[i].resumes_after(regular, last) }

  while soonest(@regulars) is some((at, due)) and due <= last_planned(today) {
    invariant @bills.size >= kept and @regulars.size == old @regulars.size
    invariant invents_none(old @regulars, @bills[kept..], last)
    invariant @bills[kept..].all_distinct(bill => (bill.series, bill.due))
    invariant every i, regular in old @regulars {
      @regulars[i].has_entered(regular, @bills[kept..])
    }

    @bills.push(Bill { ..@regulars[at].pattern, id: @next_id, due })
    @next_id += 1
    @regulars[at].made += 1
  }

  self
}

pub fn Books.move_bill(edit self, id: Int, day: BookDay) {
  claim identical(self, Books { ..old self, bills: with_move(old @bills, id, day) })

  @bills = with_move(@bills, id, day)
}

// A new due date takes the place of any move. Wages keep their day here too.
pub fn Books.revise_bill(edit self, id: Int, entry: Entry) {
  claim every i, bill in old @bills {
    if bill.kind == :wages { @bills[i].kind == :wages and @bills[i].due == bill.due }
  }

  claim @bills.size == old @bills.size
  claim every i, bill in old @bills {
    renamed = Bill { ..bill, name: entry.name, amount: entry.amount }
    @bills[i]
      == if bill.id != id {
        bill
      } else if bill.kind == :wages or entry.due == bill.due {
        renamed
      } else {
        Bill { ..renamed, due: entry.due, moved_to: none }
      }
  }

  at = @bills.find_where(bill => bill.id == id) else return
  edit bill = @bills[at]
  (bill.name, bill.amount) = (entry.name, entry.amount)
  if bill.can_move() and entry.due != bill.due { (bill.due, bill.moved_to) = (entry.due, none) }
}

pub fn Books.pay_bill(edit self, id: Int) {
  claim @cash.tax_pot == old @cash.tax_pot
    or any bill in old @bills { bill.id == id and bill.kind == :tax }

  // Just that bill goes, and it's paid for once.
  claim @bills == (old @bills).filter(bill => bill.id != id)
  claim every bill in old @bills {
    if bill.id == id { @cash == (old @cash).after_paying(bill) }
  }

  claim @cash == old @cash or any bill in old @bills { bill.id == id }

  at = @bills.find_where(bill => bill.id == id) else return
  @cash = @cash.after_paying(@bills.remove(at))
}

pub fn Books.remove_bill(edit self, id: Int) {
  claim @bills == (old @bills).filter(bill => bill.id != id)

  @bills.retain(bill => bill.id != id)
}

// A bill has been re-dated beyond one of its series that isn't entered yet, and is due on this day.
pub data Overtaken { due: BookDay }

spec fn Books.has_overtaken(self, id: Int) -> Bool {
  any chosen in @bills {
    chosen.id == id and any regular in @regulars {
      regular.pattern.series == chosen.series
        and regular.next_due() is some(due)
        and due <= chosen.due
    }
  }
}

// The bills that aren't entered yet can only be changed all together, so they must all be later.
fn Books.refuse_if_overtaken(self, id: Int) {
  claim fails == @has_overtaken(id)

  chosen = @bills.first_where(bill => bill.id == id) else return
  for regular in @regulars {
    due = regular.next_due() else continue
    if regular.pattern.series == chosen.series and due <= chosen.due { fail Overtaken { due } }
  }
}

// Gives a regular bill's name and amount to all that follow it.
pub fn Books.carry_forward(edit self, id: Int) {
  claim fails == (old self).has_overtaken(id)
  claim if fails { identical(self, old self) }
  claim every chosen in old @bills {
    if chosen.id == id { keeps_those_due_by(old @regulars, @regulars, chosen.due) }
  }

  claim @bills.size == old @bills.size
  claim every i, bill in old @bills {
    @bills[i].due == bill.due and @bills[i].moved_to == bill.moved_to
  }

  // Those that aren't entered yet keep their days too.
  claim @regulars.size == old @regulars.size
  claim every i, regular in old @regulars {
    now = @regulars[i].pattern
    @regulars[i] == Regular {
      ..regular,
      pattern: Bill { ..regular.pattern, name: now.name, amount: now.amount },
    }
  }

  // The amount reaches every later bill of the series, and no other.
  claim every chosen in old @bills {
    if succeeds and chosen.id == id {
      (every i, bill in old @bills {
        @bills[i].amount == if bill.follows(chosen) { chosen.amount } else { bill.amount }
      })
        and every i, regular in old @regulars {
          @regulars[i].pattern.amount
            == if regular.pattern.series == chosen.series {
              chosen.amount
            } else {
              regular.pattern.amount
            }
        }
    }
  }

  @refuse_if_overtaken(id)
  model = copy (@bills.first_where(bill => bill.id == id) else return)
  for edit bill in @bills {
    if bill.follows(model) { (bill.name, bill.amount) = (model.name, model.amount) }
  }

  at = @regulars.find_where(regular => regular.pattern.series == model.series) else return
  edit pattern = @regulars[at].pattern
  (pattern.name, pattern.amount) = (model.name, model.amount)
}

// Makes this bill the last of its series.
pub fn Books.end_series(edit self, id: Int) {
  claim fails == (old self).has_overtaken(id)
  claim if fails { identical(self, old self) }
  claim every chosen in old @bills {
    if chosen.id == id { keeps_those_due_by(old @regulars, @regulars, chosen.due) }
  }

  claim every bill in @bills { (old @bills).has(bill) }
  claim fails or every bill in old @bills {
    @bills.has(bill) == not any chosen in old @bills { chosen.id == id and bill.follows(chosen) }
  }

  // Every other regular payment goes on.
  claim every regular in @regulars { (old @regulars).has(regular) }
  claim fails or every regular in old @regulars {
    @regulars.has(regular) == not any chosen in old @bills {
      chosen.id == id and chosen.series == regular.pattern.series
    }
  }

  @refuse_if_overtaken(id)
  last = copy (@bills.first_where(bill => bill.id == id) else return)
  proof ids.fewer_bills_stay_numbered(@bills, @next_id, bill => not bill.follows(last))
  proof ids.fewer_regulars_stay_numbered(
    @regulars,
    @next_id,
    one => one.pattern.series != last.series,
  )
  @bills.retain(bill => not bill.follows(last))
  @regulars.retain(regular => regular.pattern.series != last.series)
}

// Returns the customer who has this name. Older books may have several, and then an exact spelling
// wins, or else the first. `current` is the id of the one whom the name stood for until now.
pub fn Books.customer_named(self, name: Str, current: Int? = none) -> Customer? {
  claim (result is none) == every one in @customers { not is_same_name(one.name, name) }
  claim if result is some(found) { @customers.has(found) and is_same_name(found.name, name) }
  claim every one in @customers {
    if is_same_spelling(one.name, name) {
      result is some(found)
        and is_same_spelling(found.name, name)
        and (one.id != current or found.id == one.id)
    }
  }

  exact = @customers.filter(one => is_same_spelling(one.name, name))
  if exact.is_empty() {
    return @customers.first_where(one => is_same_name(one.name, name))
  }

  exact.first_where(one => one.id == current) else exact[0]
}

// Returns the customer who owes this invoice.
pub fn Books.customer_owing(self, id: Int) -> Customer? {
  (payer, _) = try @find_invoice(id)
  @customers[payer]
}

// Another customer has that name.
pub data NameTaken {}

pub fn Books.add_customer(edit self, name: Str, phone: Str, history: [DaysLate]) -> ignorable Int {
  claim fails == any one in old @customers { is_same_name(one.name, name) }
  claim if fails {
    identical(self, old self)
  } else {
    @customers == old @customers + [Customer { id: result, name, phone, history }]
  }

  if @customer_named(name) is not none { fail NameTaken {} }
  id = @new_id()
  @customers.push(Customer { id, name, phone, history })
  id
}

pub fn Books.revise_customer(edit self, id: Int, name: Str, phone: Str, history: [DaysLate]) {
  // Only another's name is refused, and never the spelling that they already have.
  claim if fails {
    identical(self, old self)
      and (any other in @customers { other.id != id and is_same_name(other.name, name) })
      and every was in @customers { was.id != id or not is_same_spelling(was.name, name) }
  }

  claim @customers.size == old @customers.size
  claim fails or every i, was in old @customers {
    @customers[i] == if was.id == id { Customer { ..was, name, phone, history } } else { was }
  }

  at = @customers.find_where(customer => customer.id == id) else return
  if @customer_named(name, current: id) is some(other) and other.id != id {
    // One of two namesakes may be respelt, so long as the spelling still tells them apart.
    if not is_same_name(@customers[at].name, name) or is_same_spelling(other.name, name) {
      fail NameTaken {}
    }
  }

  edit customer = @customers[at]
  (customer.name, customer.phone, customer.history) = (name, phone, history)
}

// Their unpaid invoices go with them.
pub fn Books.remove_customer(edit self, id: Int) {
  claim @customers == (old @customers).filter(customer => customer.id != id)

  @customers.retain(customer => customer.id != id)
}

// Whether this is the last invoice of a customer with this name, whatever id it has been given.
spec fn is_owed_by(customers: [Customer], name: Str, invoice: Invoice) -> Bool {
  any customer in customers {
    is_same_name(customer.name, name)
      and customer.invoices.last() is some(added)
      and added == Invoice { ..invoice, id: added.id }
  }
}

// Gives an invoice a new id, and returns that. A name that isn't in the books makes a new customer.
fn Books.enter_invoice(
  edit self,
  customer_name: Str,
  draft: Invoice,
  current: Int? = none,
) -> ignorable Int {
  spec named = (old self).customer_named(customer_name, current: current)
  claim owed(@customers) == owed(old @customers) + draft.amount
  claim is_owed_by(@customers, customer_name, draft)
  claim any customer in @customers {
    (if named is some(one) { one.id == customer.id } else { customer.name == customer_name })
      and customer.invoices.last() == Invoice { ..draft, id: result }
  }

  payer = @customer_named(customer_name, current: current)?.id
    else (@add_customer(customer_name, "", []) catch _ { panic("nobody has that name") })
  at = @customers.find_where(customer => customer.id == payer) else panic("they're in the books")
  prove is_same_name(@customers[at].name, customer_name)
  id = @new_id()
  invoice = Invoice { ..draft, id }
  spec before = @customers
  spec entered = invoice
  @customers[at].invoices.push(invoice)
  proof ids.a_new_invoice_keeps_them_numbered(before, @customers, at, entered, @next_id)
  prove is_same_name(@customers[at].name, customer_name)
    and @customers[at].invoices.last() == entered
  id
}

pub fn Books.add_invoice(edit self, customer_name: Str, entry: Entry) {
  spec typed = Invoice { id: 0, job: entry.name, amount: entry.amount, due: entry.due }

  // It's owed once, by the customer who's named.
  claim owed(@customers) == owed(old @customers) + entry.amount
  claim is_owed_by(@customers, customer_name, typed)
  claim any customer in @customers {
    (customer.name == customer_name or (old self).customer_named(customer_name)?.id == customer.id)
      and customer.invoices.last() is some(added)
      and added == Invoice { id: added.id, job: entry.name, amount: entry.amount, due: entry.due }
  }

  @enter_invoice(customer_name, Invoice {
    id: 0,
    job: entry.name,
    amount: entry.amount,
    due: entry.due,
  })
}

// Returns the positions of an invoice's customer, and of the invoice among theirs.
fn Books.find_invoice(self, id: Int) -> (Size, Size)? {
  for payer, customer in @customers {
    if customer.invoices.find_where(invoice => invoice.id == id) is some(at) { return (payer, at) }
  }

  none
}

pub fn Books.remove_invoice(edit self, id: Int) {
  claim not has_invoice(@customers, id)
  claim has_invoice(old @customers, id) or identical(self, old self)
  claim every customer in old @customers {
    every invoice in customer.invoices {
      if invoice.id == id { owed(@customers) == owed(old @customers) - invoice.amount }
    }
  }

  (payer, at) = @find_invoice(id) else return
  @customers[payer].invoices.remove(at)
}

// Why a change to an invoice isn't made.
pub type Refusal =
  | not_above_paid(paid: Pence)
  | more_than_left(left: Pence)
  | future_payment
  | past_promise

// The invoice is entered afresh, since it may now be another customer's. Returns its new id.
pub fn Books.revise_invoice(edit self, id: Int, customer_name: Str, entry: Entry) -> ignorable Int {
  // The old one isn't counted beside the new, and one that has been paid doesn't come back.
  claim has_invoice(old @customers, id) or identical(self, old self)
  claim if fails {
    has_invoice(old @customers, id) and identical(self, old self)
  }

  claim every customer in old @customers {
    every invoice in customer.invoices {
      if invoice.id == id {
        fails == (entry.amount <= invoice.paid())
          and (fails or owed(@customers) == owed(old @customers) - invoice.whole() + entry.amount)
      }
    }
  }

  // It has the new due date, is stretched by the habits of the customer who's now named, and keeps
  // all that has been recorded of it.
  claim every customer in old @customers {
    every invoice in customer.invoices {
      if succeeds and invoice.id == id {
        is_owed_by(@customers, customer_name, revised(invoice, entry))
      }
    }
  }

  // It stays with its customer unless their name is changed, even if another has the same.
  claim every was in old @customers {
    every invoice in was.invoices {
      if succeeds and invoice.id == id and is_same_spelling(was.name, customer_name) {
        any now in @customers { now.id == was.id and now.invoices.last()?.id == result }
      }
    }
  }

  (payer, at) = @find_invoice(id) else return id
  draft = revised(@customers[payer].invoices[at], entry)
  current = @customers[payer].id
  @remove_invoice(id)
  @enter_invoice(customer_name, draft, current: current)
}

fn revised(invoice: Invoice, entry: Entry) -> Invoice {
  claim if succeeds {
    result == Invoice { ..invoice, job: entry.name, amount: result.amount, due: entry.due }
      and result.amount + invoice.payments.sum(payment => payment.amount) == entry.amount
  }

  paid = invoice.paid()
  if entry.amount <= paid { fail Refusal.not_above_paid(paid) }
  Invoice { ..invoice, job: entry.name, amount: entry.amount - paid, due: entry.due }
}

// The money is hers at once, and is split by today's share, whichever day it came.
pub fn Books.record_payment(edit self, id: Int, payment: Payment, today: BookDay) {
  // It's counted once: what she has gained is just what she's no longer owed.
  claim in_hand(@cash) + owed(@customers) == in_hand(old @cash) + owed(old @customers)
  claim has_invoice(old @customers, id) or (succeeds and identical(self, old self))
  claim if fails { identical(self, old self) }
  claim @customers.size == old @customers.size
  claim every i, was in old @customers {
    every at, invoice in was.invoices {
      if invoice.id == id {
        fails == (payment.amount > invoice.amount or payment.day > today)
          and (fails or @cash == (old @cash).after_receiving(invoice, payment.amount))
          and (fails or has_paid(was, @customers[i], at, payment))
      }
    }
  }

  claim every i, was in old @customers {
    @customers[i] == was or any invoice in was.invoices { invoice.id == id }
  }

  (payer, at) = @find_invoice(id) else return
  prove every i, was in @customers {
    every other, invoice in was.invoices { invoice.id != id or (i == payer and other == at) }
  }

  left = @customers[payer].invoices[at].amount
  if payment.amount > left { fail Refusal.more_than_left(left) }
  if payment.day > today { fail Refusal.future_payment }
  @cash = @cash.after_receiving(@customers[payer].invoices[at], payment.amount)
  @customers[payer].take_payment(at, payment)
}

// Whether a customer differs by just this payment of one of their invoices.
spec fn has_paid(was: Customer, now: Customer, at: Int, payment: Payment) -> Bool {
  invoice = was.invoices[at]
  if payment.amount == invoice.amount {
    return now.invoices == was.invoices.without(at)
      and now.history == history_after(was, invoice, payment.day)
      and now == Customer { ..was, invoices: now.invoices, history: now.history }
  }

  rest = now.invoices[at]
  rest.amount == invoice.amount - payment.amount
    and rest.payments == invoice.payments + [payment]
    and rest == Invoice { ..invoice, amount: rest.amount, payments: rest.payments }
    and differs_only_at(was, now, at)
}

spec fn history_after(was: Customer, cleared: Invoice, day: BookDay) -> [DaysLate] {
  if cleared.is_disputed { was.history } else { was.history + [cleared.days_late(day)] }
}

spec fn differs_only_at(was: Customer, now: Customer, at: Int) -> Bool {
  now == Customer { ..was, invoices: now.invoices }
    and now.invoices.size == was.invoices.size
    and every other, invoice in was.invoices { other == at or now.invoices[other] == invoice }
}

// Pays all that's left, today.
pub fn Books.receive_invoice(edit self, id: Int, today: BookDay) {
  claim in_hand(@cash) + owed(@customers) == in_hand(old @cash) + owed(old @customers)
  claim not has_invoice(@customers, id)
  claim has_invoice(old @customers, id) or identical(self, old self)
  claim every customer in old @customers {
    every invoice in customer.invoices {
      if invoice.id == id {
        @cash == (old @cash).after_receiving(invoice, invoice.amount)
      }
    }
  }

  claim every i, customer in old @customers {
    every invoice in customer.invoices {
      if invoice.id == id {
        @customers[i].history == history_after(customer, invoice, today)
      }
    }
  }

  claim every i, customer in old @customers {
    @customers[i] == customer or any invoice in customer.invoices { invoice.id == id }
  }

  (payer, at) = @find_invoice(id) else return
  rest = Payment { amount: @customers[payer].invoices[at].amount, day: today }
  @cash = @cash.after_receiving(@customers[payer].invoices[at], rest.amount)
  @customers[payer].take_payment(at, rest)
}

// Sets, changes or clears a promise. One whose day has since passed may be left as it is.
pub fn Books.set_promise(edit self, id: Int, day: BookDay?, today: BookDay) {
  claim has_invoice(old @customers, id) or (succeeds and identical(self, old self))
  claim if fails { identical(self, old self) }
  claim @customers.size == old @customers.size
  claim every i, was in old @customers {
    every at, invoice in was.invoices {
      if invoice.id == id {
        fails == (day != invoice.promised and (day else today) < today)
          and differs_only_at(was, @customers[i], at)
          and (fails or @customers[i].invoices[at] == Invoice { ..invoice, promised: day })
      }
    }
  }

  claim every i, was in old @customers {
    @customers[i] == was or any invoice in was.invoices { invoice.id == id }
  }

  (payer, at) = @find_invoice(id) else return
  edit invoice = @customers[payer].invoices[at]
  if day is some(promised) and promised < today and day != invoice.promised {
    fail Refusal.past_promise
  }

  invoice.promised = day
}

pub fn Books.set_dispute(edit self, id: Int, is_disputed: Bool) {
  claim @customers.size == old @customers.size
  claim every i, was in old @customers {
    every at, invoice in was.invoices {
      if invoice.id == id {
        differs_only_at(was, @customers[i], at)
          and @customers[i].invoices[at] == Invoice { ..invoice, is_disputed }
      }
    }
  }

  claim every i, was in old @customers {
    @customers[i] == was or any invoice in was.invoices { invoice.id == id }
  }

  (payer, at) = @find_invoice(id) else return
  @customers[payer].invoices[at].is_disputed = is_disputed
}

// Gives up on an overdue invoice. Unlike deleting it, this remembers how late it was, unless it was
// in dispute.
pub fn Books.write_off_invoice(edit self, id: Int, today: BookDay) {
  claim @customers.size == old @customers.size

  // Just that invoice goes, and the worst write-off is the one that's kept.
  claim every i, was in old @customers {
    every at, invoice in was.invoices {
      if invoice.id == id and invoice.due < today {
        now = @customers[i]
        now.invoices == was.invoices.without(at)
          and (if invoice.is_disputed {
            now.written_off == was.written_off
          } else {
            now.written_off == max(was.written_off else 0, today - invoice.due)
          })
          and now == Customer { ..was, invoices: now.invoices, written_off: now.written_off }
      }
    }
  }

  claim every i, was in old @customers {
    @customers[i] == was or any invoice in was.invoices { invoice.id == id and invoice.due < today }
  }

  (payer, at) = @find_invoice(id) else return
  if not @customers[payer].invoices[at].is_overdue(today) { return }

  edit customer = @customers[payer]
  invoice = customer.invoices.remove(at)
  if invoice.is_disputed { return }
  customer.written_off = max(customer.written_off else 0, today - invoice.due)
}

pub fn Books.clear_write_off(edit self, id: Int) {
  claim @customers.size == old @customers.size
  claim every i, was in old @customers {
    @customers[i] == if was.id == id { Customer { ..was, written_off: none } } else { was }
  }

  at = @customers.find_where(customer => customer.id == id) else return
  @customers[at].written_off = none
}
