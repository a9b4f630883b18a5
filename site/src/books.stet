// The books, and every change that can be made to them. Other files can't write their fields, so no
// part of the page can get round the rules here. A change to something that has gone, as it may
// have in another tab, does nothing.
import json { Json }
import unicode
import ./bills { Bill, Kind, with_move }
import ./cash { Cash }
import ./customers { Customer, DaysLate, Invoice }
import ./days { BookDay, Day, last_planned }
import ./forecast { Forecast }
import ./ids {
  bills_are_numbered, customers_are_numbered, invoices_are_numbered, regulars_are_numbered,
}
import ./money { Amount }
import ./regulars { Interval, Regular }

// The first fields have no defaults, so that just any JSON object isn't read as empty books.
pub type Books {
  pub readonly cash: Cash,
  pub readonly bills: List<Bill>,
  pub readonly customers: List<Customer>,
  pub readonly is_example: Bool = false,
  regulars: List<Regular> = [],
  next_id: Int = 1,
}
  // Every change goes by id, so no two things of a kind share one, and the next is never in use.
  // Saved books and copies aren't read unless they keep to this.
  // allow(slow-guard): one firm's books are small, and a forecast compares every two bills anyway.
  claim bills_are_numbered(@bills, @next_id)
    and customers_are_numbered(@customers, @next_id)
    and invoices_are_numbered(@customers, @next_id)
    and regulars_are_numbered(@regulars, @next_id)
  // A moved pattern would put its whole series on one day.
  claim every regular in @regulars { regular.pattern.moved_to is none }

pub Books is Json

// What the owner types for a bill or an invoice.
pub data Entry { name: Text, amount: Amount, due: BookDay }

pub fn Books.new(is_example: Bool = false) -> Books {
  Books { cash: Cash {}, bills: [], customers: [], is_example }
}

pub fn Books.forecast(self, today: Day) -> Forecast {
  expected = @customers.flat_map(customer => customer.expected(today))
  Forecast { today, cash: @cash, bills: @bills, expected }
}

fn Books.new_id(edit self) -> Int {
  @next_id += 1
  @next_id - 1
}

pub fn Books.set_cash(edit self, cash: Cash) { @cash = cash }

pub fn Books.add_bill(edit self, kind: Kind, entry: Entry, repeats: Interval? = none) {
  id = @new_id()
  series = repeats.map(_ => id)
  bill = Bill { id, name: entry.name, kind, amount: entry.amount, due: entry.due, series }
  if repeats is some(interval) { @regulars.push(Regular { pattern: bill, interval }) }
  @bills.push(bill)
}

// Returns the books with every regular payment entered up to the end of the planned weeks.
pub fn Books.topped_up(take self, today: Day) -> Books {
  for edit regular in @regulars {
    while regular.next_due() is some(due) and due <= last_planned(today) {
      @bills.push(Bill { ..regular.pattern, id: @next_id, due })
      @next_id += 1
      regular.made += 1
    }
  }

  self
}

pub fn Books.move_bill(edit self, id: Int, day: BookDay) {
  claim identical(self, Books { ..old self, bills: with_move(old @bills, id, day) })

  @bills = with_move(@bills, id, day)
}

// A new due date takes the place of any move. Wages keep their day here too.
pub fn Books.revise_bill(edit self, id: Int, entry: Entry) {
  claim every i, bill in old @bills {
    if bill.kind == :wages { @bills[i].kind == :wages and @bills[i].due == bill.due }
  }

  at = @bills.find_where(bill => bill.id == id) else return
  edit bill = @bills[at]
  (bill.name, bill.amount) = (entry.name, entry.amount)
  if bill.can_move() and entry.due != bill.due { (bill.due, bill.moved_to) = (entry.due, none) }
}

pub fn Books.pay_bill(edit self, id: Int) {
  claim @cash.tax_pot == old @cash.tax_pot
    or any bill in old @bills { bill.id == id and bill.kind == :tax }

  at = @bills.find_where(bill => bill.id == id) else return
  @cash = @cash.after_paying(@bills.remove(at))
}

pub fn Books.remove_bill(edit self, id: Int) { @bills.retain(bill => bill.id != id) }

// Gives a regular bill's name and amount to all that follow it.
pub fn Books.carry_forward(edit self, id: Int) {
  model = copy (@bills.first_where(bill => bill.id == id) else return)
  for edit bill in @bills {
    if bill.follows(model) { (bill.name, bill.amount) = (model.name, model.amount) }
  }

  at = @regulars.find_where(regular => regular.pattern.series == model.series) else return
  edit pattern = @regulars[at].pattern
  (pattern.name, pattern.amount) = (model.name, model.amount)
}

// Makes this bill the last of its series.
pub fn Books.end_series(edit self, id: Int) {
  last = copy (@bills.first_where(bill => bill.id == id) else return)
  @bills.retain(bill => not bill.follows(last))
  @regulars.retain(regular => regular.pattern.series != last.series)
}

// Returns the customer who has this name, however it's capitalised.
pub fn Books.customer_named(self, name: Str) -> Customer? {
  @customers.first_where(customer => unicode.name_key(customer.name) == unicode.name_key(name))
}

pub fn Books.add_customer(edit self, name: Str, phone: Str, history: [DaysLate]) -> ignorable Int {
  id = @new_id()
  @customers.push(Customer { id, name, phone, history })
  id
}

pub fn Books.revise_customer(edit self, id: Int, name: Str, phone: Str, history: [DaysLate]) {
  at = @customers.find_where(customer => customer.id == id) else return
  edit customer = @customers[at]
  (customer.name, customer.phone, customer.history) = (name, phone, history)
}

// Their unpaid invoices go with them.
pub fn Books.remove_customer(edit self, id: Int) {
  @customers.retain(customer => customer.id != id)
}

// A name that isn't in the books makes a new customer.
pub fn Books.add_invoice(edit self, customer_name: Str, entry: Entry) {
  payer = @customer_named(customer_name)?.id else @add_customer(customer_name, "", [])
  invoice = Invoice { id: @new_id(), job: entry.name, amount: entry.amount, due: entry.due }
  for edit customer in @customers {
    if customer.id == payer { customer.invoices.push(invoice) }
  }
}

// Returns the positions of an invoice's customer, and of the invoice among theirs.
fn Books.find_invoice(self, id: Int) -> (Size, Size)? {
  for payer, customer in @customers {
    if customer.invoices.find_where(invoice => invoice.id == id) is some(at) { return (payer, at) }
  }

  none
}

pub fn Books.remove_invoice(edit self, id: Int) {
  (payer, at) = @find_invoice(id) else return
  @customers[payer].invoices.remove(at)
}

// The invoice is entered afresh, since it may now be another customer's.
pub fn Books.revise_invoice(edit self, id: Int, customer_name: Str, entry: Entry) {
  if @find_invoice(id) is none { return }
  @remove_invoice(id)
  @add_invoice(customer_name, entry)
}

// The money can be spent at once, and how late it was joins the customer's history.
pub fn Books.receive_invoice(edit self, id: Int, today: BookDay) {
  (payer, at) = @find_invoice(id) else return
  invoice = @customers[payer].invoices.remove(at)
  @customers[payer].history.push(max(today - invoice.due, 0))
  @cash.spending += invoice.amount
}
