// The books, and the rules that every change to them keeps. The changes are in this module's parts,
// in books/. No other module can write the fields, so nothing on the page can get round the rules.
// A change to something that has gone, as it may have in another tab, does nothing.
import json { Json }
import ./bills { Bill, Kind, with_move }
import ./cash { Cash }
import ./customers { Customer, DaysLate, Invoice, Payment }
import ./days { BookDay, Day, last_planned }
import ./forecast { Forecast }
import ./ids {
  bills_are_numbered, customers_are_numbered, invoices_are_numbered, regulars_are_numbered,
}
import ./money { Amount, Pence }
import ./names { is_same_name, is_same_spelling }
import ./regulars {
  Interval, Regular, falls_on, invents_none, keeps_those_due_by, misses_none, soonest,
}

part books/bill_edits, books/repeating_bills
part books/customer_edits, books/invoice_edits, books/invoice_events

// The first fields have no defaults, so that just any JSON object isn't read as empty books.
pub type Books {
  pub readonly cash: Cash,
  pub readonly bills: List<Bill>,
  pub readonly customers: List<Customer>,
  pub readonly is_example: Bool = false,
  regulars: List<Regular> = [],
  next_id: Int = 1,
}
  // Every change goes by id, so no two things of a kind share one, and the next is never in use.
  // Saved books and copies aren't read unless they keep to this.
  // allow(slow-guard): one firm's books are small, and a forecast compares every two bills anyway.
  claim bills_are_numbered(@bills, @next_id)
    and customers_are_numbered(@customers, @next_id)
    and invoices_are_numbered(@customers, @next_id)
    and regulars_are_numbered(@regulars, @next_id)
  // A moved pattern would put its whole series on one day.
  claim every regular in @regulars { regular.pattern.moved_to is none }
  // These cover every change, including one that's added later. Money only changes when she
  // corrects it or says that something was paid. An invoice never takes from the pot, and only adds
  // to it if she has set a share.
  claim every method except [set_cash, pay_bill] {
    @cash.tax_pot == old @cash.tax_pot
      or (@cash.tax_share > 0 and @cash.tax_pot > old @cash.tax_pot)
  }
  claim every method except [set_cash] { @cash.tax_share == old @cash.tax_share }
  claim every method except [set_cash, pay_bill, receive_invoice, record_payment] {
    @cash == old @cash
  }
  // No bill changes its kind, which would get round both rules, and wages never change their day.
  claim every method { keeps_kinds_and_paydays(old @bills, @bills) }
  // Nor can one edit move wages by dropping them and entering them afresh.
  claim every method except [pay_bill, remove_bill, end_series] {
    loses_no_bill(old @bills, @bills)
  }
  // Only these change the bills, and each says how.
  claim every method except [
    add_bill,
    move_bill,
    revise_bill,
    pay_bill,
    remove_bill,
    carry_forward,
    end_series,
  ] { @bills == old @bills }
  // Only these change what she's owed, or by whom.
  claim every method except [
    add_customer,
    revise_customer,
    remove_customer,
    enter_invoice,
    add_invoice,
    revise_invoice,
    remove_invoice,
    receive_invoice,
    record_payment,
    set_promise,
    set_dispute,
    write_off_invoice,
    clear_write_off,
  ] { @customers == old @customers }
  // No history or invoice is altered as a side effect. An edited invoice gets a new id.
  claim every method except [revise_customer, remove_customer, receive_invoice, record_payment] {
    keeps_histories(old @customers, @customers)
  }
  claim every method except [remove_customer, record_payment, set_promise, set_dispute] {
    alters_no_invoice(old @customers, @customers, old @next_id)
  }
  // Nor is a write-off made or forgotten, not even when they pay or their history is edited.
  claim every method except [write_off_invoice, clear_write_off, remove_customer] {
    keeps_write_offs(old @customers, @customers)
  }
  // A second customer of the same name would have none of the first one's bad habits.
  claim every method { makes_no_namesake(old @customers, @customers) }
  // Only these touch the regular payments, and each says how.
  claim every method except [add_bill, carry_forward, end_series] { @regulars == old @regulars }

pub Books is Json

// What the owner types for a bill or an invoice. An invoice's amount is its whole sum here.
pub data Entry { name: Text, amount: Amount, due: BookDay }

// Why a change isn't made.
pub type Refusal =
  | name_taken(name: Text)
  | overtaken(due: BookDay)  // A bill's series has one that's due no later, and isn't entered yet.
  | not_above_paid(paid: Pence)
  | more_than_left(left: Pence)
  | future_payment
  | past_promise

pub fn Books.new(is_example: Bool = false) -> Books {
  Books { cash: Cash {}, bills: [], customers: [], is_example }
}

// No real books get near this, and it leaves room to give out more ids without overflowing.
const max_next_id = 1_000_000_000_000_000

// Reads saved books, or a copy of them.
pub fn read_books(text: Str) -> Books? {
  books = try json.try_decode<Books>(text)
  if books.next_id > max_next_id { return none }
  books
}

pub fn Books.forecast(self, today: Day) -> Forecast {
  // A payday that wasn't entered would make the bills after it look safe.
  proved require @is_topped_up(today)

  claim result.today == today and result.cash == @cash and result.bills == @bills

  // Each invoice is there just once, and is expected by the habits of the customer who owes it.
  claim result.expected.map(one => one.invoice)
    == @customers.flat_map(customer => customer.invoices)
  claim every one in result.expected {
    any customer in @customers { customer.accounts_for(one, today) }
  }

  expected = @customers.flat_map(customer => customer.expected(today))
  Forecast { today, cash: @cash, bills: @bills, expected }
}

pub fn Books.set_cash(edit self, cash: Cash) {
  claim identical(self, Books { ..old self, cash })

  @cash = cash
}

fn Books.new_id(edit self) -> Int {
  @next_id += 1
  @next_id - 1
}

// What the rules on Books mean.

spec fn keeps_kinds_and_paydays(before: [Bill], after: [Bill]) -> Bool {
  every was in before {
    every now in after {
      if now.id == was.id {
        now.kind == was.kind and (was.kind != :wages or now.due == was.due)
      }
    }
  }
}

spec fn loses_no_bill(before: [Bill], after: [Bill]) -> Bool {
  before.size <= after.size and every i, was in before { after[i].id == was.id }
}

spec fn keeps_histories(before: [Customer], after: [Customer]) -> Bool {
  before.size <= after.size and every i, was in before { after[i].history == was.history }
}

spec fn keeps_write_offs(before: [Customer], after: [Customer]) -> Bool {
  before.size <= after.size and every i, was in before { after[i].written_off == was.written_off }
}

// Older books may have two customers of one name, but nobody comes by a name that another has.
spec fn makes_no_namesake(before: [Customer], after: [Customer]) -> Bool {
  every now in after {
    (any was in before { was.id == now.id and is_same_name(was.name, now.name) })
      or every other in after { other.id == now.id or not is_same_name(other.name, now.name) }
  }
}

spec fn alters_no_invoice(before: [Customer], after: [Customer], first_new_id: Int) -> Bool {
  every i, now in after {
    every invoice in now.invoices {
      invoice.id >= first_new_id or (i < before.size and before[i].invoices.has(invoice))
    }
  }
}
