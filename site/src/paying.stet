// Marking a bill or an invoice paid, and the toasts that say where the money went.
import widgets/toasts
import ./bills { Bill }
import ./cash { Cash }
import ./customers { Expected }
import ./money { Pence, pounds }
import ./state

pub view PaidButton(name: Str, on.paid) {
  <button aria-label="Mark paid: {name}" on.click={on.paid()}>"Mark paid"</button>
}

pub fn pay(bill: Bill) {
  before = copy state.books.cash
  state.change(books => books.pay_bill(bill.id))
  from_pot = before.tax_pot - state.books.cash.tax_pot
  source: Text = if from_pot == 0 { "" } else { ", with {pounds(from_pot)} from the tax pot" }
  toasts.show("Paid {pounds(bill.amount)}{source}.", kind: :success)
}

pub fn receive(expected: Expected) {
  (before, today) = (copy state.books.cash, state.today)
  state.change(books => books.receive_invoice(expected.invoice.id, today))
  announce_payment(expected.invoice.amount, expected.customer, before)
}

pub fn announce_payment(amount: Pence, customer: Str, before: Cash) {
  to_pot = state.books.cash.tax_pot - before.tax_pot
  rest: Text = if to_pot == 0 { "" } else { ", and {pounds(to_pot)} to the tax pot" }
  toasts.show(
    "Added {pounds(amount - to_pot)} from {customer} to your money{rest}.",
    kind: :success,
  )
}
