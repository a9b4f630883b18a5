// Helpers for the tests that build books. Sums are in pence, as the books have them.
import json
import ./books { Books, Entry }
import ./cash { Cash }
import ./customers { DaysLate }
import ./fixtures { today }
import ./money { Amount }

// A bill or an invoice that's due this many days from today.
pub fn entry(name: Str, pence: Amount, ahead: Int) -> Entry {
  Entry { name, amount: pence, due: today + ahead }
}

pub fn bill_id(books: Books, name: Str) -> Int {
  books.bills.first_where(bill => bill.name == name)?.id else panic("no bill has that name")
}

pub fn invoice_id(books: Books, job: Str) -> Int {
  invoices = books.customers.flat_map(customer => customer.invoices)
  invoices.first_where(invoice => invoice.job == job)?.id else panic("no invoice is for that job")
}

// Varley used to be prompt, but has a debt that's 60 days overdue. That stretches his patio beyond
// the wages of 19 March, which need it.
pub fn varleys_books(debt: Str, pence: Amount) -> Books {
  var books = Books()
  books.add_bill(:wages, entry("wages", 1800_00, 18))
  books.add_customer("Varley", "", [5, 3, 4])
  books.add_invoice("Varley", entry(debt, pence, -60))
  books.add_invoice("Varley", entry("patio", 3000_00, 7))
  books
}

pub fn patio(latest: Str) -> Text { "Patio £3,000 Due 8 Mar, latest {latest}" }

// The VAT of 3 March is safe, but takes £200 more of the spending money if Okafor's hedge is paid
// after it. The wages are on 12 March.
pub fn vat_before_wages(wages: Amount, okafors_history: [DaysLate]) -> Books {
  var books = Books()
  books.set_cash(Cash { spending: 300_00, tax_share: 20 })
  books.add_bill(:tax, entry("VAT", 300_00, 2))
  books.add_bill(:wages, entry("wages", wages, 11))
  books.add_customer("Okafor", "", okafors_history)
  books.add_invoice("Okafor", entry("hedge", 1000_00, 0))
  books
}

// Two suppliers' bills, as an earlier release saved them. The paving has id 1.
pub fn saved_text(gravel_id: Int, next_id: Int) -> Text {
  paving = `{"id":1,"name":"paving order","kind":"supplier","amount":100,"due":20880}`
  gravel =
    json.fill(`{"id":?,"name":"gravel","kind":"supplier","amount":90,"due":20880}`, gravel_id)
  json.fill(`{"cash":{"spending":500},"bills":["both"],"customers":[],"next_id":?}`, next_id)
    .replace(`"both"`, "{paving},{gravel}")
}

// Two bills share an id, or the next id is in use, or it would overflow.
pub fn misnumbered_text() -> Text {
  each(saved_text(1, 3), saved_text(2, 2), saved_text(2, Int.max_value()))
}
