// The theorem on paying an invoice in parts.
import ../books { Books }
import ../cash { Share, pot_part }
import ../customers { Customer, Invoice, Payment }
import ../days { BookDay }

// How she enters the parts makes no difference. They may be any, and in any order.
pub proof fn parts_are_as_good_as_the_whole(
  books: Books,
  payer: Size,
  at: Size,
  parts: [Payment],
  whole: Payment,
  today: BookDay,
) {
  require payer < books.customers.size and at < books.customers[payer].invoices.size
  require whole.amount == books.customers[payer].invoices[at].amount
  require whole.amount == parts.sum(part => part.amount)
  require whole.day <= today and every part in parts { part.day <= whole.day }
  require any part in parts { part.day == whole.day }

  claim if cleared_by(books, payer, at, parts, whole.day, today) returns in_parts {
    if cleared_by(books, payer, at, [whole], whole.day, today) returns at_once {
      in_parts.cash == at_once.cash and in_parts.customers == at_once.customers
    }
  }
}

// What the words above mean.

// Records payments that add up to what's left of an invoice, one after another. `last` is the
// latest of their days, or else the day of a later one that it has already.
fn cleared_by(
  books: Books,
  payer: Size,
  at: Size,
  parts: [Payment],
  last: BookDay,
  today: BookDay,
) -> Books {
  proved require payer < books.customers.size and at < books.customers[payer].invoices.size

  spec was = books.customers[payer]
  spec invoice = was.invoices[at]

  proved require invoice.amount == parts.sum(part => part.amount)
  proved require last <= today and every part in parts { part.day <= last }
  proved require (any part in parts { part.day == last })
    or any part in invoice.payments { part.day == last }

  spec to_pot = pot_part(invoice, invoice.amount, books.cash.tax_share)
  claim result.cash.spending == books.cash.spending + invoice.amount - to_pot
  claim result.cash.tax_pot == books.cash.tax_pot + to_pot
  claim result.cash.tax_share == books.cash.tax_share
  claim result.customers.size == books.customers.size
  claim every i, other in books.customers { i == payer or result.customers[i] == other }
  claim has_cleared(was, result.customers[payer], at, last)

  var after = copy books
  after.record_payment(books.customers[payer].invoices[at].id, parts[0], today) catch _ { never }
  prove every i, other in books.customers { i == payer or after.customers[i] == other }
  prove after.cash == books.cash.after_receiving(invoice, parts[0].amount)
  if parts.size > 1 {
    prove parts[1..].sum(part => part.amount) == invoice.amount - parts[0].amount
    prove parts[0].amount < invoice.amount
    prove after.customers[payer].invoices.size == was.invoices.size
    spec rest = after.customers[payer].invoices[at]
    spec share = books.cash.tax_share
    prove rest.amount == invoice.amount - parts[0].amount
      and rest.payments == invoice.payments + [parts[0]]
    proof shares_add_up(invoice, rest, parts[0], share)
    return cleared_by(after, payer, at, parts[1..], last, today)
  }

  after
}

spec fn has_cleared(was: Customer, now: Customer, at: Int, last: BookDay) -> Bool {
  invoice = was.invoices[at]
  now == Customer { ..was, invoices: now.invoices, history: now.history }
    and now.invoices == was.invoices.without(at)
    and now.history
      == if invoice.is_disputed { was.history } else { was.history + [invoice.days_late(last)] }
}

// A lemma that only this theorem needs.

proof fn shares_add_up(invoice: Invoice, rest: Invoice, part: Payment, share: Share) {
  require rest.amount == invoice.amount - part.amount and rest.payments == invoice.payments + [part]
  claim pot_part(invoice, part.amount, share) + pot_part(rest, rest.amount, share)
    == pot_part(invoice, invoice.amount, share)
}
