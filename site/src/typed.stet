// Turns what's typed in a form into values for the books, or says what's wrong with it.
import time
import unicode
import ./books { Entry }
import ./cash { Cash, Share, max_share }
import ./customers { Payment }
import ./days { BookDay }
import ./money { Amount }

pub data Problem { message: Text }

pub fn read_name(typed: Str, if_blank: Str) -> Text {
  name = unicode.trim(typed)
  if name.is_empty() { fail Problem { message: if_blank } }
  name
}

// A bill or an invoice, as its form holds it.
pub data TypedEntry { name: Text = "", amount: Text = "", due: time.Date? }

pub fn TypedEntry.to_entry(self) -> Entry {
  name = read_name(@name, "Say what it’s for.")
  amount = read_amount(@amount)
    else fail Problem { message: "Give an amount above zero, such as 1,250 or 99.50." }
  due = read_day(@due)
    else fail Problem { message: "Give a due date, in a year from 2000 to 2099." }
  Entry { name, amount, due }
}

// What she has heard about an invoice, as its form holds it.
pub data TypedNews {
  is_paying: Bool = false,
  amount_paid: Text = "",
  day_paid: time.Date? = none,
  promised: time.Date? = none,
  is_disputed: Bool = false,
}

pub fn TypedNews.to_payment(self) -> Payment? {
  if not @is_paying { return none }

  amount = read_amount(@amount_paid)
    else fail Problem { message: "Give a payment above zero, such as 1,250 or 99.50." }
  day = read_day(@day_paid) else fail Problem {
    message: "Give the day that the payment came, in a year from 2000 to 2099.",
  }

  Payment { amount, day }
}

pub fn TypedNews.to_promise(self) -> BookDay? {
  if @promised is none { return none }

  day = read_day(@promised)
    else fail Problem { message: "Give the day that they promised, in a year from 2000 to 2099." }
  day
}

fn read_amount(typed: Str) -> Amount? { Amount.of(try money.parse(typed)) }

fn read_day(date: time.Date?) -> BookDay? { BookDay.of((try date).day_number()) }

pub fn read_cash(typed_spending: Str, typed_tax_pot: Str, typed_share: Str) -> Cash {
  (some(spending), some(tax_pot)) = (money.parse(typed_spending), money.parse(typed_tax_pot))
    else fail Problem { message: "Give both amounts, such as 1,250 or 0." }

  if tax_pot < 0 { fail Problem { message: "The tax pot can’t be below zero." } }
  tax_share = read_share(typed_share)
    else fail Problem { message: "Give the share for tax as a whole number from 0 to {max_share}." }

  Cash { spending, tax_pot, tax_share }
}

fn read_share(typed: Str) -> Share? {
  digits = unicode.trim(typed)
  if digits.is_empty() { 0 } else { Share.of(try digits.parse_digits(10)) }
}
