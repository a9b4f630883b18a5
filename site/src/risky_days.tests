// When the chosen bill is Risky, since it takes a later bill's money, and which day it's offered.
import test_tabs { BrowserTab, css, open_tab }
import ./bills { Kind }
import ./books { Books, Entry }
import ./cash { Cash }
import ./pages { days_covered, open_with, paving_day, says }
import ./sample_books { entry }

with test_tabs

// Friday's wages are £1,860, and Ann's £4,200 can be counted on from Thursday 11 March.
fn open_week(spending: Int, bills: [(Kind, Entry)], tax_pot: Int = 0) -> BrowserTab {
  var books = Books()
  books.set_cash(Cash { spending: spending * 100, tax_pot: tax_pot * 100 })
  for (kind, bill) in bills { books.add_bill(kind, bill) }
  books.add_bill(:wages, entry("wages", 1860_00, 4))
  books.add_customer("Ann", "", [6, 14, 9])
  books.add_invoice("Ann", entry("orchard job", 4200_00, -5))
  open_with(books)
}

fn paving_on(day: Int) -> (Kind, Entry) { (:supplier, entry("paving order", 1700_00, day)) }

fn puts_at_risk(bill: Str) -> Text { "The money is there, but spending it puts {bill} at risk." }

// The move that the panel offers, or what it says in place of one.
fn offer(tab: BrowserTab) -> Text { tab.texts(css(".stepper .jump, .stepper .remark")).join("") }

test "the paving is risky if it takes money from wages that are already short" {
  tab = open_week(1800, [paving_on(1)])
  expect paving_day(tab) == "Tue 2 Mar: Risky"
  expect says(tab) == puts_at_risk("Friday’s wages")
  expect days_covered(tab, ".rail .squeezes") == [(0, 3)]
  expect tab.count(css(".rail .safe")) == 0
  expect offer(tab) == "No day is safe yet"
}

test "with just enough for the wages, the paving is safe once Ann has paid" {
  tab = open_week(1860, [paving_on(1)])
  expect paving_day(tab) == "Tue 2 Mar: Risky"
  tab.click("Move to first safe day Thu 11 Mar")
  expect paving_day(tab) == "Thu 11 Mar: Safe"
}

test "paving that comes after short wages isn't offered a move to before them" {
  tab = open_week(1800, [paving_on(10)])
  expect paving_day(tab) == "Thu 11 Mar: Not safe yet"
  expect tab.is_visible("Otherwise you could be £60 short.")
  expect offer(tab) == "No day is safe yet"

  // She can still put it there herself.
  tab.press_in(pages.paving, "home")
  expect paving_day(tab) == "Mon 1 Mar: Risky"
}

const digger = (Kind.supplier, entry("digger", 5000_00, 60))

test "a far-off bill that's short anyway leaves the paving only a least risky day" {
  tab = open_week(1860, [paving_on(1), digger])
  tab.click("Paving order £1,700 Tue 2 Mar")
  expect tab.count(css(".rail .safe")) == 0
  expect days_covered(tab, ".rail .squeezes") == [(0, 3), (10, 59)]

  tab.click("No safe day. Least risky: Thu 11 Mar")
  expect paving_day(tab) == "Thu 11 Mar: Risky"
  expect says(tab) == puts_at_risk("the digger on Friday 30 April")
  expect offer(tab) == "No day is safe yet"
}

test "the offer follows a slide, and choosing another bill drops the slide" {
  tab = open_week(1860, [paving_on(1), digger])
  tab.hover(pages.paving)
  tab.pointer_down()
  expect offer(tab) == "No safe day. Least risky: Thu 11 Mar"

  // From after the digger, a move to that day would leave the digger shorter.
  tab.point_at(css(".rail"), tab.bounding_box(css(".rail")).width - 1.0, 10.0)
  expect paving_day(tab) == "Sun 2 May: Short" and offer(tab) == "No day is safe yet"

  tab.press_in("Digger £5,000 Fri 30 Apr", "enter")
  expect paving_day(tab) == "Tue 2 Mar: Safe"
}

const vat = (Kind.tax, entry("VAT", 900_00, 1))

fn vat_day(tab: BrowserTab) -> Text? { tab.attribute("Day to pay VAT", "aria-valuetext") }

test "tax that the pot pays takes nothing from the wages" {
  tab = open_week(1800, [vat], tax_pot: 900)
  tab.click("VAT £900 Tue 2 Mar")
  expect vat_day(tab) == "Tue 2 Mar: Safe"
  expect days_covered(tab, ".rail .safe") == [(0, 3)]
}

test "tax that takes a pound from the wages is risky, but only while it's chosen" {
  tab = open_week(1800, [vat], tax_pot: 899)
  expect vat_day(tab) == "Tue 2 Mar: Safe"
  tab.click("VAT £900 Tue 2 Mar")
  expect vat_day(tab) == "Tue 2 Mar: Risky" and says(tab) == puts_at_risk("Friday’s wages")
  expect tab.is_visible("Otherwise you could be £61 short.")
  expect tab.count(css(".rail .safe")) == 0
}

test "tax that empties the pot names the later tax, and not the wages that are short anyway" {
  tab = open_week(1800, [vat, (:tax, entry("PAYE", 4500_00, 21))], tax_pot: 900)
  tab.click("VAT £900 Tue 2 Mar")
  expect vat_day(tab) == "Tue 2 Mar: Risky"
  expect says(tab) == puts_at_risk("the PAYE on Monday 22 March")
  tab.click("PAYE £4,500 Mon 22 Mar")
  expect tab.texts(css(".sums dd")).last() == "−£360"
}

test "the example's first van lease has no safe day, though its paving has" {
  tab = open_tab("/")
  tab.click("Van lease £415 Mon 15 Mar")
  expect tab.count(css(".rail .safe")) == 0
  expect days_covered(tab, ".rail .squeezes") == [(0, 3)]
  expect offer(tab) == "No day is safe yet"

  tab.click("Paving order £3,450 Wed 3 Mar")
  expect offer(tab) == "Move to first safe day Wed 24 Mar"
}
