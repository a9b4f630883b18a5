// What the page says of the chosen bill when the wages are only just covered, or not quite.
import test_tabs { BrowserTab, css, open_tab }
import ./bills { Kind }
import ./books { Books, Entry }
import ./cash { Cash }
import ./fixtures { today }
import ./pages { days_covered, open_with, paving_day, says }

with test_tabs

fn entry(name: Str, pounds: Int, day: Int) -> Entry {
  Entry { name, amount: pounds * 100, due: today + day }
}

// Friday's wages are £1,860, and Ann's £4,200 can be counted on from Thursday 11 March.
fn open_week(spending: Int, bills: [(Kind, Entry)], tax_pot: Int = 0) -> BrowserTab {
  var books = Books()
  books.set_cash(Cash { spending: spending * 100, tax_pot: tax_pot * 100 })
  for (kind, bill) in bills { books.add_bill(kind, bill) }
  books.add_bill(:wages, entry("wages", 1860, 4))
  books.add_customer("Ann", "", [14])
  books.add_invoice("Ann", entry("orchard job", 4200, -5))
  open_with(books)
}

fn paving_on(day: Int) -> (Kind, Entry) { (:supplier, entry("paving order", 1700, day)) }

fn puts_at_risk(bill: Str) -> Text { "The money is there, but spending it puts {bill} at risk." }

test "the paving is risky if it takes money from wages that are already short" {
  tab = open_week(1800, [paving_on(1)])
  expect paving_day(tab) == "Tue 2 Mar: Risky"
  expect says(tab) == puts_at_risk("Friday’s wages")
  expect days_covered(tab, ".rail .squeezes") == [(0, 3)]
  expect tab.count(css(".rail .safe")) == 0
}

test "the example's first van lease has no safe day" {
  tab = open_tab("/")
  tab.click("Van lease £415 Mon 15 Mar")
  expect tab.count(css(".rail .safe")) == 0
  expect days_covered(tab, ".rail .squeezes") == [(0, 3)]
}
