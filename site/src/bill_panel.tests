import test_tabs { css, open_tab }
import ./cash { Cash }
import ./example { example_books }
import ./fixtures { today }
import ./pages { all_safe_headline, headline, open_with, paving, paving_day, says }

with test_tabs

test "the paving is offered its first safe day, and the day before that isn't safe" {
  tab = open_tab("/")
  expect says(tab) == "The money is there, but spending it puts Friday’s wages at risk."
  tab.click("Move to first safe day Wed 24 Mar")
  expect headline(tab) == all_safe_headline and tab.is_visible("Its first safe day")

  tab.click("A day earlier")
  expect says(tab)
    == "The paving order on Tuesday 23 March needs the school courtyard paid by Monday 22 March."
  tab.click("A day later")
  expect paving_day(tab) == "Wed 24 Mar: Safe"
}

test "the steps stop at the ends of the chart" {
  tab = open_tab("/")
  tab.press_in(paving, "home")
  expect tab.is_disabled("A day earlier") and tab.is_enabled("A day later")
  tab.press("end")
  expect tab.is_enabled("A day earlier") and tab.is_disabled("A day later")
}

test "wages have no buttons to move them" {
  tab = open_tab("/")
  tab.click("Wages, Fri 12 Mar: Not safe yet")
  expect says(tab) == "Next Friday’s wages can’t be safe until Friday’s wages are covered."
  expect tab.is_visible("Wages can’t be moved") and not tab.is_visible("A day later")
}

test "tax that's moved past its due date gets a warning" {
  tab = open_tab("/")
  tab.press_in("Day to pay VAT", "right")
  expect tab.count(css(".penalty")) == 1
  tab.press("left")
  expect tab.count(css(".penalty")) == 0
}

test "when no day is safe, none is called safe" {
  // Wherever the paving goes before 9 April, this leaves the VAT £65 short. After that it's fine.
  var books = example_books(today)
  books.set_cash(Cash { spending: 3400_00, tax_pot: 3600_00 })
  expect open_with(books).is_visible("Move to first safe day Fri 9 Apr")

  // With the pot empty, it would leave the last wages short even then.
  books.set_cash(Cash { spending: 3900_00, tax_pot: 0 })
  tab = open_with(books)
  tab.click("No safe day. Least risky: Thu 22 Apr")
  expect says(tab)
    == "The money is there, but spending it puts the wages on Friday 30 April at risk."
  expect tab.is_visible("No day is safe yet")
}

test "wages whose day has gone are still counted, until they're marked paid" {
  tab = open_with(example_books(today - 7))
  tab.click("Wages £1,860 Mon 1 Mar, 3 days late")
  expect says(tab) == "Today’s wages need the orchard job paid right away."
  tab.click("Mark paid: wages")
  expect pages.money_in_hand(tab) == ["£2,040", "£3,600"] and tab.count(css(".bill-panel")) == 0
}
