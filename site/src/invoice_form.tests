import test_tabs { css, open_tab, role }
import ./pages { fill_entry, headline, orchard, refusal }

with test_tabs

test "an invoice is stretched by the habits of the customer who's picked" {
  tab = open_tab("/")
  tab.click("Add an invoice")
  fill_entry(tab, "gate", "300", "2027-04-01")
  expect refusal(tab) == "Say who owes it."
  tab.type("Customer", "oka")
  expect tab.is_visible("No payments yet, so taken to be up to 30 days late.")
  tab.click(role(:option, "Canon Okafor"))
  expect tab.is_visible("Usually 2 days late, and 5 days late at worst.")
  tab.click("Save")
  expect tab.texts(css(".invoice-band .caption")).last() == "Gate £300 Due 1 Apr, latest 6 Apr"
}

test "a smaller invoice means that two have to be chased" {
  tab = open_tab("/")
  tab.click(orchard)
  tab.type("Amount in £", "1000")
  tab.click("Save")
  expect headline(tab)
    == "Friday’s wages need the orchard job and the pond repair paid by Thursday."
}

test "a deleted invoice is no longer counted on" {
  tab = open_tab("/")
  tab.click(orchard)
  tab.click("Delete")
  expect headline(tab)
    == "Friday’s wages would leave you £630 short, even if everyone paid on time."
}

test "an invoice that's stretched into next year doesn't read as if it were due next week" {
  tab = open_tab("/")
  tab.click("Add an invoice")
  tab.type("Customer", "Margaret Ashby")
  fill_entry(tab, "old gate", "90", "2026-02-15")
  tab.click("Save")
  expect tab.texts(css(".invoice-band .caption"))[2]
    == "Orchard job £4,200 Due 24 Feb, latest 9 Mar 2028"
}
