import test_tabs { css, open_tab, role }
import ./pages { fill_entry, headline, money_in_hand, orchard, refusal, rows_of, type_payment }

with test_tabs

test "an invoice is stretched by the habits of the customer who's picked" {
  tab = open_tab("/")
  tab.click("Add an invoice")
  fill_entry(tab, "gate", "300", "2027-04-01")
  expect refusal(tab) == "Say who owes it."
  tab.type("Customer", "oka")
  expect tab.is_visible("No payments yet, so taken to be up to 30 days late.")
  tab.click(role(:option, "Canon Okafor"))
  expect tab.is_visible("Usually 2 days late, and 5 days late at worst.")
  tab.click("Save")
  expect tab.texts(css(".invoice-band .caption")).last() == "Gate £300 Due 1 Apr, latest 6 Apr"
}

test "a smaller invoice means that two have to be chased" {
  tab = open_tab("/")
  tab.click(orchard)
  tab.type("Amount in £", "1000")
  tab.click("Save")
  expect headline(tab)
    == "Friday’s wages need the orchard job and the pond repair paid by Thursday."
}

test "a deleted invoice is no longer counted on" {
  tab = open_tab("/")
  tab.click(orchard)
  tab.click("Delete")
  expect headline(tab)
    == "Friday’s wages would leave you £630 short, even if everyone paid on time."
}

test "an invoice that's stretched into next year doesn't read as if it were due next week" {
  tab = open_tab("/")
  tab.click("Add an invoice")
  tab.type("Customer", "Margaret Ashby")
  fill_entry(tab, "old gate", "90", "2026-02-15")
  tab.click("Save")
  expect tab.texts(css(".invoice-band .caption"))[2]
    == "Orchard job £4,200 Due 24 Feb, latest 9 Mar 2028"
}

test "of several mistakes, the promise's is given first, then the amount's, then the day's" {
  tab = open_tab("/")
  tab.click(orchard)
  tab.type("Promised by", "2027-02-28")
  type_payment(tab, "5,000", "2027-03-02")
  expect refusal(tab) == "A new promise can’t be for a day that has passed."
  tab.click("Clear the promise")
  expect refusal(tab) == "That payment is more than the £4,200 that’s left."
  tab.type("Amount paid in £", "500")
  expect refusal(tab) == "A payment can’t be dated after today."
  expect money_in_hand(tab)[0] == "£3,900"
}

test "a payment goes to a new customer who's named along with it, and one Undo takes both back" {
  tab = open_tab("/")
  tab.click(orchard)
  tab.type("Customer", "Ashby Estates")
  for button in ["Record a payment", "Save"] { tab.click(button) }
  margaret = "Margaret Ashby 6, 14, 9, 7, 8 Usually 8 days late, and 14 days late at worst."
  expect money_in_hand(tab)[0] == "£8,100"
  expect rows_of(tab, "Customers").filter(row => row.contains("Ashby")) == [
    "{margaret} £0",
    "Ashby Estates 5 Usually 5 days late, and 5 days late at worst. Fewer than 3 payments, so taken to be up to 30 days late. £0",
  ]

  tab.click("Undo")
  expect money_in_hand(tab)[0] == "£3,900"
  expect rows_of(tab, "Customers").filter(row => row.contains("Ashby")) == ["{margaret} £4,200"]
}
