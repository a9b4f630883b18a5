// Putting a share of each payment by for tax, on the page.
import test_tabs { BrowserTab, css, open_tab }
import ./books { Books }
import ./cash { Cash }
import ./pages {
  headline, money_in_hand, open_with, pay_part_of_the_orchard, save_share, says, share_field,
  type_payment,
}
import ./sample_books { entry, invoice_id }

with test_tabs

fn open_part_paid_at_a_fifth(amount: Str) -> BrowserTab {
  tab = open_tab("/")
  save_share(tab, "20")
  pay_part_of_the_orchard(tab, amount)
  tab
}

test "a payment is split, comes off its invoice whole, and is taken back by one Undo" {
  tab = open_part_paid_at_a_fifth("1500")
  expect money_in_hand(tab) == ["£5,100", "£3,900"]
  expect tab.is_visible("Added £1,200 from Margaret Ashby to your money, and £300 to the tax pot.")
  tab.click("Orchard job £2,700 left of £4,200 Due 24 Feb, latest 10 Mar")
  expect tab.texts(css(".payments li")) == ["£1,500 paid on Mon 1 Mar"]
  for button in ["Cancel", "Invoices"] { tab.click(button) }
  expect tab.is_visible("£20,730 owed to you")

  tab.click("Undo")
  expect money_in_hand(tab) == ["£3,900", "£3,600"]
  tab.click(css(".cash"))
  expect tab.value(share_field) == "20"
}

test "a new share moves no money, and the rest of the invoice goes by it" {
  tab = open_part_paid_at_a_fifth("1500")
  save_share(tab, "10")
  expect money_in_hand(tab) == ["£5,100", "£3,900"]
  for button in ["Invoices", "Mark paid: orchard job"] { tab.click(button) }
  expect money_in_hand(tab) == ["£7,530", "£4,170"]
  expect tab.is_visible("Added £2,430 from Margaret Ashby to your money, and £270 to the tax pot.")
  for button in ["Customers", "Edit Margaret Ashby"] { tab.click(button) }
  expect tab.value("Days late") == "6, 14, 9, 7, 8, 5"
}

test "it's taken from a disputed invoice when she's overdrawn, but not from a correction" {
  var books = Books()
  books.set_cash(Cash { spending: -500_00, tax_share: 25 })
  books.add_invoice("Varley", entry("wall", 1000_00, -28))
  books.set_dispute(invoice_id(books, "wall"), true)
  tab = open_with(books)
  tab.click("Wall £1,000 28 days overdue")
  type_payment(tab, "400", "2027-02-20")
  tab.click("Save")
  expect money_in_hand(tab) == ["−£200", "£100"]

  for button in ["Wall £600 left of £1,000 28 days overdue", "Write off"] { tab.click(button) }
  expect money_in_hand(tab) == ["−£200", "£100"]
  tab.click(css(".cash"))
  tab.type("Money to spend", "800")
  tab.click("Save")
  expect money_in_hand(tab) == ["£800", "£100"]
}

test "with no share, the pot isn't touched or mentioned" {
  tab = open_tab("/")
  for button in ["Invoices", "Mark paid: orchard job"] { tab.click(button) }
  expect money_in_hand(tab) == ["£8,100", "£3,600"]
  expect tab.is_visible("Added £4,200 from Margaret Ashby to your money.")
}

test "nor is it if the share comes to less than half a penny" {
  tab = open_part_paid_at_a_fifth("0.02")
  expect money_in_hand(tab) == ["£3,900.02", "£3,600"]
  expect tab.is_visible("Added £0.02 from Margaret Ashby to your money.")
}

test "wages aren't safe on money that paying would put in the pot" {
  var books = Books()
  books.add_bill(:wages, entry("wages", 1860_00, 4))
  books.add_customer("Okafor", "", [0, 2, 0])
  books.add_invoice("Okafor", entry("hedge", 2000_00, 0))
  tab = open_with(books)
  expect tab.is_visible("Wages, Fri 5 Mar: Safe")

  save_share(tab, "20")
  short = "Friday’s wages would leave you £260 short, even if everyone paid on time."
  expect headline(tab) == short
  for button in ["Invoices", "Mark paid: hedge"] { tab.click(button) }
  tab.click("Plan")
  expect money_in_hand(tab) == ["£1,600", "£400"] and headline(tab) == short
}

test "a clash asks for whole invoices, and for enough of them once the share is put by" {
  tab = open_tab("/")
  tab.click(css(".cash"))
  tab.type("Money to spend", "1500")
  tab.click("Save")
  tab.click("Wages, Fri 5 Mar: Clash")
  expect says(tab) == "Friday’s wages need the orchard job paid by Thursday."
  save_share(tab, "20")
  expect says(tab) == "Friday’s wages need the orchard job and the pond repair paid by Thursday."
  expect tab.texts(css("#calls p"))[..2] == [
    "Ask for £4,200 by tomorrow, to cover Wednesday’s paving order.",
    "Ask for £780 by Thursday, to cover Friday’s wages.",
  ]
}
