import test_tabs { BrowserTab, css, open_tab, role }
import ./books { Books }
import ./pages {
  all_safe_headline, fill_entry, headline, invoice_captions, money_in_hand, open_with, rows_of,
}
import ./sample_books { entry }

with test_tabs

fn open_screen(name: Str) -> BrowserTab {
  tab = open_tab("/")
  tab.click(role(:tab, name))
  tab
}

test "the bills are listed by day, and one beyond the chart gets no verdict" {
  tab = open_screen("Bills")
  expect tab.is_visible("£26,170 to pay")
  expect rows_of(tab, "Bills")[..3] == [
    "Paving order Supplier Wed 3 Mar £3,450 Safe",
    "Wages Wages, repeats Fri 5 Mar £1,860 Clash",
    "Wages Wages, repeats Fri 12 Mar £1,860 Not safe yet",
  ]

  tab.click("Add a bill")
  fill_entry(tab, "mower", "900", "2028-01-10")
  tab.click("Save")
  expect rows_of(tab, "Bills").last() == "Mower Supplier Mon 10 Jan 2028 £900 Too far off to say"
}

test "paying wages leaves the pot alone, and paying tax empties it first" {
  tab = open_screen("Bills")
  tab.click("Mark paid: wages, 5 Mar")
  expect money_in_hand(tab) == ["£2,040", "£3,600"]
  tab.click("Mark paid: PAYE, 29 Mar")
  tab.click("Mark paid: VAT, 7 Apr")
  expect money_in_hand(tab) == ["£1,670", "£0"]
  expect tab.is_visible("Paid £3,350, with £2,980 from the tax pot.")
}

test "the button is thumb-sized, and a double click on it settles only one bill" {
  tab = open_screen("Bills")
  expect tab.bounding_box("Mark paid: paving order, 3 Mar").height > 40.0
  tab.double_click("Mark paid: paving order, 3 Mar")
  expect money_in_hand(tab) == ["£450", "£3,600"]
}

test "when the two who were rung pay, every bill is safe, and their histories grow" {
  tab = open_screen("Invoices")
  expect tab.is_visible("£22,230 owed to you")
  expect rows_of(tab, "Invoices")[..2] == [
    "Pond repair Tom Varley Mon 8 Feb Not counted on £780",
    "Orchard job Margaret Ashby Wed 24 Feb Wed 10 Mar £4,200",
  ]

  tab.click("Mark paid: orchard job")
  tab.click("Mark paid: school courtyard")
  expect money_in_hand(tab) == ["£13,700", "£3,600"]
  tab.click("Plan")
  expect headline(tab) == all_safe_headline

  expect rows_of(tab, "Customers") == [
    "The Swan Hotel 9, 20, 13, 11 Usually 13 days late, and 20 days late at worst. £6,900",
    "Priya Nair None yet No payments yet, so taken to be up to 30 days late. £3,300",
    "Canon Okafor 0, 2, 0, 5 Usually 2 days late, and 5 days late at worst. £1,450",
    "Tom Varley 5, 12, 8 Now 21 days late, and later than ever. £780",
    "Margaret Ashby 6, 14, 9, 7, 8, 5 Usually 8 days late, and 14 days late at worst. £0",
    "Brookfield School 11, 18, 14, 12, 0 Usually 12 days late, and 18 days late at worst. £0",
  ]
}

test "a better history settles the wages, and a deleted customer takes their invoice" {
  tab = open_screen("Customers")
  tab.click("Edit Margaret Ashby")
  tab.type("Days late", "6, 8, 7")
  tab.click("Save")
  tab.click("Edit Priya Nair")
  tab.click("Delete")
  tab.click("Plan")
  expect tab.is_visible("Wages, Fri 5 Mar: Safe") and tab.count(css(".invoice-band")) == 5
}

test "a prompt deposit doesn't make a new customer's next invoice look sure" {
  var books = Books()
  books.add_bill(:wages, entry("wages", 1800_00, 18))
  books.add_invoice("Nair", entry("deposit", 50_00, 0))
  books.add_invoice("Nair", entry("roof garden", 5000_00, 14))
  tab = open_with(books)
  tab.click("Invoices")
  tab.click("Mark paid: deposit")
  expect rows_of(tab, "Customers")
    == ["Nair 0 Always on time. Fewer than 3 payments, so taken to be up to 30 days late. £5,000"]
  tab.click("Plan")
  expect invoice_captions(tab) == ["Roof garden £5,000 Due 15 Mar, latest 14 Apr"]
  expect tab.is_visible("Wages, Fri 19 Mar: Clash")

  for (history, latest, status) in [
    ("0, 0", "14 Apr", "Clash"),
    ("0, 45", "29 Apr", "Clash"),
    ("0, 0, 0", "15 Mar", "Safe"),
  ] {
    tab.click("Customers")
    tab.click("Edit Nair")
    tab.type("Days late", history)
    tab.click("Save")
    tab.click("Plan")
    expect invoice_captions(tab) == ["Roof garden £5,000 Due 15 Mar, latest {latest}"]
    expect tab.is_visible("Wages, Fri 19 Mar: {status}")
  }
}
