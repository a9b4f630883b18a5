import test_tabs { css, open_tab, wait }
import ./books { Books }
import ./cash { Cash }
import ./example { example_books }
import ./fixtures { today }
import ./pages { all_safe_headline, headline, headline_details, open_with, opening_headline }
import ./sample_books { entry }

with test_tabs

test "a first visit opens on the clash" {
  tab = open_tab("/")
  expect headline(tab) == opening_headline

  // £3,900 in hand, less £3,450 of paving and £1,860 of wages.
  expect tab.is_visible("Otherwise you could be £1,410 short.")
  expect not tab.has_text(css(".headline"), "Not counted yet")
}

test "with enough money, it gives the lowest point" {
  var books = example_books(today)
  books.set_cash(Cash { spending: 5400_00, tax_pot: 3600_00 })
  tab = open_with(books)
  expect headline(tab) == all_safe_headline
  expect tab.is_visible("With every customer at their slowest, you get no lower than £90.")
}

test "the lowest point may be today, before any bill" {
  var books = Books()
  books.add_invoice("Ann", entry("hedge", 900_00, 0))
  books.add_bill(:supplier, entry("fuel", 50_00, 40))
  expect open_with(books)
    .is_visible("With every customer at their slowest, you get no lower than £0.")
}

test "empty books say what to do" {
  expect headline(open_with(Books())) == "There are no bills in the next two months."
}

test "a page that's left open keeps up with the date" {
  tab = open_with(example_books(today))
  wait(48h)
  expect headline(tab) == "Friday’s wages need the orchard job paid by tomorrow."
}

test "wages that are just short even with prompt payers don't hide the late money" {
  var books = Books()
  books.add_bill(:wages, entry("wages", 1860_00, 4))
  books.add_invoice("Ann", entry("orchard job", 1840_00, -5))
  tab = open_with(books)
  expect headline(tab) == "Friday’s wages would leave you £20 short, even if everyone paid on time."
  expect tab.is_visible("That counts on £1,840 that may be late, so you could be £1,860 short.")

  tab.click("Wages, Fri 5 Mar: Short")
  expect tab.has_text(css(".bill-panel"), "you could be £1,860 short")
}

test "it always says how short the first bill in trouble is with everyone at their slowest" {
  (spending, owed, due) = (each(-50, 100), each(300, 1759, 1760), each(-40, 3, 4))
  var books = Books()
  books.set_cash(Cash { spending: spending * 100 })
  books.add_bill(:wages, entry("wages", 1860_00, 4))
  books.add_invoice("Ann", entry("hedge", owed * 100, due))
  expect open_with(books).has_text(css(".headline"), "£{(1860 - spending).with_commas()} short")
}

test "bills just past the chart are mentioned, and change no verdict" {
  var books = Books()
  books.set_cash(Cash { spending: 4000_00 })
  books.add_bill(:supplier, entry("paving order", 3450_00, 2))
  books.add_bill(:tax, entry("VAT", 3350_00, 63))
  tab = open_with(books)
  expect headline(tab) == all_safe_headline and pages.paving_day(tab) == "Wed 3 Mar: Safe"
  expect headline_details(tab) == [
    "With every customer at their slowest, you get no lower than £550.",
    "Not counted yet: the VAT on Monday 3 May, £3,350.",
  ]

  // These are 30 and 31 May.
  books.add_bill(:supplier, entry("skip", 200_00, 90))
  books.add_bill(:supplier, entry("digger", 9000_00, 91))
  expect headline_details(open_with(books)).last()
    == "Not counted yet: the VAT on Monday 3 May, £3,350, and 1 more."
}

test "a bill just past the chart is mentioned whatever her money, even if the chart is empty" {
  var books = each(Books(), example_books(today))
  books.set_cash(Cash { spending: each(0, 3900_00, 900_000_00) })
  books.add_bill(:supplier, entry("mower", 900_00, 63))
  expect headline_details(open_with(books)).last()
    == "Not counted yet: the mower on Monday 3 May, £900."
}
