import test_tabs { BrowserTab, css }
import ./books { Books, Entry }
import ./fixtures { today }
import ./pages { days_marked, headline, headline_details, open_with }

with test_tabs

fn fridays_wages() -> Books {
  var books = Books()
  books.add_bill(:wages, Entry { name: "wages", amount: 1860_00, due: today + 4 })
  books
}

fn ashbys_books(hedge_due_in: Int) -> Books {
  var books = fridays_wages()
  books.add_customer("Ashby", "", [6, 14, 9])
  books.add_invoice("Ashby", Entry { name: "gate", amount: 340_00, due: today - 7 })
  books.add_invoice("Ashby", Entry { name: "orchard job", amount: 1500_00, due: today - 5 })
  books.add_invoice("Ashby", Entry { name: "hedge", amount: 4200_00, due: today + hedge_due_in })
  books
}

// A wide screen has the calls alongside the headline, and so has no link to them.
fn open_on_phone(books: Books) -> BrowserTab {
  tab = open_with(books)
  tab.resize(390, 800)
  tab
}

fn requests(tab: BrowserTab) -> List<Text> { tab.texts(css("#calls p")) }

const just_short = "Friday’s wages would leave you £20 short, even if everyone paid on time."
const at_worst = "That counts on £1,840 that may be late, so you could be £1,860 short."
const not_enough = "Ringing round won’t be enough. Move a bill, or find more money."

test "a short bill gets its calls, though they won't be enough" {
  tab = open_on_phone(ashbys_books(5))
  expect headline(tab) == just_short
  expect headline_details(tab) == [at_worst, "{not_enough} See whom to ring"]
  expect requests(tab) == [
    "Ask for £1,500 by Thursday, towards Friday’s wages.",
    "Ask for £340 by Thursday, towards Friday’s wages.",
  ]
}

test "an invoice that's due on a short bill's own day is asked for early" {
  tab = open_on_phone(ashbys_books(4))
  expect headline(tab) == just_short and tab.is_visible("Wages, Fri 5 Mar: Short")
  expect headline_details(tab)
    == [at_worst, "Ask for what’s due that day to come early. See whom to ring"]
  expect requests(tab) == [
    "Ask for £4,200 by Thursday, towards Friday’s wages.",
    "Ask for £1,500 by Thursday, towards Friday’s wages.",
    "Ask for £340 by Thursday, towards Friday’s wages.",
  ]
  expect tab.texts(css(".deadline")) == List.filled(3, "Needed by 4 Mar")
}

test "an invoice that an earlier clash needs isn't listed again for a short bill" {
  var books = ashbys_books(5)
  books.add_bill(:supplier, Entry { name: "skip", amount: 500_00, due: today + 3 })
  tab = open_on_phone(books)
  expect requests(tab) == [
    "Ask for £1,500 by Wednesday, to cover Thursday’s skip.",
    "Ask for £340 by Thursday, towards Friday’s wages.",
  ]
  expect tab.texts(css(".deadline")) == ["Needed by 4 Mar", "Needed by 3 Mar"]
  expect days_marked(tab, ".deadline") == [4, 3]
}

test "with nobody to ask, it says so, and the headline offers no calls" {
  var books = fridays_wages()
  books.add_invoice("Ashby", Entry { name: "hedge", amount: 4200_00, due: today + 5 })
  tab = open_on_phone(books)
  expect headline_details(tab) == [not_enough]
  expect requests(tab) == ["No call would be enough, since too little falls due in time."]

  // A later bill's call isn't the headline's to offer.
  books.add_bill(:supplier, Entry { name: "skip", amount: 500_00, due: today + 6 })
  later = open_on_phone(books)
  expect headline_details(later) == [not_enough]
  expect requests(later) == ["Ask for £4,200 by Saturday, to cover Sunday’s skip."]
}

test "a short bill whose day has passed asks for what's due today, right away" {
  var books = Books()
  books.add_bill(:wages, Entry { name: "wages", amount: 1860_00, due: today - 3 })
  books.add_invoice("Ashby", Entry { name: "hedge", amount: 4200_00, due: today })
  expect requests(open_on_phone(books)) == ["Ask for £4,200 right away, towards today’s wages."]
}
