// Whom the page says to ring when a bill needs shares to come in time for the tax before it.
import test_tabs { BrowserTab, css }
import ./books { Books }
import ./fixtures { today }
import ./pages { cards, headline, headline_details, not_in_yet, open_with }
import ./sample_books { entry, invoice_id, vat_before_wages }

with test_tabs

const need_shares = "Next Friday’s wages need customers to pay in time for the tax before then."

const for_the_vat = "Ask for £1,000 by tomorrow, so that its share can go towards Wednesday’s VAT."

test "wages that hang on a share coming before the VAT are a clash, and say whom to ring" {
  tab = open_with(vat_before_wages(950_00, [0, 2, 5]))
  expect tab.is_visible("Wages, Fri 12 Mar: Clash")
  expect headline(tab) == need_shares
  expect headline_details(tab)[0]
    .starts_with("A share that comes after a tax bill can’t pay it, so you could be £150 short.")
  expect tab.texts(css("#calls p")) == [for_the_vat]

  for button in ["Record what they said: hedge", "Record a payment", "Save"] { tab.click(button) }
  expect tab.is_visible("Wages, Fri 12 Mar: Safe")
}

test "if they're short even so, the share is still asked for" {
  tab = open_with(vat_before_wages(1100_00, [0, 2, 5]))
  expect headline(tab)
    == "Next Friday’s wages would leave you £100 short, even if everyone paid on time."
  expect tab.count(css(".headline .link")) == 1 and tab.texts(css("#calls p")) == [for_the_vat]
}

fn open_with_the_hedge(promised_in: Int, has_wall: Bool) -> BrowserTab {
  var books = vat_before_wages(950_00, [])
  books.set_promise(invoice_id(books, "hedge"), today + promised_in, today)
  if has_wall {
    books.add_customer("Varley", "", [5, 3, 4])
    books.add_invoice("Varley", entry("wall", 2000_00, -90))
    books.set_dispute(invoice_id(books, "wall"), true)
  }

  tab = open_with(books)
  expect tab.attribute("Day to pay VAT", "aria-valuetext") == "Wed 3 Mar: Safe"
  expect tab.is_visible("Wages, Fri 12 Mar: Clash")
  tab
}

fn advice(tab: BrowserTab) -> List<Text> { tab.texts(css(".headline p span")) }

const could_be_short =
  "A share that comes after a tax bill can’t pay it, so you could be £950 short."

const okafors_promise: List<Text> = [
  "Promised",
  "Okafor",
  "£1,000 promised by 2 Mar, in time for Wednesday’s VAT.",
]

test "nobody else is rung if a promise would cover the wages by paying the VAT" {
  tab = open_with_the_hedge(1, each(true, false))
  expect headline(tab) == need_shares
  expect advice(tab) == ["{could_be_short} {not_in_yet}"]
  expect cards(tab) == okafors_promise
}

test "if it's promised too late for the VAT, the wall is still asked for" {
  tab = open_with_the_hedge(2, true)
  expect headline(tab) == "Next Friday’s wages need the wall paid by next Thursday."
  expect advice(tab) == ["Otherwise you could be £950 short."]
  expect cards(tab)
    == ["Varley", "Ask for £2,000 by next Thursday, to cover next Friday’s wages.", "In dispute."]
}

test "and with no wall, its card says that it's too late" {
  tab = open_with_the_hedge(2, false)
  expect headline(tab) == need_shares and advice(tab) == [could_be_short]
  expect cards(tab) == ["Okafor", for_the_vat, "Promised by 3 Mar, which is too late."]
}

// The promised hedge would cover the wages to the pound. Ashby's gate isn't promised.
fn with_the_gate() -> Books {
  var books = vat_before_wages(1350_00, [])
  books.set_promise(invoice_id(books, "hedge"), today + 1, today)
  books.add_customer("Ashby", "", [0, 2, 5])
  books.add_invoice("Ashby", entry("gate", 500_00, 0))
  books
}

test "the VAT asks only for the promised share, if that's all that the wages need" {
  tab = open_with(with_the_gate())
  expect tab.attribute("Day to pay VAT", "aria-valuetext") == "Wed 3 Mar: Safe"
  expect tab.is_visible("Wages, Fri 12 Mar: Clash")
  expect headline(tab) == need_shares and advice(tab) == ["{could_be_short} {not_in_yet}"]
  expect cards(tab) == okafors_promise
}

test "it asks for every share if a later bill needs that, and the headline is the same" {
  (pence, status) = each((150_00, "Clash"), (151_00, "Short"))
  var books = with_the_gate()
  books.add_bill(:supplier, entry("turf", pence, 18))
  tab = open_with(books)
  expect tab.attribute("Day to pay turf", "aria-valuetext") == "Fri 19 Mar: {status}"
  expect headline(tab) == need_shares and advice(tab) == ["{could_be_short} {not_in_yet}"]
  expect cards(tab)[..2]
    == ["Ashby", "Ask for £500 by tomorrow, so that its share can go towards Wednesday’s VAT."]
  expect cards(tab)[2..] == okafors_promise
}
