// Recording a customer's promise on the page.
import test_tabs { BrowserTab, css, open_tab, wait }
import ./books { Books }
import ./pages {
  copied_to_phone, has_changed, headline_details, invoice_captions, money_in_hand, open_with,
  pay_part_of_the_orchard, refusal, save_promise, type_payment,
}
import ./sample_books { entry }

with test_tabs

const hedge = "Hedge £1,450 Due 8 Mar, latest 13 Mar"
const bench = "Bench £200 Due 8 Mar, latest 13 Mar"

fn promised_hedge(day: Str) -> Text { "Hedge £1,450 Due 8 Mar, latest {day}. Promised by {day}" }

fn open_okafors_hedge() -> BrowserTab {
  var books = Books()
  books.add_bill(:wages, entry("wages", 1400_00, 18))
  books.add_customer("Okafor", "", [0, 2, 0, 5])
  books.add_invoice("Okafor", entry("hedge", 1450_00, 7))
  books.add_invoice("Okafor", entry("bench", 200_00, 7))
  tab = open_with(books)
  expect tab.is_visible("Wages, Fri 19 Mar: Safe")
  tab.click(hedge)
  tab
}

test "a promise that's later than its invoice's latest day becomes that day" {
  tab = open_okafors_hedge()
  save_promise(tab, "2027-03-19")
  expect invoice_captions(tab) == [promised_hedge("19 Mar"), bench]
  expect tab.is_visible("Wages, Fri 19 Mar: Clash")
  expect headline_details(tab)[0].starts_with("Otherwise you could be £1,200 short.")
  expect tab.texts(css(".call p")) == [
    "Ask for £1,450 by Thursday 18 March, to cover the wages on Friday 19 March.",
    "Promised by 19 Mar, which is too late.",
  ]
  expect tab.is_visible("On to the latest that the plan allows")

  tab.click(promised_hedge("19 Mar"))
  save_promise(tab, "2027-03-18")
  expect invoice_captions(tab) == [promised_hedge("18 Mar"), bench]
  expect tab.is_visible("Wages, Fri 19 Mar: Safe")
}

test "a promise can be cleared, or undone" {
  tab = open_okafors_hedge()
  save_promise(tab, "2027-03-19")
  if each(true, false) {
    for button in [promised_hedge("19 Mar"), "Clear the promise", "Save"] { tab.click(button) }
  } else {
    tab.click("Undo")
  }

  expect invoice_captions(tab) == [hedge, bench]
}

test "a new promise can be for today, but not for a day that has passed" {
  tab = open_okafors_hedge()
  tab.type("Promised by", "2027-02-28")
  expect refusal(tab) == "A new promise can’t be for a day that has passed."
  tab.type("Promised by", "2207-03-01")
  expect refusal(tab) == "Give the day that they promised, in a year from 2000 to 2099."
  save_promise(tab, "2027-03-01")
  expect invoice_captions(tab) == ["{hedge}. Promised by 1 Mar", bench]
}

test "an invoice whose promise has passed can still be renamed" {
  tab = open_okafors_hedge()
  save_promise(tab, "2027-03-01")
  wait(48h)
  tab.click("{hedge}. Promised by 1 Mar")
  tab.type("What it’s for", "yew")
  tab.click("Save")
  expect invoice_captions(tab).has("Yew £1,450 Due 8 Mar, latest 13 Mar. Promised by 1 Mar")
}

test "half now and the rest by Thursday is one save, and one Undo" {
  tab = open_okafors_hedge()
  type_payment(tab, "725", "2027-03-01")
  save_promise(tab, "2027-03-04")
  expect invoice_captions(tab)[0]
    == "Hedge £725 left of £1,450 Due 8 Mar, latest 13 Mar. Promised by 4 Mar"
  tab.click("Undo")
  expect invoice_captions(tab) == [hedge, bench] and money_in_hand(tab) == ["£0", "£0"]
}

test "a payment and a promise outlast an edit, a reload and a copy" {
  tab = open_tab("/")
  pay_part_of_the_orchard(tab, "1500")
  tab.click(invoice_captions(tab)[1])
  save_promise(tab, "2027-03-12")
  tab.click(invoice_captions(tab)[1])
  tab.type("Amount in £", "4,500")
  tab.click("Save")
  tab.reload()
  phone = copied_to_phone(tab)

  for one in [tab, phone] {
    expect money_in_hand(one) == ["£5,400", "£3,600"]
    one.click("Orchard job £3,000 left of £4,500 Due 24 Feb, latest 12 Mar. Promised by 12 Mar")
    expect one.texts(css(".payments li")) == ["£1,500 paid on Mon 1 Mar"]
  }
}

test "a form that has been open since before a promise doesn't clear it, or change it" {
  (stale, tab) = (open_tab("/"), open_tab("/"))
  for one in [stale, tab] { one.click("Record what they said: orchard job") }
  save_promise(tab, "2027-03-04")
  saved = tab.stored(:unsent, "books")
  if each(true, false) { stale.type("Promised by", "2027-03-09") }
  expect refusal(stale) == has_changed
  expect tab.stored(:unsent, "books") == saved
}
