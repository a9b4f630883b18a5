// A disputed invoice on the page, and what then becomes of its customer's others.
import test_tabs { BrowserTab, css, open_tab }
import ./pages {
  copied_to_phone, has_changed, invoice_captions, money_in_hand, open_with, refusal, rows_of,
  type_payment,
}
import ./sample_books { patio, varleys_books }

with test_tabs

const snag = "Snag £40 60 days overdue"
const not_counted = "In dispute, so not counted"
const his_own_habit = "Varley 5, 3, 4 Usually 4 days late, and 5 days late at worst."

fn toggle_dispute(tab: BrowserTab, caption: Str) {
  tab.click(caption)
  tab.click("In dispute")
  tab.click("Save")
}

fn dispute_the_snag() -> BrowserTab {
  tab = open_with(varleys_books("snag", 40_00))
  expect invoice_captions(tab) == [snag, patio("7 May")]
  toggle_dispute(tab, snag)
  tab
}

test "a disputed invoice is still owed, says why it isn't counted, and stretches no other" {
  tab = dispute_the_snag()
  expect invoice_captions(tab) == [snag, patio("13 Mar")]
  expect tab.texts(css(".uncounted-note")) == [not_counted]
  expect tab.is_visible("Wages, Fri 19 Mar: Safe")
  expect rows_of(tab, "Invoices")[0] == "Snag Varley Thu 31 Dec {not_counted} £40"
  expect tab.is_visible("£3,040 owed to you")
  expect rows_of(tab, "Customers") == ["{his_own_habit} £3,040"]
}

test "unticking it, or Undo, brings the stretch back" {
  tab = dispute_the_snag()
  if each(true, false) { toggle_dispute(tab, snag) } else { tab.click("Undo") }
  expect invoice_captions(tab) == [snag, patio("7 May")]
  expect tab.texts(css(".uncounted-note")) == ["Later than ever, so not counted"]
}

type Ending = mark_paid | record_payment | write_off

test "clearing it or writing it off says nothing about their habits" {
  tab = dispute_the_snag()
  ending = each(Ending.all)
  match ending {
    :mark_paid => for button in ["Invoices", "Mark paid: snag", "Plan"] { tab.click(button) }
    :record_payment => for button in [snag, "Record a payment", "Save"] { tab.click(button) }
    :write_off => for button in [snag, "Write off"] { tab.click(button) }
  }

  expect money_in_hand(tab)[0] == if ending == :write_off { "£0" } else { "£40" }
  expect invoice_captions(tab) == [patio("13 Mar")]
  expect rows_of(tab, "Customers") == ["{his_own_habit} £3,000"]
}

test "a disputed invoice that isn't due yet isn't counted, and isn't called overdue" {
  tab = dispute_the_snag()
  toggle_dispute(tab, patio("13 Mar"))
  expect invoice_captions(tab) == [snag, "Patio £3,000 Due 8 Mar"]
  expect tab.texts(css(".uncounted-note")) == [not_counted, not_counted]
  expect tab.is_visible("Wages, Fri 19 Mar: Clash")
  expect tab.texts(css(".call p")) == [
    "Ask for £3,000 by Thursday 18 March, to cover the wages on Friday 19 March.",
    "In dispute.",
  ]
}

test "a dispute outlasts an edit, a part payment, a reload and a copy" {
  tab = dispute_the_snag()
  tab.click(snag)
  tab.type("Amount in £", "45")
  type_payment(tab, "5", "2027-03-01")
  tab.click("Save")
  tab.reload()
  phone = copied_to_phone(tab)
  expect invoice_captions(phone) == ["Snag £40 left of £45 60 days overdue", patio("13 Mar")]
  expect phone.is_visible(not_counted)
}

test "Write off waits while the tick isn't what's saved" {
  tab = dispute_the_snag()
  tab.click(snag)
  expect tab.is_checked("In dispute") and not tab.is_disabled("Write off")
  tab.click("In dispute")
  expect tab.is_disabled("Write off")
}

test "a form that has been open since before a dispute changed doesn't change it" {
  (tab, stale) = (dispute_the_snag(), open_tab("/"))
  stale.click(snag)
  toggle_dispute(tab, snag)
  expect refusal(stale) == has_changed
  expect invoice_captions(tab) == [snag, patio("7 May")]
}
