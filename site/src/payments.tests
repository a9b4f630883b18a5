// Recording a payment on the page.
import test_tabs { BrowserTab, css, open_tab, role }
import ./books { Books }
import ./customers { Payment }
import ./fixtures { today }
import ./pages {
  has_changed, invoice_captions, money_in_hand, open_with, orchard, pay_part_of_the_orchard,
  refusal, rows_of, type_payment,
}
import ./sample_books { entry, invoice_id }

with test_tabs

const part_paid = "Orchard job £2,700 left of £4,200 Due 24 Feb, latest 10 Mar"

fn open_part_paid() -> BrowserTab {
  tab = open_tab("/")
  pay_part_of_the_orchard(tab, "1500")
  tab
}

test "a part payment is hers at once, and the rest is what everything goes by" {
  tab = open_part_paid()
  expect money_in_hand(tab) == ["£5,400", "£3,600"] and invoice_captions(tab)[1] == part_paid
  expect tab.is_visible("Added £1,500 from Margaret Ashby to your money.")
  expect tab.is_visible("Wages, Fri 5 Mar: Safe")
  expect rows_of(tab, "Invoices")[1]
    == "Orchard job Margaret Ashby Wed 24 Feb Wed 10 Mar £2,700 left of £4,200"
  expect tab.is_visible("£20,730 owed to you")
  expect rows_of(tab, "Customers")
    .has("Margaret Ashby 6, 14, 9, 7, 8 Usually 8 days late, and 14 days late at worst. £2,700")
}

test "the form lists the payments, and starts the next at what's left and today" {
  tab = open_part_paid()
  tab.click(part_paid)
  type_payment(tab, "200", "2027-02-26")
  tab.click("Save")
  tab.click("Orchard job £2,500 left of £4,200 Due 24 Feb, latest 10 Mar")
  expect tab.texts(css(".payments li")) == ["£200 paid on Fri 26 Feb", "£1,500 paid on Mon 1 Mar"]
  tab.click("Record a payment")
  expect ["Amount in £", "Amount paid in £", "Day it came"].map(field => tab.value(field))
    == ["4,200", "2,500", "2027-03-01"]
}

test "a payment that can't be right is refused, and so is all that was typed with it" {
  (amount, day, why) = each(
    ("0", "2027-03-01", "Give a payment above zero, such as 1,250 or 99.50."),
    ("2,700.01", "2027-03-01", "That payment is more than the £2,700 that’s left."),
    ("100", "2027-03-02", "A payment can’t be dated after today."),
    ("100", "", "Give the day that the payment came, in a year from 2000 to 2099."),
  )
  tab = open_part_paid()
  saved = tab.stored(:unsent, "books")
  tab.click(part_paid)
  tab.type("What it’s for", "apple trees")
  type_payment(tab, amount, day)
  expect refusal(tab) == why and tab.stored(:unsent, "books") == saved
}

test "the whole sum has to exceed what's been paid" {
  tab = open_part_paid()
  tab.click(part_paid)
  tab.type("Amount in £", "1,500")
  expect refusal(tab) == "The amount has to be more than the £1,500 that’s been paid."
}

test "writing off or deleting drops the rest, and leaves her money alone" {
  tab = open_part_paid()
  tab.click(part_paid)
  tab.click(each("Write off", "Delete"))
  tab.click("Invoices")
  expect money_in_hand(tab) == ["£5,400", "£3,600"] and tab.is_visible("£18,030 owed to you")
}

test "Write off waits while there's a payment that it would lose" {
  tab = open_tab("/")
  tab.click(orchard)
  tab.click("Record a payment")
  expect tab.is_disabled("Write off")
  tab.click("Record a payment")
  expect not tab.is_disabled("Write off")
  tab.click("Save")
  expect money_in_hand(tab) == ["£3,900", "£3,600"]
}

test "Undo takes a payment back" {
  tab = open_part_paid()
  tab.click("Undo")
  expect money_in_hand(tab) == ["£3,900", "£3,600"] and invoice_captions(tab)[1] == orchard
}

test "a form that has been open since before a payment doesn't record another" {
  stale = open_tab("/")
  stale.click(orchard)
  _ = open_part_paid()
  type_payment(stale, "1500", "2027-03-01")
  expect refusal(stale) == has_changed
  expect money_in_hand(stale) == ["£5,400", "£3,600"]
}

const rest_of_gate = "Gate £400 left of £1,000 20 days overdue"

fn hedge(latest: Str) -> Text { "Hedge £3,000 Due 8 Mar, latest {latest}" }

fn pay_part_of_the_gate() -> BrowserTab {
  var books = Books()
  books.add_bill(:wages, entry("wages", 1800_00, 23))
  books.add_customer("Ashby", "", [6, 14, 9])
  books.add_invoice("Ashby", entry("gate", 1000_00, -20))
  books.add_invoice("Ashby", entry("hedge", 3000_00, 7))
  tab = open_with(books)
  tab.click("Gate £1,000 20 days overdue")
  type_payment(tab, "600", "2027-02-19")
  tab.click("Save")
  tab
}

fn history(tab: BrowserTab) -> Text {
  tab.click("Customers")
  tab.click("Edit Ashby")
  tab.value("Days late")
}

test "an invoice that's cleared in parts is as late as the latest of them" {
  tab = pay_part_of_the_gate()
  expect invoice_captions(tab) == [rest_of_gate, hedge("28 Mar")]
  expect tab.is_visible("Later than ever, so not counted")
  tab.click(rest_of_gate)
  type_payment(tab, "400", "2027-02-12")
  tab.click("Save")
  expect money_in_hand(tab) == ["£1,000", "£0"] and invoice_captions(tab) == [hedge("22 Mar")]
  expect tab.is_visible("Wages, Wed 24 Mar: Safe") and history(tab) == "6, 14, 9, 10"
}

test "Mark paid pays the rest, today" {
  tab = pay_part_of_the_gate()
  tab.click(role(:tab, "Invoices"))
  tab.click("Mark paid: gate")
  tab.click("Plan")
  expect money_in_hand(tab) == ["£1,000", "£0"] and invoice_captions(tab) == [hedge("28 Mar")]
  expect tab.is_visible("Wages, Wed 24 Mar: Clash") and history(tab) == "6, 14, 9, 20"
}

test "a payment goes by a due date that's corrected along with it" {
  tab = pay_part_of_the_gate()
  tab.click(rest_of_gate)
  tab.type("Due date", "2027-02-16")
  type_payment(tab, "400", "2027-02-12")
  tab.click("Save")
  expect history(tab) == "6, 14, 9, 3"
}

test "a payment doesn't change which of two like invoices comes first" {
  var books = Books()
  for name in ["gate", "hedge"] { books.add_invoice("Ashby", entry(name, 500_00, 0)) }

  tab = open_with(books)
  tab.click("Gate £500 Due 1 Mar, latest 31 Mar")
  type_payment(tab, "100", "2027-03-01")
  tab.click("Save")
  expect tab.texts(css(".invoice-band strong")) == ["Gate", "Hedge"]
}

test "on a small phone, a card opens the form at what they said, with Save and refusals in sight" {
  tab = open_tab("/")
  tab.resize(320, 568)
  tab.click("Record what they said: orchard job")
  expect tab.is_focused("Record a payment")
  for target in ["Record a payment", "Promised by", "In dispute"] {
    box = tab.bounding_box(target)
    expect box.y > 0.0 and box.y + box.height <= tab.bounding_box(css("form footer")).y
  }

  type_payment(tab, "0", "2027-03-01")
  tab.press_in("Amount paid in £", "enter")
  for box in [tab.bounding_box("Save"), tab.bounding_box(css("form [role=alert]"))] {
    expect box.y > 0.0 and box.y + box.height <= 568.0
  }

  expect not tab.overflows_horizontally(css("dialog[open]"))
}

test "what's left of a huge invoice fits its band and its row" {
  var books = Books()
  books.add_invoice("Ashby", entry("orchard", 9_999_999_99, 0))
  books.record_payment(invoice_id(books, "orchard"), Payment { amount: 1, day: today }, today)
  tab = open_with(books)
  tab.resize(each(320, 760, 1400), 800)
  expect tab.bounding_box(css(".invoice-band strong")).height < 30.0
  expect not tab.overflows_horizontally(css("html"))
  tab.click("Invoices")
  expect not tab.overflows_horizontally(css("html"))
}
