// Writing off a bad debt on the page, and what then becomes of its customer's other invoices.
import test_tabs { BrowserTab, css, wait }
import ./books { Books }
import ./pages { copied_to_phone, invoice_captions, money_in_hand, open_with }
import ./sample_books { entry, patio, varleys_books }

with test_tabs

fn with_the_pond() -> Books { varleys_books("pond", 780_00) }

const pond = "Pond £780 60 days overdue"
const mention = "A debt was written off at 60 days overdue, so the plan allows at least that long."

fn write_off_the_pond(books: Books) -> BrowserTab {
  tab = open_with(books)
  tab.click(pond)
  tab.click("Write off")
  tab
}

test "a write-off removes the debt, and doesn't make its customer look prompt" {
  tab = write_off_the_pond(with_the_pond())
  expect money_in_hand(tab) == ["£0", "£0"]
  expect invoice_captions(tab) == [patio("7 May")] and tab.is_visible("Wages, Fri 19 Mar: Clash")
  tab.click("Invoices")
  expect tab.is_visible("£3,000 owed to you")
  tab.click("Customers")
  expect tab.is_visible("Usually 4 days late, and 5 days late at worst. {mention}")
}

test "Undo takes it back, and deleting the debt still forgets it" {
  tab = write_off_the_pond(with_the_pond())
  tab.click("Undo")
  tab.click(pond)
  tab.click("Delete")
  expect invoice_captions(tab) == [patio("13 Mar")] and tab.is_visible("Wages, Fri 19 Mar: Safe")
}

test "only an overdue invoice can be written off" {
  var books = with_the_pond()
  books.add_invoice("Varley", entry("gate", 90_00, 0))
  tab = open_with(books)
  tab.click(each(patio("7 May"), "Gate £90 Due 1 Mar, latest 30 Apr", "Add an invoice"))
  expect tab.is_visible("Save") and not tab.is_visible("Write off")
}

test "it goes by the saved invoice and the day of the press, and not by what's typed" {
  tab = open_with(with_the_pond())
  tab.click(pond)
  tab.type("Due date", "2027-02-27")
  wait(24h)
  tab.click("Write off")
  wait(24h)
  expect invoice_captions(tab) == [patio("8 May")]
}

test "it outlasts a reload until it's cleared, and never has an invoice counted again" {
  var books = with_the_pond()
  books.add_invoice("Varley", entry("fence", 2000_00, -20))
  fence: Text = "Fence £2,000 20 days overdue"
  tab = write_off_the_pond(books)
  tab.reload()
  expect invoice_captions(tab) == [fence, patio("7 May")]

  tab.click("Customers")
  tab.click("Edit Varley")
  expect tab.value("Days late") == "5, 3, 4" and tab.has_text(css("form"), mention)
  is_cleared = each(true, false)
  if is_cleared { tab.click("Clear the write-off") }
  tab.click("Save")
  tab.click("Plan")
  expect invoice_captions(tab) == [fence, patio(if is_cleared { "28 Mar" } else { "7 May" })]
  expect tab.is_visible("Later than ever, so not counted")
}

test "it's kept in a copy" {
  tab = write_off_the_pond(with_the_pond())
  phone = copied_to_phone(tab)
  expect invoice_captions(phone) == [patio("7 May")]
}

test "on a small phone, an overdue invoice's form can still be saved" {
  tab = open_with(with_the_pond())
  tab.resize(320, 568)
  tab.click(pond)
  expect not tab.overflows_horizontally(css("dialog[open]"))
  tab.type("Amount in £", "700")
  tab.click("Save")
  expect tab.is_visible("Pond £700 60 days overdue")
}
