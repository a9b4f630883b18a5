import test_tabs { BrowserTab, css, open_tab, role }
import ./pages { fill_entry, refusal }

with test_tabs

const has_changed = "This has changed since you opened it. Cancel, and open it again."

fn add_bill(tab: BrowserTab, name: Str, amount: Str) {
  tab.click("Add a bill")
  fill_entry(tab, name, amount, "2027-03-04")
  tab.click("Save")
}

test "a form doesn't touch the bill that has taken over its id, after Undo in another tab" {
  (first, second) = (open_tab("/"), open_tab("/"))
  add_bill(first, "fuel", "60")
  second.click(role(:tab, "Bills"))
  second.click("Edit fuel, 4 Mar")
  first.click("Undo")
  add_bill(first, "digger", "900")

  saved = first.stored(:local, "books")
  second.click(each("Save", "Delete"))
  expect first.stored(:local, "books") == saved
  expect second.texts(css("form [role=alert]")) == [has_changed]
}

test "a form doesn't bring back a customer's old history, or an invoice that has been paid" {
  (screen, name) = each(("Customers", "Tom Varley"), ("Invoices", "pond repair"))
  (first, second) = (open_tab("/"), open_tab("/"))
  second.click(role(:tab, screen))
  second.click("Edit {name}")
  first.click(role(:tab, "Invoices"))
  first.click("Mark paid: pond repair")

  saved = first.stored(:local, "books")
  expect refusal(second) == has_changed
  expect first.stored(:local, "books") == saved
}

test "a form is still saved if another tab has only changed something else" {
  (first, second) = (open_tab("/"), open_tab("/"))
  second.click("Edit this bill")
  add_bill(first, "fuel", "60")
  second.type("Amount in £", "3500")
  second.click("Save")
  expect first.is_visible("Paving order £3,500 Wed 3 Mar")
    and first.is_visible("Fuel £60 Thu 4 Mar")
}
