import test_tabs { BrowserTab, css, open_tab, role }
import ./example { example_books }
import ./fixtures { today }
import ./pages { fill_entry, has_changed, money_in_hand, open_with, refusal }
import ./sample_books { entry, invoice_id }

with test_tabs

fn add_bill(tab: BrowserTab, name: Str, amount: Str) {
  tab.click("Add a bill")
  fill_entry(tab, name, amount, "2027-03-04")
  tab.click("Save")
}

test "a form doesn't touch the bill that has taken over its id, after Undo in another tab" {
  (first, second) = (open_tab("/"), open_tab("/"))
  add_bill(first, "fuel", "60")
  second.click(role(:tab, "Bills"))
  second.click("Edit fuel, 4 Mar")
  first.click("Undo")
  add_bill(first, "digger", "900")

  saved = first.stored(:unsent, "books")
  second.click(each("Save", "Delete"))
  expect first.stored(:unsent, "books") == saved
  expect second.texts(css("form [role=alert]")) == [has_changed]
}

test "a form doesn't bring back a customer's old history, or an invoice that has been paid" {
  (screen, name) = each(("Customers", "Tom Varley"), ("Invoices", "pond repair"))
  (first, second) = (open_tab("/"), open_tab("/"))
  second.click(role(:tab, screen))
  second.click("Edit {name}")
  first.click(role(:tab, "Invoices"))
  first.click("Mark paid: pond repair")

  saved = first.stored(:unsent, "books")
  expect refusal(second) == has_changed
  expect first.stored(:unsent, "books") == saved
}

test "a form doesn't write off an invoice that has since been paid or changed" {
  (first, second) = (open_tab("/"), open_tab("/"))
  _ = open_form(second, :invoice)
  do_meanwhile(first, each(Meanwhile.receive, :revise(:invoice)))

  saved = first.stored(:unsent, "books")
  second.click("Write off")
  expect second.texts(css("form [role=alert]")) == [has_changed]
  expect first.stored(:unsent, "books") == saved
}

test "a form doesn't clear a write-off that has got worse since it was opened" {
  var books = example_books(today)
  books.add_invoice("Tom Varley", entry("gate", 90_00, -2))
  books.write_off_invoice(invoice_id(books, "gate"), today)
  (first, second) = (open_with(books), open_tab("/"))
  _ = open_form(second, :customer)
  second.click("Clear the write-off")
  _ = open_form(first, :invoice)
  first.click("Write off")

  saved = first.stored(:unsent, "books")
  expect refusal(second) == has_changed
  expect first.stored(:unsent, "books") == saved
}

test "a form is still saved if another tab has only changed something else" {
  (first, second) = (open_tab("/"), open_tab("/"))
  second.click("Edit this bill")
  add_bill(first, "fuel", "60")
  second.type("Amount in £", "3500")
  second.click("Save")
  expect first.is_visible("Paving order £3,500 Wed 3 Mar")
    and first.is_visible("Fuel £60 Thu 4 Mar")
}

// What the books say, leaving out the ids, since an invoice gets a new one whenever it's edited.
fn contents(tab: BrowserTab) -> List<Text> {
  var seen = money_in_hand(tab)
  for screen in ["Bills", "Invoices", "Customers"] {
    tab.click(role(:tab, screen))
    seen += tab.texts(css("tbody tr"))
  }

  seen
}

type Subject = cash | bill | invoice | customer

// Opens a form on something that's in the books, and returns the label of a field for a number.
fn open_form(tab: BrowserTab, subject: Subject) -> Text {
  (screen, button, field): (Text, Text, Text) = match subject {
    :cash => ("Plan", css(".cash"), "Tax pot")
    :bill => ("Bills", "Edit VAT, 7 Apr", "Amount in £")
    :invoice => ("Invoices", "Edit pond repair", "Amount in £")
    :customer => ("Customers", "Edit Tom Varley", "Days late")
  }

  tab.click(role(:tab, screen))
  tab.click(button)
  field
}

type Meanwhile = revise(Subject) | pay | receive | undo

fn do_meanwhile(tab: BrowserTab, step: Meanwhile) {
  match step {
    :revise(subject) => {
      tab.type(open_form(tab, subject), "77")
      tab.click("Save")
    }
    :pay => {
      tab.click(role(:tab, "Bills"))
      tab.click("Mark paid: VAT, 7 Apr")
    }
    :receive => {
      tab.click(role(:tab, "Invoices"))
      tab.click("Mark paid: pond repair")
    }
    :undo => tab.click("Undo")
  }
}

test "no form that's saved as it was opened takes back another tab's work" {
  set_time_limit(3m)
  subject = each(Subject.all)
  step = each(Subject.all.map(one => Meanwhile.revise(one)) + [:pay, :receive, :undo])
  (first, second) = (open_tab("/"), open_tab("/"))
  second.type(open_form(second, subject), "55")
  second.click("Save")

  _ = open_form(first, subject)
  do_meanwhile(second, step)
  before = contents(second)
  first.click("Save")
  expect contents(second) == before
}
