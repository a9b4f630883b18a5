// Customers whose names look alike, on the page.
import json
import test_tabs { BrowserTab, css, role }
import ./books { Books, read_books }
import ./pages { all_safe_headline, fill_entry, headline, open_with, refusal, save_promise }
import ./sample_books { entry }

with test_tabs

const pat = "Pat O'Brien"
const curly_pat = "Pat O’Brien"
const pats_habit = "Usually 58 days late, and 60 days late at worst."
const no_habit = "No payments yet, so taken to be up to 30 days late."
const clash = "The wages on Friday 9 April need the wall paid by Thursday 8 April."

fn pats_books() -> Books {
  var books = Books()
  books.add_bill(:wages, entry("wages", 1860_00, 39))
  books.add_customer(pat, "", [55, 60, 58])
  books
}

fn saved_customers(tab: BrowserTab) -> List<(Text, Text, Int)> {
  books = read_books(tab.stored(:unsent, "books") else "") else panic("the books are saved")
  books.customers.map(one => (one.name, one.phone, Int(one.invoices.size)))
}

fn hint(tab: BrowserTab) -> Text { tab.texts(css("#habit")).join("") }

fn type_the_wall(customer: Str) -> BrowserTab {
  tab = open_with(pats_books())
  tab.click("Add an invoice")
  fill_entry(tab, "wall", "2000", "2027-03-01")
  tab.type("Customer", customer)
  tab
}

test "an invoice is Pat's, whatever its capitals, spaces and apostrophe" {
  tab = type_the_wall(each("Pat  O'Brien", "Pat\u{a0}O'Brien", "pat o’brien"))
  expect hint(tab) == pats_habit and tab.texts(role(:option)) == [pat]
  tab.click("Save")
  expect saved_customers(tab) == [(pat, "", 1)] and headline(tab) == clash
}

test "part of his name is enough to suggest him, however it's typed" {
  expect type_the_wall(each("t  o", "o’b")).texts(role(:option)) == [pat]
}

test "any other difference makes a new customer" {
  tab = type_the_wall("Pat OBrien")
  expect hint(tab) == no_habit
  tab.click("Save")
  expect saved_customers(tab) == [(pat, "", 0), ("Pat OBrien", "", 1)]
}

test "a customer can't be added or renamed as a second Pat" {
  tab = open_with(pats_books())
  for button in ["Customers", "Add a customer"] { tab.click(button) }
  tab.type("Name", curly_pat)
  expect refusal(tab) == "You already have a customer called {curly_pat}."
  tab.type("Name", "Pat OBrien")
  for button in ["Save", "Edit Pat OBrien"] { tab.click(button) }
  tab.type("Name", curly_pat)
  expect refusal(tab) == "You already have a customer called {curly_pat}."
}

// As an earlier release could save them, with a second Pat who owes for the wall.
fn open_with_two(second: Str, wall_due_in: Int = 0) -> BrowserTab {
  var books = pats_books()
  books.add_invoice("Second", entry("wall", 2000_00, wall_due_in))
  open_with(read_books(json.encode(books).replace("Second", second)) else panic("they still open"))
}

const wall = "Wall £2,000 Due 1 Mar, latest 31 Mar"

test "older books keep both Pats, and either can be given a number" {
  tab = open_with_two(curly_pat)
  expect headline(tab) == all_safe_headline
  tab.click("Customers")
  for (name, phone) in [(pat, "01"), (curly_pat, "02")] {
    tab.click("Edit {name}")
    tab.type("Phone", phone)
    tab.click("Save")
  }

  expect saved_customers(tab) == [(pat, "01", 0), (curly_pat, "02", 1)]
}

test "the second Pat can be respelt, but not just as the first is" {
  tab = open_with_two(curly_pat)
  for button in ["Customers", "Edit {curly_pat}"] { tab.click(button) }
  tab.type("Name", pat)
  expect refusal(tab) == "You already have a customer called {pat}."
  tab.type("Name", "PAT O’BRIEN")
  tab.click("Save")
  expect saved_customers(tab) == [(pat, "", 0), ("PAT O’BRIEN", "", 1)]
}

// A copy that was edited by hand may have the very same name twice, or one with a space after it.
fn second_pat() -> Text { each(curly_pat, pat, "{pat} ") }

test "a promise or a new amount leaves the wall with the second Pat" {
  second = second_pat()
  tab = open_with_two(second)
  tab.click(wall)
  expect hint(tab) == no_habit
  if each(true, false) { tab.type("Amount in £", "2,100") }
  save_promise(tab, "2027-03-04")
  expect saved_customers(tab) == [(pat, "", 0), (second, "", 1)]
  expect headline(tab) == all_safe_headline
}

test "a changed name gives it to the one who's spelt that way, or else to the first" {
  tab = open_with_two(curly_pat)
  tab.click(wall)
  tab.type("Customer", each(pat, "pat o’brien"))
  expect hint(tab) == pats_habit
  tab.click("Save")
  expect saved_customers(tab) == [(pat, "", 1), (curly_pat, "", 0)] and headline(tab) == clash
}

test "a new invoice goes to the second Pat if it's spelt as he is" {
  tab = open_with_two(curly_pat)
  tab.click("Add an invoice")
  fill_entry(tab, "gate", "90", "2027-03-01")
  tab.type("Customer", "{curly_pat}\u{a0}")
  expect hint(tab) == no_habit and tab.texts(role(:option)) == [pat, curly_pat]
  tab.click("Save")
  expect saved_customers(tab) == [(pat, "", 0), (curly_pat, "", 2)]
}

test "a call's card adds the number of the Pat who owes" {
  second = second_pat()
  tab = open_with_two(second, wall_due_in: 20)
  tab.click("Add their number")
  tab.type("Phone", "02")
  tab.click("Save")
  expect saved_customers(tab).map(((_, phone, _)) => phone) == ["", "02"]
}
