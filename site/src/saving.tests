// What the page says and does when the browser won't save the books.
import test_tabs { BrowserTab, css, open_blank_tab, open_tab, role, wait }
import ./books { Books, read_books }
import ./pages { money_in_hand, paving_day }

with test_tabs

const warning =
  "Your latest changes couldn’t be saved in this browser. Download a copy to keep them."

// The warning and the footer must never disagree.
fn warns(tab: BrowserTab) -> Bool {
  is_warning = tab.texts(role(:alert)).has(warning)
  expect tab.has_text(css(".keeping"), "Your books are saved") == not is_warning
  is_warning
}

fn downloaded(tab: BrowserTab) -> Books {
  tab.click("Download a copy")
  file = tab.downloads().last() else panic("she has just downloaded it")
  read_books(file.text()) else panic("a copy can be read")
}

fn mark_paid(tab: BrowserTab, job: Str) {
  tab.click(role(:tab, "Invoices"))
  tab.click("Mark paid: {job}")
}

fn open_with_a_refused_payment() -> BrowserTab {
  tab = open_tab("/")
  tab.click("A day later")
  expect not warns(tab)
  tab.set_storage_full(true)
  mark_paid(tab, "orchard job")
  tab
}

test "a refused save is warned of on every screen, and a copy has the change" {
  tab = open_with_a_refused_payment()
  expect money_in_hand(tab)[0] == "£8,100"
  for screen in ["Plan", "Bills", "Invoices", "Customers"] {
    tab.click(role(:tab, screen))
    expect warns(tab)
  }

  wait(1m)
  expect warns(tab) and downloaded(tab).cash.spending == 8100_00
}

test "the next save that succeeds ends the warning, and includes the refused change" {
  tab = open_with_a_refused_payment()
  tab.set_storage_full(false)
  expect warns(tab)
  mark_paid(tab, "pond repair")
  expect not warns(tab)

  tab.reload()
  tab.click(role(:tab, "Invoices"))
  expect money_in_hand(tab)[0] == "£8,880" and tab.is_visible("£17,250 owed to you")
}

test "a refused Undo is warned of, and so is a copy that's opened and not saved" {
  tab = open_tab("/")
  tab.click("Download a copy")
  tab.click("A day later")
  tab.set_storage_full(true)
  if each(true, false) {
    tab.click("Undo")
  } else {
    tab.add_file("books.json", "application/json", tab.downloads()[0].body)
    tab.type("Open a copy", "books.json")
    tab.click("Replace")
  }

  expect paving_day(tab) == "Wed 3 Mar: Risky" and warns(tab)
}

test "in a browser that never saves, the warning comes with her first change" {
  tab = open_blank_tab()
  tab.set_storage_full(true)
  tab.visit("/")
  expect not warns(tab)
  tab.click("A day later")
  expect warns(tab)
}

test "a tab with refused changes keeps them, and doesn't erase what another has since saved" {
  tab = open_with_a_refused_payment()
  tab.set_storage_full(false)
  other = open_tab("/")
  other.click("A day later")
  theirs = other.stored(:unsent, "books")
  expect warns(tab) and money_in_hand(tab)[0] == "£8,100"

  for button in each(["Mark paid: pond repair", "Undo"], ["Undo", "Redo"]) {
    tab.click(button)
    expect warns(tab) and not warns(other)
    expect [tab.stored(:unsent, "books"), tab.stored(:local, "books")] == [theirs, theirs]
  }
}

type Step = move | undo | redo | start_empty | load_example | change_in_another_tab | lose_one_place

// Each step is taken with the storage full, or not.
type Steps = List<(Step, Bool)> where it.size <= 6

fn take_step(tab: BrowserTab, step: Step) {
  match step {
    :move => if tab.is_visible("A day later") { tab.click("A day later") }
    :undo => if tab.is_enabled("Undo") { tab.click("Undo") }
    :redo => if tab.is_enabled("Redo") { tab.click("Redo") }
    :start_empty => for button in ["Start empty", "Replace", "Cancel"] { tab.click(button) }
    :load_example => for button in ["Load the example", "Replace"] { tab.click(button) }
    :change_in_another_tab => {
      other = open_tab("/")
      other.press_in("Load the example", "enter")
      for button in ["Replace", "A day earlier"] { other.click(button) }
      other.close()
    }
    :lose_one_place => tab.store(:unsent, "books", none)
  }
}

fn found_by_a_new_tab() -> Books {
  visit = open_tab("/")
  books = downloaded(visit)
  visit.close()
  books
}

test "whatever she does, the books on screen are those that a reload finds, or it warns" (
  steps: Steps,
) {
  set_time_limit(3m)
  tab = open_tab("/")
  var was_ever_full = false
  for (step, is_full) in steps {
    tab.set_storage_full(is_full)
    was_ever_full = was_ever_full or is_full
    take_step(tab, step)
    if warns(tab) { expect was_ever_full } else { expect downloaded(tab) == found_by_a_new_tab() }
  }
}
