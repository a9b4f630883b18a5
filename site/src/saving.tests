// What the page says and does when the browser won't save the books.
import test_tabs { BrowserTab, css, open_blank_tab, open_tab, role, wait }
import ./books { Books, read_books }
import ./pages { money_in_hand, paving_day }

with test_tabs

const warning =
  "Your latest changes couldn’t be saved in this browser. Download a copy to keep them."

// The warning and the footer must never disagree.
fn warns(tab: BrowserTab) -> Bool {
  is_warning = tab.texts(role(:alert)).has(warning)
  expect tab.has_text(css(".keeping"), "Your books are saved") == not is_warning
  is_warning
}

fn downloaded(tab: BrowserTab) -> Books {
  tab.click("Download a copy")
  file = tab.downloads().last() else panic("she has just downloaded it")
  read_books(file.text()) else panic("a copy can be read")
}

fn mark_paid(tab: BrowserTab, job: Str) {
  tab.click(role(:tab, "Invoices"))
  tab.click("Mark paid: {job}")
}

fn open_with_a_refused_payment() -> BrowserTab {
  tab = open_tab("/")
  tab.click("A day later")
  expect not warns(tab)
  tab.set_storage_full(true)
  mark_paid(tab, "orchard job")
  tab
}

test "a refused save is warned of on every screen, and a copy has the change" {
  tab = open_with_a_refused_payment()
  expect money_in_hand(tab)[0] == "£8,100"
  for screen in ["Plan", "Bills", "Invoices", "Customers"] {
    tab.click(role(:tab, screen))
    expect warns(tab)
  }

  wait(1m)
  expect warns(tab) and downloaded(tab).cash.spending == 8100_00
}

test "the next save that succeeds ends the warning, and includes the refused change" {
  tab = open_with_a_refused_payment()
  tab.set_storage_full(false)
  expect warns(tab)
  mark_paid(tab, "pond repair")
  expect not warns(tab)

  tab.reload()
  tab.click(role(:tab, "Invoices"))
  expect money_in_hand(tab)[0] == "£8,880" and tab.is_visible("£17,250 owed to you")
}

test "a refused Undo is warned of, and so is a copy that's opened and not saved" {
  tab = open_tab("/")
  tab.click("Download a copy")
  tab.click("A day later")
  tab.set_storage_full(true)
  if each(true, false) {
    tab.click("Undo")
  } else {
    tab.add_file("books.json", "application/json", tab.downloads()[0].body)
    tab.type("Open a copy", "books.json")
    tab.click("Replace")
  }

  expect paving_day(tab) == "Wed 3 Mar: Risky" and warns(tab)
}

test "in a browser that never saves, the warning comes with her first change" {
  tab = open_blank_tab()
  tab.set_storage_full(true)
  tab.visit("/")
  expect not warns(tab)
  tab.click("A day later")
  expect warns(tab)
}
