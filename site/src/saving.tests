// Where the browser keeps the books, and what the page does when they can't be read or saved.
import random
import test_tabs { BrowserTab, TabStorageArea, css, open_blank_tab, open_tab, role, wait }
import ./books { read_books }
import ./pages { download_copy, money_in_hand, open_copy, paving_day }
import ./sample_books { misnumbered_text, saved_text }

with test_tabs

// Where they're kept.

// A test can't kill its browser, so this looks in the one area that outlasts that.
test "whatever she does is saved where a killed browser can't lose it" {
  tab = open_tab("/")
  for presses in ["A day later", "Undo", "Redo", "Load the example, Replace"] {
    for button in presses.split_text(", ") { tab.click(button) }
    shown = download_copy(tab)
    expect tab.stored(:unsent, "books") == shown
  }
}

test "an earlier release's books are carried on, and kept current for it" {
  tab = open_blank_tab()
  tab.store(:local, "books", saved_text(2, 3))
  tab.visit("/")
  tab.click("A day later")
  expect tab.stored(:local, "books") == tab.stored(:unsent, "books")

  // A kill takes back only the save in the older place.
  tab.store(:local, "books", saved_text(2, 3))
  tab.reload()
  expect tab.texts(css(".bill-band .caption"))
    == ["Paving order £1 Thu 4 Mar, 1 day late", "Gravel £0.90 Wed 3 Mar"]
}

// Books that can't be read.

test "damaged books aren't passed off as hers" {
  tab = open_tab("/")
  tab.store(each(:local, :unsent), "books", "[1")
  tab.reload()
  expect tab.is_visible("Your saved books couldn’t be read, so this is the example.")
}

test "in saved books whose ids are sound, moving one bill leaves the other" {
  tab = open_blank_tab()
  tab.store(:local, "books", saved_text(2, 3))
  tab.visit("/")
  tab.press_in("Day to pay gravel", "right")
  expect tab.attribute("Day to pay gravel", "aria-valuetext") == "Thu 4 Mar: Safe"
  expect paving_day(tab) == "Wed 3 Mar: Safe"
}

test "saved books aren't used if two bills share an id, or the next id is no good" {
  tab = open_tab("/")
  text = misnumbered_text()
  area: TabStorageArea = each(:local, :unsent)
  tab.store(area, "books", text)
  tab.reload()
  expect tab.is_visible("Your saved books couldn’t be read, so this is the example.")

  // The next save doesn't destroy them.
  tab.click("A day later")
  expect tab.stored(area, "books.unread") == text
}

// Saves that the browser refuses.

const warning =
  "Your latest changes couldn’t be saved in this browser. Download a copy to keep them."

// The warning and the footer must never disagree.
fn warns(tab: BrowserTab) -> Bool {
  is_warning = tab.texts(role(:alert)).has(warning)
  expect tab.has_text(css(".keeping"), "Your books are saved") == not is_warning
  is_warning
}

fn mark_paid(tab: BrowserTab, job: Str) {
  tab.click(role(:tab, "Invoices"))
  tab.click("Mark paid: {job}")
}

fn open_with_a_refused_payment() -> BrowserTab {
  tab = open_tab("/")
  tab.click("A day later")
  expect not warns(tab)
  tab.set_storage_full(true)
  mark_paid(tab, "orchard job")
  tab
}

test "a refused save is warned of on every screen, and a copy has the change" {
  tab = open_with_a_refused_payment()
  expect money_in_hand(tab)[0] == "£8,100"
  for screen in ["Plan", "Bills", "Invoices", "Customers"] {
    tab.click(role(:tab, screen))
    expect warns(tab)
  }

  wait(1m)
  expect warns(tab) and read_books(download_copy(tab))?.cash.spending == 8100_00
}

test "the next save that succeeds ends the warning, and includes the refused change" {
  tab = open_with_a_refused_payment()
  tab.set_storage_full(false)
  expect warns(tab)
  mark_paid(tab, "pond repair")
  expect not warns(tab)

  tab.reload()
  tab.click(role(:tab, "Invoices"))
  expect money_in_hand(tab)[0] == "£8,880" and tab.is_visible("£17,250 owed to you")
}

test "a refused Undo is warned of, and so is a copy that's opened and not saved" {
  tab = open_tab("/")
  earlier = download_copy(tab)
  tab.click("A day later")
  tab.set_storage_full(true)
  if each(true, false) { tab.click("Undo") } else { open_copy(tab, earlier) }
  expect paving_day(tab) == "Wed 3 Mar: Risky" and warns(tab)
}

test "in a browser that never saves, the warning comes with her first change" {
  tab = open_blank_tab()
  tab.set_storage_full(true)
  tab.visit("/")
  expect not warns(tab)
  tab.click("A day later")
  expect warns(tab)
}

test "the warning stays in sight down the page, and leaves the chart's dates in sight too" {
  tab = open_with_a_refused_payment()
  tab.resize(each(320, 760, 1280), 600)
  tab.click(role(:tab, "Plan"))
  tab.focus("Day to pay VAT")
  (alert, axis) = (tab.bounding_box(role(:alert)), tab.bounding_box(css(".axis")))
  expect alert.y == 0.0 and (axis.y - alert.height).abs() < 1.0
}

test "a tab with refused changes keeps them, and doesn't erase what another has since saved" {
  tab = open_with_a_refused_payment()
  tab.set_storage_full(false)
  other = open_tab("/")
  other.click("A day later")
  theirs = other.stored(:unsent, "books")
  expect warns(tab) and money_in_hand(tab)[0] == "£8,100"

  for button in ["Mark paid: pond repair", "Undo", "Redo", "Undo"] {
    tab.click(button)
    expect warns(tab) and not warns(other)
    expect [tab.stored(:unsent, "books"), tab.stored(:local, "books")] == [theirs, theirs]
  }

  // With nothing left of its own to lose, it catches up.
  tab.click("Undo")
  expect not warns(tab) and money_in_hand(tab)[0] == "£3,900"
  tab.click(role(:tab, "Plan"))
  expect paving_day(tab) == "Fri 5 Mar: Clash"
  expect tab.stored(:unsent, "books") == theirs
}

type Step = move | undo | redo | start_empty | load_example | change_in_another_tab | lose_one_place

fn take_step(tab: BrowserTab, step: Step) {
  match step {
    :move => if tab.is_visible("A day later") { tab.click("A day later") }
    :undo => if tab.is_enabled("Undo") { tab.click("Undo") }
    :redo => if tab.is_enabled("Redo") { tab.click("Redo") }
    :start_empty => for button in ["Start empty", "Replace", "Cancel"] { tab.click(button) }
    :load_example => for button in ["Load the example", "Replace"] { tab.click(button) }
    :change_in_another_tab => {
      other = open_tab("/")
      other.press_in("Load the example", "enter")
      for button in ["Replace", "A day earlier"] { other.click(button) }
      other.close()
    }
    :lose_one_place => tab.store(:unsent, "books", none)
  }
}

// Whichever of those steps changes the books, it shows here.
fn bills_shown(tab: BrowserTab) -> List<Text> { tab.texts(css(".bill-band .caption")) }

fn found_by_a_new_tab() -> List<Text> {
  visit = open_tab("/")
  bills = bills_shown(visit)
  visit.close()
  bills
}

// Opening a tab is slow, so this draws a few long sessions and not hundreds of short ones.
test "whatever she does, the books on screen are those that a reload finds, or it warns" {
  set_time_limit(3m)
  var dice = random.new(each(0..6)), was_ever_full = false
  tab = open_tab("/")
  for _ in 0..20 {
    is_full = dice.below(3) == 0
    tab.set_storage_full(is_full)
    was_ever_full = was_ever_full or is_full
    take_step(tab, Step.all[dice.below(Step.all.size)])
    if warns(tab) { expect was_ever_full } else { expect bills_shown(tab) == found_by_a_new_tab() }
  }
}
