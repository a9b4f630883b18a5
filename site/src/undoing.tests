// Undo and Redo: how far they reach, and what makes one step.
import random
import test_tabs { BrowserTab, css, open_tab }
import ./books { Books }
import ./cash { Cash }
import ./pages { money_in_hand, open_with, paving, paving_day }
import ./sample_books { entry }

with test_tabs

test "a move can be undone and redone, by button or keys" {
  tab = open_tab("/")
  tab.click("A day later")
  tab.click("Undo")
  expect paving_day(tab) == "Wed 3 Mar: Risky" and tab.is_disabled("Undo")
  tab.click("Redo")
  expect paving_day(tab) == "Thu 4 Mar: Risky"
  tab.press_in(paving, "ctrl+z")
  expect paving_day(tab) == "Wed 3 Mar: Risky"
}

test "two tabs share the books, and neither can undo the other's work" {
  (first, second) = (open_tab("/"), open_tab("/"))
  first.click("A day later")
  second.press_in("Day to pay VAT", "left")
  expect paving_day(second) == "Thu 4 Mar: Safe"
  expect first.attribute("Day to pay VAT", "aria-valuenow") == "36"
  expect first.is_disabled("Undo")
}

fn her_own_books() -> Books {
  var books = Books()
  books.set_cash(Cash { spending: 1234_00 })
  books.add_bill(:supplier, entry("paving order", 100_00, 2))
  books
}

fn load_the_example_over_hers() -> BrowserTab {
  tab = open_with(her_own_books())
  for button in ["Load the example", "Replace"] { tab.click(button) }
  tab.focus(paving)
  tab
}

fn hold(tab: BrowserTab, key: Str, repeats: Int) {
  tab.key_down(key)
  for _ in 0..repeats { tab.key_repeat(key) }
  tab.key_up(key)
}

fn days_ahead(tab: BrowserTab) -> Int {
  tab.attribute(paving, "aria-valuenow")?.to_int() else panic("a slider has a value")
}

test "a held key is one step, and a button after it is another" {
  tab = open_tab("/")
  tab.focus(paving)
  hold(tab, "right", 3)
  tab.click("A day later")
  for (button, day) in [("Undo", "Sun 7 Mar"), ("Undo", "Wed 3 Mar"), ("Redo", "Sun 7 Mar")] {
    tab.click(button)
    expect tab.texts(css(".bill-panel header small"))[0].starts_with(day)
  }
}

test "each sweep of the chart with a held key is one step" {
  set_time_limit(3m)
  tab = load_the_example_over_hers()
  for key in ["right", "left", "right", "left"] { hold(tab, key, 63) }
  for ahead in [62, 0, 62, 2] {
    tab.click("Undo")
    expect days_ahead(tab) == ahead
  }

  expect paving_day(tab) == "Wed 3 Mar: Risky"
  tab.click("Undo")
  expect money_in_hand(tab)[0] == "£1,234" and tab.is_disabled("Undo")
}

test "separate presses are separate steps, and Undo reaches past 300 of them" {
  set_time_limit(3m)
  tab = load_the_example_over_hers()
  for _ in 0..150 {
    for key in ["right", "left"] { tab.press(key) }
  }

  for _ in 0..300 { tab.press("ctrl+z") }
  expect money_in_hand(tab)[0] == "£3,900"
  tab.press("ctrl+z")
  expect money_in_hand(tab)[0] == "£1,234"
}

const keys = ["left", "right", "up", "down", "pageup", "pagedown", "home", "end"]

// Presses or holds one key, on the bill's marker or on one of the buttons that move it.
fn use_a_key(tab: BrowserTab, edit dice: random.Rng) {
  button = ["A day earlier", "A day later"][dice.below(2)]
  is_on_button = dice.below(8) == 0 and tab.is_enabled(button)
  tab.focus(if is_on_button { button } else { paving })
  repeats = if dice.below(4) == 0 { dice.below(4) } else { 0 }
  hold(tab, if is_on_button { "enter" } else { keys[dice.below(keys.size)] }, repeats)
}

// The session outlasts the thousand steps that a history keeps unless it's told otherwise.
test "Undo goes back through every key that moved a bill, one at a time, however many" {
  set_time_limit(10m)
  tab = open_with(her_own_books())
  var dice = random.new(1), days: List<Int> = [days_ahead(tab)]
  while days.size < 1100 {
    if dice.below(20) == 0 and days.size > 1 {
      tab.press_in(paving, "ctrl+z")
      _ = days.pop()
      expect days_ahead(tab) == days.last()
    } else {
      use_a_key(tab, edit dice)
      if days_ahead(tab) != days.last() { days.push(days_ahead(tab)) }
    }
  }

  for day in reverse days {
    expect days_ahead(tab) == day
    tab.press("ctrl+z")
  }

  expect days_ahead(tab) == 2 and tab.is_disabled("Undo")
}

test "a key that's still held after Undo, or another tab's save, makes a step of its own" {
  tab = open_with(her_own_books())
  tab.press_in(paving, "pageup")
  tab.key_down("right")
  if each(true, false) { tab.press("ctrl+z") } else { open_tab("/").press_in(paving, "left") }
  for _ in 0..3 { tab.key_repeat("right") }
  tab.key_up("right")
  expect days_ahead(tab) == 12 and tab.is_disabled("Redo")
  tab.click("Undo")
  expect days_ahead(tab) == 9
}
