// How far Undo reaches, and what makes one step.
import test_tabs { BrowserTab, css, open_tab }
import ./books { Books, Entry }
import ./cash { Cash }
import ./fixtures { today }
import ./pages { money_in_hand, open_with, paving, paving_day }

with test_tabs

fn her_own_books() -> Books {
  var books = Books()
  books.set_cash(Cash { spending: 1234_00 })
  books.add_bill(:supplier, Entry { name: "paving order", amount: 100_00, due: today + 2 })
  books
}

fn load_the_example_over_hers() -> BrowserTab {
  tab = open_with(her_own_books())
  for button in ["Load the example", "Replace"] { tab.click(button) }
  tab.focus(paving)
  tab
}

fn hold(tab: BrowserTab, key: Str, repeats: Int) {
  tab.key_down(key)
  for _ in 0..repeats { tab.key_repeat(key) }
  tab.key_up(key)
}

fn days_ahead(tab: BrowserTab) -> Int {
  tab.attribute(paving, "aria-valuenow")?.to_int() else panic("a slider has a value")
}

test "each sweep of the chart with a held key is one step" {
  set_time_limit(3m)
  tab = load_the_example_over_hers()
  for key in ["right", "left", "right", "left"] { hold(tab, key, 63) }
  for ahead in [62, 0, 62, 2] {
    tab.click("Undo")
    expect days_ahead(tab) == ahead
  }

  expect paving_day(tab) == "Wed 3 Mar: Risky"
  tab.click("Undo")
  expect money_in_hand(tab)[0] == "£1,234" and tab.is_disabled("Undo")
}

test "separate presses are separate steps, and Undo reaches past 300 of them" {
  set_time_limit(3m)
  tab = load_the_example_over_hers()
  for _ in 0..150 {
    for key in ["right", "left"] { tab.press(key) }
  }

  for _ in 0..300 { tab.press("ctrl+z") }
  expect money_in_hand(tab)[0] == "£3,900"
  tab.press("ctrl+z")
  expect money_in_hand(tab)[0] == "£1,234"
}
