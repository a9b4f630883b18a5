import test_tabs { open_tab }
import ./pages { paving, paving_day }

with test_tabs

test "a move can be undone and redone, by button or keys" {
  tab = open_tab("/")
  tab.click("A day later")
  tab.click("Undo")
  expect paving_day(tab) == "Wed 3 Mar: Risky" and tab.is_disabled("Undo")
  tab.click("Redo")
  expect paving_day(tab) == "Thu 4 Mar: Risky"
  tab.press_in(paving, "ctrl+z")
  expect paving_day(tab) == "Wed 3 Mar: Risky"
}

test "two tabs share the books, and neither can undo the other's work" {
  (first, second) = (open_tab("/"), open_tab("/"))
  first.click("A day later")
  second.press_in("Day to pay VAT", "left")
  expect paving_day(second) == "Thu 4 Mar: Safe"
  expect first.attribute("Day to pay VAT", "aria-valuenow") == "36"
  expect first.is_disabled("Undo")
}
