import test_tabs { BrowserTab, css, open_tab }
import ./pages {
  all_safe_headline, days_covered, days_marked, headline, opening_headline, paving, paving_day,
}

with test_tabs

const rail = css(".rail")

fn x_of(tab: BrowserTab, day: Int) -> F64 { tab.bounding_box(rail).width * (F64(day) + 0.5) / 63.0 }

fn hold_paving_over(tab: BrowserTab, day: Int) {
  tab.hover(paving)
  tab.pointer_down()
  tab.point_at(rail, x_of(tab, day), 10.0)
}

test "the rail shows what each day would mean for the paving" {
  tab = open_tab("/")
  expect days_covered(tab, ".rail .squeezes") == [(0, 3), (10, 21)]
  expect days_covered(tab, ".rail .unsafe") == [(4, 9), (22, 22)]
  expect days_covered(tab, ".rail .safe") == [(23, 62)]

  tab.point_at(rail, x_of(tab, 23), 10.0)
  tab.pointer_down()
  tab.pointer_up()
  expect paving_day(tab) == "Wed 24 Mar: Safe"
}

test "the page follows a slide, and saves it when it's let go, with nothing else changed" {
  tab = open_tab("/")
  before = tab.texts(css(".bill-band .caption"))
  hold_paving_over(tab, 23)
  expect headline(tab) == all_safe_headline
  expect tab.stored(:unsent, "books") is none

  tab.pointer_up()
  tab.reload()
  after = tab.texts(css(".bill-band .caption"))
  expect after[0] == "Paving order £3,450 Wed 24 Mar, 21 days late"
  expect after[1..] == before[1..]
  expect days_marked(tab, ".slider") == [23, 14, 22, 28, 37, 45]
  expect days_marked(tab, ".due") == [2]
}

test "Escape puts a sliding bill back" {
  tab = open_tab("/")
  hold_paving_over(tab, 30)
  tab.press("escape")
  tab.point_at(rail, x_of(tab, 31), 10.0)
  tab.pointer_up()
  expect paving_day(tab) == "Wed 3 Mar: Risky"
}

test "on a phone, a shaky tap or an interrupted slide moves nothing, and a whole one does" {
  tab = open_tab("/")
  tab.resize(390, 1200)
  tab.finger_down(paving, 30.0, 20.0)
  tab.finger_move(paving, 35.0, 20.0)
  tab.finger_up()
  expect paving_day(tab) == "Wed 3 Mar: Risky"

  tab.finger_down(paving, 30.0, 20.0)
  tab.finger_move(rail, x_of(tab, 30), 10.0)
  expect headline(tab) == all_safe_headline
  tab.cancel_touch()
  expect headline(tab) == opening_headline

  tab.finger_down(paving, 30.0, 20.0)
  tab.finger_move(rail, x_of(tab, 30), 10.0)
  tab.finger_up()
  expect paving_day(tab) == "Wed 31 Mar: Safe"
}

test "on a phone, the chart stays still while the headline changes under a slide" {
  tab = open_tab("/")
  tab.resize(390, 1200)
  top = tab.bounding_box(rail).y
  hold_paving_over(tab, 15)
  expect headline(tab).starts_with("The plant order on Tuesday 23 March needs")
  expect tab.bounding_box(rail).y == top
}

test "the keys move a bill, and stop at the ends of the chart" {
  tab = open_tab("/")
  for key in ["home", "left", "pageup", "right"] { tab.press_in(paving, key) }
  expect paving_day(tab) == "Tue 9 Mar: Clash"
  for key in ["end", "right"] { tab.press(key) }
  expect paving_day(tab) == "Sun 2 May: Safe"
}

test "wages move for neither the pointer nor the keys" {
  tab = open_tab("/")
  wages = "Wages, Fri 5 Mar: Clash"
  tab.drag(wages, "Wages, Fri 19 Mar: Not safe yet")
  tab.press_in(wages, "right")
  expect tab.is_visible(wages) and tab.stored(:unsent, "books") is none
}

test "leaving the chart in the middle of a slide drops it" {
  tab = open_tab("/")
  hold_paving_over(tab, 30)
  tab.press_in("Plan", "right")
  tab.pointer_up()
  tab.click("Plan")
  expect headline(tab) == opening_headline
}
