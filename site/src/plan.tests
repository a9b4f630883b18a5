import test_tabs { BoundingBox, css, open_tab }

with test_tabs

test "the calls are listed most urgent first, and go once they aren't needed" {
  tab = open_tab("/")
  expect tab.texts(css(".call > *")) == [
    "Margaret Ashby",
    "Ask for £4,200 by Thursday, to cover Friday’s wages.",
    "The orchard job is 5 days overdue.",
    "07700 900142",
    "Record what they said",
    "Brookfield School",
    "Ask for £5,600 by Monday 22 March, to cover the plant order on Tuesday 23 March.",
    "The school courtyard is due Friday.",
    "07700 900588",
    "Record what they said",
  ]
  expect tab.attribute("Ring Margaret Ashby on 07700 900142", "href") == "tel:07700900142"

  tab.click("Move to first safe day Wed 24 Mar")
  expect tab.count(css(".call")) == 0
    and tab.is_visible("Nobody. No bill is waiting on late money.")
}

test "the sums for the VAT show what the pot pays, and what it doesn't" {
  tab = open_tab("/")
  tab.click("VAT £3,350 Wed 7 Apr")
  expect tab.texts(css(".sums dd")) == ["£3,900", "£11,250", "−£14,345", "−£370", "£435"]
  expect tab.is_visible("The tax pot pays £3,600 of tax by then.")
}

fn overlap(one: BoundingBox, other: BoundingBox) -> Bool {
  one.x < other.x + other.width
    and other.x < one.x + one.width
    and one.y < other.y + other.height
    and other.y < one.y + one.height
}

test "a bill that's reached by the keyboard isn't hidden behind the chosen bill's panel" {
  tab = open_tab("/")
  tab.resize(1024, 700)
  while not tab.is_focused("Day to pay VAT") { tab.press("tab") }
  expect not overlap(tab.bounding_box("Day to pay VAT"), tab.bounding_box(css(".bill-panel")))
}

test "nothing that stays on the screen covers a control that's reached by Tab" {
  set_time_limit(2m)
  tab = open_tab("/")
  tab.resize(each(390, 1024, 1280), 700)
  key = each("tab", "shift+tab")
  tab.focus(if key == "tab" { css(".cash") } else { "Download a copy" })

  var reached = 0
  for _ in 0..50 {
    tab.press(key)
    if tab.count(css(":is(.chart, #calls) :focus")) == 0 { continue }
    focused = tab.bounding_box(css(":focus"))
    reached += 1
    expect tab.bounding_boxes(css(".axis, .bill-panel")).all(cover => not overlap(focused, cover))
  }

  expect reached > 30
}
