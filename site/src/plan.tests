import test_tabs { BoundingBox, css, open_tab }

with test_tabs

fn overlap(one: BoundingBox, other: BoundingBox) -> Bool {
  one.x < other.x + other.width
    and other.x < one.x + one.width
    and one.y < other.y + other.height
    and other.y < one.y + one.height
}

test "a bill that's reached by the keyboard isn't hidden behind the chosen bill's panel" {
  tab = open_tab("/")
  tab.resize(1024, 700)
  while not tab.is_focused("Day to pay VAT") { tab.press("tab") }
  expect not overlap(tab.bounding_box("Day to pay VAT"), tab.bounding_box(css(".bill-panel")))
}

test "nothing that stays on the screen covers a control that's reached by Tab" {
  set_time_limit(2m)
  tab = open_tab("/")
  tab.resize(each(390, 1024, 1280), 700)
  key = each("tab", "shift+tab")
  tab.focus(if key == "tab" { css(".cash") } else { "Download a copy" })

  var reached = 0
  for _ in 0..50 {
    tab.press(key)
    if tab.count(css(":is(.chart, #calls) :focus")) == 0 { continue }
    focused = tab.bounding_box(css(":focus"))
    reached += 1
    expect tab.bounding_boxes(css(".axis, .bill-panel")).all(cover => not overlap(focused, cover))
  }

  expect reached > 30
}
