import test_tabs { css, open_tab }

with test_tabs

test "the money that's left on each day can be read without a mouse" {
  tab = open_tab("/")
  tab.press_in("Left to spend, day by day", "enter")

  // No bill falls on 11 or 14 March, so no bill's sums give those two.
  expect tab.texts(css(".figures li"))[..6] == [
    "£3,900 from 1 Mar",
    "£450 from 3 Mar",
    "−£1,410 from 5 Mar",
    "£2,790 from 11 Mar",
    "£930 from 12 Mar",
    "£2,380 from 14 Mar",
  ]
}
