import test_tabs { css, open_tab, role }
import ./pages { headline, money_in_hand, opening_headline, refusal }

with test_tabs

test "a full tax pot does nothing for the wages" {
  tab = open_tab("/")
  tab.click(css(".cash"))
  tab.type("Tax pot", "-1")
  expect refusal(tab) == "The tax pot can’t be below zero."
  tab.type("Tax pot", "50,000")
  tab.click("Save")
  expect money_in_hand(tab) == ["£3,900", "£50,000"]
  expect headline(tab) == opening_headline
}

test "an overdraft that no call could cover is said to be short" {
  tab = open_tab("/")
  tab.click(css(".cash"))
  tab.type("Money to spend", "-30000")
  tab.click("Save")

  // That's £30,000 and the paving's £3,450, less the £4,980 that's due by then.
  expect headline(tab)
    == "Wednesday’s paving order would leave you £28,470 short, even if everyone paid on time."
  expect tab.texts(css("#calls p")) == [
    "Ask for £4,200 by tomorrow, towards Wednesday’s paving order.",
    "Ask for £780 by tomorrow, towards Wednesday’s paving order.",
    "Ask for £5,600 by Thursday, towards Friday’s wages.",
    "Ask for £1,450 by next Thursday, towards next Friday’s wages.",
    "Ask for £6,900 by Thursday 18 March, towards the wages on Friday 19 March.",
    "Ask for £3,300 by Monday 22 March, towards the plant order on Tuesday 23 March.",
  ]
}

test "the form doesn't put back money that another tab has paid out" {
  (first, second) = (open_tab("/"), open_tab("/"))
  first.click(css(".cash"))
  second.click(role(:tab, "Bills"))
  second.click("Mark paid: paving order, 3 Mar")

  first.type("Tax pot", "3700")
  said = refusal(first)
  expect money_in_hand(second) == ["£450", "£3,600"]
  expect said == "This has changed since you opened it. Cancel, and open it again."

  first.click("Cancel")
  first.click(css(".cash"))
  first.type("Tax pot", "3700")
  first.click("Save")
  expect money_in_hand(second) == ["£450", "£3,700"]
}
