import test_tabs { css, open_tab }
import ./pages { headline, money_in_hand, opening_headline, refusal }

with test_tabs

test "a full tax pot does nothing for the wages" {
  tab = open_tab("/")
  tab.click(css(".cash"))
  tab.type("Tax pot", "-1")
  expect refusal(tab) == "The tax pot can’t be below zero."
  tab.type("Tax pot", "50,000")
  tab.click("Save")
  expect money_in_hand(tab) == ["£3,900", "£50,000"]
  expect headline(tab) == opening_headline
}

test "an overdraft that no call could cover is said to be short" {
  tab = open_tab("/")
  tab.click(css(".cash"))
  tab.type("Money to spend", "-30000")
  tab.click("Save")

  // That's £30,000 and the paving's £3,450, less the £4,980 that's due by then.
  expect headline(tab)
    == "Wednesday’s paving order would leave you £28,470 short, even if everyone paid on time."
  expect tab.is_visible("No call would be enough, since too little falls due in time.")
}
