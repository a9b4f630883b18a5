import test_tabs { css, open_tab }
import ./pages { save_share }

with test_tabs

test "the sums for the VAT show what the pot pays, and what it doesn't" {
  tab = open_tab("/")
  tab.click("VAT £3,350 Wed 7 Apr")
  expect tab.texts(css(".sums dd")) == ["£3,900", "£11,250", "−£14,345", "−£370", "£435"]
  expect tab.is_visible("The tax pot pays £3,600 of tax by then.")
}

test "the sums show the share that's put by, and the tax that it pays" {
  tab = open_tab("/")
  save_share(tab, "20")
  tab.click("VAT £3,350 Wed 7 Apr")
  expect tab.texts(css(".sums dl div")) == [
    "To spend today £3,900",
    "In, even if they’re slow £11,250",
    "Share put by for tax −£2,250",
    "Wages and suppliers −£14,345",
    "Tax beyond the pot £0",
    "Left −£1,445",
  ]
  expect tab.is_visible("The tax pot pays £3,970 of tax by then.")
}
