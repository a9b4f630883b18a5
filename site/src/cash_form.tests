import test_tabs { BrowserTab, css, open_tab, role }
import ./pages {
  choose_copy, download_copy, has_changed, headline, money_in_hand, not_a_copy, open_copy,
  opening_headline, refusal, save_share, share_field,
}

with test_tabs

test "a full tax pot does nothing for the wages" {
  tab = open_tab("/")
  tab.click(css(".cash"))
  tab.type("Tax pot", "-1")
  expect refusal(tab) == "The tax pot can’t be below zero."
  tab.type("Tax pot", "50,000")
  tab.click("Save")
  expect money_in_hand(tab) == ["£3,900", "£50,000"]
  expect headline(tab) == opening_headline
}

test "an overdraft that no call could cover is said to be short" {
  tab = open_tab("/")
  tab.click(css(".cash"))
  tab.type("Money to spend", "-30000")
  tab.click("Save")

  // That's £30,000 and the paving's £3,450, less the £4,980 that's due by then.
  expect headline(tab)
    == "Wednesday’s paving order would leave you £28,470 short, even if everyone paid on time."
  expect tab.texts(css("#calls p")) == [
    "Ask for £4,200 by tomorrow, towards Wednesday’s paving order.",
    "Ask for £780 by tomorrow, towards Wednesday’s paving order.",
    "Ask for £5,600 by Thursday, towards Friday’s wages.",
    "Ask for £1,450 by next Thursday, towards next Friday’s wages.",
    "Ask for £6,900 by Thursday 18 March, towards the wages on Friday 19 March.",
    "Ask for £3,300 by Monday 22 March, towards the plant order on Tuesday 23 March.",
  ]
}

test "the form doesn't put back money that another tab has paid out" {
  (first, second) = (open_tab("/"), open_tab("/"))
  first.click(css(".cash"))
  second.click(role(:tab, "Bills"))
  second.click("Mark paid: paving order, 3 Mar")

  first.type("Tax pot", "3700")
  said = refusal(first)
  expect money_in_hand(second) == ["£450", "£3,600"]
  expect said == has_changed

  first.click("Cancel")
  first.click(css(".cash"))
  first.type("Tax pot", "3700")
  first.click("Save")
  expect money_in_hand(second) == ["£450", "£3,700"]
}

fn saved_share(tab: BrowserTab) -> Text {
  tab.click(css(".cash"))
  share = tab.value(share_field)
  tab.click("Cancel")
  share
}

test "the share starts at 0, moves no money, outlasts a reload and can be undone" {
  tab = open_tab("/")
  expect saved_share(tab) == "0"
  save_share(tab, "20")
  expect money_in_hand(tab) == ["£3,900", "£3,600"]
  tab.reload()
  expect saved_share(tab) == "20"
  save_share(tab, "35")
  tab.click("Undo")
  expect saved_share(tab) == "20"
  for button in ["Start empty", "Replace"] { tab.click(button) }
  expect tab.value(share_field) == "0"
}

test "a share that isn't a whole number from 0 to 50 is refused, with all that was typed" {
  tab = open_tab("/")
  tab.click(css(".cash"))
  tab.type("Tax pot", "4000")
  tab.type(share_field, each("51", "-1", "12.5", "a fifth", "99999999999999999999"))
  expect refusal(tab) == "Give the share for tax as a whole number from 0 to 50."
  tab.click("Cancel")
  expect money_in_hand(tab) == ["£3,900", "£3,600"] and saved_share(tab) == "0"
}

test "a share of 50 is accepted, and an empty one is 0" {
  tab = open_tab("/")
  save_share(tab, "50")
  expect saved_share(tab) == "50"
  save_share(tab, each("", " "))
  expect saved_share(tab) == "0"
}

test "paying a bill leaves the share alone" {
  tab = open_tab("/")
  save_share(tab, "20")
  tab.click(role(:tab, "Bills"))
  tab.click("Mark paid: VAT, 7 Apr")
  expect money_in_hand(tab) == ["£3,900", "£250"] and saved_share(tab) == "20"
}

test "a copy has the share, an older copy has none, and one with too large a share is refused" {
  tab = open_tab("/")
  save_share(tab, "20")
  older = `{"cash":{"spending":500,"tax_pot":100},"bills":[],"customers":[]}`
  newer = download_copy(tab)

  phone = open_tab("/", browser: "phone")
  for (text, share) in [(newer, "20"), (older, "0")] {
    open_copy(phone, text)
    expect saved_share(phone) == share
  }

  choose_copy(phone, newer.replace(`"tax_share":20`, `"tax_share":51`))
  expect phone.is_visible(not_a_copy)
}

test "the form doesn't put back a share that another tab has changed" {
  (stale, tab) = (open_tab("/"), open_tab("/"))
  stale.click(css(".cash"))
  save_share(tab, "20")
  expect refusal(stale) == has_changed
  expect saved_share(tab) == "20"
}
