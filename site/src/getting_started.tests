// What a new user does first.
import test_tabs { css, open_tab, wait }
import ./pages { cards, fill_entry, headline, money_in_hand, opening_headline, paving_day }

with test_tabs

// This is README.md's example, step by step.
test "on any day of the week, she sees whom to ring and finds the paving's first safe day" {
  set_time_limit(2m)
  days_on = each(0..7)
  wait(24h * days_on)
  tab = open_tab("/")
  expect headline(tab).contains("Friday’s wages need the orchard job paid")
  expect tab.is_visible("Otherwise you could be £1,410 short.")
  expect tab.texts(css(".bill-panel h3")) == ["Paving order, £3,450"]
  expect (paving_day(tab) else "").ends_with("Risky")
  expect cards(tab)[0] == "Margaret Ashby" and cards(tab)[1].starts_with("Ask for £4,200")
  expect cards(tab)[2] == "Brookfield School" and cards(tab)[3].starts_with("Ask for £5,600")

  tab.click(css(".jump", showing: "Move to first safe day"))
  timing = tab.texts(css(".bill-panel header small"))[0]
  expect timing.starts_with("Wed") and timing.ends_with("21 days late")
  expect headline(tab).starts_with("Every bill is safe")
  expect cards(tab) == ["Nobody. No bill is waiting on late money."]

  for button in ["Undo", "Record what they said: orchard job", "Record a payment", "Save"] {
    tab.click(button)
  }

  expect money_in_hand(tab)[0] == "£8,100" and cards(tab)[0] == "Brookfield School"
  expect headline(tab).contains("needs the school courtyard paid")
}

test "she can leave the example and set up her own wages" {
  tab = open_tab("/")
  tab.click("Start your own")
  tab.click("Cancel")
  expect headline(tab) == opening_headline

  tab.click("Start your own")
  tab.click("Replace")
  tab.type("Money to spend", "1000")
  tab.click("Save")
  expect tab.is_visible("No bills fall in these weeks.") and not tab.is_visible("Start your own")

  tab.click("Add a bill")
  fill_entry(tab, "wages", "400", "2027-03-05")
  tab.type("Kind", "wages")
  tab.type("Repeats", "fortnightly")
  tab.click("Save")
  tab.reload()
  expect tab.count(css(".marker")) == 5
  expect headline(tab)
    == "The wages on Friday 2 April would leave you £200 short, even if everyone paid on time."
}
