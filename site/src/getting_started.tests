// What a new user does first.
import test_tabs { css, open_tab }
import ./pages { fill_entry, headline, opening_headline }

with test_tabs

test "she can leave the example and set up her own wages" {
  tab = open_tab("/")
  tab.click("Start your own")
  tab.click("Cancel")
  expect headline(tab) == opening_headline

  tab.click("Start your own")
  tab.click("Replace")
  tab.type("Money to spend", "1000")
  tab.click("Save")
  expect tab.is_visible("No bills fall in these weeks.") and not tab.is_visible("Start your own")

  tab.click("Add a bill")
  fill_entry(tab, "wages", "400", "2027-03-05")
  tab.type("Kind", "wages")
  tab.type("Repeats", "fortnightly")
  tab.click("Save")
  tab.reload()
  expect tab.count(css(".marker")) == 5
  expect headline(tab)
    == "The wages on Friday 2 April would leave you £200 short, even if everyone paid on time."
}
