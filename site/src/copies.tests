// Downloading a copy of the books, and opening one.
import test_tabs { open_tab }
import ./pages {
  all_safe_headline, choose_copy, download_copy, headline, not_a_copy, open_copy, opening_headline,
}
import ./sample_books { misnumbered_text }

with test_tabs

test "a copy opens in another browser, and any other file is refused" {
  tab = open_tab("/")
  tab.click("Move to first safe day Wed 24 Mar")
  text = download_copy(tab)

  phone = open_tab("/", browser: "phone")
  choose_copy(phone, `{"name":"x"}`)
  expect phone.is_visible(not_a_copy)

  open_copy(phone, text)
  expect headline(phone) == all_safe_headline
}

test "a copy isn't opened if two bills share an id, or the next id is no good" {
  tab = open_tab("/")
  choose_copy(tab, misnumbered_text())
  expect tab.is_visible(not_a_copy) and not tab.is_visible("Replace")
  expect headline(tab) == opening_headline
}
