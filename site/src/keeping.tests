import test_tabs { TabStorageArea, css, open_blank_tab, open_tab }
import ./pages {
  all_safe_headline, choose_copy, fill_entry, headline, not_a_copy, opening_headline, paving_day,
}

with test_tabs

test "she can leave the example and set up her own wages" {
  tab = open_tab("/")
  tab.click("Start your own")
  tab.click("Cancel")
  expect headline(tab) == opening_headline

  tab.click("Start your own")
  tab.click("Replace")
  tab.type("Money to spend", "1000")
  tab.click("Save")
  expect tab.is_visible("No bills fall in these weeks.") and not tab.is_visible("Start your own")

  tab.click("Add a bill")
  fill_entry(tab, "wages", "400", "2027-03-05")
  tab.type("Kind", "wages")
  tab.type("Repeats", "fortnightly")
  tab.click("Save")
  tab.reload()
  expect tab.count(css(".marker")) == 5
  expect headline(tab)
    == "The wages on Friday 2 April would leave you £200 short, even if everyone paid on time."
}

test "a copy opens in another browser, and any other file is refused" {
  tab = open_tab("/")
  tab.click("Move to first safe day Wed 24 Mar")
  text = pages.download_copy(tab)

  phone = open_tab("/", browser: "phone")
  choose_copy(phone, `{"name":"x"}`)
  expect phone.is_visible(not_a_copy)

  pages.open_copy(phone, text)
  expect headline(phone) == all_safe_headline
}

test "damaged books aren't passed off as hers" {
  tab = open_tab("/")
  tab.store(each(:local, :unsent), "books", "[1")
  tab.reload()
  expect tab.is_visible("Your saved books couldn’t be read, so this is the example.")
}

// Two suppliers' bills, as an earlier release saved them. The paving has id 1.
fn saved_text(gravel_id: Int, next_id: Int) -> Text {
  paving = `{"id":1,"name":"paving order","kind":"supplier","amount":100,"due":20880}`
  gravel =
    json.fill(`{"id":?,"name":"gravel","kind":"supplier","amount":90,"due":20880}`, gravel_id)
  json.fill(`{"cash":{"spending":500},"bills":["both"],"customers":[],"next_id":?}`, next_id)
    .replace(`"both"`, "{paving},{gravel}")
}

fn misnumbered_text() -> Text {
  each(saved_text(1, 3), saved_text(2, 2), saved_text(2, Int.max_value()))
}

test "in saved books whose ids are sound, moving one bill leaves the other" {
  tab = open_blank_tab()
  tab.store(:local, "books", saved_text(2, 3))
  tab.visit("/")
  tab.press_in("Day to pay gravel", "right")
  expect tab.attribute("Day to pay gravel", "aria-valuetext") == "Thu 4 Mar: Safe"
  expect paving_day(tab) == "Wed 3 Mar: Safe"
}

test "saved books aren't used if two bills share an id, or the next id is no good" {
  tab = open_tab("/")
  text = misnumbered_text()
  area: TabStorageArea = each(:local, :unsent)
  tab.store(area, "books", text)
  tab.reload()
  expect tab.is_visible("Your saved books couldn’t be read, so this is the example.")

  // The next save doesn't destroy them.
  tab.click("A day later")
  expect tab.stored(area, "books.unread") == text
}

test "a copy isn't opened if two bills share an id, or the next id is no good" {
  tab = open_tab("/")
  choose_copy(tab, misnumbered_text())
  expect tab.is_visible(not_a_copy) and not tab.is_visible("Replace")
  expect headline(tab) == opening_headline
}

// A test can't kill its browser, so this looks in the one area that outlasts that.
test "whatever she does is saved where a killed browser can't lose it" {
  tab = open_tab("/")
  for presses in ["A day later", "Undo", "Redo", "Load the example, Replace"] {
    for button in presses.split_text(", ") { tab.click(button) }
    shown = pages.download_copy(tab)
    expect tab.stored(:unsent, "books") == shown
  }
}

test "an earlier release's books are carried on, and kept current for it" {
  tab = open_blank_tab()
  tab.store(:local, "books", saved_text(2, 3))
  tab.visit("/")
  tab.click("A day later")
  expect tab.stored(:local, "books") == tab.stored(:unsent, "books")

  // A kill takes back only the save in the older place.
  tab.store(:local, "books", saved_text(2, 3))
  tab.reload()
  expect tab.texts(css(".bill-band .caption"))
    == ["Paving order £1 Thu 4 Mar, 1 day late", "Gravel £0.90 Wed 3 Mar"]
}
