// Helpers for the page tests.
import json
import test_tabs { BrowserTab, css, open_blank_tab }
import ./books { Books }

pub fn open_with(books: Books) -> BrowserTab {
  tab = open_blank_tab()
  tab.store(:local, "books", json.encode(books))
  tab.visit("/")
  tab
}

pub fn headline(tab: BrowserTab) -> Text { tab.texts(css(".headline h2")).join("") }

pub const opening_headline = "Friday’s wages need the orchard job paid by Thursday."
pub const all_safe_headline = "Every bill is safe up to Sunday 2 May."
