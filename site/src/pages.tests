// Helpers for the page tests.
import json
import test_tabs { BrowserTab, css, open_tab, role }
import ./books { Books }

pub fn open_with(books: Books) -> BrowserTab {
  tab = open_tab("/")
  tab.store(:unsent, "books", json.encode(books))
  tab.reload()
  tab
}

pub fn headline(tab: BrowserTab) -> Text { tab.texts(css(".headline h2")).join("") }

// The smaller lines below it.
pub fn headline_details(tab: BrowserTab) -> List<Text> { tab.texts(css(".headline p")) }

pub const opening_headline = "Friday’s wages need the orchard job paid by Thursday."
pub const all_safe_headline = "Every bill is safe up to Sunday 2 May."

// How many days from today a point is, given its distance from the window's left edge.
pub fn days_across(tab: BrowserTab, x: F64) -> Int {
  scale = tab.bounding_box(css(".scale"))
  ((x - scale.x) / scale.width * 63.0).floor().to_int() else never
}

// The first and last day that each match covers, as it's really laid out.
pub fn days_covered(tab: BrowserTab, selector: Str) -> List<(Int, Int)> {
  tab.bounding_boxes(css(selector))
    .map(box => (days_across(tab, box.x + 1.0), days_across(tab, box.x + box.width - 1.0)))
}

// The day that the middle of each match is on.
pub fn days_marked(tab: BrowserTab, selector: Str) -> List<Int> {
  tab.bounding_boxes(css(selector)).map(box => days_across(tab, box.x + box.width / 2.0))
}

// The calls' headings, and each card's customer and sentences.
pub fn cards(tab: BrowserTab) -> List<Text> { tab.texts(css("#calls :is(h3, strong, p)"))[1..] }

pub const not_in_yet = "That’s been promised, but isn’t in yet."

pub fn invoice_captions(tab: BrowserTab) -> List<Text> { tab.texts(css(".invoice-band .caption")) }

pub const paving = "Day to pay paving order"

pub fn paving_day(tab: BrowserTab) -> Text? { tab.attribute(paving, "aria-valuetext") }

// The chosen bill's sentence.
pub fn says(tab: BrowserTab) -> Text { tab.texts(css(".bill-panel p")).join("") }

pub fn fill_entry(tab: BrowserTab, name: Str, amount: Str, due: Str) {
  tab.type("What it’s for", name)
  tab.type("Amount in £", amount)
  tab.type("Due date", due)
}

pub fn type_payment(tab: BrowserTab, amount: Str, day: Str) {
  tab.click("Record a payment")
  tab.type("Amount paid in £", amount)
  tab.type("Day it came", day)
}

// The caption of the example's orchard job.
pub const orchard = "Orchard job £4,200 Due 24 Feb, latest 10 Mar"

pub fn pay_part_of_the_orchard(tab: BrowserTab, amount: Str) {
  tab.click("Record what they said: orchard job")
  type_payment(tab, amount, "2027-03-01")
  tab.click("Save")
}

pub fn save_promise(tab: BrowserTab, day: Str) {
  tab.type("Promised by", day)
  tab.click("Save")
}

// Goes to one of the lists, and reads it.
pub fn rows_of(tab: BrowserTab, screen: Str) -> List<Text> {
  tab.click(role(:tab, screen))
  tab.texts(css("tbody tr")).map(row => row.replace(" Mark paid", ""))
}

// Saves the open form, and returns what it has to say against that.
pub fn refusal(tab: BrowserTab) -> Text {
  tab.click("Save")
  tab.texts(css("form [role=alert]")).join("")
}

pub const has_changed = "This has changed since you opened it. Cancel, and open it again."

pub fn money_in_hand(tab: BrowserTab) -> List<Text> { tab.texts(css(".cash b")) }

pub const share_field = "Share for tax in %"

pub fn save_share(tab: BrowserTab, share: Str) {
  tab.click(css(".cash"))
  tab.type(share_field, share)
  tab.click("Save")
}

// Downloads a copy of the books, and returns its text.
pub fn download_copy(tab: BrowserTab) -> Text {
  tab.click("Download a copy")
  file = tab.downloads().last() else panic("she has just downloaded it")
  file.text()
}

// Gives a file to “Open a copy”, which then asks her, or else refuses it.
pub fn choose_copy(tab: BrowserTab, text: Str) {
  tab.add_file("books.json", "application/json", text.bytes)
  tab.type("Open a copy", "books.json")
}

pub const not_a_copy = "That file isn’t a copy of your books."

pub fn open_copy(tab: BrowserTab, text: Str) {
  choose_copy(tab, text)
  tab.click("Replace")
}

// Downloads a copy, and opens it in another browser.
pub fn copied_to_phone(tab: BrowserTab) -> BrowserTab {
  text = download_copy(tab)
  phone = open_tab("/", browser: "phone")
  open_copy(phone, text)
  phone
}
