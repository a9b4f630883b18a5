// What has to hold on every screen.
import test_tabs { css, open_tab, role }
import ./books { Entry }
import ./example { example_books }
import ./fixtures { today }
import ./pages { open_with }

with test_tabs

test "every screen fits a small phone, and a tablet" {
  tab = open_tab("/")
  tab.resize(each(320, 760, 820), 800)
  for screen in Screen.all {
    tab.click(role(:tab, screen.label))
    expect not tab.overflows_horizontally(css("html"))
  }
}

test "the page survives being used at random" {
  set_time_limit(2m)
  open_tab("/").run_random_steps(120)
}

test "a busy firm with long names and huge sums still fits, and can be planned" {
  set_time_limit(2m)
  var books = example_books(today)
  for n in 0..120 {
    name = "Llanfairpwllgwyngyllgogerychwyrndrobwllllantysiliogo {n}"
    entry = Entry { name, amount: 9_999_999_99, due: today + n % 63 }
    books.add_bill(:supplier, entry)
    if n % 2 == 0 { books.add_invoice(name, entry) }
  }

  tab = open_with(books)
  tab.click("A day later")
  expect tab.count(css(".bill-band")) == 127 and tab.count(css(".invoice-band")) == 66
  tab.resize(360, 800)
  expect not tab.overflows_horizontally(css("html"))
}

test "every tooltip is on a button, or says what's also written out" {
  tab = open_tab("/")
  for screen in Screen.all {
    tab.click(role(:tab, screen.label))
    for closed in tab.texts(css("summary")) { tab.press_in(closed, "enter") }
    written_out = tab.texts(css("li")).sum(text => tab.count(css("[data-tip=\"{text}\"]")))
    expect tab.count(css("[data-tip]:not(button)")) == written_out
  }
}
