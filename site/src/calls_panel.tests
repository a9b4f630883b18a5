import test_tabs { BrowserTab, css, open_tab, wait }
import ./books { Books }
import ./pages {
  cards, days_marked, headline, headline_details, invoice_captions, not_in_yet, open_with,
  opening_headline, save_promise,
}
import ./sample_books { entry }

with test_tabs

test "the calls are listed most urgent first, and go once they aren't needed" {
  tab = open_tab("/")
  expect tab.texts(css(".call > *")) == [
    "Margaret Ashby",
    "Ask for £4,200 by Thursday, to cover Friday’s wages.",
    "The orchard job is 5 days overdue.",
    "07700 900142",
    "Record what they said",
    "Brookfield School",
    "Ask for £5,600 by Monday 22 March, to cover the plant order on Tuesday 23 March.",
    "The school courtyard is due Friday.",
    "07700 900588",
    "Record what they said",
  ]
  expect tab.attribute("Ring Margaret Ashby on 07700 900142", "href") == "tel:07700900142"

  tab.click("Move to first safe day Wed 24 Mar")
  expect tab.count(css(".call")) == 0
    and tab.is_visible("Nobody. No bill is waiting on late money.")
}

fn fridays_wages() -> Books {
  var books = Books()
  books.add_bill(:wages, entry("wages", 1860_00, 4))
  books
}

fn ashbys_books(hedge_due_in: Int) -> Books {
  var books = fridays_wages()
  books.add_customer("Ashby", "", [6, 14, 9])
  books.add_invoice("Ashby", entry("gate", 340_00, -7))
  books.add_invoice("Ashby", entry("orchard job", 1500_00, -5))
  books.add_invoice("Ashby", entry("hedge", 4200_00, hedge_due_in))
  books
}

// A wide screen has the calls alongside the headline, and so has no link to them.
fn open_on_phone(books: Books) -> BrowserTab {
  tab = open_with(books)
  tab.resize(390, 800)
  tab
}

fn requests(tab: BrowserTab) -> List<Text> { tab.texts(css("#calls p")) }

const just_short = "Friday’s wages would leave you £20 short, even if everyone paid on time."
const at_worst = "That counts on £1,840 that may be late, so you could be £1,860 short."
const not_enough = "Ringing round won’t be enough. Move a bill, or find more money."

test "a short bill gets its calls, though they won't be enough" {
  tab = open_on_phone(ashbys_books(5))
  expect headline(tab) == just_short
  expect headline_details(tab) == [at_worst, "{not_enough} See whom to ring"]
  expect requests(tab) == [
    "Ask for £1,500 by Thursday, towards Friday’s wages.",
    "Ask for £340 by Thursday, towards Friday’s wages.",
  ]
}

test "an invoice that's due on a short bill's own day is asked for early" {
  tab = open_on_phone(ashbys_books(4))
  expect headline(tab) == just_short and tab.is_visible("Wages, Fri 5 Mar: Short")
  expect headline_details(tab)
    == [at_worst, "Ask for what’s due that day to come early. See whom to ring"]
  expect requests(tab) == [
    "Ask for £4,200 by Thursday, towards Friday’s wages.",
    "Ask for £1,500 by Thursday, towards Friday’s wages.",
    "Ask for £340 by Thursday, towards Friday’s wages.",
  ]
  expect tab.texts(css(".deadline")) == List.filled(3, "Needed by 4 Mar")
}

test "an invoice that an earlier clash needs isn't listed again for a short bill" {
  var books = ashbys_books(5)
  books.add_bill(:supplier, entry("skip", 500_00, 3))
  tab = open_on_phone(books)
  expect requests(tab) == [
    "Ask for £1,500 by Wednesday, to cover Thursday’s skip.",
    "Ask for £340 by Thursday, towards Friday’s wages.",
  ]
  expect tab.texts(css(".deadline")) == ["Needed by 4 Mar", "Needed by 3 Mar"]
  expect days_marked(tab, ".deadline") == [4, 3]
}

test "with nobody to ask, it says so, and the headline offers no calls" {
  var books = fridays_wages()
  books.add_invoice("Ashby", entry("hedge", 4200_00, 5))
  tab = open_on_phone(books)
  expect headline_details(tab) == [not_enough]
  expect requests(tab) == ["No call would be enough, since too little falls due in time."]

  // A later bill's call isn't the headline's to offer.
  books.add_bill(:supplier, entry("skip", 500_00, 6))
  later = open_on_phone(books)
  expect headline_details(later) == [not_enough]
  expect requests(later) == ["Ask for £4,200 by Saturday, to cover Sunday’s skip."]
}

test "a short bill whose day has passed asks for what's due today, right away" {
  var books = Books()
  books.add_bill(:wages, entry("wages", 1860_00, -3))
  books.add_invoice("Ashby", entry("hedge", 4200_00, 0))
  expect requests(open_on_phone(books)) == ["Ask for £4,200 right away, towards today’s wages."]
}

test "money for today's bill is needed now, and for tomorrow's it's needed today" {
  (ahead, request, deadline) = each(
    (0, "Ask for £600 right away, to cover today’s grass.", "Needed now"),
    (1, "Ask for £600 today, to cover tomorrow’s grass.", "Needed by 1 Mar"),
  )
  var books = Books()
  books.add_bill(:supplier, entry("grass", 500_00, ahead))
  books.add_customer("Okafor", "", [0, 2, 5])
  books.add_invoice("Okafor", entry("The Old Rectory", 600_00, -2))
  tab = open_with(books)
  expect requests(tab) == [request] and tab.texts(css(".deadline")) == [deadline]
}

fn says_promised(tab: BrowserTab) -> Bool { tab.has_text(css(".headline"), not_in_yet) }

const school = "Ask for £5,600 by Monday 22 March, to cover the plant order on Tuesday 23 March."

fn promise_the_orchard() -> BrowserTab {
  tab = open_tab("/")
  tab.click("Record what they said: orchard job")
  save_promise(tab, "2027-03-04")
  tab
}

test "a card that's promised in time goes last, and the plan doesn't count on it" {
  tab = promise_the_orchard()
  expect invoice_captions(tab)[1]
    == "Orchard job £4,200 Due 24 Feb, latest 10 Mar. Promised by 4 Mar"
  expect tab.is_visible("Wages, Fri 5 Mar: Clash")
    and tab.is_visible("Move to first safe day Wed 24 Mar")
  expect headline(tab) == opening_headline
  expect tab.texts(css(".headline p span")) == ["Otherwise you could be £1,410 short. {not_in_yet}"]
  expect cards(tab) == [
    "Brookfield School",
    school,
    "Promised",
    "Margaret Ashby",
    "£4,200 promised by 4 Mar, in time for Friday’s wages.",
  ]
  expect tab.is_focused("Record what they said: orchard job")
}

test "a promise holds on its own day, and the day after she's to ring again" {
  set_time_limit(2m)
  tab = promise_the_orchard()
  wait(72h)
  expect cards(tab).last() == "£4,200 promised by 4 Mar, in time for tomorrow’s wages."
  wait(24h)
  expect not says_promised(tab)
  expect cards(tab) == [
    "Margaret Ashby",
    "Ask for £4,200 right away, to cover today’s wages.",
    "Promised by 4 Mar, and it hasn’t come.",
    "Brookfield School",
    school,
  ]
}

fn open_with_a_bad_debt() -> BrowserTab {
  var books = fridays_wages()
  books.add_customer("Varley", "", [5, 3, 4])
  books.add_invoice("Varley", entry("wall", 2000_00, -90))
  books.add_customer("Ashby", "", [2, 8, 3])
  books.add_invoice("Ashby", entry("lawn", 1000_00, -1))
  books.add_invoice("Ashby", entry("path", 900_00, 1))
  open_with(books)
}

const wall = "Wall £2,000 90 days overdue"
const wall_is_promised = "£2,000 promised by 3 Mar, in time for Friday’s wages."

fn ask(amount: Str) -> Text { "Ask for {amount} by Thursday, to cover Friday’s wages." }

test "a good payer is rung ahead of a bad debt, unless their promise is too late" {
  tab = open_with_a_bad_debt()
  expect cards(tab) == ["Ashby", ask("£1,000"), "Ashby", ask("£900")]
  expect not tab.has_text(css(".headline"), "wall")
  tab.click("Record what they said: path")
  save_promise(tab, "2027-03-05")
  expect cards(tab) == ["Varley", ask("£2,000")] and tab.has_text(css(".headline"), "wall")
}

test "a good payer would do instead, but a bad debt isn't offered" {
  tab = open_with_a_bad_debt()
  tab.click(css(".cash"))
  tab.type("Money to spend", "960")
  tab.click("Save")
  expect headline(tab) == "Friday’s wages need the lawn paid by Thursday."
  expect tab.is_visible("Otherwise you could be £900 short. The path would do instead.")
}

test "a bad debt that's promised in time is all that's asked for, and still isn't counted" {
  tab = open_with_a_bad_debt()
  tab.click(wall)
  is_disputed = each(false, true)
  if is_disputed { tab.click("In dispute") }
  save_promise(tab, "2027-03-03")
  var card: List<Text> = ["Promised", "Varley", wall_is_promised]
  if is_disputed { card.push("In dispute.") }
  expect cards(tab) == card
  expect tab.count(css(".bar.uncounted")) == 1 and tab.is_visible("Wages, Fri 5 Mar: Clash")
}

test "a disputed invoice that's promised in time counts as promised, and its card says both" {
  var books = fridays_wages()
  books.add_customer("Varley", "", [5, 3, 4])
  books.add_invoice("Varley", entry("wall", 2000_00, -90))
  tab = open_with(books)
  tab.click(wall)
  tab.click("In dispute")
  save_promise(tab, "2027-03-03")
  expect tab.is_visible("Wages, Fri 5 Mar: Clash")
  expect cards(tab) == ["Promised", "Varley", wall_is_promised, "In dispute."]
}

test "the headline doesn't say that it's been promised when only some has" {
  tab = open_with_a_bad_debt()
  tab.click("Record what they said: lawn")
  save_promise(tab, "2027-03-03")
  expect not says_promised(tab)
  tab.click("Record what they said: path")
  save_promise(tab, "2027-03-02")
  expect says_promised(tab)
  expect requests(tab) == [
    "£1,000 promised by 3 Mar, in time for Friday’s wages.",
    "£900 promised by 2 Mar, in time for Friday’s wages.",
  ]
}

test "a short bill asks as before, and its cards say what's been said" {
  tab = open_with(ashbys_books(4))
  tab.click("Record what they said: hedge")
  save_promise(tab, "2027-03-04")
  tab.click("Record what they said: orchard job")
  tab.click("In dispute")
  save_promise(tab, "2027-03-05")
  expect headline(tab) == just_short and not says_promised(tab)
  expect requests(tab) == [
    "Ask for £1,500 by Thursday, towards Friday’s wages.",
    "Promised by 5 Mar, which is too late.",
    "In dispute.",
    "Ask for £340 by Thursday, towards Friday’s wages.",
    "£4,200 promised by 4 Mar, in time for Friday’s wages.",
  ]
}
