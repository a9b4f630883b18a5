import test_tabs { BrowserTab, css, open_tab, role, wait }
import ./books { Books }
import ./pages { fill_entry, headline, open_with, refusal }
import ./sample_books { entry }

with test_tabs

test "a new bill is picked, and counts at once" {
  tab = open_tab("/")
  tab.click("Add a bill")
  fill_entry(tab, " topsoil ", "£450.01", "2027-03-04")
  tab.click("Save")
  expect tab.texts(css(".bill-panel h3")) == ["Topsoil, £450.01"]
  expect headline(tab) == "Thursday’s topsoil needs the orchard job paid by Wednesday."
  expect tab.is_visible("Otherwise you could be £0.01 short.")
}

test "each mistake is explained, and a form that's given up leaves no trace" {
  tab = open_tab("/")
  tab.click("Add a bill")
  expect refusal(tab) == "Say what it’s for."
  fill_entry(tab, "fuel", "0", "2027-03-04")
  expect refusal(tab) == "Give an amount above zero, such as 1,250 or 99.50."

  // The field itself stops a year that's half typed.
  fill_entry(tab, "fuel", "60", "0027-03-04")
  tab.click("Save")
  expect tab.count(css("input:invalid")) == 1
  tab.type("Due date", "1927-03-04")
  expect refusal(tab) == "Give a due date, in a year from 2000 to 2099."
  tab.type("Due date", "2027-02-28")
  tab.type("Repeats", "weekly")
  expect refusal(tab) == "For a bill that repeats, give the next date that it’s due."

  tab.press("escape")
  tab.click("Add a bill")
  expect tab.value("What it’s for") == "" and tab.count(css("form [role=alert]")) == 0
  expect tab.stored(:unsent, "books") is none
}

test "wages can be raised from a given week on, but their date can't be edited" {
  tab = open_tab("/")
  tab.click("Wages, Fri 23 Apr: Not safe yet")
  tab.click("Edit this bill")
  expect tab.is_disabled("Due date")
  tab.type("Amount in £", "1900")
  tab.click(css("[type=checkbox]"))
  tab.click("Save")

  tab.click("Wages, Fri 30 Apr: Not safe yet")
  expect tab.is_visible("Wages, £1,900")
  tab.click("Wages, Fri 16 Apr: Not safe yet")
  expect tab.is_visible("Wages, £1,860")
}

test "a regular bill can be deleted once, or for good" {
  is_for_good = each(false, true)
  tab = open_tab("/")
  tab.click("Van lease £415 Mon 15 Mar")
  tab.click("Edit this bill")
  if is_for_good { tab.click(css("[type=checkbox]")) }
  tab.click("Delete")
  expect tab.count("Day to pay van lease") == if is_for_good { 0 } else { 1 }
}

test "a moved bill keeps its move and its due date when its amount is edited" {
  tab = open_tab("/")
  tab.click("Move to first safe day Wed 24 Mar")
  tab.click("Edit this bill")
  tab.type("Amount in £", "3500")
  tab.click("Save")
  expect tab.is_visible("Paving order £3,500 Wed 24 Mar, 21 days late")
}

test "a form that's open overnight still edits its own bill, when a new payday is entered" {
  var books = Books()
  books.add_bill(:wages, entry("wages", 1000_00, 7), repeats: :weekly)
  books.add_bill(:supplier, entry("van", 50_00, 3), repeats: :monthly)
  tab = open_with(books)
  tab.click(role(:tab, "Bills"))
  tab.click("Edit van, 4 Apr")
  wait(24h)
  tab.type("Amount in £", "60")
  tab.click("Save")

  // Nine weeks' wages, and the van at £50 and £60.
  expect tab.texts(css(".ledger h2")) == ["£9,110 to pay"]
}

// The van's bills as they're listed on 20 April, when May's and June's have been entered.
fn vans_in_april(tab: BrowserTab) -> List<Text> {
  tab.close()
  wait(24h * 50)
  open_tab("/").texts(css(".caption")).filter(caption => caption.starts_with("Van"))
}

test "the later ones don't include earlier bills that aren't listed yet" {
  tab = open_tab("/")
  tab.click(role(:tab, "Bills"))
  tab.click("Edit van lease, 15 Mar")
  tab.type("Due date", "2027-06-20")
  tab.click("Save")

  tab.click("Edit van lease, 20 Jun")
  tab.type("Amount in £", "5")
  tab.click(css("[type=checkbox]"))
  tab.click(each("Delete", "Save"))
  expect vans_in_april(tab).filter(caption => not caption.ends_with("20 Jun")) == [
    "Van lease £415 Tue 20 Apr, 5 days late",
    "Van lease £415 Sat 15 May",
    "Van lease £415 Tue 15 Jun",
  ]
}

test "a new date that's refused for the later ones isn't saved, and the day before will do" {
  tab = open_tab("/")
  tab.click(role(:tab, "Bills"))
  tab.click("Edit van lease, 15 Mar")
  fill_entry(tab, "van lease", "5", "2027-05-15")
  tab.click(css("[type=checkbox]"))
  expect refusal(tab).starts_with("That would also change the one due Sat 15 May.")
  expect tab.texts(css(".ledger h2")) == ["£26,170 to pay"] and tab.is_disabled("Undo")

  tab.type("Due date", "2027-05-14")
  tab.click("Save")
  expect vans_in_april(tab)[1..]
    == ["Van lease £5 Fri 14 May", "Van lease £5 Sat 15 May", "Van lease £5 Tue 15 Jun"]
}

test "a bill that's moved earlier says so, in its panel and in its form" {
  tab = open_tab("/")
  for button in ["VAT £3,350 Wed 7 Apr", "A day earlier"] { tab.click(button) }
  expect tab.texts(css(".bill-panel header small")) == ["Tue 6 Apr, 1 day early"]
  tab.click("Edit this bill")
  expect tab.is_visible("You’ve moved this to Tue 6 Apr. A new due date undoes that.")
}
