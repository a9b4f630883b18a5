import test_tabs { open_tab, role }
import ./pages { fill_entry, headline, refusal }

with test_tabs

test "a new customer who has to be rung can be given a number and a history" {
  tab = open_tab("/")
  tab.click("Add an invoice")
  tab.type("Customer", "Zed")
  fill_entry(tab, "gate", "1500", "2027-02-20")
  tab.click("Save")

  tab.click("Add their number")
  tab.type("Name", "tom VARLEY")
  expect refusal(tab) == "You already have a customer called tom VARLEY."
  tab.type("Name", "Zed")
  tab.type("Days late", "a fortnight")
  expect refusal(tab) == "Give whole numbers of days, such as 0, 6, 14."
  tab.type("Days late", "20, 3, 7")
  tab.type("Phone", "+44 7700 900001")
  tab.click("Save")

  expect tab.is_visible("Gate £1,500 Due 20 Feb, latest 12 Mar")
  expect tab.attribute("Ring Zed on +44 7700 900001", "href") == "tel:+447700900001"
}

test "the history that a customer is added with stretches their first invoice" {
  tab = open_tab("/")
  tab.click(role(:tab, "Customers"))
  tab.click("Add a customer")
  tab.type("Name", "Zed")
  tab.type("Days late", "3, 40")
  tab.click("Save")

  tab.click(role(:tab, "Plan"))
  tab.click("Add an invoice")
  tab.type("Customer", "zed")
  fill_entry(tab, "gate", "1500", "2027-03-01")
  tab.click("Save")
  expect tab.is_visible("Gate £1,500 Due 1 Mar, latest 10 Apr")
}

test "a number is dialled as it's meant, or else shown for her to dial" {
  (phone, link): (Text, Text?) = each(
    ("(+44) 7700 900142", some("tel:+447700900142")),
    ("+44 (0)7700 900142", some("tel:+447700900142")),
    ("01632 960123 ext 204", none),
    ("07700 900142 / 01632 960123", none),
  )
  tab = open_tab("/")
  tab.click(role(:tab, "Customers"))
  tab.click("Edit Margaret Ashby")
  tab.type("Phone", phone)
  tab.click("Save")
  tab.click(role(:tab, "Plan"))

  button = "Ring Margaret Ashby on {phone}"
  expect tab.is_visible(phone)
  expect link == if tab.is_visible(button) { tab.attribute(button, "href") } else { none }
}

test "deleting a customer says how many invoices went too, and the plan does without them" {
  tab = open_tab("/")
  for button in ["Customers", "Edit Margaret Ashby", "Delete"] { tab.click(button) }
  expect tab.is_visible("Deleted Margaret Ashby, with 1 unpaid invoice.")
  tab.click("Invoices")
  expect tab.is_visible("£18,030 owed to you")
  tab.click("Plan")
  expect headline(tab)
    == "Friday’s wages would leave you £630 short, even if everyone paid on time."
  tab.click("Close")
  expect tab.is_visible("Choose a bill to see how it stands, or slide one along its band.")
}
