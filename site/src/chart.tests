import test_tabs { css, open_tab }
import ./pages { days_covered, days_marked }

with test_tabs

test "each bill has a band" {
  expect open_tab("/").texts(css(".bill-band .caption")) == [
    "Paving order £3,450 Wed 3 Mar",
    "Wages £1,860 Fri 5 Mar",
    "Van lease £415 Mon 15 Mar",
    "Plant order £1,180 Tue 23 Mar",
    "PAYE £620 Mon 29 Mar",
    "VAT £3,350 Wed 7 Apr",
    "Van lease £415 Thu 15 Apr",
  ]
}

test "bills sit on their days, and none after the first clash is marked safe" {
  tab = open_tab("/")
  expect tab.texts(css(".tick"))[3..6] == ["22 Mar", "29 Mar", "5 Apr"]
  expect days_marked(tab, ".monday") == [0, 7, 14, 21, 28, 35, 42, 49, 56]
  expect days_marked(tab, ".track [data-status=safe]") == [2]
  expect days_marked(tab, ".track [data-status=clash]") == [4, 22]
  expect days_marked(tab, ".track [data-status=waiting]")
    == [11, 18, 25, 32, 39, 46, 53, 60, 14, 28, 37, 45]
  expect days_covered(tab, ".short-days") == [(4, 9), (22, 22)]
}
