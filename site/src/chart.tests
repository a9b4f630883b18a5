import test_tabs { css, open_tab }
import ./pages { days_covered, days_marked }

with test_tabs

test "each bill has a band" {
  expect open_tab("/").texts(css(".bill-band .caption")) == [
    "Paving order £3,450 Wed 3 Mar",
    "Wages £1,860 Fri 5 Mar",
    "Van lease £415 Mon 15 Mar",
    "Plant order £1,180 Tue 23 Mar",
    "PAYE £620 Mon 29 Mar",
    "VAT £3,350 Wed 7 Apr",
    "Van lease £415 Thu 15 Apr",
  ]
}

test "bills sit on their days, and none after the first clash is marked safe" {
  tab = open_tab("/")
  expect tab.texts(css(".tick"))[3..6] == ["22 Mar", "29 Mar", "5 Apr"]
  expect days_marked(tab, ".monday") == [0, 7, 14, 21, 28, 35, 42, 49, 56]
  expect days_marked(tab, ".track [data-status=risky]") == [2]
  expect days_marked(tab, ".track [data-status=clash]") == [4, 22]
  expect days_marked(tab, ".track [data-status=waiting]")
    == [11, 18, 25, 32, 39, 46, 53, 60, 14, 28, 37, 45]
  expect days_covered(tab, ".short-days") == [(4, 9), (22, 22)]

  // Only the chosen bill is judged by what it does to later ones.
  tab.click("Close")
  expect days_marked(tab, ".track [data-status=safe]") == [2]
}

test "each invoice stretches from its due date to its customer's slowest" {
  tab = open_tab("/")
  expect tab.texts(css(".invoice-band .caption")) == [
    "Pond repair £780 21 days overdue",
    "Orchard job £4,200 Due 24 Feb, latest 10 Mar",
    "School courtyard £5,600 Due 5 Mar, latest 23 Mar",
    "Rectory hedge £1,450 Due 8 Mar, latest 13 Mar",
    "Hotel terrace £6,900 Due 19 Mar, latest 8 Apr",
    "Roof garden £3,300 Due 22 Mar, latest 21 Apr",
  ]
  expect days_covered(tab, ".bar.slowest") == [(0, 9), (4, 22), (7, 12), (18, 38), (21, 51)]
  expect days_covered(tab, ".bar.usual") == [(0, 3), (4, 18), (7, 9), (18, 31)]
  expect days_covered(tab, ".uncounted") == [(0, 62)]
  expect days_marked(tab, ".deadline") == [4, 22]
  expect tab.texts(css(".deadline")) == ["Needed by 4 Mar", "Needed by 22 Mar"]
}

test "the money that's left is drawn to scale, either side of zero" {
  tab = open_tab("/")
  expect tab.texts(css(".spare-band .caption")) == ["Lowest −£1,410 On 5 Mar. Highest £6,500"]
  expect days_covered(tab, ".below") == [(4, 9), (22, 22)]

  zero = tab.bounding_box(css(".zero")).y
  (opening, dip) = (tab.bounding_boxes(css(".above"))[0], tab.bounding_boxes(css(".below"))[0])
  expect (opening.y + opening.height - zero).abs() < 1.5 and (dip.y - zero).abs() < 1.5
  expect (opening.height / dip.height - 3900.0 / 1410.0).abs() < 0.02
}
