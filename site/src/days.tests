const monday = 20_878

expect "{date_of(monday)}" == "2027-03-01"
expect "{date_of(10_957)} to {date_of(47_481)}" == "2000-01-01 to 2099-12-31"
expect weekday_date(last_planned(monday)) == "Sun 2 May"
expect clear_date(monday + 4, monday) == "Fri 5 Mar"
expect clear_date(monday + 366, monday) == "Wed 1 Mar 2028"

test "a weekday's name alone never means a day that's a week or more away" {
  expect [0, 1, 2, 6, 7, 13, 14].map(ahead => spoken(monday + ahead, monday))
    == ["today", "tomorrow", "Wednesday", "Sunday", "next Monday", "next Sunday", "Monday 15 March"]
}

test "on a Friday, the Monday after next is given its date" {
  expect spoken(monday + 11, monday + 4) == "next Friday"
  expect spoken(monday + 14, monday + 4) == "Monday 15 March"
}
