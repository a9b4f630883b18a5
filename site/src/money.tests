expect pounds(0) == "£0"
expect pounds(125_005) == "£1,250.05"
expect pounds(-50) == "−£0.50"

expect parse(" £1,250.5 ") == 125_050
expect parse("-£40") == -4000
expect parse("9,999,999.99") == max_pence

test "what isn't plainly a sum is refused" {
  typed = each("", "-", "£", "ten", "12,50", "1.234", "1e3", "--4", "1.-5", ",100", "10000000")
  expect parse(typed) is none
}

test "a sum reads back as it was written" (amount: Amount, is_negative: Bool) {
  pence: Pence = if is_negative { -amount } else { amount }
  expect parse(figures(pence)) == pence
  expect parse(pounds(pence)) == pence
}

test "a pound sign or a comma that stands for the point doesn't multiply the sum" {
  expect parse(each("12£50", "0,500")) is none
}
