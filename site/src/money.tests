expect pounds(0) == "£0"
expect pounds(125_005) == "£1,250.05"
expect pounds(-50) == "−£0.50"

expect parse(" £1,250.5 ") == 125_050
expect parse("-£40") == -4000 and parse("£-40") == -4000
expect parse("9,999,999.99") == max_pence

test "what isn't plainly a sum is refused" {
  typed = each("", "-", "£", "ten", "12,50", "1.234", "1e3", "--4", "1.-5", ",100", "10000000")
  expect parse(typed) is none
}

test "a sum reads back as it was written" (amount: Amount, is_negative: Bool) {
  pence: Pence = if is_negative { -amount } else { amount }
  expect parse(figures(pence)) == pence
  expect parse(pounds(pence)) == pence
}

test "a pound sign or a comma that stands for the point doesn't multiply the sum" {
  expect parse(each("12£50", "0,500")) is none
}

// Every way in which a sum that isn't negative may be written with its pence.
fn spellings(pence: Pence) -> List<Text> {
  (whole, rest) = (pence / 100, (pence % 100).zero_pad(2))
  ["{whole}.{rest}", "{whole.with_commas()}.{rest}"].flat_map(sum => [sum, "£{sum}", "{sum}£"])
}

test "with a stray mark in it, a sum is read only if it's still well written" (amount: Amount) {
  for written in spellings(amount).filter(one => not one.contains("£")) {
    for at in 0..=written.size {
      for mark in ["£", ",", "."] {
        typed = "{written[..at]}{mark}{written[at..]}"
        expect parse(typed) == if spellings(amount).has(typed) { some(amount) } else { none }
      }
    }
  }
}
