// Sums of money, which are counted in pence.

pub type Pence = Int

// The most that can be typed, which is a penny under ten million pounds.
pub const max_pence = 999_999_999

// What a bill or an invoice is for.
pub type Amount = Pence where 1 <= it <= max_pence

// Writes a sum as a field shows it, such as 1,250 or -40.50.
pub fn figures(pence: Pence) -> Text {
  sign = if pence < 0 { "-" } else { "" }
  (whole, rest) = (pence.abs() / 100, pence.abs() % 100)
  decimals: Text = if rest == 0 { "" } else { ".{rest.zero_pad(2)}" }
  "{sign}{whole.with_commas()}{decimals}"
}

pub fn pounds(pence: Pence) -> Text {
  if pence < 0 { "−£{figures(-pence)}" } else { "£{figures(pence)}" }
}

// Reads a sum as a person types it, with or without a pound sign and commas.
pub fn parse(typed: Str) -> Pence? {
  // "12£50" isn't 1,250.
  if typed.split_text("£").list().count(has_digit) > 1 { return none }

  text = typed.replace("£", "").replace("−", "-")
  is_negative = text.trim().starts_with("-")
  (whole, fraction) = (text.trim().strip_prefix("-") else text.trim()).cut('.')
  decimals = (fraction else "").pad_end(2, fill: '0')
  if decimals.size > 2 or not is_grouped_in_threes(whole) { return none }

  pence = try "{whole.replace(",", "")}{decimals}".parse_digits(10)
  if pence > max_pence { return none }
  if is_negative { -pence } else { pence }
}

fn has_digit(text: Str) -> Bool { text.bytes.any(byte => byte.is_digit()) }

// "12,50" may mean twelve and a half pounds, so it mustn't be read as 1,250.
fn is_grouped_in_threes(digits: Str) -> Bool {
  groups = digits.split(',').list()
  if groups.size > 1 and (groups[0].size > 3 or digits.starts_with("0")) { return false }
  not groups[0].is_empty() and groups[1..].all(group => group.size == 3)
}
