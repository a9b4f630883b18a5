// The sentences in which the page says what it has found.
import unicode
import ./bills { Bill }
import ./books { Refusal }
import ./calls { Call, asks_for_enough }
import ./customers { Customer, Expected, Invoice, assumed_days_late, payments_for_a_habit }
import ./days { Day, clear_date, near_name, short_date, spoken }
import ./forecast { Forecast }
import ./money { Pence, pounds }
import ./verdicts { Remedy, verdict }

pub fn capitalised(text: Str) -> Text {
  for first in text.chars { return unicode.upper("{first}") + text["{first}".size..] }
  ""
}

fn the(name: Str) -> Text {
  if name.lower_ascii().starts_with("the ") { "the {name[4..]}" } else { "the {name}" }
}

// Picks the verb that agrees with a bill's name, as in "wages need" but "grass needs".
fn agreeing(bill: Bill, singular: Str, plural: Str) -> Text {
  if bill.name.ends_with("s") and not bill.name.ends_with("ss") { plural } else { singular }
}

fn jobs(expected: [Expected], conjunction: Str) -> Text {
  var names = expected.map(one => the(one.invoice.job))
  last = names.pop() else return ""
  if names.is_empty() { last } else { "{names.join(", ")} {conjunction} {last}" }
}

// Such as "Friday's wages" or "the wages on Friday 19 March".
pub fn bill_phrase(bill: Bill, today: Day) -> Text {
  day = bill.day(today)
  near = near_name(day, today) else return "{the(bill.name)} on {spoken(day, today)}"
  "{near}’s {bill.name}"
}

// When money has to arrive if it's to pay this bill.
pub fn deadline(bill: Bill, today: Day) -> Text {
  match bill.day(today) - today {
    0 => "right away"
    1 => "today"
    else => "by {spoken(bill.day(today) - 1, today)}"
  }
}

pub fn verdict_sentence(plan: Forecast, bill: Bill) -> Text {
  subject = capitalised(bill_phrase(bill, plan.today))
  match verdict(plan, bill) {
    :safe => "{subject} {agreeing(bill, "is", "are")} safe, with every customer at their slowest."
    :waiting => {
      cause = plan.first_uncovered() else panic("a bill only waits on one that isn't covered")
      until = "{bill_phrase(cause, plan.today)} {agreeing(cause, "is", "are")} covered"
      "{subject} can’t be safe until {until}."
    }
    :clash(_, :invoices(pick)) => {
      need = agreeing(bill, "needs", "need")
      "{subject} {need} {jobs(pick.needed, "and")} paid {deadline(bill, plan.today)}."
    }
    :clash(_, :shares(_)) => {
      "{subject} {agreeing(bill, "needs", "need")} customers to pay in time for the tax before then."
    }
    :short(gap) => "{subject} would leave you {pounds(gap)} short, even if everyone paid on time."
  }
}

pub fn clash_detail(gap: Pence, remedy: Remedy, bill: Bill, today: Day) -> Text {
  could_be_short = "you could be {pounds(gap)} short"
  var detail: Text = match remedy {
    :invoices(_) => "Otherwise {could_be_short}."
    :shares(_) => "A share that comes after a tax bill can’t pay it, so {could_be_short}."
  }

  if remedy is :invoices(pick) and not pick.instead.is_empty() {
    detail += " {capitalised(jobs(pick.instead, "or"))} would do instead."
  }

  if remedy.is_promised(bill.day(today), today) {
    detail += " That’s been promised, but isn’t in yet."
  }

  detail
}

// A short bill's sentence gives the best case, and this gives the worst, if that's different.
pub fn short_detail(plan: Forecast, bill: Bill) -> Text? {
  :short(at_best) = verdict(plan, bill) else return none
  at_worst = plan.shortfall(bill)
  if at_worst == at_best { return none }

  late = pounds(at_worst - at_best)
  "That counts on {late} that may be late, so you could be {pounds(at_worst)} short."
}

pub fn short_advice(plan: Forecast, bill: Bill) -> Text {
  if asks_for_enough(plan, bill) { return "Ask for what’s due that day to come early." }
  "Ringing round won’t be enough. Move a bill, or find more money."
}

// Names the largest bill that's just past the chart, since no verdict allows for it.
pub fn not_counted_yet(plan: Forecast) -> Text? {
  bills = plan.bills_just_beyond()
  largest = try bills.first()
  others: Text = if bills.size > 1 { ", and {bills.size - 1} more" } else { "" }
  "Not counted yet: {bill_phrase(largest, plan.today)}, {pounds(largest.amount)}{others}."
}

// A bill's day, and how that stands to its due date.
pub fn timing(bill: Bill, today: Day) -> Text {
  day = bill.day(today)
  date = clear_date(day, today)
  if day == bill.due { return date }
  "{date}, {(day - bill.due).abs().with_noun("day", "days")} {if day > bill.due { "late" } else { "early" }}"
}

// Such as "£4,200", or "£2,700 left of £4,200".
pub fn amount_owed(invoice: Invoice) -> Text {
  if invoice.payments.is_empty() { return pounds(invoice.amount) }
  "{pounds(invoice.amount)} left of {pounds(invoice.whole())}"
}

// When an invoice should be paid, and then any promise.
pub fn arrival(expected: Expected, today: Day) -> Text {
  promised = expected.invoice.promised else return arrival_days(expected, today)
  "{arrival_days(expected, today)}. Promised by {short_date(promised, today)}"
}

fn arrival_days(expected: Expected, today: Day) -> Text {
  due = expected.invoice.due
  if expected.latest is some(latest) {
    return "Due {short_date(due, today)}, latest {short_date(latest, today)}"
  }

  if due >= today { return "Due {short_date(due, today)}" }
  "{(today - due).with_noun("day", "days")} overdue"
}

pub const disputed_note = "In dispute, so not counted"

// What to ask for, unless it's been promised in time, and then what has been said about it.
pub fn call_sentences(call: Call, today: Day) -> List<Text> {
  invoice = call.expected.invoice
  (amount, bill) = (pounds(invoice.amount), bill_phrase(call.bill, today))
  var sentences: List<Text> = [
    "Ask for {amount} {deadline(call.bill, today)}, {call.purpose.phrase} {bill}.",
  ]
  if invoice.promised is some(day)
      and invoice.promise_for(call.bill.day(today), today) is some(promise) {
    date = short_date(day, today)
    match promise {
      :in_time => sentences = ["{amount} promised by {date}, in time for {bill}."]
      :too_late => sentences.push("Promised by {date}, which is too late.")
      :broken => sentences.push("Promised by {date}, and it hasn’t come.")
    }
  }

  if invoice.is_disputed { sentences.push("In dispute.") }
  sentences
}

// Whether she's chasing a debt or only asking for a prompt payment.
pub fn standing(invoice: Invoice, today: Day) -> Text {
  job = capitalised(the(invoice.job))
  if invoice.due >= today { return "{job} is due {spoken(invoice.due, today)}." }
  "{job} is {(today - invoice.due).with_noun("day", "days")} overdue."
}

const assumption = "taken to be up to {assumed_days_late} days late"
pub const no_habit = "No payments yet, so {assumption}."

// How they've paid, and then any reason why their invoices may be stretched further.
pub fn habit(customer: Customer, today: Day) -> Text {
  [
    how_they_pay(customer, today),
    too_few_payments(customer, today),
    customer.written_off.map(late => write_off_sentence(late)),
  ]
    .filter_map(sentence => sentence)
    .join(" ")
}

fn how_they_pay(customer: Customer, today: Day) -> Text? {
  slowest = customer.slowest_so_far(today)
  if slowest > customer.slowest_on_record() {
    return "Now {lateness(slowest)}, and later than ever."
  }

  usual = try customer.usual()
  if slowest == 0 { return "Always on time." }
  "Usually {lateness(usual)}, and {lateness(slowest)} at worst."
}

fn too_few_payments(customer: Customer, today: Day) -> Text? {
  if customer.has_a_habit() { return none }

  reason: Text = if customer.history.is_empty() {
    "No payments yet"
  } else {
    "Fewer than {payments_for_a_habit} payments"
  }

  // "Up to 30 days" would be too hopeful of someone who's known to be slower.
  if customer.slowest(today) > assumed_days_late {
    return "{reason}, so the plan allows at least {assumed_days_late} days."
  }

  "{reason}, so {assumption}."
}

pub fn write_off_sentence(late: Int) -> Text {
  overdue = "{late.with_noun("day", "days")} overdue"
  "A debt was written off at {overdue}, so the plan allows at least that long."
}

fn lateness(late: Int) -> Text {
  if late == 0 { "on time" } else { "{late.with_noun("day", "days")} late" }
}

pub fn refusal_sentence(refusal: Refusal, today: Day) -> Text {
  match refusal {
    :name_taken(name) => "You already have a customer called {name}."
    :overtaken(due) => {
      date = clear_date(due, today)
      "That would also change the one due {date}. Untick the box, or start from a bill before then."
    }
    :not_above_paid(paid) => "The amount has to be more than the {pounds(paid)} that’s been paid."
    :more_than_left(left) => "That payment is more than the {pounds(left)} that’s left."
    :future_payment => "A payment can’t be dated after today."
    :past_promise => "A new promise can’t be for a day that has passed."
  }
}
