// Whom to ring, and why. `request` says what each bill wants, and `calls` makes one list of that.
import ./bills { Bill }
import ./customers { Expected }
import ./days { Day }
import ./forecast { Forecast }
import ./picking { need_of }
import ./reference_sums { beyond_pot, for_tax }
import ./verdicts { Payers, promised_towards, verdict }

pub table Purpose | phrase: Str {
  to_cover        | "to cover"
  towards         | "towards"
  for_the_pot     | "so that its share can go towards"
}

// An invoice to chase, and the first bill that asks for it.
pub data Call { expected: Expected, bill: Bill, purpose: Purpose }

pub fn Call.is_promised(self, today: Day) -> Bool {
  @expected.is_promised_for(@bill.day(today), today)
}

// A bill wants `invoices` paid before its own day. It may also want the tax before it to ask for
// `shares`, since a share that comes after a tax bill leaves the spending money to pay that.
pub data Request {
  bill: Bill,
  invoices: List<Expected> = [],
  purpose: Purpose = :towards,
  shares: Payers? = none,
}

pub fn Request.is_empty(self) -> Bool { @invoices.is_empty() and @shares is none }

pub fn request(plan: Forecast, bill: Bill) -> Request {
  claim result.bill == bill and is_as_its_verdict_says(result, plan)

  match verdict(plan, bill) {
    :safe | :waiting => Request { bill }
    :clash(_, :invoices(pick)) => Request { bill, invoices: pick.needed, purpose: :to_cover }
    :clash(_, :shares(:promised)) => Request {
      bill,
      invoices: promised_towards(plan, bill),
      shares: :promised,
    }
    :clash(_, :shares(:everyone)) | :short(_) => Request {
      bill,
      invoices: asked_towards(plan, bill),
      shares: if would_prompt_shares_help(plan, bill) { :everyone } else { none },
    }
  }
}

// What a short bill asks for. That takes in what's due on its own day, which could come early.
fn asked_towards(plan: Forecast, bill: Bill) -> List<Expected> {
  spec day_paid = bill.day(plan.today)
  claim is_permutation(
    result,
    plan.expected.filter(one => one.invoice.due <= day_paid <= (one.latest else day_paid)),
  )

  // The largest comes first, and the longest due on a tie.
  claim every i, one in result {
    every j in 0..i {
      (earlier, later) = (result[j].invoice, one.invoice)
      earlier.amount > later.amount or (earlier.amount == later.amount and earlier.due <= later.due)
    }
  }

  day = bill.day(plan.today)
  plan.expected
    .filter(one => one.invoice.due <= day and not one.is_sure_before(day))
    .sorted_by(one => (-one.invoice.amount, one.invoice.due))
}

// Whether less tax would have come out of the spending money by its day, if everyone paid on time.
fn would_prompt_shares_help(plan: Forecast, bill: Bill) -> Bool {
  day = bill.day(plan.today)
  plan.cash.tax_share > 0 and plan.on_time().tax_beyond_pot(day) < plan.tax_beyond_pot(day)
}

// Whether a short bill would be covered if all that it asks for came in time.
pub fn asks_for_enough(plan: Forecast, bill: Bill) -> Bool {
  on_time = plan.on_time()
  need_of(on_time, bill).is_met_by(asked_towards(on_time, bill))
}

// The calls that would settle every clash in the planned weeks, and go towards every short bill,
// most urgent first.
pub fn calls(plan: Forecast) -> List<Call> {
  // Whatever a bill asks for is listed in time for it, and just once.
  claim every bill in plan.planned_bills() { is_served(result, plan, bill) }
  claim result.all_distinct(call => call.expected.invoice.id)

  // Nothing else is, and no call is said to cover a bill that's short.
  claim every call in result {
    plan.planned_bills().has(call.bill) and is_called_for(call, plan)
  }

  var found = List<Call>(), listed = Set<Int>()
  bills = plan.planned_bills()
  requests = bills.map(bill => request(plan, bill))
  for at, bill in bills {
    invariant every call in found { bills[..at].has(call.bill) and is_called_for(call, plan) }
    invariant every earlier in bills[..at] { is_served(found, plan, earlier) }

    asked = calls_for(plan, requests[at], requests)
    for done, wanted in asked {
      invariant every call in found { call.bill.day(plan.today) <= bill.day(plan.today) }
      invariant every id in listed {
        any call in found { call.expected.invoice.id == id }
      }

      invariant every one in asked[..done] {
        is_chased(found, one.expected.invoice.id, bill.day(plan.today), plan.today)
      }

      if listed.has(wanted.expected.invoice.id) { continue }
      listed.add(wanted.expected.invoice.id)
      found.push(wanted)
    }
  }

  found
}

// All that one bill asks for: what it wants for itself, and then any shares for later bills.
fn calls_for(plan: Forecast, own: Request, requests: [Request]) -> List<Call> {
  proved require is_as_its_verdict_says(own, plan) and are_all_the_requests(requests, plan)
  claim is_served(result, plan, own.bill)
  claim every call in result { call.bill == own.bill and is_called_for(call, plan) }

  shares = shares_for_later_bills(plan, own.bill, requests)
  own.invoices.map(expected => Call { expected, bill: own.bill, purpose: own.purpose })
    + shares.map(expected => Call { expected, bill: own.bill, purpose: :for_the_pot })
}

// Tax that the pot may not pay asks for the shares that any later bill wants it to have.
fn shares_for_later_bills(plan: Forecast, bill: Bill, requests: [Request]) -> List<Expected> {
  proved require are_all_the_requests(requests, plan)
  claim every one in result { plan.expected.has(one) and asks_for_share(plan, bill, one) }
  claim every one in plan.expected {
    if asks_for_share(plan, bill, one) { result.has(one) }
  }

  if bill.kind != :tax { return [] }

  day = bill.day(plan.today)
  wanted = Payers.all.filter(payers => {
    requests.any(later => later.shares == payers and later.bill.day(plan.today) > day)
  })

  if wanted.is_empty() or plan.is_paid_from_pot(bill) { return [] }
  plan.in_doubt(day).filter(one => {
    plan.to_pot(one) > 0 and wanted.any(payers => payers.include(one, day, plan.today))
  })
}

// Those who have promised in time needn't be rung again yet, so they go last.
pub fn promised_last(listed: [Call], today: Day) -> List<Call> {
  claim is_permutation(result, listed)
  claim every i in 1..result.size {
    if result[i - 1].is_promised(today) { result[i].is_promised(today) }
  }

  listed.sorted_by(call => call.is_promised(today))
}

// What the claims above mean. These say again who's asked, so that a slip above can't go unseen.

// The invoices that a bill asks for on its own behalf.
pub spec fn asked_by(plan: Forecast, bill: Bill) -> List<Expected> {
  match verdict(plan, bill) {
    :clash(_, :invoices(pick)) => pick.needed
    :clash(_, :shares(:promised)) => promised_towards(plan, bill)
    :clash(_, :shares(:everyone)) | :short(_) => asked_towards(plan, bill)
    :safe | :waiting => []
  }
}

// Whose shares a bill needs the tax before it to have.
pub spec fn shares_needed_by(plan: Forecast, bill: Bill) -> Payers? {
  day = bill.day(plan.today)
  match verdict(plan, bill) {
    :clash(_, :shares(:promised)) => :promised
    :clash(_, :shares(:everyone)) | :short(_)
      if plan.cash.tax_share > 0 and beyond_pot(plan.on_time(), day) < beyond_pot(plan, day) =>
        :everyone
    else => none
  }
}

// Whether a tax bill asks for this on a later bill's behalf.
pub spec fn asks_for_share(plan: Forecast, bill: Bill, one: Expected) -> Bool {
  day = bill.day(plan.today)
  bill.kind == :tax
    and beyond_pot(plan, day) > 0
    and one.is_in_doubt_for(day)
    and for_tax(plan, one) > 0
    and any later in plan.planned_bills() {
      later.day(plan.today) > day
        and shares_needed_by(plan, later) is some(payers)
        and (payers == :everyone or one.is_promised_for(day, plan.today))
    }
}

spec fn is_as_its_verdict_says(made: Request, plan: Forecast) -> Bool {
  made.invoices == asked_by(plan, made.bill)
    and made.shares == shares_needed_by(plan, made.bill)
    and made.purpose
      == if verdict(plan, made.bill) is :clash(_, :invoices(_)) { :to_cover } else { :towards }
}

spec fn are_all_the_requests(requests: [Request], plan: Forecast) -> Bool {
  bills = plan.planned_bills()
  requests.size == bills.size and every i, bill in bills {
    requests[i].bill == bill and requests[i].shares == shares_needed_by(plan, bill)
  }
}

// Whether its bill does ask for it, and for that purpose.
pub spec fn is_called_for(call: Call, plan: Forecast) -> Bool {
  opaque

  if call.purpose == :for_the_pot {
    return plan.expected.has(call.expected) and asks_for_share(plan, call.bill, call.expected)
  }

  asked_by(plan, call.bill).has(call.expected)
    and (call.purpose == :to_cover) == (verdict(plan, call.bill) is :clash(_, :invoices(_)))
}

// Whether all that a bill asks for is listed in time for it.
spec fn is_served(listed: [Call], plan: Forecast, bill: Bill) -> Bool {
  day = bill.day(plan.today)
  (every one in asked_by(plan, bill) { is_chased(listed, one.invoice.id, day, plan.today) })
    and every one in plan.expected {
      if asks_for_share(plan, bill, one) { is_chased(listed, one.invoice.id, day, plan.today) }
    }
}

// Whether one of the calls asks for this invoice in time for a bill on this day.
spec fn is_chased(listed: [Call], id: Int, day: Int, today: Day) -> Bool {
  any call in listed {
    call.expected.invoice.id == id and call.bill.day(today) <= day
  }
}
