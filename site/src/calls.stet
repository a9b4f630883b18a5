// Whom to ring, and why.
import ./bills { Bill }
import ./customers { Expected }
import ./days { Day }
import ./forecast { Forecast }
import ./picking { need_of }
import ./reference_sums { beyond_pot, for_tax }
import ./verdicts { promised_towards, rests_on_promised_shares, verdict }

// What a short bill asks for. That takes in what's due on its own day, which could come early.
pub fn asked_towards(plan: Forecast, bill: Bill) -> List<Expected> {
  spec day_paid = bill.day(plan.today)
  claim is_permutation(
    result,
    plan.expected.filter(one => one.invoice.due <= day_paid <= (one.latest else day_paid)),
  )

  // The largest comes first, and the longest due on a tie.
  claim every i, one in result {
    every j in 0..i {
      (earlier, later) = (result[j].invoice, one.invoice)
      earlier.amount > later.amount or (earlier.amount == later.amount and earlier.due <= later.due)
    }
  }

  day = bill.day(plan.today)
  plan.expected
    .filter(one => one.invoice.due <= day and not one.is_sure_before(day))
    .sorted_by(one => (-one.invoice.amount, one.invoice.due))
}

// Whether a short bill would be covered if all that it asks for came in time.
pub fn asks_for_enough(plan: Forecast, bill: Bill) -> Bool {
  on_time = plan.on_time()
  need_of(on_time, bill).is_met_by(asked_towards(on_time, bill))
}

// Whether calls for its own day can't cover a bill, and prompt shares would leave more for it.
pub fn needs_prompt_shares(plan: Forecast, bill: Bill) -> Bool {
  day = bill.day(plan.today)
  plan.cash.tax_share > 0
    and not plan.is_covered(bill)
    and verdict(plan, bill) is not :clash(_) | :promised_shares(_)
    and plan.on_time().tax_beyond_pot(day) < plan.tax_beyond_pot(day)
}

pub table Purpose | phrase: Str {
  to_cover        | "to cover"
  towards         | "towards"
  for_the_pot     | "so that its share can go towards"
}

// An invoice to chase, and the first bill that asks for it.
pub data Call { expected: Expected, bill: Bill, purpose: Purpose }

pub fn Call.is_promised(self, today: Day) -> Bool {
  @expected.is_promised_for(@bill.day(today), today)
}

// Those who have promised in time needn't be rung again yet, so they go last.
pub fn promised_last(listed: [Call], today: Day) -> List<Call> {
  claim is_permutation(result, listed)
  claim every i in 1..result.size {
    if result[i - 1].is_promised(today) { result[i].is_promised(today) }
  }

  listed.sorted_by(call => call.is_promised(today))
}

pub spec fn asked_by(plan: Forecast, bill: Bill) -> List<Expected> {
  match verdict(plan, bill) {
    :clash(clash) => clash.needed
    :promised_shares(_) => promised_towards(plan, bill)
    :short(_) | :late_shares(_) => asked_towards(plan, bill)
    :safe | :waiting => []
  }
}

spec fn is_before_a_need(plan: Forecast, bill: Bill) -> Bool {
  any later in plan.planned_bills() {
    later.day(plan.today) > bill.day(plan.today) and needs_prompt_shares(plan, later)
  }
}

spec fn is_before_a_promise(plan: Forecast, bill: Bill) -> Bool {
  any later in plan.planned_bills() {
    later.day(plan.today) > bill.day(plan.today) and rests_on_promised_shares(plan, later)
  }
}

// Whether a tax bill asks for this on a later bill's behalf.
pub spec fn asks_for_share(plan: Forecast, bill: Bill, one: Expected) -> Bool {
  day = bill.day(plan.today)
  bill.kind == :tax
    and beyond_pot(plan, day) > 0
    and one.is_in_doubt_for(day)
    and for_tax(plan, one) > 0
    and any later in plan.planned_bills() {
      later.day(plan.today) > day
        and (needs_prompt_shares(plan, later)
          or (rests_on_promised_shares(plan, later) and one.is_promised_for(day, plan.today)))
    }
}

// Whether one of the calls asks for this invoice in time for a bill on this day.
spec fn is_chased(listed: [Call], id: Int, day: Int, today: Day) -> Bool {
  any call in listed {
    call.expected.invoice.id == id and call.bill.day(today) <= day
  }
}

spec fn is_served(listed: [Call], plan: Forecast, bill: Bill) -> Bool {
  day = bill.day(plan.today)
  (every one in asked_by(plan, bill) { is_chased(listed, one.invoice.id, day, plan.today) })
    and every one in plan.expected {
      if asks_for_share(plan, bill, one) { is_chased(listed, one.invoice.id, day, plan.today) }
    }
}

// Whether its bill does ask for it, and for that purpose.
pub spec fn is_called_for(call: Call, plan: Forecast) -> Bool {
  opaque

  if call.purpose == :for_the_pot {
    return plan.expected.has(call.expected) and asks_for_share(plan, call.bill, call.expected)
  }

  asked_by(plan, call.bill).has(call.expected)
    and (call.purpose == :to_cover) == (verdict(plan, call.bill) is :clash(_))
}

// All that one bill asks for. A share that comes after a tax bill can't pay it, so that asks for
// the shares that a later bill needs it to have.
fn calls_for(
  plan: Forecast,
  bill: Bill,
  has_need_after: Bool,
  has_promise_after: Bool,
) -> List<Call> {
  proved require has_need_after == is_before_a_need(plan, bill)
  proved require has_promise_after == is_before_a_promise(plan, bill)
  claim is_served(result, plan, bill)
  claim every call in result { call.bill == bill and is_called_for(call, plan) }

  (asked, purpose) = match verdict(plan, bill) {
    :clash(clash) => (clash.needed, Purpose.to_cover)
    :promised_shares(_) => (promised_towards(plan, bill), Purpose.towards)
    :short(_) | :late_shares(_) => (asked_towards(plan, bill), Purpose.towards)
    :safe | :waiting => (List<Expected>(), Purpose.towards)
  }

  own = asked.map(expected => Call { expected, bill, purpose })
  if not (has_need_after or has_promise_after) or bill.kind != :tax or plan.is_paid_from_pot(bill) {
    return own
  }

  day = bill.day(plan.today)
  shares = plan.in_doubt(day).filter(one => {
    plan.to_pot(one) > 0 and (has_need_after or one.is_promised_for(day, plan.today))
  })

  own + shares.map(expected => Call { expected, bill, purpose: :for_the_pot })
}

// The calls that would settle every clash in the planned weeks, and go towards every short bill,
// most urgent first.
pub fn calls(plan: Forecast) -> List<Call> {
  // Whatever a bill asks for is listed in time for it, and just once.
  claim every bill in plan.planned_bills() { is_served(result, plan, bill) }
  claim result.all_distinct(call => call.expected.invoice.id)

  // Nothing else is, and no call is said to cover a bill that's short.
  claim every call in result {
    plan.planned_bills().has(call.bill) and is_called_for(call, plan)
  }

  var found = List<Call>(), listed = Set<Int>()
  bills = plan.planned_bills()
  last_in_need = bills.last_where(bill => needs_prompt_shares(plan, bill))
  last_promised = bills.last_where(bill => rests_on_promised_shares(plan, bill))
  for at, bill in bills {
    invariant every call in found { bills[..at].has(call.bill) and is_called_for(call, plan) }
    invariant every earlier in bills[..at] { is_served(found, plan, earlier) }
    invariant every id in listed {
      any call in found { call.expected.invoice.id == id }
    }

    day = bill.day(plan.today)
    has_need_after = last_in_need is some(later) and day < later.day(plan.today)
    has_promise_after = last_promised is some(later) and day < later.day(plan.today)
    asked = calls_for(plan, bill, has_need_after, has_promise_after)
    for done, wanted in asked {
      invariant every call in found { call.bill.day(plan.today) <= bill.day(plan.today) }
      invariant every id in listed {
        any call in found { call.expected.invoice.id == id }
      }

      invariant every one in asked[..done] {
        is_chased(found, one.expected.invoice.id, bill.day(plan.today), plan.today)
      }

      if listed.has(wanted.expected.invoice.id) { continue }
      listed.add(wanted.expected.invoice.id)
      found.push(wanted)
    }
  }

  found
}
