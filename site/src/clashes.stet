// Why a bill isn't safe, and whom to ring about it.
import ./bills { Bill }
import ./cash { Share, pot_part }
import ./customers { Expected }
import ./days { Day }
import ./forecast { Forecast }
import ./lemmas/sums { promises_do_no_better_than_on_time }
import ./money { Pence }
import ./reference_sums { beyond_pot, for_tax, missing }

// The bill's day is `gap` short unless all of `needed` are paid before it. Any one of `instead`
// would do as well.
pub data Clash { gap: Pence, needed: List<Expected>, instead: List<Expected> }

pub type Verdict =
  | safe
  | waiting  // Its own day is covered, but an earlier bill's isn't.
  | clash(Clash)
  | late_shares(Pence)      // This much is missing unless shares also come in time for earlier tax.
  | promised_shares(Pence)  // The same, but it's enough that promises are kept.
  | short(Pence)            // This much is missing even if every invoice is paid on its due date.

pub fn verdict(plan: Forecast, bill: Bill) -> Verdict {
  spec day_paid = bill.day(plan.today)
  spec needs = need_of(plan, bill)
  claim (result is :safe) == plan.is_safe(bill)
  claim (result is :safe | :waiting) == plan.is_covered(bill)

  // Nobody is rung in vain: what a clash asks for is due by then, not yet counted, and enough.
  claim if result is :clash(clash) {
    clash.gap == -plan.spare(day_paid)
      and would_meet(needs, clash.needed)
      and every one in clash.needed { one.is_in_doubt_for(day_paid) }
  }

  // They're invoices that she has, and none is asked for twice to make up the sum.
  claim if result is :clash(clash) {
    every one in clash.needed {
      clash.needed.count(other => other == one) <= plan.expected.count(other => other == one)
    }
  }

  // An invoice that's said to do instead would do by itself.
  claim if result is :clash(clash) {
    every one in clash.instead {
      plan.expected.has(one) and one.is_in_doubt_for(day_paid) and would_meet(needs, [one])
    }
  }

  // It keeps to those that are promised in time if they'd do, or else to the hopeful if they would.
  claim if result is :clash(clash) {
    keeps_to(
      clash,
      needs,
      plan.in_doubt(day_paid),
      one => one.is_promised_for(day_paid, plan.today),
    )
      and keeps_to(
        clash,
        needs,
        plan.in_doubt(day_paid),
        one => is_hopeful(one, day_paid, plan.today),
      )
  }

  // She's only told that ringing round won't do when it won't, and by how much.
  claim if result is :short(lacking) { lacking > 0 and lacking == missing(plan.on_time(), bill) }

  claim (result is :promised_shares(_)) == rests_on_promised_shares(plan, bill)
  claim if result is :late_shares(gap) | :promised_shares(gap) {
    gap == missing(plan, bill) and missing(plan.on_time(), bill) == 0
  }

  claim if result is :short(_) | :late_shares(_) { not would_meet(needs, plan.in_doubt(day_paid)) }

  if plan.is_safe(bill) { return :safe }
  if plan.is_covered(bill) { return :waiting }

  day = bill.day(plan.today)
  (need, in_doubt) = (need_of(plan, bill), plan.in_doubt(day))
  if rests_on_promised_shares(plan, bill) {
    proof promises_do_no_better_than_on_time(plan, bill)
    return :promised_shares(need.gap)
  }

  if need.is_met_by(in_doubt) {
    clash = close_gap(need, likeliest(need, in_doubt, day, plan.today))
    prove is_drawn_from(in_doubt, plan.expected)
    prove is_drawn_from(clash.needed, in_doubt)
    return :clash(clash)
  }

  lacking = plan.on_time().shortfall(bill)
  if lacking > 0 { :short(lacking) } else { :late_shares(need.gap) }
}

// What's promised in time for a bill, and isn't counted on for it.
pub fn promised_towards(plan: Forecast, bill: Bill) -> List<Expected> {
  day = bill.day(plan.today)
  plan.in_doubt(day).filter(one => one.is_promised_for(day, plan.today))
}

// Whether kept promises would cover a bill, but only since their shares would pay earlier tax.
pub fn rests_on_promised_shares(plan: Forecast, bill: Bill) -> Bool {
  day = bill.day(plan.today)
  plan.expected.any(one => one.is_promised_for(day, plan.today) and plan.to_pot(one) > 0)
    and not plan.is_covered(bill)
    and plan.with_promises_kept(day).is_covered(bill)
    and not need_of(plan, bill).is_met_by(promised_towards(plan, bill))
}

// What a bill needs of invoices that are paid just before its day. Their shares can only go on the
// `tax` that the pot can't pay that day. For a tax bill that's enough, unless the pot ran out
// before.
pub data Need { gap: Pence, tax: Pence, is_pot_enough: Bool, share: Share }

pub fn need_of(plan: Forecast, bill: Bill) -> Need {
  day = bill.day(plan.today)
  earlier_tax = plan.tax_beyond_pot(day - 1)
  Need {
    gap: -plan.spare(day),
    tax: plan.tax_beyond_pot(day) - earlier_tax,
    is_pot_enough: bill.kind == :tax and earlier_tax == 0,
    share: plan.cash.tax_share,
  }
}

fn Need.is_met_by(self, paid: [Expected]) -> Bool {
  claim result == would_meet(self, paid)

  to_pot = paid.sum(one => pot_part(one.invoice, one.invoice.amount, @share))
  to_spend = paid.sum(one => one.invoice.amount) - to_pot
  to_spend + min(to_pot, @tax) >= @gap or (@is_pot_enough and to_pot >= @tax)
}

// The same for claims, where the sums can't overflow.
pub spec fn would_meet(need: Need, paid: [Expected]) -> Bool {
  worth = paid.sum(one => one.invoice.amount)
  shares = paid.sum(one => pot_part(one.invoice, one.invoice.amount, need.share))
  if shares < need.tax {
    worth >= need.gap
  } else {
    need.is_pot_enough or worth - shares + need.tax >= need.gap
  }
}

spec fn is_drawn_from(chosen: [Expected], all: [Expected]) -> Bool {
  every one in chosen {
    all.has(one) and chosen.count(other => other == one) <= all.count(other => other == one)
  }
}

// Whether a clash names only invoices of this kind, if there are enough of them to cover it.
spec fn keeps_to(
  clash: Clash,
  need: Need,
  in_doubt: [Expected],
  is_of_kind: fn(Expected) -> Bool,
) -> Bool {
  if would_meet(need, in_doubt.filter(is_of_kind)) {
    clash.needed.all(is_of_kind) and clash.instead.all(is_of_kind)
  }
}

// Whether it's promised in time for a bill on this day, or is counted and not promised too late.
fn is_hopeful(one: Expected, day: Day, today: Day) -> Bool {
  claim result == match one.invoice.promised {
    some(promised) => promised < day and (promised >= today or one.latest is not none)
    none => one.latest is not none
  }

  match one.invoice.promise_for(day, today) {
    some(:in_time) => true
    some(:too_late) => false
    some(:broken) | none => one.latest is not none
  }
}

// A bad debt is only asked for if better prospects wouldn't do.
fn likeliest(need: Need, in_doubt: [Expected], day: Day, today: Day) -> List<Expected> {
  claim if would_meet(need, in_doubt) { would_meet(need, result) }
  claim is_drawn_from(result, in_doubt)
  claim if would_meet(need, in_doubt.filter(one => one.is_promised_for(day, today))) {
    every one in result { one.is_promised_for(day, today) }
  }

  claim if would_meet(need, in_doubt.filter(one => is_hopeful(one, day, today))) {
    every one in result { is_hopeful(one, day, today) }
  }

  promised = in_doubt.filter(one => one.is_promised_for(day, today))
  if need.is_met_by(promised) { return promised }

  hopeful = in_doubt.filter(one => is_hopeful(one, day, today))
  if need.is_met_by(hopeful) { hopeful } else { in_doubt }
}

// If one invoice is enough, it's fairest to ask for the one that has been due longest.
fn close_gap(need: Need, in_doubt: [Expected]) -> Clash {
  claim is_drawn_from(result.needed, in_doubt)
  claim every one in result.instead { in_doubt.has(one) }

  enough = in_doubt.filter(one => need.is_met_by([one])).sorted_by(one => one.invoice.due)
  if enough.is_empty() {
    return Clash { gap: need.gap, needed: fewest(need, in_doubt), instead: [] }
  }

  Clash { gap: need.gap, needed: [enough[0]], instead: enough[1..] }
}

// Taking the largest first makes for the fewest calls.
fn fewest(need: Need, in_doubt: [Expected]) -> List<Expected> {
  claim if would_meet(need, in_doubt) { would_meet(need, result) }
  claim every one in result { in_doubt.has(one) }
  claim every one in result {
    result.count(other => other == one) <= in_doubt.count(other => other == one)
  }

  largest = in_doubt.sorted_by(one => -one.invoice.amount)
  for count in 1..largest.size {
    if need.is_met_by(largest[..count]) { return largest[..count] }
  }

  largest
}

// What a short bill asks for. That takes in what's due on its own day, which could come early.
pub fn asked_towards(plan: Forecast, bill: Bill) -> List<Expected> {
  spec day_paid = bill.day(plan.today)
  claim is_permutation(
    result,
    plan.expected.filter(one => one.invoice.due <= day_paid <= (one.latest else day_paid)),
  )

  // The largest comes first, and the longest due on a tie.
  claim every i, one in result {
    every j in 0..i {
      (earlier, later) = (result[j].invoice, one.invoice)
      earlier.amount > later.amount or (earlier.amount == later.amount and earlier.due <= later.due)
    }
  }

  day = bill.day(plan.today)
  plan.expected
    .filter(one => one.invoice.due <= day and not one.is_sure_before(day))
    .sorted_by(one => (-one.invoice.amount, one.invoice.due))
}

// Whether a short bill would be covered if all that it asks for came in time.
pub fn asks_for_enough(plan: Forecast, bill: Bill) -> Bool {
  on_time = plan.on_time()
  need_of(on_time, bill).is_met_by(asked_towards(on_time, bill))
}

// Whether calls for its own day can't cover a bill, and prompt shares would leave more for it.
pub fn needs_prompt_shares(plan: Forecast, bill: Bill) -> Bool {
  day = bill.day(plan.today)
  plan.cash.tax_share > 0
    and not plan.is_covered(bill)
    and verdict(plan, bill) is not :clash(_) | :promised_shares(_)
    and plan.on_time().tax_beyond_pot(day) < plan.tax_beyond_pot(day)
}

pub table Purpose | phrase: Str {
  to_cover        | "to cover"
  towards         | "towards"
  for_the_pot     | "so that its share can go towards"
}

// An invoice to chase, and the first bill that asks for it.
pub data Call { expected: Expected, bill: Bill, purpose: Purpose }

pub fn Call.is_promised(self, today: Day) -> Bool {
  @expected.is_promised_for(@bill.day(today), today)
}

// Those who have promised in time needn't be rung again yet, so they go last.
pub fn promised_last(listed: [Call], today: Day) -> List<Call> {
  claim is_permutation(result, listed)
  claim every i in 1..result.size {
    if result[i - 1].is_promised(today) { result[i].is_promised(today) }
  }

  listed.sorted_by(call => call.is_promised(today))
}

pub spec fn asked_by(plan: Forecast, bill: Bill) -> List<Expected> {
  match verdict(plan, bill) {
    :clash(clash) => clash.needed
    :promised_shares(_) => promised_towards(plan, bill)
    :short(_) | :late_shares(_) => asked_towards(plan, bill)
    :safe | :waiting => []
  }
}

spec fn is_before_a_need(plan: Forecast, bill: Bill) -> Bool {
  any later in plan.planned_bills() {
    later.day(plan.today) > bill.day(plan.today) and needs_prompt_shares(plan, later)
  }
}

spec fn is_before_a_promise(plan: Forecast, bill: Bill) -> Bool {
  any later in plan.planned_bills() {
    later.day(plan.today) > bill.day(plan.today) and rests_on_promised_shares(plan, later)
  }
}

// Whether a tax bill asks for this on a later bill's behalf.
pub spec fn asks_for_share(plan: Forecast, bill: Bill, one: Expected) -> Bool {
  day = bill.day(plan.today)
  bill.kind == :tax
    and beyond_pot(plan, day) > 0
    and one.is_in_doubt_for(day)
    and for_tax(plan, one) > 0
    and any later in plan.planned_bills() {
      later.day(plan.today) > day
        and (needs_prompt_shares(plan, later)
          or (rests_on_promised_shares(plan, later) and one.is_promised_for(day, plan.today)))
    }
}

// Whether one of the calls asks for this invoice in time for a bill on this day.
spec fn is_chased(listed: [Call], id: Int, day: Int, today: Day) -> Bool {
  any call in listed {
    call.expected.invoice.id == id and call.bill.day(today) <= day
  }
}

spec fn is_served(listed: [Call], plan: Forecast, bill: Bill) -> Bool {
  day = bill.day(plan.today)
  (every one in asked_by(plan, bill) { is_chased(listed, one.invoice.id, day, plan.today) })
    and every one in plan.expected {
      if asks_for_share(plan, bill, one) { is_chased(listed, one.invoice.id, day, plan.today) }
    }
}

// Whether its bill does ask for it, and for that purpose.
pub spec fn is_called_for(call: Call, plan: Forecast) -> Bool {
  opaque

  if call.purpose == :for_the_pot {
    return plan.expected.has(call.expected) and asks_for_share(plan, call.bill, call.expected)
  }

  asked_by(plan, call.bill).has(call.expected)
    and (call.purpose == :to_cover) == (verdict(plan, call.bill) is :clash(_))
}

// All that one bill asks for. A share that comes after a tax bill can't pay it, so that asks for
// the shares that a later bill needs it to have.
fn calls_for(
  plan: Forecast,
  bill: Bill,
  has_need_after: Bool,
  has_promise_after: Bool,
) -> List<Call> {
  proved require has_need_after == is_before_a_need(plan, bill)
  proved require has_promise_after == is_before_a_promise(plan, bill)
  claim is_served(result, plan, bill)
  claim every call in result { call.bill == bill and is_called_for(call, plan) }

  (asked, purpose) = match verdict(plan, bill) {
    :clash(clash) => (clash.needed, Purpose.to_cover)
    :promised_shares(_) => (promised_towards(plan, bill), Purpose.towards)
    :short(_) | :late_shares(_) => (asked_towards(plan, bill), Purpose.towards)
    :safe | :waiting => (List<Expected>(), Purpose.towards)
  }

  own = asked.map(expected => Call { expected, bill, purpose })
  if not (has_need_after or has_promise_after) or bill.kind != :tax or plan.is_paid_from_pot(bill) {
    return own
  }

  day = bill.day(plan.today)
  shares = plan.in_doubt(day).filter(one => {
    plan.to_pot(one) > 0 and (has_need_after or one.is_promised_for(day, plan.today))
  })

  own + shares.map(expected => Call { expected, bill, purpose: :for_the_pot })
}

// The calls that would settle every clash in the planned weeks, and go towards every short bill,
// most urgent first.
pub fn calls(plan: Forecast) -> List<Call> {
  // Whatever a bill asks for is listed in time for it, and just once.
  claim every bill in plan.planned_bills() { is_served(result, plan, bill) }
  claim result.all_distinct(call => call.expected.invoice.id)

  // Nothing else is, and no call is said to cover a bill that's short.
  claim every call in result {
    plan.planned_bills().has(call.bill) and is_called_for(call, plan)
  }

  var found = List<Call>(), listed = Set<Int>()
  bills = plan.planned_bills()
  last_in_need = bills.last_where(bill => needs_prompt_shares(plan, bill))
  last_promised = bills.last_where(bill => rests_on_promised_shares(plan, bill))
  for at, bill in bills {
    invariant every call in found { bills[..at].has(call.bill) and is_called_for(call, plan) }
    invariant every earlier in bills[..at] { is_served(found, plan, earlier) }
    invariant every id in listed {
      any call in found { call.expected.invoice.id == id }
    }

    day = bill.day(plan.today)
    has_need_after = last_in_need is some(later) and day < later.day(plan.today)
    has_promise_after = last_promised is some(later) and day < later.day(plan.today)
    asked = calls_for(plan, bill, has_need_after, has_promise_after)
    for done, wanted in asked {
      invariant every call in found { call.bill.day(plan.today) <= bill.day(plan.today) }
      invariant every id in listed {
        any call in found { call.expected.invoice.id == id }
      }

      invariant every one in asked[..done] {
        is_chased(found, one.expected.invoice.id, bill.day(plan.today), plan.today)
      }

      if listed.has(wanted.expected.invoice.id) { continue }
      listed.add(wanted.expected.invoice.id)
      found.push(wanted)
    }
  }

  found
}
