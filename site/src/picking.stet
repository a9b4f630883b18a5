// Which invoices would cover a bill if they came before it, and which of them to ask for.
import ./bills { Bill }
import ./cash { Share, pot_part }
import ./customers { Expected }
import ./days { Day }
import ./forecast { Forecast }
import ./money { Pence }

// All of `needed` would cover the bill together. Any one of `instead` would do as well.
pub data Pick { needed: List<Expected>, instead: List<Expected> }

// What a bill needs of invoices that are paid just before its day. Their shares can only go on the
// `tax` that the pot can't pay that day. For a tax bill that's enough, unless the pot ran out
// before.
pub data Need { gap: Pence, tax: Pence, is_pot_enough: Bool, share: Share }

pub fn need_of(plan: Forecast, bill: Bill) -> Need {
  day = bill.day(plan.today)
  earlier_tax = plan.tax_beyond_pot(day - 1)
  Need {
    gap: -plan.spare(day),
    tax: plan.tax_beyond_pot(day) - earlier_tax,
    is_pot_enough: bill.kind == :tax and earlier_tax == 0,
    share: plan.cash.tax_share,
  }
}

pub fn Need.is_met_by(self, paid: [Expected]) -> Bool {
  claim result == would_meet(self, paid)

  to_pot = paid.sum(one => pot_part(one.invoice, one.invoice.amount, @share))
  to_spend = paid.sum(one => one.invoice.amount) - to_pot
  to_spend + min(to_pot, @tax) >= @gap or (@is_pot_enough and to_pot >= @tax)
}

// A bad debt is only asked for if better prospects wouldn't do.
pub fn likeliest(need: Need, in_doubt: [Expected], day: Day, today: Day) -> List<Expected> {
  claim if would_meet(need, in_doubt) { would_meet(need, result) }
  claim is_drawn_from(result, in_doubt)
  claim if would_meet(need, in_doubt.filter(one => one.is_promised_for(day, today))) {
    every one in result { one.is_promised_for(day, today) }
  }

  claim if would_meet(need, in_doubt.filter(one => is_hopeful(one, day, today))) {
    every one in result { is_hopeful(one, day, today) }
  }

  promised = in_doubt.filter(one => one.is_promised_for(day, today))
  if need.is_met_by(promised) { return promised }

  hopeful = in_doubt.filter(one => is_hopeful(one, day, today))
  if need.is_met_by(hopeful) { hopeful } else { in_doubt }
}

// Whether it's promised in time for a bill on this day, or is counted and not promised too late.
pub fn is_hopeful(one: Expected, day: Day, today: Day) -> Bool {
  claim result == match one.invoice.promised {
    some(promised) => promised < day and (promised >= today or one.latest is not none)
    none => one.latest is not none
  }

  match one.invoice.promise_for(day, today) {
    some(:in_time) => true
    some(:too_late) => false
    some(:broken) | none => one.latest is not none
  }
}

// If one invoice is enough, it's fairest to ask for the one that has been due longest.
pub fn close_gap(need: Need, in_doubt: [Expected]) -> Pick {
  claim is_drawn_from(result.needed, in_doubt)
  claim every one in result.instead { in_doubt.has(one) and would_meet(need, [one]) }

  enough = in_doubt.filter(one => need.is_met_by([one])).sorted_by(one => one.invoice.due)
  if enough.is_empty() { return Pick { needed: fewest(need, in_doubt), instead: [] } }
  Pick { needed: [enough[0]], instead: enough[1..] }
}

// Taking the largest first makes for the fewest calls.
fn fewest(need: Need, in_doubt: [Expected]) -> List<Expected> {
  claim if would_meet(need, in_doubt) { would_meet(need, result) }
  claim every one in result { in_doubt.has(one) }
  claim every one in result {
    result.count(other => other == one) <= in_doubt.count(other => other == one)
  }

  largest = in_doubt.sorted_by(one => -one.invoice.amount)
  for count in 1..largest.size {
    if need.is_met_by(largest[..count]) { return largest[..count] }
  }

  largest
}

// What the claims above mean.

// The same for claims, where the sums can't overflow.
pub spec fn would_meet(need: Need, paid: [Expected]) -> Bool {
  worth = paid.sum(one => one.invoice.amount)
  shares = paid.sum(one => pot_part(one.invoice, one.invoice.amount, need.share))
  if shares < need.tax {
    worth >= need.gap
  } else {
    need.is_pot_enough or worth - shares + need.tax >= need.gap
  }
}

pub spec fn is_drawn_from(chosen: [Expected], all: [Expected]) -> Bool {
  every one in chosen {
    all.has(one) and chosen.count(other => other == one) <= all.count(other => other == one)
  }
}

// Whether a pick names only invoices of this kind, if there are enough of them to meet the need.
pub spec fn keeps_to(
  pick: Pick,
  need: Need,
  in_doubt: [Expected],
  is_of_kind: fn(Expected) -> Bool,
) -> Bool {
  if would_meet(need, in_doubt.filter(is_of_kind)) {
    pick.needed.all(is_of_kind) and pick.instead.all(is_of_kind)
  }
}
