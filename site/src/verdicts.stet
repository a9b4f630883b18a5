// Whether a bill is safe, and if it isn't, why not.
import ./bills { Bill }
import ./customers { Expected }
import ./forecast { Forecast }
import ./lemmas/sums { promises_do_no_better_than_on_time }
import ./money { Pence }
import ./picking { Need, close_gap, is_drawn_from, is_hopeful, likeliest, need_of, would_meet }
import ./reference_sums { missing }

// The bill's day is `gap` short unless all of `needed` are paid before it. Any one of `instead`
// would do as well.
pub data Clash { gap: Pence, needed: List<Expected>, instead: List<Expected> }

pub type Verdict =
  | safe
  | waiting  // Its own day is covered, but an earlier bill's isn't.
  | clash(Clash)
  | late_shares(Pence)      // This much is missing unless shares also come in time for earlier tax.
  | promised_shares(Pence)  // The same, but it's enough that promises are kept.
  | short(Pence)            // This much is missing even if every invoice is paid on its due date.

pub fn verdict(plan: Forecast, bill: Bill) -> Verdict {
  spec day_paid = bill.day(plan.today)
  spec needs = need_of(plan, bill)
  claim (result is :safe) == plan.is_safe(bill)
  claim (result is :safe | :waiting) == plan.is_covered(bill)

  // Nobody is rung in vain: what a clash asks for is due by then, not yet counted, and enough.
  claim if result is :clash(clash) {
    clash.gap == -plan.spare(day_paid)
      and would_meet(needs, clash.needed)
      and every one in clash.needed { one.is_in_doubt_for(day_paid) }
  }

  // They're invoices that she has, and none is asked for twice to make up the sum.
  claim if result is :clash(clash) {
    every one in clash.needed {
      clash.needed.count(other => other == one) <= plan.expected.count(other => other == one)
    }
  }

  // An invoice that's said to do instead would do by itself.
  claim if result is :clash(clash) {
    every one in clash.instead {
      plan.expected.has(one) and one.is_in_doubt_for(day_paid) and would_meet(needs, [one])
    }
  }

  // It keeps to those that are promised in time if they'd do, or else to the hopeful if they would.
  claim if result is :clash(clash) {
    keeps_to(
      clash,
      needs,
      plan.in_doubt(day_paid),
      one => one.is_promised_for(day_paid, plan.today),
    )
      and keeps_to(
        clash,
        needs,
        plan.in_doubt(day_paid),
        one => is_hopeful(one, day_paid, plan.today),
      )
  }

  // She's only told that ringing round won't do when it won't, and by how much.
  claim if result is :short(lacking) { lacking > 0 and lacking == missing(plan.on_time(), bill) }

  claim (result is :promised_shares(_)) == rests_on_promised_shares(plan, bill)
  claim if result is :late_shares(gap) | :promised_shares(gap) {
    gap == missing(plan, bill) and missing(plan.on_time(), bill) == 0
  }

  claim if result is :short(_) | :late_shares(_) { not would_meet(needs, plan.in_doubt(day_paid)) }

  if plan.is_safe(bill) { return :safe }
  if plan.is_covered(bill) { return :waiting }

  day = bill.day(plan.today)
  (need, in_doubt) = (need_of(plan, bill), plan.in_doubt(day))
  if rests_on_promised_shares(plan, bill) {
    proof promises_do_no_better_than_on_time(plan, bill)
    return :promised_shares(need.gap)
  }

  if need.is_met_by(in_doubt) {
    clash = close_gap(need, likeliest(need, in_doubt, day, plan.today))
    prove is_drawn_from(in_doubt, plan.expected)
    prove is_drawn_from(clash.needed, in_doubt)
    return :clash(clash)
  }

  lacking = plan.on_time().shortfall(bill)
  if lacking > 0 { :short(lacking) } else { :late_shares(need.gap) }
}

// What's promised in time for a bill, and isn't counted on for it.
pub fn promised_towards(plan: Forecast, bill: Bill) -> List<Expected> {
  day = bill.day(plan.today)
  plan.in_doubt(day).filter(one => one.is_promised_for(day, plan.today))
}

// Whether kept promises would cover a bill, but only since their shares would pay earlier tax.
pub fn rests_on_promised_shares(plan: Forecast, bill: Bill) -> Bool {
  day = bill.day(plan.today)
  plan.expected.any(one => one.is_promised_for(day, plan.today) and plan.to_pot(one) > 0)
    and not plan.is_covered(bill)
    and plan.with_promises_kept(day).is_covered(bill)
    and not need_of(plan, bill).is_met_by(promised_towards(plan, bill))
}

// What the claims above mean.

// Whether a clash names only invoices of this kind, if there are enough of them to cover it.
spec fn keeps_to(
  clash: Clash,
  need: Need,
  in_doubt: [Expected],
  is_of_kind: fn(Expected) -> Bool,
) -> Bool {
  if would_meet(need, in_doubt.filter(is_of_kind)) {
    clash.needed.all(is_of_kind) and clash.instead.all(is_of_kind)
  }
}
