// Whether a bill is safe, and if it isn't, why not.
import ./bills { Bill }
import ./customers { Expected }
import ./days { Day }
import ./forecast { Forecast }
import ./lemmas/sums { promises_do_no_better_than_on_time }
import ./money { Pence }
import ./picking {
  Pick, close_gap, is_drawn_from, is_hopeful, keeps_to, likeliest, need_of, would_meet,
}
import ./reference_sums { missing }

pub type Verdict =
  | safe
  | waiting                            // Its own day is covered, but an earlier bill's isn't.
  | clash(gap: Pence, remedy: Remedy)  // This much is missing if customers are slow.
  | short(lacking: Pence)              // This much is missing even if they all pay on time.

// What would cover a clash.
pub type Remedy =
  | invoices(Pick)  // These are paid before the bill's day.
  | shares(Payers)  // They pay sooner still, so that their shares can go on the tax before it.

// Whether all that it takes has been promised in time for a bill on this day.
pub fn Remedy.is_promised(self, day: Day, today: Day) -> Bool {
  match self {
    :invoices(pick) => pick.needed.all(one => one.is_promised_for(day, today))
    :shares(payers) => payers == :promised
  }
}

// Whose shares have to come in time: just those who have promised that, or everyone's.
pub type Payers = promised | everyone

pub fn Payers.include(self, one: Expected, tax_day: Day, today: Day) -> Bool {
  match self {
    :promised => one.is_promised_for(tax_day, today)
    :everyone => true
  }
}

pub fn verdict(plan: Forecast, bill: Bill) -> Verdict {
  spec day_paid = bill.day(plan.today)
  spec needs = need_of(plan, bill)
  claim (result is :safe) == plan.is_safe(bill)
  claim (result is :safe | :waiting) == plan.is_covered(bill)
  claim if result is :clash(gap, _) { gap == -plan.spare(day_paid) and gap == missing(plan, bill) }

  // Nobody is rung in vain: what a clash asks for is due by then, not yet counted, and enough.
  claim if result is :clash(_, :invoices(pick)) {
    would_meet(needs, pick.needed) and every one in pick.needed { one.is_in_doubt_for(day_paid) }
  }

  // They're invoices that she has, and none is asked for twice to make up the sum.
  claim if result is :clash(_, :invoices(pick)) {
    every one in pick.needed {
      pick.needed.count(other => other == one) <= plan.expected.count(other => other == one)
    }
  }

  // An invoice that's said to do instead would do by itself.
  claim if result is :clash(_, :invoices(pick)) {
    every one in pick.instead {
      plan.expected.has(one) and one.is_in_doubt_for(day_paid) and would_meet(needs, [one])
    }
  }

  // It keeps to those that are promised in time if they'd do, or else to the hopeful if they would.
  claim if result is :clash(_, :invoices(pick)) {
    doubtful = plan.in_doubt(day_paid)
    keeps_to(pick, needs, doubtful, one => one.is_promised_for(day_paid, plan.today))
      and keeps_to(pick, needs, doubtful, one => is_hopeful(one, day_paid, plan.today))
  }

  // She's only told that ringing round won't do when it won't, and by how much.
  claim if result is :short(lacking) { lacking > 0 and lacking == missing(plan.on_time(), bill) }

  claim if result is :clash(_, :shares(_)) { missing(plan.on_time(), bill) == 0 }
  claim (result is :clash(_, :shares(:promised))) == rests_on_promised_shares(plan, bill)
  claim if result is :short(_) | :clash(_, :shares(:everyone)) {
    not would_meet(needs, plan.in_doubt(day_paid))
  }

  if plan.is_covered(bill) {
    return if plan.is_safe(bill) { :safe } else { :waiting }
  }

  day = bill.day(plan.today)
  (need, in_doubt) = (need_of(plan, bill), plan.in_doubt(day))
  if rests_on_promised_shares(plan, bill) {
    proof promises_do_no_better_than_on_time(plan, bill)
    return :clash(need.gap, :shares(:promised))
  }

  if need.is_met_by(in_doubt) {
    pick = close_gap(need, likeliest(need, in_doubt, day, plan.today))
    prove is_drawn_from(in_doubt, plan.expected)
    prove is_drawn_from(pick.needed, in_doubt)
    return :clash(need.gap, :invoices(pick))
  }

  lacking = plan.on_time().shortfall(bill)
  if lacking > 0 { :short(lacking) } else { :clash(need.gap, :shares(:everyone)) }
}

// What's promised in time for a bill, and isn't counted on for it.
pub fn promised_towards(plan: Forecast, bill: Bill) -> List<Expected> {
  day = bill.day(plan.today)
  plan.in_doubt(day).filter(one => one.is_promised_for(day, plan.today))
}

// Whether kept promises would cover a bill, but only since their shares would pay earlier tax.
fn rests_on_promised_shares(plan: Forecast, bill: Bill) -> Bool {
  day = bill.day(plan.today)
  plan.expected.any(one => one.is_promised_for(day, plan.today) and plan.to_pot(one) > 0)
    and not plan.is_covered(bill)
    and plan.with_promises_kept(day).is_covered(bill)
    and not need_of(plan, bill).is_met_by(promised_towards(plan, bill))
}
