// Which bills are safe, with every customer at their slowest.
import ./bills { Bill }
import ./cash { Cash, pot_part }
import ./customers { Expected }
import ./days { Day, days_just_beyond, last_planned }
import ./money { Pence }
import ./reference_sums { beyond_pot, for_tax, missing, pot_behind }

pub data Forecast { today: Day, cash: Cash, bills: List<Bill>, expected: List<Expected> }

// The bills that fall in the planned weeks, by day, and with each day's wages first.
pub fn Forecast.planned_bills(self) -> List<Bill> {
  // The headline says that every bill is safe if these are, so none may be left out.
  claim is_permutation(result, @bills.filter(bill => bill.day(@today) < @today + 9 * 7))
  claim every i, bill in result {
    every j in 0..i {
      (result[j].day(@today), result[j].kind != :wages) <= (bill.day(@today), bill.kind != :wages)
    }
  }

  @bills
    .filter(bill => bill.day(@today) <= last_planned(@today))
    .sorted_by(bill => (bill.day(@today), Int(bill.kind)))
}

// The bills that are about to come into the planned weeks, largest first, and then by day.
pub fn Forecast.bills_just_beyond(self) -> List<Bill> {
  claim is_permutation(result, @bills.filter(bill => 63 <= bill.day(@today) - @today < 63 + 28))
  claim every i, bill in result {
    every j in 0..i {
      result[j].amount > bill.amount
        or (result[j].amount == bill.amount and result[j].day(@today) <= bill.day(@today))
    }
  }

  last = last_planned(@today)
  @bills
    .filter(bill => last < bill.day(@today) <= last + days_just_beyond)
    .sorted_by(bill => (-bill.amount, bill.day(@today)))
}

pub fn Forecast.largest_order(self) -> Bill? {
  @planned_bills().filter(bill => bill.kind == :supplier).max_by(bill => bill.amount)
}

// The invoices that are due by the end of the planned weeks, oldest first.
pub fn Forecast.planned_invoices(self) -> List<Expected> {
  @expected.filter(one => one.invoice.due <= last_planned(@today)).sorted_by(one => one.invoice.due)
}

pub fn Forecast.tax_through(self, day: Day) -> Pence {
  @bills.sum(bill => if bill.kind == :tax and bill.day(@today) <= day { bill.amount } else { 0 })
}

pub fn Forecast.others_through(self, day: Day) -> Pence {
  @bills.sum(bill => if bill.kind != :tax and bill.day(@today) <= day { bill.amount } else { 0 })
}

pub fn Forecast.sure_before(self, day: Day) -> Pence {
  @expected.sum(one => if one.is_sure_before(day) { one.invoice.amount } else { 0 })
}

// What an invoice will put in the pot, once all that's left of it is paid.
pub fn Forecast.to_pot(self, one: Expected) -> Pence {
  pot_part(one.invoice, one.invoice.amount, @cash.tax_share)
}

// How much of what's sure before this day is bound for the pot.
pub fn Forecast.put_by_before(self, day: Day) -> Pence {
  if @cash.tax_share == 0 { return 0 }
  @expected.sum(one => if one.is_sure_before(day) { @to_pot(one) } else { 0 })
}

// How much of the tax up to the end of this day has to come out of the spending money. A share that
// comes after a tax bill stays in the pot, so it's the furthest that the pot has fallen behind.
pub fn Forecast.tax_beyond_pot(self, day: Day) -> Pence {
  claim result == beyond_pot(self, day)

  if @cash.tax_share == 0 or day < @today { return max(@tax_through(day) - @cash.tax_pot, 0) }

  var behind = -@cash.tax_pot, furthest = 0
  for ahead, change in @pot_changes(day) {
    invariant behind
      == if ahead == 0 { -@cash.tax_pot } else { pot_behind(self, @today + ahead - 1) }
    invariant furthest == beyond_pot(self, @today + ahead - 1)

    behind -= change
    furthest = max(furthest, behind)
  }

  furthest
}

// The shares that each day can use, less its tax, from today until the last.
fn Forecast.pot_changes(self, last: Day) -> List<Pence> {
  require last >= @today
  claim result.size == last - @today + 1
  claim every ahead, change in result {
    change == shares_on(@expected, self, ahead) - tax_on(@bills, @today, ahead)
  }

  var changes = List.filled(last - @today + 1, 0)
  for done, bill in @bills {
    invariant every ahead, change in changes { change == -tax_on(@bills[..done], @today, ahead) }

    day = bill.day(@today)
    if bill.kind == :tax and day <= last { changes[day - @today] -= bill.amount }
  }

  for done, one in @expected {
    invariant every ahead, change in changes {
      change == shares_on(@expected[..done], self, ahead) - tax_on(@bills, @today, ahead)
    }

    if one.latest is some(latest) and latest < last {
      changes[max(latest + 1 - @today, 0)] += @to_pot(one)
    }
  }

  changes
}

spec fn tax_on(bills: [Bill], today: Day, ahead: Int) -> Int {
  bills.sum(bill => if bill.kind == :tax and bill.day(today) == today + ahead {
    bill.amount
  } else {
    0
  })
}

spec fn shares_on(expected: [Expected], plan: Forecast, ahead: Int) -> Int {
  expected.sum(one => if one.latest is some(latest) and max(latest + 1 - plan.today, 0) == ahead {
    for_tax(plan, one)
  } else {
    0
  })
}

// The spending money that's left after this day's bills, with every customer at their slowest.
pub fn Forecast.spare(self, day: Day) -> Pence {
  to_spend = @cash.spending + @sure_before(day) - @put_by_before(day)
  to_spend - @others_through(day) - @tax_beyond_pot(day)
}

// What's due before this day, but may not have arrived.
pub fn Forecast.in_doubt(self, day: Day) -> List<Expected> {
  @expected.filter(one => one.is_in_doubt_for(day))
}

// The same plan, if every invoice were paid by its due date.
pub fn Forecast.on_time(self) -> Forecast {
  // The claims about what's short share this function with the code, so it's pinned down here.
  claim result.today == @today and result.cash == @cash and result.bills == @bills
  claim result.expected.size == @expected.size
  claim every i, one in @expected {
    result.expected[i].invoice == one.invoice and every day: Int {
      result.expected[i].is_sure_before(day) == (one.invoice.due < day or one.is_sure_before(day))
    }
  }

  expected = @expected.map(one => {
    Expected { ..one, latest: min(one.latest else one.invoice.due, one.invoice.due) }
  })

  Forecast { ..self, expected }
}

// The same plan, if what's promised in time for a bill on this day came on its promised day, or on
// its due date if that's later.
pub fn Forecast.with_promises_kept(self, day: Day) -> Forecast {
  claim result.today == @today and result.cash == @cash and result.bills == @bills
  claim result.expected.size == @expected.size
  claim every i, one in @expected {
    result.expected[i].invoice == one.invoice and every then: Int {
      result.expected[i].is_sure_before(then)
        == (one.is_sure_before(then)
          or (one.invoice.promised is some(promised)
            and @today <= promised < day
            and promised < then
            and one.invoice.due < then))
    }
  }

  expected = @expected.map(one => {
    if one.invoice.promised is some(promised) and one.is_promised_for(day, @today) {
      comes = max(promised, one.invoice.due)
      Expected { ..one, latest: min(one.latest else comes, comes) }
    } else {
      one
    }
  })

  Forecast { ..self, expected }
}

// Once the pot has run out, a share that comes early may go on that tax, and not be there for this.
pub fn Forecast.is_paid_from_pot(self, bill: Bill) -> Bool {
  bill.kind == :tax and @tax_beyond_pot(bill.day(@today)) == 0
}

// Whether the money is there on the bill's own day. A bank takes one day's payments in no set
// order, so there has to be enough for them all.
pub fn Forecast.is_covered(self, bill: Bill) -> Bool {
  claim result == (missing(self, bill) == 0)

  @is_paid_from_pot(bill) or @spare(bill.day(@today)) >= 0
}

// How much is missing on a bill's day, or 0 if the bill is covered.
pub fn Forecast.shortfall(self, bill: Bill) -> Pence {
  claim result == missing(self, bill)

  if @is_paid_from_pot(bill) { 0 } else { max(-@spare(bill.day(@today)), 0) }
}

// Of several on one day, it's the wages that are named.
pub fn Forecast.first_uncovered(self) -> Bill? {
  @bills.filter(bill => not @is_covered(bill)).min_by(bill => (bill.day(@today), Int(bill.kind)))
}

// The first day that has a bill which isn't covered.
pub fn Forecast.first_trouble(self) -> Day? {
  // The safe bills are exactly those before it.
  claim every bill in @bills {
    @is_safe(bill) == not (result is some(day) and day <= bill.day(@today))
  }

  claim if result is some(day) {
    any bill in @bills { bill.day(@today) == day and not @is_covered(bill) }
  }

  @first_uncovered().map(bill => bill.day(@today))
}

pub fn Forecast.is_safe(self, bill: Bill) -> Bool {
  @is_covered(bill)
    and @bills.all(other => other.day(@today) > bill.day(@today) or @is_covered(other))
}
