// Lemmas that show that no bill is safer if less is counted on from each customer. The theorems on
// promises and on write-offs both come down to that.
import ../cash { Share, pot_part }
import ../customers { Customer, Expected, Invoice }
import ../days { BookDay }
import ../forecast { Forecast }
import ../reference_sums { arrived_before, missing, shares_before }
import ./sums { a_fuller_pot_costs_less }

spec fn counted(expected: [Expected], day: Int, share: Share, is_for_tax: Bool) -> Int {
  expected.sum(one => if one.is_sure_before(day) {
    part(one.invoice, share, is_for_tax)
  } else {
    0
  })
}

spec fn part(invoice: Invoice, share: Share, is_for_tax: Bool) -> Int {
  opaque

  claim result >= 0

  for_tax = pot_part(invoice, invoice.amount, share)
  if is_for_tax { for_tax } else { invoice.amount - for_tax }
}

// Whether no more is counted on for a day, either to spend or for the pot.
pub spec fn is_no_more(now: [Expected], was: [Expected], day: Int, share: Share) -> Bool {
  counted(now, day, share, false) <= counted(was, day, share, false)
    and counted(now, day, share, true) <= counted(was, day, share, true)
}

pub spec fn counts_on_no_more(was: Customer, now: Customer, today: BookDay) -> Bool {
  every day: Int {
    every share: Share {
      is_no_more(now.expected(today), was.expected(today), day, share)
    }
  }
}

pub proof fn no_more_is_counted(
  before: [Customer],
  after: [Customer],
  today: BookDay,
  day: Int,
  share: Share,
) {
  require after.size == before.size
  require every i, was in before { counts_on_no_more(was, after[i], today) }
  claim is_no_more(
    after.flat_map(customer => customer.expected(today)),
    before.flat_map(customer => customer.expected(today)),
    day,
    share,
  )

  if before.size > 0 {
    no_more_is_counted(before[1..], after[1..], today, day, share)
    the_first_is_counted_with_the_rest(before, today, day, share)
    the_first_is_counted_with_the_rest(after, today, day, share)
  }
}

proof fn the_first_is_counted_with_the_rest(
  all: [Customer],
  today: BookDay,
  day: Int,
  share: Share,
) {
  require all.size > 0
  claim every is_for_tax: Bool {
    counted(all.flat_map(customer => customer.expected(today)), day, share, is_for_tax)
      == counted(all[0].expected(today), day, share, is_for_tax)
        + counted(all[1..].flat_map(customer => customer.expected(today)), day, share, is_for_tax)
  }
}

pub proof fn counting_on_less_is_no_safer(was: Forecast, now: Forecast) {
  require now.today == was.today and now.cash == was.cash and now.bills == was.bills
  require every day: Int {
    is_no_more(now.expected, was.expected, day, was.cash.tax_share)
  }

  claim every bill in now.bills { missing(was, bill) <= missing(now, bill) }
  claim every bill in now.bills {
    if now.is_safe(bill) { was.is_safe(bill) }
  }

  prove every day: Int {
    arrived_before(now, day) <= arrived_before(was, day)
      and shares_before(now, day) <= shares_before(was, day)
  } by {
    prove is_no_more(now.expected, was.expected, day, was.cash.tax_share)
  }

  prove every bill in now.bills { missing(was, bill) <= missing(now, bill) } by {
    a_fuller_pot_costs_less(was, now, bill.day(now.today))
  }
}
