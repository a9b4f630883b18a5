// Theorems on what it means to the owner that a bill is Safe. The sums here are written afresh and
// not shared with the forecast, so that a slip there can't hide by being made twice.
import ../bills { Bill }
import ../books { Books }
import ../cash { Share, pot_part }
import ../customers { Expected, Invoice }
import ../days { BookDay }
import ../forecast { Forecast }
import ../lemmas/sums { tax_takes_no_more_than_itself }
import ../reference_sums { missing, pot_behind }

// Let each invoice arrive on any day up to its latest, or whenever it likes if it has none. Then a
// safe bill doesn't bounce, nor does any before it, and only tax is ever met from the tax pot. That
// goes for the tax up to any `tax_day` on the way, which can't use a share that comes after it.
pub proof fn nothing_bounces_up_to_a_safe_bill(
  plan: Forecast,
  safe: Bill,
  earlier: Bill,
  tax_day: Int,
  arrival: fn(Expected) -> Int,
) {
  require plan.today <= tax_day <= earlier.day(plan.today)
  require plan.is_safe(safe)
  require plan.bills.has(earlier) and earlier.day(plan.today) <= safe.day(plan.today)
  require every one in plan.expected {
    if one.latest is some(latest) { arrival(one) <= latest }
  }

  spec day = earlier.day(plan.today)
  spec share = plan.cash.tax_share
  spec arrived = plan.expected.sum(one => if arrival(one) < day {
    one.invoice.amount - put_by(one.invoice, share)
  } else {
    0
  })

  spec pot = plan.cash.tax_pot
    + plan.expected.sum(one => if arrival(one) < tax_day { put_by(one.invoice, share) } else { 0 })
  spec tax =
    plan.bills.sum(b => if b.kind == :tax and b.day(plan.today) <= tax_day { b.amount } else { 0 })
  spec rest =
    plan.bills.sum(b => if b.kind != :tax and b.day(plan.today) <= day { b.amount } else { 0 })

  claim if earlier.kind != :tax or tax > pot {
    rest <= plan.cash.spending + arrived and rest + tax <= plan.cash.spending + arrived + pot
  }

  prove missing(plan, earlier) == 0 by { prove plan.is_covered(earlier) }
  prove tax - pot <= pot_behind(plan, tax_day)
}

// The same, all the way from the books. Let each customer pay no later than their slowest,
// or than a later day that they've promised, or never pay an invoice that's in dispute or already
// later than their record.
pub proof fn the_books_can_meet_a_safe_bill(
  books: Books,
  today: BookDay,
  safe: Bill,
  earlier: Bill,
  tax_day: Int,
  arrival: fn(Invoice) -> Int,
) {
  require today <= tax_day <= earlier.day(today)
  require books.is_topped_up(today) and books.forecast(today).is_safe(safe)
  require books.bills.has(earlier) and earlier.day(today) <= safe.day(today)
  require every customer in books.customers {
    every invoice in customer.invoices {
      invoice.is_disputed
        or today - invoice.due > customer.slowest_on_record()
        or arrival(invoice) <= customer.latest_for(invoice, today)
    }
  }

  spec day = earlier.day(today)
  spec share = books.cash.tax_share
  spec invoices = books.customers.flat_map(customer => customer.invoices)
  spec arrived =
    invoices.sum(one => if arrival(one) < day { one.amount - put_by(one, share) } else { 0 })
  spec pot = books.cash.tax_pot
    + invoices.sum(one => if arrival(one) < tax_day { put_by(one, share) } else { 0 })
  spec tax =
    books.bills.sum(b => if b.kind == :tax and b.day(today) <= tax_day { b.amount } else { 0 })
  spec rest =
    books.bills.sum(b => if b.kind != :tax and b.day(today) <= day { b.amount } else { 0 })

  claim if earlier.kind != :tax or tax > pot {
    rest <= books.cash.spending + arrived and rest + tax <= books.cash.spending + arrived + pot
  }

  spec expected = books.forecast(today).expected
  prove arrived == expected.sum(one => if arrival(one.invoice) < day {
    one.invoice.amount - put_by(one.invoice, share)
  } else {
    0
  })

  prove pot
    == books.cash.tax_pot + expected.sum(one => if arrival(one.invoice) < tax_day {
      put_by(one.invoice, share)
    } else {
      0
    })

  nothing_bounces_up_to_a_safe_bill(
    books.forecast(today),
    safe,
    earlier,
    tax_day,
    one => arrival(one.invoice),
  )
}

// However much is in the tax pot, or bound for it, that can't make up for spending money that isn't
// there.
pub proof fn the_pot_never_rescues_another_bill(plan: Forecast, bill: Bill) {
  require plan.bills.has(bill) and bill.kind != :tax
  require bill.amount
    > plan.cash.spending
      + plan.expected.sum(one => one.invoice.amount - put_by(one.invoice, plan.cash.tax_share))
  claim not plan.is_safe(bill)
}

// The page doesn't cry wolf: if the money in hand would pay every bill, they're all safe.
pub proof fn enough_in_hand_is_safe(plan: Forecast, bill: Bill) {
  require plan.cash.spending >= plan.bills.sum(one => one.amount)
  claim plan.is_safe(bill)

  prove every one: Bill { missing(plan, one) == 0 } by {
    tax_takes_no_more_than_itself(plan, one.day(plan.today))
  }
}

// What the words above mean.

// What paying the rest of an invoice puts in the pot.
spec fn put_by(invoice: Invoice, share: Share) -> Int { pot_part(invoice, invoice.amount, share) }
