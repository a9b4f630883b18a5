// Customers, and what their habits say about when an invoice will be paid.
import ./days { BookDay, Day }
import ./money { Amount, Pence, max_pence }

// A customer is taken to be at least this late until they've made enough payments to show a habit.
pub const assumed_days_late = 30
pub const payments_for_a_habit = 3

// The books span a century, so no payment can be later than that.
pub type DaysLate = Int where 0 <= it <= 36_524

pub data Payment { amount: Amount, day: BookDay }

// `amount` is what's left to pay. That's what every total goes by, and an earlier release that
// doesn't know about `payments` then can't count the same money both in hand and on its way.
// `promised` is the day by which its customer has said that they'll pay what's left.
pub data Invoice {
  key id: Int,
  job: Text,
  amount: Amount,
  due: BookDay,
  payments: List<Payment> = [],
  promised: BookDay? = none,
  is_disputed: Bool = false,
} where amount + payments.sum(payment => payment.amount) <= max_pence

// `history` says how late each past invoice was paid, and `invoices` are those still unpaid.
// `written_off` says how overdue the worst debt was that she has given up on.
pub data Customer {
  key id: Int,
  name: Text,
  phone: Text = "",
  history: List<DaysLate> = [],
  invoices: List<Invoice> = [],
  written_off: DaysLate? = none,
}

// An unpaid invoice, with the last day on which it should arrive. That's none once it's later than
// its customer has ever been, or while it's in dispute, since their habits then say nothing
// about it.
pub data Expected { invoice: Invoice, customer: Text, phone: Text, usual: Day?, latest: Day? }

pub fn Invoice.is_overdue(self, today: Day) -> Bool { @due < today }

// Its latest day, if it's paid this late. A promise isn't money, so it can only put that day off.
fn Invoice.allowing(self, days_late: Int) -> Day { max(@due + days_late, @promised else @due) }

pub type Promise = in_time | too_late | broken

// How its promise stands to a bill on this day, if it has one.
pub fn Invoice.promise_for(self, day: Day, today: Day) -> Promise? {
  claim (result is none) == (@promised is none)
  claim if @promised is some(promised) {
    (result == :in_time) == (today <= promised < day) and (result == :too_late) == (promised >= day)
  }

  promised = try @promised
  if promised >= day { :too_late } else if promised < today { :broken } else { :in_time }
}

pub fn Invoice.paid(self) -> Pence { @payments.sum(payment => payment.amount) }

pub fn Invoice.whole(self) -> Pence { @amount + @paid() }

// How late it was, if a payment on this day clears it. Payments may be entered in any order.
pub fn Invoice.days_late(self, day: BookDay) -> DaysLate {
  claim result >= day - @due and every payment in @payments { result >= payment.day - @due }
  claim result == 0
    or result == day - @due
    or any payment in @payments { result == payment.day - @due }

  latest = @payments.max_by(payment => payment.day) else return max(day - @due, 0)
  max(max(latest.day, day) - @due, 0)
}

// Takes a payment off one of their invoices. Only the one that clears it joins their history, and
// not if it was in dispute.
pub fn Customer.take_payment(edit self, at: Size, payment: Payment) {
  require at < @invoices.size and payment.amount <= @invoices[at].amount

  if payment.amount < @invoices[at].amount {
    edit invoice = @invoices[at]
    invoice.amount -= payment.amount
    invoice.payments.push(payment)
    return
  }

  cleared = @invoices.remove(at)
  if not cleared.is_disputed { @history.push(cleared.days_late(payment.day)) }
}

pub fn Customer.slowest_on_record(self) -> Int {
  claim every late in @history { late <= result }
  claim if @history.is_empty() {
    result == 30
  } else {
    any late in @history { late == result }
  }

  @history.max() else assumed_days_late
}

// An invoice that's overdue now is evidence too, unless it's in dispute.
pub fn Customer.slowest_so_far(self, today: Day) -> Int {
  claim result >= @slowest_on_record()
  claim every invoice in @invoices { invoice.is_disputed or today - invoice.due <= result }
  claim result == @slowest_on_record()
    or any invoice in @invoices { not invoice.is_disputed and result == today - invoice.due }

  undisputed = @invoices.filter(invoice => not invoice.is_disputed)
  oldest = undisputed.min_by(invoice => invoice.due) else return @slowest_on_record()
  max(@slowest_on_record(), today - oldest.due)
}

pub fn Customer.has_a_habit(self) -> Bool { @history.size >= payments_for_a_habit }

// How many days their invoices are stretched by. Only their record says which are counted at all.
pub fn Customer.slowest(self, today: Day) -> Int {
  claim result >= @slowest_on_record()
  claim every invoice in @invoices { invoice.is_disputed or today - invoice.due <= result }
  claim if @history.size < 3 { result >= 30 }
  claim if @written_off is some(late) { result >= late }
  claim result == @slowest_so_far(today)
    or (@history.size < 3 and result == 30)
    or @written_off == result

  assumed = if @has_a_habit() { 0 } else { assumed_days_late }
  max(@slowest_so_far(today), max(assumed, @written_off else 0))
}

// The middle of their history, or the later of the two in the middle.
pub fn Customer.usual(self) -> Int? { @history.sorted().get(@history.size / 2) }

// The day that their habits give an invoice, or the day promised if that's later.
pub spec fn Customer.latest_for(self, invoice: Invoice, today: Day) -> Int {
  by_habit = invoice.due + @slowest(today)
  if invoice.promised is some(day) and day > by_habit { day } else { by_habit }
}

// Whether this is one of their invoices, with their name and phone, and its latest day.
pub spec fn Customer.accounts_for(self, one: Expected, today: Day) -> Bool {
  @invoices.has(one.invoice)
    and one.customer == @name
    and one.phone == @phone
    and match one.latest {
      some(latest) => not one.invoice.is_disputed
        and today - one.invoice.due <= @slowest_on_record()
        and latest == @latest_for(one.invoice, today)
      none => one.invoice.is_disputed or today - one.invoice.due > @slowest_on_record()
    }
}

pub fn Customer.expected(self, today: Day) -> List<Expected> {
  claim result.size == @invoices.size
  claim every i, invoice in @invoices { result[i].invoice == invoice }

  // No invoice is expected sooner than any past payment suggests, or on a day that has gone.
  claim every expected in result {
    if expected.latest is some(latest) {
      latest >= today and every late in @history { expected.invoice.due + late <= latest }
    }
  }

  claim every expected in result {
    (expected.latest is none)
      == (expected.invoice.is_disputed or today - expected.invoice.due > @slowest_on_record())
  }

  claim every expected in result {
    if expected.latest is some(latest) { latest == @latest_for(expected.invoice, today) }
  }

  (on_record, slowest, usual) = (@slowest_on_record(), @slowest(today), @usual())
  @invoices.map(invoice => Expected {
    invoice,
    customer: @name,
    phone: @phone,
    usual: usual.map(late => invoice.due + late),
    latest: if invoice.is_disputed or invoice.due + on_record < today {
      none
    } else {
      invoice.allowing(slowest)
    },
  })
}

// Money can arrive at any hour, so it only pays for bills from the next day on.
pub fn Expected.is_sure_before(self, day: Day) -> Bool { @latest is some(latest) and latest < day }

// Whether it falls due in time for a bill on this day, but may not have arrived.
pub fn Expected.is_in_doubt_for(self, day: Day) -> Bool {
  claim result == (@invoice.due < day and day <= (@latest else day))

  @invoice.due < day and not @is_sure_before(day)
}

pub fn Expected.is_promised_for(self, day: Day, today: Day) -> Bool {
  @invoice.promise_for(day, today) == :in_time
}

// Reads a history such as "6, 12, 9". A payment that came early counts as on time.
pub fn parse_history(typed: Str) -> List<DaysLate>? {
  var history = List<DaysLate>()
  for word in typed.replace(",", " ").words() {
    history.push(try DaysLate.of(max(try word.to_int(), 0)))
  }

  history
}
