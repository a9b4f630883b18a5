// Entering the bills that repeat, and changing all the later ones of a series.
part of books

// Returns the books with every regular payment entered up to the end of the planned weeks. The
// page does this afresh each day without saving it, so the bills are entered in order of day, which
// gives each the same id as yesterday.
pub fn Books.topped_up(take self, today: Day) -> Books {
  spec last = today + 9 * 7 - 1
  spec kept = old @bills.size

  claim result.cash == old @cash and result.customers == old @customers
  claim result.bills.size >= kept and every i, bill in old @bills { result.bills[i] == bill }

  // No payday is missed, made up or entered twice, and the later ones are still to come.
  claim misses_none(old @regulars, result.bills, last)
  claim invents_none(old @regulars, result.bills[kept..], last)
  claim result.bills[kept..].all_distinct(bill => (bill.series, bill.due))
  claim result.is_topped_up(today)
  claim result.regulars.size == old @regulars.size
  claim every i, regular in old @regulars { result.regulars[i].resumes_after(regular, last) }

  while soonest(@regulars) is some((at, due)) and due <= last_planned(today) {
    invariant @bills.size >= kept and @regulars.size == old @regulars.size
    invariant invents_none(old @regulars, @bills[kept..], last)
    invariant @bills[kept..].all_distinct(bill => (bill.series, bill.due))
    invariant every i, regular in old @regulars {
      @regulars[i].has_entered(regular, @bills[kept..])
    }

    @bills.push(Bill { ..@regulars[at].pattern, id: @next_id, due })
    @next_id += 1
    @regulars[at].made += 1
  }

  self
}

// Gives a regular bill's name and amount to all that follow it.
pub fn Books.carry_forward(edit self, id: Int) {
  claim fails == (old self).has_overtaken(id)
  claim if fails { identical(self, old self) }
  claim every chosen in old @bills {
    if chosen.id == id { keeps_those_due_by(old @regulars, @regulars, chosen.due) }
  }

  claim @bills.size == old @bills.size
  claim every i, bill in old @bills {
    @bills[i].due == bill.due and @bills[i].moved_to == bill.moved_to
  }

  // Those that aren't entered yet keep their days too.
  claim @regulars.size == old @regulars.size
  claim every i, regular in old @regulars {
    now = @regulars[i].pattern
    @regulars[i] == Regular {
      ..regular,
      pattern: Bill { ..regular.pattern, name: now.name, amount: now.amount },
    }
  }

  // The amount reaches every later bill of the series, and no other.
  claim every chosen in old @bills {
    if succeeds and chosen.id == id {
      (every i, bill in old @bills {
        @bills[i].amount == if bill.follows(chosen) { chosen.amount } else { bill.amount }
      })
        and every i, regular in old @regulars {
          @regulars[i].pattern.amount
            == if regular.pattern.series == chosen.series {
              chosen.amount
            } else {
              regular.pattern.amount
            }
        }
    }
  }

  @refuse_if_overtaken(id)
  model = copy (@bills.first_where(bill => bill.id == id) else return)
  for edit bill in @bills {
    if bill.follows(model) { (bill.name, bill.amount) = (model.name, model.amount) }
  }

  at = @regulars.find_where(regular => regular.pattern.series == model.series) else return
  edit pattern = @regulars[at].pattern
  (pattern.name, pattern.amount) = (model.name, model.amount)
}

// Makes this bill the last of its series.
pub fn Books.end_series(edit self, id: Int) {
  claim fails == (old self).has_overtaken(id)
  claim if fails { identical(self, old self) }
  claim every chosen in old @bills {
    if chosen.id == id { keeps_those_due_by(old @regulars, @regulars, chosen.due) }
  }

  claim every bill in @bills { (old @bills).has(bill) }
  claim fails or every bill in old @bills {
    @bills.has(bill) == not any chosen in old @bills { chosen.id == id and bill.follows(chosen) }
  }

  // Every other regular payment goes on.
  claim every regular in @regulars { (old @regulars).has(regular) }
  claim fails or every regular in old @regulars {
    @regulars.has(regular) == not any chosen in old @bills {
      chosen.id == id and chosen.series == regular.pattern.series
    }
  }

  @refuse_if_overtaken(id)
  last = copy (@bills.first_where(bill => bill.id == id) else return)
  proof ids.fewer_bills_stay_numbered(@bills, @next_id, bill => not bill.follows(last))
  proof ids.fewer_regulars_stay_numbered(
    @regulars,
    @next_id,
    one => one.pattern.series != last.series,
  )
  @bills.retain(bill => not bill.follows(last))
  @regulars.retain(regular => regular.pattern.series != last.series)
}

// The bills that aren't entered yet can only be changed all together, so they must all be later.
fn Books.refuse_if_overtaken(self, id: Int) {
  claim fails == @has_overtaken(id)

  chosen = @bills.first_where(bill => bill.id == id) else return
  for regular in @regulars {
    due = regular.next_due() else continue
    if regular.pattern.series == chosen.series and due <= chosen.due { fail Refusal.overtaken(due) }
  }
}

// What the claims above mean.

// Whether no regular payment has a day in the nine weeks, or before them, that's yet to be entered.
pub spec fn Books.is_topped_up(self, today: Day) -> Bool {
  every regular in @regulars {
    every day: BookDay {
      if regular.awaits(day) { day >= today + 9 * 7 }
    }
  }
}

spec fn Books.has_overtaken(self, id: Int) -> Bool {
  any chosen in @bills {
    chosen.id == id and any regular in @regulars {
      regular.pattern.series == chosen.series
        and regular.next_due() is some(due)
        and due <= chosen.due
    }
  }
}
