// Adding, moving, editing, paying and deleting a bill.
part of books

pub fn Books.add_bill(edit self, kind: Kind, entry: Entry, repeats: Interval? = none) {
  spec added = Bill {
    id: old @next_id,
    name: entry.name,
    kind,
    amount: entry.amount,
    due: entry.due,
    series: if repeats is none { none } else { old @next_id },
  }

  claim @bills == old @bills + [added]

  // A bill that repeats is awaited on each of its days but the first, which is the one added here.
  claim if repeats is some(interval) {
    regular = @regulars[@regulars.size - 1]
    @regulars == old @regulars + [regular] and regular.pattern == added and every day: BookDay {
      regular.awaits(day) == (falls_on(entry.due, interval, 0, day) and day != entry.due)
    }
  } else {
    @regulars == old @regulars and added.series is none
  }

  id = @new_id()
  series = repeats.map(_ => id)
  bill = Bill { id, name: entry.name, kind, amount: entry.amount, due: entry.due, series }
  if repeats is some(interval) { @regulars.push(Regular { pattern: bill, interval }) }
  @bills.push(bill)
}

pub fn Books.move_bill(edit self, id: Int, day: BookDay) {
  claim identical(self, Books { ..old self, bills: with_move(old @bills, id, day) })

  @bills = with_move(@bills, id, day)
}

// A new due date takes the place of any move. Wages keep their day here too.
pub fn Books.revise_bill(edit self, id: Int, entry: Entry) {
  claim @bills.size == old @bills.size
  claim every i, bill in old @bills {
    renamed = Bill { ..bill, name: entry.name, amount: entry.amount }
    @bills[i]
      == if bill.id != id {
        bill
      } else if bill.kind == :wages or entry.due == bill.due {
        renamed
      } else {
        Bill { ..renamed, due: entry.due, moved_to: none }
      }
  }

  at = @bills.find_where(bill => bill.id == id) else return
  edit bill = @bills[at]
  (bill.name, bill.amount) = (entry.name, entry.amount)
  if bill.can_move() and entry.due != bill.due { (bill.due, bill.moved_to) = (entry.due, none) }
}

pub fn Books.pay_bill(edit self, id: Int) {
  claim @cash.tax_pot == old @cash.tax_pot
    or any bill in old @bills { bill.id == id and bill.kind == :tax }

  // Just that bill goes, and it's paid for once.
  claim @bills == (old @bills).filter(bill => bill.id != id)
  claim every bill in old @bills {
    if bill.id == id { @cash == (old @cash).after_paying(bill) }
  }

  claim @cash == old @cash or any bill in old @bills { bill.id == id }

  at = @bills.find_where(bill => bill.id == id) else return
  @cash = @cash.after_paying(@bills.remove(at))
}

pub fn Books.remove_bill(edit self, id: Int) {
  claim @bills == (old @bills).filter(bill => bill.id != id)

  @bills.retain(bill => bill.id != id)
}
