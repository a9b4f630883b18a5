// A bill, and the rule for moving one.
import ./days { BookDay, Day }
import ./money { Amount }

pub table Kind | label: Str {
  wages        | "Wages"
  supplier     | "Supplier"
  tax          | "Tax"
}

// A move is kept apart from the due date, so that the due date is never lost. Bills that come from
// one regular payment share a `series`.
pub data Bill {
  key id: Int,
  name: Text,
  kind: Kind,
  amount: Amount,
  due: BookDay,
  moved_to: BookDay? = none,
  series: Int? = none,
} where kind != :wages or moved_to is none

pub fn Bill.can_move(self) -> Bool { @kind != :wages }

pub fn Bill.follows(self, other: Bill) -> Bool {
  claim result == (@series is some(series) and other.series == series and other.due < @due)

  @series is not none and @series == other.series and @due > other.due
}

// The day that the money leaves. A bill that's still unpaid after its day has to be met today.
pub fn Bill.day(self, today: Day) -> Day {
  claim result >= today
  claim if @kind == :wages and @due >= today { result == @due }

  // The claims about what's safe share this function with the code, so it's pinned down here.
  claim match @moved_to {
    some(chosen) => result == if chosen < today { today } else { chosen }
    none => result == if @due < today { today } else { @due }
  }

  max(@moved_to else @due, today)
}

pub fn Bill.moved(self, day: BookDay) -> Bill {
  claim identical(result, Bill { ..self, moved_to: result.moved_to })
  claim if @kind == :wages { identical(result, self) } else { (result.moved_to else @due) == day }

  if not @can_move() { return self }
  Bill { ..self, moved_to: if day == @due { none } else { day } }
}

// Returns the bills with the one that has this id moved to `day`.
pub fn with_move(bills: [Bill], id: Int, day: BookDay) -> List<Bill> {
  claim result.size == bills.size
  claim every i, bill in bills {
    result[i].amount == bill.amount and result[i].due == bill.due
  }

  claim every i, bill in bills {
    if bill.id != id or bill.kind == :wages {
      identical(result[i], bill)
    } else {
      (result[i].moved_to else bill.due) == day
        and identical(result[i], Bill { ..bill, moved_to: result[i].moved_to })
    }
  }

  bills.map(bill => if bill.id == id { bill.moved(day) } else { bill })
}
