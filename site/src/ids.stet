// What it means for things to be numbered: each has an id of its own, which is below the next id to
// be given out.
import ./bills { Bill }
import ./customers { Customer, Invoice }
import ./regulars { Regular }

pub fn bills_are_numbered(bills: [Bill], next_id: Int) -> Bool {
  every i, bill in bills {
    bill.id < next_id
      and (bill.series else bill.id) < next_id
      and every j in 0..i { bills[j].id != bill.id }
  }
}

pub fn customers_are_numbered(customers: [Customer], next_id: Int) -> Bool {
  every i, customer in customers {
    customer.id < next_id and every j in 0..i { customers[j].id != customer.id }
  }
}

// That's among every customer's invoices, and not just their own.
pub fn invoices_are_numbered(customers: [Customer], next_id: Int) -> Bool {
  every payer, customer in customers {
    every at, invoice in customer.invoices {
      invoice.id < next_id and every other_payer, other in customers {
        every other_at, theirs in other.invoices {
          theirs.id != invoice.id or (other_payer == payer and other_at == at)
        }
      }
    }
  }
}

// A series goes by the id of its first bill.
pub fn regulars_are_numbered(regulars: [Regular], next_id: Int) -> Bool {
  every i, regular in regulars {
    regular.pattern.id < next_id
      and regular.pattern.series == regular.pattern.id
      and every j in 0..i { regulars[j].pattern.id != regular.pattern.id }
  }
}

pub proof fn a_new_invoice_keeps_them_numbered(
  before: [Customer],
  after: [Customer],
  payer: Int,
  added: Invoice,
  next_id: Int,
) {
  require invoices_are_numbered(before, added.id)
    and added.id < next_id
    and after.size == before.size
  require every i, was in before {
    after[i].invoices == if i == payer { was.invoices + [added] } else { was.invoices }
  }

  claim invoices_are_numbered(after, next_id)
}

pub proof fn fewer_bills_stay_numbered(bills: [Bill], next_id: Int, is_kept: fn(Bill) -> Bool) {
  require bills_are_numbered(bills, next_id)
  claim bills_are_numbered(bills.filter(is_kept), next_id)
}

pub proof fn fewer_regulars_stay_numbered(
  regulars: [Regular],
  next_id: Int,
  is_kept: fn(Regular) -> Bool,
) {
  require regulars_are_numbered(regulars, next_id)
  claim regulars_are_numbered(regulars.filter(is_kept), next_id)
}
