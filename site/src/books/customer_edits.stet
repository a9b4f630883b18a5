// Adding, editing and deleting a customer, and finding one by name.
part of books

pub fn Books.add_customer(edit self, name: Str, phone: Str, history: [DaysLate]) -> ignorable Int {
  claim fails == any one in old @customers { is_same_name(one.name, name) }
  claim if fails {
    identical(self, old self)
  } else {
    @customers == old @customers + [Customer { id: result, name, phone, history }]
  }

  if @customer_named(name) is not none { fail Refusal.name_taken(name) }
  id = @new_id()
  @customers.push(Customer { id, name, phone, history })
  id
}

pub fn Books.revise_customer(edit self, id: Int, name: Str, phone: Str, history: [DaysLate]) {
  // Only another's name is refused, and never the spelling that they already have.
  claim if fails {
    identical(self, old self)
      and (any other in @customers { other.id != id and is_same_name(other.name, name) })
      and every was in @customers { was.id != id or not is_same_spelling(was.name, name) }
  }

  claim @customers.size == old @customers.size
  claim fails or every i, was in old @customers {
    @customers[i] == if was.id == id { Customer { ..was, name, phone, history } } else { was }
  }

  at = @customers.find_where(customer => customer.id == id) else return
  if not @may_rename(@customers[at].name, name) { fail Refusal.name_taken(name) }

  edit customer = @customers[at]
  (customer.name, customer.phone, customer.history) = (name, phone, history)
}

// Their unpaid invoices go with them.
pub fn Books.remove_customer(edit self, id: Int) {
  claim @customers == (old @customers).filter(customer => customer.id != id)

  @customers.retain(customer => customer.id != id)
}

pub fn Books.clear_write_off(edit self, id: Int) {
  claim @customers.size == old @customers.size
  claim every i, was in old @customers {
    @customers[i] == if was.id == id { Customer { ..was, written_off: none } } else { was }
  }

  at = @customers.find_where(customer => customer.id == id) else return
  @customers[at].written_off = none
}

// Lookups and helpers.

fn Books.may_rename(self, from: Str, to: Str) -> Bool {
  if is_same_spelling(from, to) { return true }

  // One of two namesakes may be respelt, so long as the spelling still tells them apart.
  if is_same_name(from, to) {
    return not @customers.any(one => is_same_spelling(one.name, to))
  }

  @customer_named(to) is none
}

// Returns the customer who has this name. Older books may have several, and then an exact spelling
// wins, or else the first. If the name is on an invoice that's being edited, `owed_by` is the id
// of its customer, who keeps it even if another is spelt just the same.
pub fn Books.customer_named(self, name: Str, owed_by: Int? = none) -> Customer? {
  claim (result is none) == every one in @customers { not is_same_name(one.name, name) }
  claim if result is some(found) { @customers.has(found) and is_same_name(found.name, name) }
  claim every one in @customers {
    if is_same_spelling(one.name, name) {
      result is some(found)
        and is_same_spelling(found.name, name)
        and (one.id != owed_by or found.id == one.id)
    }
  }

  exact = @customers.filter(one => is_same_spelling(one.name, name))
  if exact.is_empty() {
    return @customers.first_where(one => is_same_name(one.name, name))
  }

  exact.first_where(one => one.id == owed_by) else exact[0]
}
