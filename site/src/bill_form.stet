// The forms that add a bill and edit one.
import widgets/toasts
import ./bills { Bill, Kind }
import ./days { clear_date, date_of }
import ./editor { EntryFields, FormDialog, submit }
import ./money { figures }
import ./regulars { Interval }
import ./state
import ./typed { Problem, TypedEntry }

pub view NewBillForm() {
  var draft = TypedEntry { due: date_of(state.today) }
  var kind = Kind.supplier
  var repeats: Interval? = none

  fn save() {
    entry = @draft.to_entry()
    if @repeats is not none and entry.due < state.today {
      fail Problem { message: "For a bill that repeats, give the next date that it’s due." }
    }

    state.add_bill(@kind, entry, @repeats)
  }

  <FormDialog title="New bill" on.save={submit(() => save())}>
    <EntryFields entry={edit @draft} example="paving order"/>
    <label>
      "Kind"
      <select value={edit @kind}>
        for choice in Kind.all { <option value={choice.name}>{choice.label}</option> }
      </select>
    </label>
    <label>
      "Repeats"
      <select value={edit @repeats}>
        <option value="">"Never"</option>
        for choice in Interval.all { <option value={choice.name}>{choice.label}</option> }
      </select>
    </label>
  </FormDialog>
}

pub view BillForm(bill: Bill) {
  var draft = TypedEntry { name: bill.name, amount: figures(bill.amount), due: date_of(bill.due) }
  var with_later = false

  fn save(id: Int, is_for_later: Bool) {
    entry = @draft.to_entry()
    state.change(books => {
      books.revise_bill(id, entry)
      if is_for_later { books.carry_forward(id) }
    })
  }

  fn delete(id: Int, is_for_later: Bool) {
    state.change(books => {
      if is_for_later { books.end_series(id) }
      books.remove_bill(id)
    })

    toasts.show("Deleted “{bill.name}”.")
  }

  <FormDialog
    title="Edit bill"
    can_delete={true}
    on.save={submit(() => save(bill.id, @with_later))}
    on.delete={submit(() => delete(bill.id, @with_later))}
  >
    <EntryFields entry={edit @draft} example="paving order" is_date_fixed={not bill.can_move()}/>
    if not bill.can_move() {
      <small>"Wages can’t be moved, so their date is fixed."</small>
    }
    if bill.moved_to is some(day) {
      <small>
        "You’ve moved this to {clear_date(day, state.today)}. A new due date undoes that."
      </small>
    }
    if bill.series is not none {
      <label>
        <input type="checkbox" checked={edit @with_later}/>
        "Do the same to the later ones"
        <small>"They get this name and amount, or are deleted with it. Their dates stay."</small>
      </label>
    }
  </FormDialog>
}
