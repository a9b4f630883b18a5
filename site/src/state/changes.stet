// Changing the books, and taking a change back.
part of state

var history = History()

pub live can_undo = @history.can_undo()
pub live can_redo = @history.can_redo()

// Saves a change, as one step for Undo. If it fails, none of it is saved.
pub fn change<E>(make_change: pure fn(edit Books) fails E) fails E {
  if apply(make_change) is some(before) { @history.record(before) }
}

// Returns the books as they were, if that has changed them.
fn apply<E>(make_change: pure fn(edit Books) fails E) -> Books? fails E {
  (before, now) = (copy @books, @today)
  cancel_slide()
  save(newest => {
    newest = newest.topped_up(now)
    make_change(edit newest)
  })

  if @books != before { before } else { none }
}

pub fn replace_books(replacement: Books) {
  change(it => it = copy replacement)
  pick(@saved_plan.largest_order()?.id)
}

// A new bill is picked, so that its safe days show at once.
pub fn add_bill(kind: Kind, entry: Entry, repeats: Interval?) {
  change(it => it.add_bill(kind, entry, repeats: repeats))
  pick(@saved_books.bills.last()?.id)
}

pub fn move_bill(id: Int, day: BookDay) { change(it => it.move_bill(id, day)) }

// However long a key is held down, its moves are one step for Undo.
pub fn move_bill_by_key(id: Int, day: BookDay, is_repeat: Bool) {
  if not is_repeat { @history.end_step() }
  if apply(it => it.move_bill(id, day)) is some(before) { @history.record(before, held_on: id) }
}

pub fn retrace(direction: Direction) {
  var restored = copy @books
  cancel_slide()
  if @history.retrace(direction, edit restored) { save(newest => newest = copy restored) }
}

// Once another tab has saved, Undo would erase its work.
fn forget_own_changes() {
  cancel_slide()
  @history = History()
}
