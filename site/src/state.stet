// What the page knows: today's date, the books, which are saved in the browser, and the bill in
// hand.
import locale
import storage
import extra/undo
import ./bills { Bill, Kind }
import ./books { Books, Entry, read_books }
import ./calls
import ./days { BookDay, days_planned }
import ./example { example_books }
import ./moving { after_move, first_left_shorter }
import ./regulars { Interval }
import ./sliding { Slide }

pub var today = read_today()

// Earlier releases keep the books here, where a killed browser can lose a minute of saves.
live older_place =
  storage.slot("books", example_books(@today), from_text: read_books, shows_notice: false)

live saved = storage.slot(
  "books",
  @older_place.value,
  from_text: read_books,
  area: :unsent,
  shows_notice: false,
  on.outside_change: forget_own_changes(),
)

var history = undo.History<Books>.new(max_steps: Size.largest())

// The bill that the latest step moved by a key, which may still be held down.
var keyed_id: Int? = none

pub live is_unreadable = @saved.found is none
  and @older_place.found is none
  and (@saved.is_unreadable or @older_place.is_unreadable)

// Whether the books on screen would be lost by a reload. A slot keeps a change that it couldn't
// save.
pub live is_unsaved = @saved.has_failed or (@saved.found is none and @older_place.has_failed)

pub live can_undo = @history.can_undo()
pub live can_redo = @history.can_redo()

pub live books = @saved.value.topped_up(@today)
live saved_plan = @books.forecast(@today)

// The page opens on the largest order, which is the likeliest to be on her mind.
pub var picked_id = @saved_plan.largest_order()?.id
var slide: Slide? = none
pub live is_sliding = @slide is not none

// While a bill slides, the whole page shows what would happen if it were let go.
pub live plan = if @slide is some(held) and held.day != held.from_day {
  after_move(@saved_plan, held.bill, held.day)
} else {
  @saved_plan
}

pub live picked = @plan.planned_bills().first_where(bill => bill.id == @picked_id)

// These don't depend on where the bill is, so they aren't worked out again as it slides.
pub live choices = @picked_id.map(id => moving.choices(@saved_plan, id))

// The later bill that the picked one puts at risk, where it is now.
pub live squeezed: Bill? = if @picked is some(bill)
    and bill.can_move()
    and @choices?.on(bill.day(@today)) is some(:squeezes(_)) {
  first_left_shorter(@plan, bill.id)
} else {
  none
}

pub live calls = calls.promised_last(calls.calls(@plan), @today)
pub live spare_each_day = List.filled_by(days_planned, ahead => @plan.spare(@today + ahead))

// Saves a change, as one step for Undo. If it fails, none of it is saved.
pub fn change<E>(make_change: pure fn(edit Books) fails E) fails E {
  before = save(make_change) else return
  @history.record(before)
  @keyed_id = none
}

// Returns the books as they were, if that has changed them.
fn save<E>(make_change: pure fn(edit Books) fails E) -> Books? fails E {
  (before, now) = (copy @books, @today)
  cancel_slide()
  @saved.change(newest => {
    newest = newest.topped_up(now)
    make_change(edit newest)
  })

  if @books != before { before } else { none }
}

pub fn replace_books(replacement: Books) {
  change(it => it = copy replacement)
  pick(@saved_plan.largest_order()?.id)
}

pub fn undo_change() {
  var restored = copy @books
  cancel_slide()
  if @history.undo(edit restored) { restore(restored) }
}

pub fn redo_change() {
  var restored = copy @books
  cancel_slide()
  if @history.redo(edit restored) { restore(restored) }
}

// A tab with unsaved changes doesn't hear of another's save, which `set` would erase.
fn restore(restored: Books) {
  @saved.change(newest => newest = copy restored)
  @keyed_id = none
}

// Once another tab has saved, Undo would erase its work.
fn forget_own_changes() {
  cancel_slide()
  @history.clear()
  @keyed_id = none
}

// Another bill's slide is dropped, since the picked bill's days are judged on the saved books.
pub fn pick(id: Int?) {
  if id != @picked_id { cancel_slide() }
  @picked_id = id
}

// A new bill is picked, so that its safe days show at once.
pub fn add_bill(kind: Kind, entry: Entry, repeats: Interval?) {
  change(it => it.add_bill(kind, entry, repeats: repeats))
  pick(@saved.value.bills.last()?.id)
}

pub fn move_bill(id: Int, day: BookDay) { change(it => it.move_bill(id, day)) }

// However long a key is held down, its moves are one step for Undo.
pub fn move_bill_by_key(id: Int, day: BookDay, is_repeat: Bool) {
  if not is_repeat { @keyed_id = none }
  before = save(it => it.move_bill(id, day)) else return
  if @keyed_id != id { @history.record(before) }
  @keyed_id = id
}

// A second finger takes over, and the first one's slide is dropped.
pub fn begin_slide(bill: Bill, pointer: Int, x: F64) {
  day = bill.day(@today)
  @picked_id = bill.id
  @slide = Slide { bill: bill.id, pointer, from_x: x, from_day: day, day }
}

pub fn continue_slide(pointer: Int, x: F64, day_width: F64) {
  if edit @slide is some(held) and held.pointer == pointer { held.follow(x, day_width, @today) }
}

pub fn finish_slide(pointer: Int) {
  held = @slide else return
  if held.pointer != pointer { return }

  @slide = none
  if held.day != held.from_day { move_bill(held.bill, held.day) }
}

pub fn cancel_slide() { @slide = none }

fn read_today() -> BookDay {
  date = locale.local_date(Clock.now()) else panic("a browser knows its own time zone")
  date.day_number()
}

// If a release is rolled back, it mustn't show stale books as today's.
task keep_the_older_place_current {
  run while not @saved.has_failed
  restart on @saved.found

  if @saved.found is some(newest) and @older_place.found != newest { @older_place.set(newest) }
}

task follow_the_clock {
  loop {
    await sleep(1m)
    @today = read_today()
  }
}

// A phone stops a page's timers while it's in a pocket.
task catch_up_on_waking {
  loop {
    await Window.wait_for(["visibilitychange", "focus"])
    @today = read_today()
  }
}
