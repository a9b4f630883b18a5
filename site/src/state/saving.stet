// Where the browser keeps the books. They're saved in the main place, which outlasts a killed
// browser, and then copied to the older place, where earlier releases look for them. A place that
// the browser refuses a save holds on to the change, but only until the page is reloaded.
part of state

// A killed browser can lose a minute of saves here.
live older_place =
  storage.slot("books", example_books(@today), from_text: read_books, shows_notice: false)

live main_place = storage.slot(
  "books",
  @older_place.value,
  from_text: read_books,
  area: :unsent,
  shows_notice: false,
  on.outside_change: forget_own_changes(),
)

// The books come from the first of these that has any that can be read.
type Source = main_place | older_place | example

live source: Source = if @main_place.found is not none {
  :main_place
} else if @older_place.found is not none {
  :older_place
} else {
  :example
}

// The books as she last changed them, without the repeating bills that have come due since.
live saved_books = @main_place.value

pub live books = @saved_books.topped_up(@today)

// Whether she has saved books, but is shown the example since they can't be read.
pub live is_unreadable =
  @source == :example and (@main_place.is_unreadable or @older_place.is_unreadable)

// Whether the books on screen would be lost by a reload. A refused copy in the older place only
// matters once the main place has none.
pub live is_unsaved = @main_place.has_failed or (@source != :main_place and @older_place.has_failed)

// A tab with refused changes doesn't hear of another tab's save. So even Undo saves by the slot's
// `change`, which then refuses to write over that tab's work.
fn save<E>(make_change: pure fn(edit Books) fails E) fails E { @main_place.change(make_change) }

// If a release is rolled back, it mustn't show stale books as today's.
task keep_the_older_place_current {
  run while not @main_place.has_failed
  restart on @main_place.found

  if @main_place.found is some(newest) and @older_place.found != newest { @older_place.set(newest) }
}
