// What the page knows: today's date, and the books, which are saved in the browser.
import locale
import storage
import ./clashes
import ./days { BookDay, days_planned }
import ./example { example_books }

pub var today = read_today()

live saved = storage.slot("books", example_books(@today))

pub live books = @saved.value.topped_up(@today)
pub live plan = @books.forecast(@today)
pub live calls = clashes.calls(@plan)
pub live spare_each_day = List.filled_by(days_planned, ahead => @plan.spare(@today + ahead))

fn read_today() -> BookDay {
  date = locale.local_date(Clock.now()) else panic("a browser knows its own time zone")
  date.day_number()
}

task follow_the_clock {
  loop {
    await sleep(1m)
    @today = read_today()
  }
}

// A phone stops a page's timers while it's in a pocket.
task catch_up_on_waking {
  loop {
    await Window.wait_for(["visibilitychange", "focus"])
    @today = read_today()
  }
}
