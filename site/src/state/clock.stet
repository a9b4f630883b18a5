// Today's date, which moves on while the page is open.
part of state

pub var today = read_today()

fn read_today() -> BookDay {
  date = locale.local_date(Clock.now()) else panic("a browser knows its own time zone")
  date.day_number()
}

task follow_the_clock {
  loop {
    await sleep(1m)
    @today = read_today()
  }
}

// A phone stops a page's timers while it's in a pocket.
task catch_up_on_waking {
  loop {
    await Window.wait_for(["visibilitychange", "focus"])
    @today = read_today()
  }
}
