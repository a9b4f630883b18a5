// A bill that's being slid. Nothing is saved until it's let go.
import ./days { BookDay, Day, last_planned }

// A day is only a few pixels wide on a phone, so a shaky tap would otherwise move the bill.
const tap_pixels = 7.0

pub data Slide {
  bill: Int,
  pointer: Int,
  from_x: F64,
  from_day: BookDay,
  day: BookDay,
  is_under_way: Bool = false,
}

pub fn Slide.follow(edit self, x: F64, day_width: F64, today: Day) {
  distance = x - @from_x
  if distance.abs() > tap_pixels { @is_under_way = true }
  if not @is_under_way { return }

  exact_day = F64(@from_day) + distance / day_width
  @day = exact_day.round().to_int_clamped(today, last_planned(today))
}

// Where a slider's key takes a bill that's on `day`.
pub fn day_after_key(key: Str, day: Day, today: Day) -> Day? {
  wanted = match key {
    "ArrowLeft" | "ArrowDown" => day - 1
    "ArrowRight" | "ArrowUp" => day + 1
    "PageDown" => day - 7
    "PageUp" => day + 7
    "Home" => today
    "End" => last_planned(today)
    else => return none
  }

  wanted.clamp(today, last_planned(today))
}
