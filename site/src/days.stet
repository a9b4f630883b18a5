// Days, which are counted from 1 January 1970, and the ways that the page names them.
import time
import zone

pub type Day = Int

// A day that the books can hold, from 2000 to 2099. Any other year is a slip of the thumb.
pub type BookDay = Day where 10_957 <= it <= 47_481

// Nine whole weeks, which take in any two months.
pub const days_planned = 63

// For this many days after them, a bill isn't counted but is worth a mention.
pub const days_just_beyond = 28

pub fn last_planned(today: Day) -> Day {
  claim result == today + 9 * 7 - 1

  today + days_planned - 1
}

pub fn date_of(day: Day) -> time.Date { time.Date.from_day_number(day) }

fn format(pattern: Str, day: Day) -> Text { zone.format(pattern, date_of(day).start_of_day()) }

pub fn month_name(day: Day) -> Text { format("%b", day) }

fn needs_year(day: Day, today: Day) -> Bool { (day - today).abs() > 180 }

// Such as "5 Mar", with the year if the day is so far off that it could be mistaken.
pub fn short_date(day: Day, today: Day) -> Text {
  format(if needs_year(day, today) { "%-d %b %Y" } else { "%-d %b" }, day)
}

// Such as "Fri 5 Mar".
pub fn weekday_date(day: Day) -> Text { format("%a %-d %b", day) }

// The same, with the year if the day is so far off that it could be mistaken.
pub fn clear_date(day: Day, today: Day) -> Text {
  if needs_year(day, today) { format("%a %-d %b %Y", day) } else { weekday_date(day) }
}

// What someone would call a day that's near enough to need no date.
pub fn near_name(day: Day, today: Day) -> Text? {
  end_of_next_week = today - date_of(today).weekday() + 14
  match day - today {
    0 => "today"
    1 => "tomorrow"
    2..=6 => format("%A", day)
    7..=13 if day <= end_of_next_week => format("next %A", day)
    else => none
  }
}

// Such as "Thursday" or "Thursday 18 March".
pub fn spoken(day: Day, today: Day) -> Text { near_name(day, today) else format("%A %-d %B", day) }
