// What the page knows, which is all that the views read or change. Each job has a part of its own
// in state/, and each part changes only its own vars.
import locale
import storage
import ./bills { Bill, Kind }
import ./books { Books, Entry, read_books }
import ./calls
import ./days { BookDay, days_planned }
import ./example { example_books }
import ./history { Direction, History }
import ./moving { after_move, first_left_shorter }
import ./regulars { Interval }
import ./sliding { Slide }

// Vars get their first values in this order.
part state/clock, state/saving, state/changes, state/slide, state/plan
