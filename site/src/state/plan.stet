// The chosen bill, and all that's worked out from the books for the screens to show.
part of state

live saved_plan = @books.forecast(@today)

// The page opens on the largest order, which is the likeliest to be on her mind.
pub var picked_id = @saved_plan.largest_order()?.id

// While a bill slides, the whole page shows what would happen if it were let go.
pub live plan = if @slide is some(held) and held.day != held.from_day {
  after_move(@saved_plan, held.bill, held.day)
} else {
  @saved_plan
}

pub live picked = @plan.planned_bills().first_where(bill => bill.id == @picked_id)

// These don't depend on where the bill is, so they aren't worked out again as it slides.
pub live choices = @picked_id.map(id => moving.choices(@saved_plan, id))

// The later bill that the picked one puts at risk, where it is now.
pub live squeezed: Bill? = if @picked is some(bill)
    and bill.can_move()
    and @choices?.on(bill.day(@today)) is some(:squeezes(_)) {
  first_left_shorter(@plan, bill.id)
} else {
  none
}

pub live calls = calls.promised_last(calls.calls(@plan), @today)
pub live spare_each_day = List.filled_by(days_planned, ahead => @plan.spare(@today + ahead))

// Another bill's slide is dropped, since the picked bill's days are judged on the saved books.
pub fn pick(id: Int?) {
  if id != @picked_id { cancel_slide() }
  @picked_id = id
}
