// The bill that's being slid, from the finger going down until it lifts.
part of state

var slide: Slide? = none
pub live is_sliding = @slide is not none

// A second finger takes over, and the first one's slide is dropped.
pub fn begin_slide(bill: Bill, pointer: Int, x: F64) {
  day = bill.day(@today)
  pick(bill.id)
  @slide = Slide { bill: bill.id, pointer, from_x: x, from_day: day, day }
}

pub fn continue_slide(pointer: Int, x: F64, day_width: F64) {
  if edit @slide is some(held) and held.pointer == pointer { held.follow(x, day_width, @today) }
}

pub fn finish_slide(pointer: Int) {
  held = @slide else return
  if held.pointer != pointer { return }

  @slide = none
  if held.day != held.from_day { move_bill(held.bill, held.day) }
}

pub fn cancel_slide() { @slide = none }
