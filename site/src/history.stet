// The steps that Undo and Redo go through, which have no limit.
import extra/undo
import ./books { Books }

pub type Direction = undo | redo

// `held_on` is the bill that the latest step moved by a key, which may still be held down.
pub type History { steps: undo.History<Books>, held_on: Int? = none }

pub fn History.new() -> History {
  History { steps: undo.History<Books>.new(max_steps: Size.largest()) }
}

pub fn History.can_undo(self) -> Bool { @steps.can_undo() }

pub fn History.can_redo(self) -> Bool { @steps.can_redo() }

// Every change is a step of its own, unless it's a further move by a key that's `held_on` a bill.
pub fn History.record(edit self, take before: Books, held_on: Int? = none) {
  if held_on is none or held_on != @held_on { @steps.record(before) }
  @held_on = held_on
}

// The next change begins a new step, whatever it is.
pub fn History.end_step(edit self) { @held_on = none }

// Takes the books one step back or forward. Returns false if there's no such step.
pub fn History.retrace(edit self, direction: Direction, edit books: Books) -> Bool {
  has_moved = match direction {
    :undo => @steps.undo(edit books)
    :redo => @steps.redo(edit books)
  }

  if has_moved { @end_step() }
  has_moved
}
