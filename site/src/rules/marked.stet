// A shift with a mark in its plan, at which the player looks at the works and changes the plan.
import ./shift { Shift }
import ./works { Works }

// `mark` is how many of the plan's units and turns come before the mark, if there is one. A plug
// isn't in the plan, so it goes with the color that needs it.
pub type Marked { pub readonly shift: Shift, pub readonly mark: Int? }

pub fn Marked.new(take shift: Shift) -> Marked { Marked { shift, mark: none } }

// The shift without the part of its plan that's after a position.
fn up_to(take shift: Shift, position: Int) -> Shift {
  _ = shift.plan.split_off(position)
  shift
}

// The works as they'll be at the mark, or when the pump stops if there's none.
pub fn Marked.ahead(self) -> Works {
  mark = @mark else return @shift.preview().works
  up_to(@shift, mark).preview().works
}

// Puts the mark as near to a position as it can stand, which is never past a stall.
pub fn Marked.put_mark(edit self, wanted: Int) {
  position = wanted.clamp(0, @shift.plan.length())
  not_reached = up_to(@shift, position).preview().plan.length()
  @mark = if @shift.plan.steps.is_empty() { none } else { position - not_reached }
}

pub fn Marked.clear_mark(edit self) { @mark = none }

// Makes a beat, unless the pump has got to the mark, which it then clears. It returns false if the
// pump stops.
pub fn Marked.beat(edit self) -> Bool {
  mark = @mark else return @shift.beat()
  if mark == 0 {
    @mark = none
    return false
  }

  after_mark = @shift.plan.length() - mark
  has_moved = @shift.beat()
  @mark = if @shift.plan.steps.is_empty() { none } else { @shift.plan.length() - after_mark }
  has_moved
}
