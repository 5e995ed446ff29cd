// A shift with a mark in its plan, at which the player looks at the works and changes the plan.
import ./controls
import ./grid { Spot }
import ./liquid { Liquid }
import ./shift { Shift }
import ./works { Works }

// `mark` is how many of the plan's units and turns come before the mark, if there is one. A plug
// isn't in the plan, so it goes with the color that needs it.
pub type Marked { pub readonly shift: Shift, pub readonly mark: Int? }

pub fn Marked.new(take shift: Shift) -> Marked { Marked { shift, mark: none } }

// The shift without the part of its plan that's after a position.
fn up_to(take shift: Shift, position: Int) -> Shift {
  _ = shift.plan.split_off(position)
  shift
}

// The works as they'll be at the mark, or when the pump stops if there's none.
pub fn Marked.ahead(self) -> Works {
  mark = @mark else return @shift.preview().works
  up_to(@shift, mark).preview().works
}

// Puts the mark as near to a position as it can stand, which is never past a stall.
pub fn Marked.put_mark(edit self, wanted: Int) {
  position = wanted.clamp(0, @shift.plan.length())
  not_reached = up_to(@shift, position).preview().plan.length()
  @mark = if @shift.plan.steps.is_empty() { none } else { position - not_reached }
}

pub fn Marked.clear_mark(edit self) { @mark = none }

// Makes any other change to the shift, which clears the mark.
pub fn Marked.rework<E>(edit self, make: fn(edit Shift) fails E) fails E {
  @mark = none
  make(edit @shift)
}

pub type Addition = liquid(Liquid) | flush | turn(valve: Spot)

fn add_at_end(edit shift: Shift, addition: Addition) {
  match addition {
    :liquid(liquid) => shift.request(:pump(liquid))
    :flush => controls.flush(edit shift)
    :turn(valve) => controls.turn_valve(edit shift, valve)
  }
}

// Adds at the mark just as if the plan ended there, and then puts the later steps back.
pub fn Marked.add(edit self, addition: Addition) {
  mark = @mark else return add_at_end(edit @shift, addition)
  var shift = copy @shift
  later = shift.plan.split_off(mark)
  earlier = copy shift.plan
  add_at_end(edit shift, addition)

  // A flush may have nothing to add.
  if shift.plan == earlier { return }
  (seam, position) = (shift.plan.steps.size, shift.plan.length())
  shift.plan.steps.append(later)
  shift.plan.join_at(seam)
  (@shift, @mark) = (shift, if shift.plan.steps.is_empty() { none } else { position })
}

// Takes the unit or turn at this position out of the plan.
pub fn Marked.remove(edit self, position: Int) {
  index = @shift.plan.step_at(position)
  was_whole_step = @shift.plan.steps[index].count == 1
  @shift.plan.shorten(index)
  mark = @mark else return
  kept = if position < mark { mark - 1 } else { mark }
  if was_whole_step and kept == position { @shift.plan.join_at(index) }
  @put_mark(kept)
}

// Makes a beat, unless the pump has got to the mark, which it then clears. It returns false if the
// pump stops.
pub fn Marked.beat(edit self) -> Bool {
  mark = @mark else return @shift.beat()
  if mark == 0 {
    @mark = none
    return false
  }

  after_mark = @shift.plan.length() - mark
  has_moved = @shift.beat()
  @mark = if @shift.plan.steps.is_empty() { none } else { @shift.plan.length() - after_mark }
  has_moved
}
