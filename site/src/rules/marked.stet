// A shift with a mark in its plan, at which the player looks at the works and changes the plan.
import ./controls
import ./grid { Spot }
import ./liquid { Liquid }
import ./plan { Action }
import ./shift {
  Shift, beat_keeps_outcome, keeps_strokes, outcome, outcome_of_both, preview_is_outcome,
  stall_leaves_no_outcome,
}
import ./works { Works }

// `mark` is how many of the plan's units and turns come before the mark, if there is one. A plug
// isn't in the plan, so it goes with the color that needs it.
pub type Marked { pub readonly shift: Shift, pub readonly mark: Int? }
  // An empty plan has no mark, and the pump can always get to it.
  claim if @mark is some(mark) { not @shift.plan.steps.is_empty() and can_reach(@shift, mark) }

spec fn can_reach(shift: Shift, position: Int) -> Bool {
  actions = shift.plan.actions()
  0 <= position <= actions.size and outcome(shift.works, actions[..position]) is not none
}

// The units and turns before the mark, and those after it. With no mark, they're all before it.
spec fn Marked.earlier(self) -> [Action] {
  actions = @shift.plan.actions()
  actions[..(@mark else actions.size)]
}

spec fn Marked.later(self) -> [Action] {
  actions = @shift.plan.actions()
  actions[(@mark else actions.size)..]
}

pub fn Marked.new(take shift: Shift) -> Marked { Marked { shift, mark: none } }

// The shift without the part of its plan that's after a position.
fn up_to(take shift: Shift, position: Int) -> Shift {
  claim identical(result.works, old shift.works)
  claim 0 <= position <= (old shift).plan.actions().size
  claim result.plan.actions() == (old shift).plan.actions()[..position]

  _ = shift.plan.split_off(position)
  shift
}

// The works as they'll be at the mark, or when the pump stops if there's none.
pub fn Marked.ahead(self) -> Works {
  claim if @mark is not none { identical(some(result), outcome(@shift.works, @earlier())) }

  mark = @mark else return @shift.preview().works
  proof preview_is_outcome(up_to(@shift, mark), mark)
  up_to(@shift, mark).preview().works
}

// Puts the mark as near to a position as it can stand, which is never past a stall.
pub fn Marked.put_mark(edit self, wanted: Int) {
  claim identical(@shift, old @shift) and @mark == nearest_place(@shift, wanted)

  @mark = nearest_place(@shift, wanted)
}

fn nearest_place(shift: Shift, wanted: Int) -> Int? {
  claim (result is none) == shift.plan.steps.is_empty()
  claim if result is some(place) {
    can_reach(shift, place)
      and (place == max(wanted, 0) or (place < wanted and not can_reach(shift, place + 1)))
  }

  if shift.plan.steps.is_empty() { return none }
  position = wanted.clamp(0, shift.plan.length())
  start = up_to(shift, position)
  reached = position - start.preview().plan.length()
  proof preview_is_outcome(start, 0)
  proof preview_is_outcome(start, reached)
  proof preview_is_outcome(start, min(reached + 1, position))
  reached
}

pub fn Marked.clear_mark(edit self) {
  claim identical(@shift, old @shift) and @mark is none

  @mark = none
}

// Makes any other change to the shift, which clears the mark.
pub fn Marked.rework<E>(edit self, make: fn(edit Shift) fails E) fails E {
  @mark = none
  make(edit @shift)
}

pub type Addition = liquid(Liquid) | flush | turn(valve: Spot) | repeat

// A few presses of Repeat could make more steps than the page can draw or the browser can keep.
pub const max_repeated_length = 2000
pub data TooLong {}

fn add_at_end(edit shift: Shift, addition: Addition) {
  spec works = old shift.works
  spec before = (old shift).plan.actions()
  claim identical(shift.works, works)
  claim if fails { identical(shift, old shift) }
  claim extends(works, before, shift.plan.actions())
  claim if addition is :liquid(liquid) {
    asked = before + [Action.pump(liquid)]
    succeeds == (outcome(works, asked) is not none) and (fails or shift.plan.actions() == asked)
  }

  claim if addition is :repeat {
    twice = before + before
    succeeds == (outcome(works, twice) is not none) and (fails or shift.plan.actions() == twice)
  }

  match addition {
    :liquid(liquid) => {
      shift.request(:pump(liquid))
      proof outcome_of_both(works, before, [Action.pump(liquid)])
    }
    :flush => {
      controls.flush(edit shift)
      spec after = shift.plan.actions()
      prove after == before + after[before.size..]
      proof preview_is_outcome(shift, after.size)
      proof outcome_of_both(works, before, after[before.size..])
    }
    :turn(valve) => {
      proof controls.last_turns_make_no_stroke(works, shift.plan.steps)
      controls.turn_valve(edit shift, valve)
      proof controls.last_turns_make_no_stroke(works, shift.plan.steps)
    }
    :repeat => {
      controls.repeat(edit shift)
      proof outcome_of_both(works, before, before)
    }
  }
}

// Whether the pump gets through the second list if it gets through the first, and begins with the
// very same strokes.
spec fn extends(works: Works, first: [Action], second: [Action]) -> Bool {
  if outcome(works, first) is some(before) {
    outcome(works, second) is some(after) and keeps_strokes(before, after)
  } else {
    true
  }
}

// Adds at the mark just as if the plan ended there, and then puts the later steps back.
pub fn Marked.add(edit self, addition: Addition) {
  claim identical(@shift.works, old @shift.works)
  claim if fails { identical(self, old self) }

  // No later unit or turn is lost or changed.
  claim @later() == (old self).later()

  // No stroke before the mark is altered.
  claim extends(@shift.works, (old self).earlier(), @earlier())

  // Repeat is refused as too long just when it would make a plan of over 2,000 units and turns.
  // Nothing else is, at any length.
  spec copied = (old self).earlier()
  spec is_too_long = addition is :repeat
    and not copied.is_empty()
    and (old @shift).plan.actions().size + copied.size > 2000
  claim (fails TooLong {}) == is_too_long

  // A liquid is accepted just when the pump would get through it, and goes in at the mark.
  claim if addition is :liquid(liquid) {
    asked = (old self).earlier() + [Action.pump(liquid)]
    succeeds == (outcome(@shift.works, asked) is not none) and (fails or @earlier() == asked)
  }

  // So is a copy of all that's before the mark, unless it's too long. It goes in whole, and the
  // mark stands after it.
  claim if addition is :repeat {
    succeeds == (outcome(@shift.works, copied + copied) is not none and not is_too_long)
      and (fails or @shift.plan.actions() == copied + copied + (old self).later())
      and (fails or @mark == (old @mark).map(mark => 2 * mark))
  }

  length = @shift.plan.length()
  before_mark = @mark else length
  if addition is :repeat and before_mark > 0 and length + before_mark > max_repeated_length {
    fail TooLong {}
  }

  var shift = copy @shift
  later = shift.plan.split_off(before_mark)
  earlier = copy shift.plan
  add_at_end(edit shift, addition)

  // There may be nothing to flush, or to repeat.
  if shift.plan == earlier { return }
  (seam, position) = (shift.plan.steps.size, shift.plan.length())
  shift.plan.steps.append(later)
  shift.plan.join_at(seam)
  @mark = if @mark is none or shift.plan.steps.is_empty() { none } else { position }
  @shift = shift
}

// Takes the unit or turn at this position out of the plan.
pub fn Marked.remove(edit self, position: Int) {
  spec actions = (old @shift).plan.actions()
  claim identical(@shift.works, old @shift.works)
  claim @shift.plan.actions() == actions[..position] + actions[position + 1..]

  // The mark keeps its place among the rest, unless that's now past a stall.
  claim if old @mark is some(mark) {
    @mark == nearest_place(@shift, if position < mark { mark - 1 } else { mark })
  } else {
    @mark is none
  }

  index = @shift.plan.step_at(position)
  was_whole_step = @shift.plan.steps[index].count == 1
  @shift.plan.shorten(index)
  mark = @mark else return
  kept = if position < mark { mark - 1 } else { mark }
  if was_whole_step and kept == position { @shift.plan.join_at(index) }
  @mark = nearest_place(@shift, kept)
}

// Makes a beat, unless the pump has got to the mark, which it then clears. It returns false if the
// pump stops.
pub fn Marked.beat(edit self) -> Bool {
  // Until then, it's just the beat that the shift would make with no mark.
  claim if old @mark != 0 { identical((@shift, result), plain_beat(old @shift)) }

  // It gets to the mark without stalling, and leaves the later steps alone.
  claim if old @mark is some(mark) {
    result == (mark > 0)
      and if result {
        @later() == (old self).later()
          and identical(
            outcome(@shift.works, @earlier()),
            outcome(old @shift.works, (old self).earlier()),
          )
          and (@mark is not none or @shift.plan.steps.is_empty())
      } else {
        identical(@shift, old @shift) and @mark is none
      }
  }

  mark = @mark else return @shift.beat()
  if mark == 0 {
    @mark = none
    return false
  }

  proof beat_keeps_outcome(@shift, mark)
  proof stall_leaves_no_outcome(@shift, mark)
  after_mark = @shift.plan.length() - mark
  has_moved = @shift.beat()
  @mark = if @shift.plan.steps.is_empty() { none } else { @shift.plan.length() - after_mark }
  has_moved
}

// What's shown at the mark is just what the works are when the pump gets there. It stays the same
// at each beat, and the pump stops at those very works.
pub proof fn look_ahead_comes_true(marked: Marked) {
  claim if marked.mark is not none
      and marked.ahead() returns shown
      and after_beat(marked) returns stage {
    if stage is some(next) {
      if next.ahead() returns still_shown { identical(still_shown, shown) }
    } else {
      identical(marked.shift.works, shown)
    }
  }
}

fn plain_beat(take shift: Shift) -> (Shift, Bool) {
  has_moved = shift.beat()
  (shift, has_moved)
}

fn after_beat(take marked: Marked) -> Marked? {
  if marked.beat() { marked } else { none }
}
