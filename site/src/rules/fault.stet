// Where a plan first goes wrong.
import ./shift { Shift }
import ./works { Works }

// `position` is how many of the plan's units and turns come before the unit at fault. `spoils` is
// the vat whose order that unit would spoil, or none if the pump would stall at it.
pub data Fault { position: Int, spoils: Size? }

// `future` is the shift's preview. An order that's already spoiled is no fault of the plan.
pub fn first_fault(shift: Shift, future: Shift) -> Fault? {
  if spoiling_stroke(shift.works, future.works) is some(stroke) {
    return Fault { position: position_of(shift, stroke), spoils: future.works.strokes[stroke].vat }
  }

  if future.plan.steps.is_empty() { return none }
  Fault { position: shift.plan.length() - future.plan.length(), spoils: none }
}

// The first stroke that will spoil an order, counting from the start of the game.
fn spoiling_stroke(works: Works, future: Works) -> Size? {
  var bolts = List.filled_by(works.vats.size, vat => works.bolt(vat))
  for index in works.strokes.size..future.strokes.size {
    stroke = future.strokes[index]
    if stroke.emerged == :water { continue }
    vat = works.vats[stroke.vat]
    edit bolt = bolts[stroke.vat]
    was_spoiled = vat.progress(bolt) == :spoiled
    bolt.push(stroke.emerged)
    if not was_spoiled and vat.progress(bolt) == :spoiled { return index }
  }

  none
}

// The position of the unit for which this stroke will be made. For a plug, that's the color that
// needs it.
fn position_of(take shift: Shift, stroke: Size) -> Int {
  length = shift.plan.length()
  while shift.works.strokes.size < stroke or shift.plan.steps[0].action is :turn(_, _) {
    if not shift.beat() { panic("the plan makes that stroke") }
  }

  length - shift.plan.length()
}
