// What the player's controls do to a shift. Additions to the plan act at its end so far.
import ./grid { Cell, Spot }
import ./laying
import ./network { Network, keeps_layout }
import ./plan { Count, Step, repeated, spelled_out }
import ./shift { Shift, outcome, outcome_of_both, preview_is_outcome }
import ./works { Works, keeps_goods }

// Opens a valve's next exit.
pub fn turn_valve(edit shift: Shift, valve: Spot) {
  claim identical(shift.works, old shift.works)
  claim if fails { identical(shift, old shift) }
  claim if succeeds
      and (old shift).preview().works.network.pipes.get(valve)?.exits.get(1) is some(next) {
    shift.preview().works.network.next(valve) == next
  }

  claim without_turns_of(valve, shift.plan.steps) == without_turns_of(valve, old shift.plan.steps)
  claim up_to_last_batch(shift.plan.steps) == up_to_last_batch(old shift.plan.steps)

  pipe = shift.preview().works.network.pipes.get(valve) else return
  exit = pipe.exits.get(1) else return

  // Pumping changes no link, so the valve has that exit already.
  prove shift.works.network.leads_to(valve, exit)

  // Turning a valve again replaces the last turn, and a full circle leaves no step at all.
  var revised = copy shift
  if revised.plan.steps.last()?.action is some(:turn(turned, _)) and turned == valve {
    _ = revised.plan.steps.pop()
  }

  if revised.preview().works.network.next(valve) != exit { revised.request(:turn(valve, exit)) }
  shift = revised
}

spec fn without_turns_of(valve: Spot, steps: [Step]) -> [Step] {
  steps.filter(step => not (step.action is :turn(turned, _) and turned == valve))
}

pub spec fn up_to_last_batch(steps: [Step]) -> [Step] {
  if steps.last()?.action is some(:turn(_, _)) {
    up_to_last_batch(steps[..steps.size - 1])
  } else {
    steps
  }
}

// Turns that end a plan make no stroke, and can't stall the pump.
pub proof fn last_turns_make_no_stroke(works: Works, steps: [Step]) {
  claim outcome(works, spelled_out(steps))?.strokes
    == outcome(works, spelled_out(up_to_last_batch(steps)))?.strokes
  decreases steps.size

  if steps.last() is some(last) and last.action is :turn(_, _) {
    others = steps[..steps.size - 1]
    last_turns_make_no_stroke(works, others)
    outcome_of_both(works, spelled_out(others), repeated(last.action, last.count))
  }
}

// Adds just enough water to push all the dye on the open route into its vat.
pub fn flush(edit shift: Shift) {
  claim identical(shift.works, old shift.works)
  claim if fails { identical(shift, old shift) }

  claim if succeeds {
    identical(shift, old shift) or shift.preview().plan.steps.is_empty()
  }

  // It adds a unit of water for each piece from the dye that's nearest the pump to the route's end.
  claim if succeeds {
    ahead = (old shift).preview().works.network
    pieces = ahead.route().spots
    clear = pieces.find_where(piece => ahead.holds(piece) != :water) else pieces.size
    shift.plan.actions()
      == (old shift).plan.actions() + repeated(:pump(:water), pieces.size - clear)
  }

  network = shift.preview().works.network
  route = network.route().spots
  last_dye = route.find_where(spot => network.holds(spot) != :water) else return
  shift.request(:pump(:water), Count(route.size - last_dye))
}

// Adds a copy of the whole plan, unless the pump would then stall.
pub fn repeat(edit shift: Shift) {
  spec twice = (old shift).plan.actions() + (old shift).plan.actions()
  claim identical(shift.works, old shift.works)
  claim succeeds == (outcome(shift.works, twice) is not none)
  claim if fails { identical(shift, old shift) } else { shift.plan.actions() == twice }

  var longer = copy shift
  longer.plan.double()
  proof preview_is_outcome(longer, longer.plan.actions().size)
  if longer.preview().stall() is some(stall) { fail stall }
  shift.plan = longer.plan
}

// Lifting a piece also takes from the plan any turn that has lost its valve or its exit.
pub fn lift(edit shift: Shift, cell: Cell) {
  claim keeps_goods(old shift.works, shift.works)
  claim if fails { identical(shift, old shift) }
  claim if succeeds { laying.is_cleared(old shift.works, shift.works, cell) }

  // Every batch stays in the plan, in its order, and no step is left that turns toward nothing.
  claim batches_in(shift.plan.steps) == batches_in(old shift.plan.steps)
  claim if succeeds {
    every step in shift.plan.steps {
      if step.action is :turn(valve, exit) { shift.works.network.leads_to(valve, exit) }
    }
  }

  // A turn stays if its valve still has that exit and another.
  claim every step in old shift.plan.steps {
    if step.action is :turn(valve, exit) and shift.works.network.pipes.get(valve) is some(pipe) {
      pipe.exits.size < 2 or not pipe.exits.has(exit) or shift.plan.steps.has(step)
    }
  }

  laying.lift(edit shift.works, cell)
  network = shift.works.network
  proof keeps_batches(shift.plan.steps, network)
  shift.plan.steps.retain(step => is_possible(step, network))
}

fn is_possible(step: Step, network: Network) -> Bool {
  match step.action {
    :pump(_) => true
    :turn(valve, exit) => network.valves().has(valve) and network.leads_to(valve, exit)
  }
}

proof fn keeps_batches(steps: [Step], network: Network) {
  claim batches_in(steps.filter(step => is_possible(step, network))) == batches_in(steps)

  if steps.size > 0 { keeps_batches(steps[..steps.size - 1], network) }
}

spec fn batches_in(steps: [Step]) -> [Step] { steps.filter(step => step.action is :pump(_)) }

// The works as they are now, but with the valves as they'll be in the future.
pub fn with_valves_of(take works: Works, future: Works) -> Works {
  claim keeps_goods(old works, result) and keeps_layout(old works.network, result.network)
  claim every valve in future.network.valves() {
    if future.network.next(valve) is some(exit) and result.network.leads_to(valve, exit) {
      result.network.next(valve) == exit
    }
  }

  for valve in future.network.valves() {
    if future.network.next(valve) is some(exit) { works.turn(valve, exit) }
  }

  works
}
